time 3/4
key 1#
part Violine
G4   0    1/4
A4   1/4  1/4
C#5  1/2  1/2
D5   1    1/2

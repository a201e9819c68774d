% A few bars of a Ländler. Each note has a pitch, a start and a length.
time 3/4
key 1#
pickup 1/4
bar 3 mark A

part Violine
D5   0     1/4
G5   1/4   3/8
F#5  5/8   1/8
E5   3/4   1/8
D5   7/8   1/8
C#5  1     1/4
D5   5/4   1/4
F5   3/2   1/2   % This is held into mark A.
E5   2     1/4
B4   9/4   1/12
C5   7/3   1/12
F#5  29/12 1/12
G5   5/2   1/2

part Violoncello
G2   1/4   3/4
A2   1     1/2
B2   3/2   1/4
C3   2     1/4
D3   9/4   1/4
G2   5/2   1/2

#!/bin/sh
# Runs the built program, $PROGRAM, with the Python that's shipped beside it.
set -eu

printf 'time 2/4\npart Horn\nF#4 0 3/4\n' > notes
printf '= Horn\n2/4 (0) F#4:2 | ~F:4 r |\n' > expected
"$PROGRAM" notes > parts
diff expected parts

code=0
"$PROGRAM" notes > /dev/full 2> errors || code=$?
test "$code" = 3
grep -q 'the output is incomplete' errors

#!/bin/sh
# Runs the built program, $PROGRAM, with the Python that's shipped beside it.
set -eu

printf 'time 2/4\npart Horn\nF#4 0 3/4\n' > notes
printf '= Horn\n2/4 (0) F#4:2 | ~F:4 r |\n' > expected
"$PROGRAM" notes > parts
diff expected parts

code=0
"$PROGRAM" notes > /dev/full 2> errors || code=$?
test "$code" = 3
grep -q 'the output is incomplete' errors

# If the comparison is lost, the parts are still printed.
code=0
"$PROGRAM" notes > parts 2> /dev/full || code=$?
test "$code" = 3
diff expected parts

# A run that fails for another reason keeps its exit code, though its message is lost.
code=0
"$PROGRAM" < /dev/null 2> /dev/full || code=$?
test "$code" = 1
code=0
"$PROGRAM" notes --part Tuba 2> /dev/full || code=$?
test "$code" = 2

# The longest piece that's allowed: 100,000 bars, and as many whole notes.
printf 'time 4/4\npart Horn\nC4 99999 1\n' | "$PROGRAM" > parts
test "$(grep -o '|' parts | wc -l)" -eq 100000
printf 'time 3/4\npart Horn\nC4 1/8 599998/8\n' | "$PROGRAM" --beats > parts
test "$(grep -o '|' parts | wc -l)" -eq 100000
printf 'time 4/4\npart Horn\nF#4 0 100000\n' | "$PROGRAM" --remind > parts
test "$(grep -o '~F# |' parts | wc -l)" -eq 99999
test -z "$(awk 'length > 80' parts)"

# The longest grouping that's allowed, which cuts a rest 100,000 times.
grouping=$(yes 1 | head -n 100000 | paste -sd+)
printf 'time 100000/4\nbeats %s\npart Horn\nC4 99999/4 1/4\n' "$grouping" | "$PROGRAM" --beats > parts
test "$(grep -o ' r' parts | wc -l)" -eq 99999

# Each command that README.md shows prints what it shows, apart from blank lines.
project=$(dirname "$0")/..
mkdir tmp
ln -s "$PROGRAM" tmp/main
ln -s "$project/samples" samples
sed -n '/^    \$ /,/^[^ ]/s/^    //p' "$project/README.md" > shown
test "$(grep -c '^\$ tmp/main' shown)" -eq 2
sed -n 's/^\$ //p' shown | while read -r command; do
  echo "\$ $command"
  $command 2>&1
done | grep . | diff shown -

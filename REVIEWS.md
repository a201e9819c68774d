# Reviews

## 2027-01-07, at 5b1c68b
**No bug was found.**

What was tried, all on the built program:
- 3,000 random six-part scores, with and without `--beats` and `--remind`, against a separate model
  of README.md's rules. They had pickups, tuplets, groupings, octaves 0 and 9, and ties over marks and
  changes of time and key. Every part matched byte for byte, and the old reader got each right from
  the top and from every mark to the end.
- Odd text: names and labels that look like shorthand, notes in comments, CR LF, byte order marks,
  UTF-16, leading zeros, huge numbers, a list given twice, and the program's own output.
- Wrong options, links, a folder for a file, closed streams, and both sides of the 100,000 limits.
- Large lists: a million notes (55 s), 30 parts of 20,000 notes (54 s), 100,000 parts (29 s), a mark,
  a time, a key and a grouping on each of 100,000 bars (28 s), and 100,000 notes in one bar (6 s).

### For the owner to decide
These could hurt a user, though README.md or NOTES.md allows them. In the inputs, `;` is a new line.

1. **`--remind` takes the sharp off a later note.** `time 4/4; part A; F#4 0 5/4; F#4 5/4 1/4` gives
   `F#4:1 | ~F:4 F# r:2 |`, but with the option `F#4:1 | ~F#:4 F r:2 |`. The old reader gets both right.
   But the ticket says that the other notes are written as before, and a proofreader who takes a
   reminder to cover only the tied note will read F natural. This is NOTES.md's open question.
2. **The comparison can be lost with exit code 0.** With `2>/dev/full`, the parts are checked and
   printed, and the comparison is gone. README.md's "3 if output was lost" holds for the parts alone.
3. **A slip that leaves a valid list gets no warning.** The first two were settled earlier.
   - `D4 178 1/8`, for `17/8`, adds over 170 bars of rest to every part.
   - With no pickup, `time 4/4; bar 1 time 3/4` is written in 3/4.
   - A file that's cut off in its last line, from `C4 0 3/16` to `C4 0 3`, gives three whole notes.
   - `part Horn 50% gedämpft` is titled `Horn 50`, since `%` begins a comment.
   - `Flöte` typed with and without a combining umlaut makes two parts that look alike, and
     `--part Flöte` prints the notes of just one.
4. **A long grouping costs memory,** which was also settled earlier. With `--beats`, 1,000 beats over
   about 10,000 bars of rest took 27 s and 800 MB.

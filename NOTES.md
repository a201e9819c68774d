# Notes

## Open questions
SPEC.md gives three of the shorthand's habits, and neither its syntax nor the note list's. README.md
has the ones chosen here. These choices would matter most to the shop:

- **Does an accidental reach other octaves?** Here it doesn't, as in print.
- **Does a tie carry an accidental over the barline?** Here it does, for the tied note alone. A later
  note in that bar goes back to the key.
- **Is "nearest" counted in letters or in semitones?** Here in letters, so there's never a draw.
- **Does the old reader forget anything at a rehearsal mark?** Here it doesn't. So what follows a mark
  has to suit both a reader who starts there and one who started earlier.
- **Which bars aren't full?** Here only a pickup. The last bar is filled with rests.
- **Can a part have chords?** Here it can't. Notes that overlap are refused, so each voice needs a part.

## Rules that must always hold
1. Every note reads back with the same spelling, octave, start and total length, and none is added.
2. Each full bar adds up exactly to its time signature.
3. A passage starting at a rehearsal mark reads correctly without anything before it.
4. No octave, length or accidental is written that the reader would have inferred.
5. A part that the old reader misreads is never printed.

# Notes

## Open questions
SPEC.md gives three of the shorthand's habits, and neither its syntax nor the note list's. README.md
has the ones chosen here. These choices would matter most to the shop:

- **Does an accidental reach other octaves?** Here it doesn't, as in print.
- **Does a tie carry an accidental over the barline?** Here it does, for the tied note alone. A later
  note in that bar goes back to the key.
- **Is "nearest" counted in letters or in semitones?** Here in letters, so there's never a draw.
- **Does the old reader forget anything at a rehearsal mark?** Here it doesn't. So what follows a mark
  has to suit both a reader who starts there and one who started earlier.
- **Which bars aren't full?** Here only a pickup. The last bar is filled with rests.
- **Can a part have chords?** Here it can't. Notes that overlap are refused, so each voice needs a part.
- **How long can a piece be?** Here 100,000 bars, and as many whole notes, so that a mistyped number
  can't use up the machine's memory. A smaller slip, such as `178` for `17/8`, still becomes bars of
  rest with no warning. A lower limit would catch more of those.
- **May `bar 1 time` or `bar 1 key` contradict the opening one when there's no pickup?** Here it may,
  and bar 1's wins, so the opening one is never printed. Refusing that would catch a slip.
- **Does the shop set notes finer than a 256th, or tuplets such as 17 or 19?** Here they're refused, as
  is a dotted 256th.

## Rules that must always hold
1. Every note reads back with the same spelling, octave, start and total length, and none is added.
2. Each full bar adds up exactly to its time signature.
3. A passage starting at a rehearsal mark reads correctly without anything before it.
4. No octave, length or accidental is written that the reader would have inferred.
5. A part that the old reader misreads is never printed.
6. Each rehearsal mark, time and key lands on the bar that the list names.
7. A run that succeeds prints every chosen part, once and in order, in the version that was asked for.

## Other rules
- Notes may be listed in any order. Every part runs to the end of the bar in which the piece's last
  note ends, and a part with no notes is all rests. A list with no notes at all is refused.
- A line of the list ends at LF or CR LF. Any other line break inside a line, such as a lone CR, is
  refused, even in a comment. One byte order mark may begin the list.
- A start or a length has to be a multiple of 1/11,531,520 of a whole note, which covers 256th notes
  and tuplets of up to 16. Anything else is refused, and never rounded.
- Within a bar, a length that needs several values is written longest first, without regard to beats.
  A whole bar's rest has the bar's real length, and rests are never tied.
- A rehearsal mark stands at a barline, begins a line, and is followed by the time and the key. Its
  label is ASCII letters and digits, and may be used again.
- A mark or a change after the last bar is refused. So is a part's name, or a setting, that's given
  twice. Only one mistake is reported at a time.
- Parts' names are compared byte for byte, so `Flöte` with a combining umlaut is another name.
- A line of the compact version breaks between bars, to stay within 80 columns if it can.
- A second `--part` is refused, so one run writes either one part or all of them.
- If any version of any chosen part is misread, even the one that wasn't asked for, no part is printed.

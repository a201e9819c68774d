# Notes

## Open questions
None.

## Rules that must always hold
These hold with any options.

1. Every note reads back with the same spelling, octave, start and total length, and none is added.
2. Each full bar adds up exactly to its time signature.
3. A passage starting at a rehearsal mark reads correctly without anything before it.
4. The compact version shows no octave, length or accidental that the reader would have inferred,
   except for reminders. With `--remind`, every note tied over a barline shows its accidental in the
   new bar, unless it's the one that the new bar's key gives that letter. Without `--remind`, there are
   no reminders, in the parts or in what the comparison counts.
5. The compact version cuts nothing needlessly. Without `--beats`, whatever one value with at most one
   dot can show within a bar is written as one value. With `--beats`, no written note or rest crosses a
   beat, except as rule 2 of README.md's "Writing by beats" allows, and nothing that it allows is cut.
6. Each rehearsal mark, time, key and grouping lands on the bar that the list names, in every part. A
   grouping governs exactly the bars from its own to the next `beats` or `time` line.
7. No list is accepted with an opening setting after its first `part` line, or with two parts whose
   names are canonically equivalent.
8. If the old reader misreads either version of any chosen part, no part is printed.
9. A run that writes parts exits with 0 only if it has printed every chosen part, once and in order, in
   the version that was asked for, and has written the whole comparison too.

## Other rules
The shorthand:
- The old reader forgets nothing at a rehearsal mark. So what follows a mark has to suit both a reader
  who starts there and one who started earlier.
- A rehearsal mark begins a line, and is followed by the time and the key.
- A line of the compact version breaks between bars, to stay within 80 columns if it can.
- Without `--beats`, the compact version writes a length that needs several values within a bar longest
  first, without regard to beats or groupings.
- A whole bar's rest has the bar's real length.

Writing by beats:
- The start of a pickup isn't a barline, so it's on a beat only if it would be in a full bar. A rest
  that fills a pickup doesn't fill a full bar.
- The notes of a tuplet may be part of a longer run of that value: of five `:6` from a barline in 4/4,
  the first three are one. A rest, another value or a note that's tied over a barline is never in one.
- A grouping decides whether a bar has four beats, and so a middle, and whether every beat is one unit.

The list:
- Every part runs to the end of the bar in which the piece's last note ends, and a part with no notes
  is all rests. A list with no notes at all is refused.
- A mistyped start that's within the limits, such as `178` for `17/8`, becomes bars of rest, with no
  warning.
- A start or a length has to be a multiple of 1/11,531,520 of a whole note, which covers 256th notes
  and tuplets of up to 16. Anything else, such as a dotted 256th or a tuplet of 17, is refused, and
  never rounded.
- A rehearsal mark's label is ASCII letters and digits, and may be used again.
- With no pickup, `bar 1 time`, `bar 1 key` or `bar 1 beats` wins over the opening one, which is then
  never used. An opening grouping still has to add up to the opening time's top number.
- An opening line after the first `part` line is refused for standing there, even if it also repeats
  an earlier one or has a wrong value.
- A grouping has no spaces in it.
- A line of the list ends at LF or CR LF. Any other line break inside a line, such as a lone CR, is
  refused, even in a comment. One byte order mark may begin the list.
- A rehearsal mark, a change or a grouping after the last bar is refused. So is a setting that's given
  twice. Only one mistake is reported at a time.

The command:
- A second `--part` is refused, so one run writes either one part or all of them.

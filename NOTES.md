# Notes

## Open questions
None.

## Rules that must always hold
1. Every note reads back with the same spelling, octave, start and total length, and none is added.
2. Each full bar adds up exactly to its time signature.
3. A passage starting at a rehearsal mark reads correctly without anything before it.
4. No octave, length or accidental is written that the reader would have inferred, except for the
   reminders of rule 10.
5. A part that the old reader misreads is never printed.
6. Each rehearsal mark, time and key lands on the bar that the list names.
7. A run that succeeds prints every chosen part, once and in order, in the version that was asked for.
8. With `--beats`, no written note or rest crosses a beat, except as README.md's second rule of rhythm
   allows, and nothing that it allows is cut. The rules above hold with `--beats` too.
9. A grouping governs exactly the bars from its own to the next `beats` or `time` line, in every part.
10. With `--remind`, every note tied over a barline shows its accidental in the new bar, unless it's the
    one that the new bar's key gives that letter. The rules above hold with `--remind` too.
11. Without `--remind`, there are no reminders, in the parts or in what the comparison counts.
12. No list is accepted with an opening setting after its first `part` line, or with two parts whose
    names are canonically equivalent.
13. Without `--beats`, whatever one value with at most one dot can show within a bar is written as one
    value in the compact version.
14. A run that writes parts exits with 0 only if the whole comparison was written too.

## Other rules
The shorthand:
- An accidental doesn't reach other octaves. A tie carries one over the barline for the tied note
  alone, and a later note in that bar goes back to the key. But one that's written on the tied note,
  as a reminder or at a rehearsal mark, lasts until the barline like any other. So after the reminder
  `~F#`, a later F sharp in that bar is `~F# F`, and an F natural is `~F# Fn`.
- The nearest octave is counted in letters, so there's never a draw.
- The old reader forgets nothing at a rehearsal mark. So what follows a mark has to suit both a reader
  who starts there and one who started earlier.
- Only a pickup is short. The last bar is filled with rests.
- Without `--beats`, a length that needs several values within a bar is written longest first, without
  regard to beats or groupings. The verbose version is always written that way.
- A whole bar's rest has the bar's real length, and rests are never tied.
- A rehearsal mark stands at a barline, begins a line, and is followed by the time and the key. Its
  label is ASCII letters and digits, and may be used again.
- A line of the compact version breaks between bars, to stay within 80 columns if it can.

Writing by beats:
- The start of a pickup isn't a barline, so it's on a beat only if it would be in a full bar. A rest
  that fills a pickup doesn't fill a full bar.
- The notes of a tuplet may be part of a longer run of that value: of five `:6` from a barline in 4/4,
  the first three are one. A rest, another value or a note that's tied over a barline is never in one.
- A grouping decides whether a bar has four beats, and so a middle, and whether every beat is one unit.

The list:
- Notes may be listed in any order. Every part runs to the end of the bar in which the piece's last
  note ends, and a part with no notes is all rests. A list with no notes at all is refused.
- A part has no chords. Notes that overlap are refused, so each voice needs a part.
- A piece may have 100,000 bars, and as many whole notes. Within that, a mistyped start such as `178`
  for `17/8` becomes bars of rest, with no warning.
- A start or a length has to be a multiple of 1/11,531,520 of a whole note, which covers 256th notes
  and tuplets of up to 16. Anything else, such as a dotted 256th or a tuplet of 17, is refused, and
  never rounded.
- With no pickup, `bar 1 time`, `bar 1 key` or `bar 1 beats` wins over the opening one, which is then
  never used. An opening grouping still has to add up to the opening time's top number.
- An opening line after the first `part` line is refused for standing there, even if it also repeats
  an earlier one or has a wrong value.
- A grouping has no spaces in it, and may have any number of beats.
- A line of the list ends at LF or CR LF. Any other line break inside a line, such as a lone CR, is
  refused, even in a comment. One byte order mark may begin the list.
- A mark, a change or a grouping after the last bar is refused. So is a part's name, or a setting,
  that's given twice. Only one mistake is reported at a time.

The command:
- A second `--part` is refused, so one run writes either one part or all of them.
- If any version of any chosen part is misread, even the one that wasn't asked for, no part is printed.

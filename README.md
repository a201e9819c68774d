# shorthand
Writes a list of notes as parts in a Viennese engraving shop's shorthand. It ties notes over
barlines, and leaves out each octave, length and accidental that the shop's old reader will infer.
Before it prints anything, it puts its own version and the old verbose writer's through that reader,
and compares both with the notes. Those two older programs are in Python, in old_shop/.

## Running it
Build it with `stet build`, which needs Python 3.11 or later and a C compiler. The program is
tmp/main, and needs the folder main.foreign beside it.

    $ tmp/main samples/laendler.notes
    = Violine
    3/4 (1#) pickup D5:4 | G:4. F:8 E D | C#:4 D Fn |
    [A] 3/4 (1#) ~Fn5:4 E B:12 C F# | G:2 r:4 |

    = Violoncello
    3/4 (1#) pickup r:4 | G2:2. | A:2 B:4 |
    [A] 3/4 (1#) r:4 C3 D | G2:2 r:4 |
    Violine: both versions read back correctly (13 notes, 1 mark); compact 104 characters, verbose 169
    Violoncello: both versions read back correctly (6 notes, 1 mark); compact 89 characters, verbose 129

The parts go to standard output, and the comparison to standard error. `--part Violine` writes just
one part, and `--old` prints the verbose version instead. `--beats` writes the compact version so that
the beats show, and `--remind` shows an accidental again after a tie over a barline. With either or
both, that's then the version that is checked and counted, even with `--old`. With no file, it reads
standard input.

It exits with 1 for a mistake in the notes, 2 for a wrong option or a file that can't be read, 3 if
output was lost, and 4 if the old reader misread either version. If it's only the comparison that can't
be written, as on a full disk, the parts are still printed, and it exits with 3. A run that fails for
another reason keeps its own code. Most of its time goes to the Python: about 20 seconds for 100,000
notes.

## The list of notes
| Line | Meaning |
|-|-|
| `time 3/4` | The opening time signature, which is required |
| `key 1#` | The opening key, from `7b` to `7#`. The default is `0` |
| `pickup 1/4` | The piece begins with a short bar of this length |
| `bar 9 mark A`, `bar 9 time 2/4`, `bar 9 key 2b` | A rehearsal mark or a change, in every part. The first full bar is 1 |
| `beats 2+2+3`, `bar 9 beats 3+2` | A grouping, for the opening time or from that bar on, in every part |
| `part Violine` | The notes below belong to this part |
| `F#5 5/8 1/8` | A note's pitch, start and length. `F5` is F natural in any key |

The opening `time`, `key`, `pickup` and `beats` lines belong before the first `part` line, and one that
comes after it is a mistake. To change the key halfway, write `bar 9 key 2b`. Lines that begin with
`bar` may stand anywhere.

Names that Unicode calls canonically equivalent are the same name, such as `Flöte` with an `ö` and with
an `o` and a combining umlaut. `--part` finds it either way, and a list that gives both is refused. The
title and the comparison spell it as the list does. `Flote` and `flöte` are other names.

Starts and lengths are in whole notes, and starts count from the beginning of the piece, including any
pickup. Gaps become rests, and `%` begins a comment. The notes have to end within 100,000 full bars
and 100,000 whole notes, and a time signature's top number can't be more than 100,000.

A grouping says how many units each beat has. It's one or more whole numbers above 0, which add up to
the top number in force there. It lasts until a later bar has a `beats` or `time` line, even one that
repeats the time, and bar 1 is later than the opening. It's never printed.

A grouping may have any number of beats, but a very long one costs memory. With `--beats`, a rest may
take a sign for every beat, so thousands of beats over thousands of bars can use up all there is.

## The shorthand
    = Violine
    3/4 (1#) pickup D5:4 | G:4. F:8 E D | C#:2. | ~C:4 C B |
    [A] 3/4 (1#) r:4 G4 D5 |

A part may begin with a title line. Each bar ends with `|`, and may begin with these, in this order:
a rehearsal mark `[A]`, a time signature `3/4`, a key such as `(1#)`, `(3b)` or `(0)`, and `pickup` for
a short first bar. The time and the key last until they're changed, and the first bar needs both.

A note in full is `C#5:4.`: letter, accidental, octave and length. A rest is `r:4`. A `~` ties a note
to the one before it.

| Detail | Written | If it's left out |
|-|-|-|
| Length | `:4` is a quarter and `:12` a triplet eighth, with up to two dots | That of the last note or rest, with its dots |
| Octave | `0` to `9`. Middle C is `C4` | The one within a fourth of the last pitch, counting letters |
| Accidental | `bb`, `b`, `n`, `#` or `##` | The last one written in this bar for that letter and octave, or else the key's. A tied note keeps that of the note it's tied to |

## Values
A tuplet value is one whose number isn't a power of two, such as `:3`, `:10` or `:20`. In the compact
version, a length that's one and a half times a tuplet value is that value with one dot, unless an
undotted value shows it. So five notes in a bar of 3/4 are `C4:10. D E F G`, but an eighth is `:8` and
never `:12.`. That goes for notes and rests, with any options, and for what's left on either side of a
barline or of a cut by `--beats`.

No tuplet value gets two dots, and a length that needs several values never uses a dotted tuplet:
13/20 is `:2`, `:10` and `:20`. Without `--beats`, whatever one value with at most one dot can show
within a bar is written as one value.

The verbose version chooses its own values. Within a bar, those of a note or a rest always go longest
first, as in `Cn4:1. ~Cn4:1`.

## Reminders
With `--remind`, an F sharp that's held over a barline is `F#:4 | ~F#` and not `F#:4 | ~F`, which a
proofreader might take for F natural. The verbose version stays the same.

The first piece of a tied note after each barline shows its accidental, unless it's the one that the
new bar's key gives that letter. So in two flats it's `En:4 | ~En`, but `B:4 | ~B`. Pieces tied within a
bar get no reminder. A tied note at a rehearsal mark always shows its accidental, as it does without
the option.

Like any written accidental, a reminder lasts until the barline. So if that bar has another note on the
same letter and octave, an F natural is written `~F# Fn`, and an F sharp `~F# F`. Nothing else changes,
except where the lines break.

## Writing by beats
With `--beats`, a full bar of 9/8 is `C:2. ~C:4.` and not `C:1 ~C:8`. The verbose version stays the same.

A time signature's top number counts units. Unless the list gives a grouping, each unit is a beat,
except that 6, 9, 12 and so on up to 30 go in threes, and a top number above 32 makes a single beat.
A pickup is the end of a full bar. The middle of a four-beat bar is where its third beat starts, and
other bars have no middle.

Barlines cut notes and rests into stretches, and then:
1. A stretch within one beat gets the values that it would without `--beats`. If it starts off a beat
   and ends on one, they go shortest first. A barline counts as a beat.
2. A stretch that crosses a beat stays whole only if one value shows it, and it's one of these:
   - a note that starts and ends on beats;
   - where every beat is one unit, a note that doesn't cross the middle, and lasts either a beat and a
     half from a beat, or one beat from halfway through a beat;
   - one of several uncut, adjoining notes of the same tuplet value, such as three `:6`, that together
     start and end on beats;
   - a rest that fills a full bar, or all of one side of the middle.
3. Any other stretch is cut once, and each side goes through these rules again. It's cut at the middle
   if it crosses that. Otherwise it's cut at the first beat inside it if it starts off a beat, and else
   at the last.

A note's pieces are tied, and rests never are. A dotted tuplet value counts as one value, and as a
tuplet value. So five `:10.` that fill a bar of 3/4 stay whole, but a lone one that crosses a beat
there is cut.

## What's proved
The proofs go by this page's rules, as they're restated in src/listing.stet (the list),
src/inference.stet (the shorthand), src/stretch_rules.stet (the barlines), src/beat_rules.stet (the
beats) and src/read_back.stet (the check).

**Reading the list.** If a list is accepted:
- Its parts are the listed ones, in order. Each has exactly the notes listed under it, with their
  spelling, octave, start and length. Nothing is rounded, and no line is passed over.
- No two parts have canonically equivalent names, going by Stet's Unicode library.
- No opening `time`, `key`, `pickup` or `beats` line comes after its first `part` line.
- Each rehearsal mark, time and key lands on the bar that the list names. A mark is on no other bar,
  and a time or a key lasts until a later bar changes it.
- The groupings are the listed ones. Each is at a bar that the piece has, and adds up to the top number
  in force. It governs exactly the bars from its own to the next `beats` or `time` line, in every part.
  Every other bar has its time's usual beats.
- The bars hold every note, and there's no full bar after the last note has ended.
- There are at most 100,000 full bars. With the last bar's rests, they last at most 200,000 whole notes.

**Writing the compact version,** with or without `--beats` and `--remind`. These proofs cover which
notes, rests and signs go in each bar, and stop before those are turned into text.
- Each full bar adds up exactly to its time signature. Only a pickup is short.
- Playing the bars, with their ties, gives every note its spelling, octave, start and total length,
  and no other note.
- A reader who follows the rules under "The shorthand" gets those bars back, from the top or from any
  rehearsal mark with nothing before it.
- Every length, octave and accidental that's written is needed by a reader who started at the latest
  rehearsal mark, or at the top if there's been none. The only exceptions are `--remind`'s reminders.
- With `--remind`, every note that's tied over a barline shows its accidental in the new bar, unless
  it's the key's. So with that option, the key is all you need to get a bar's opening accidental right.
- Without `--beats`, as much of a note or a rest as lies in one bar is written as one value, if the
  table of values has one for its length.
- With `--beats`, no written note or rest crosses a beat, except as rule 2 of "Writing by beats" allows.
  Nothing that the rule allows is cut, whether it's a whole stretch or one side of a cut.
- Each of the 15 keys has the sharps or flats of its major scale.

**Printing.** That the text has the right notes and bars is checked on every run, by the old reader,
and isn't proved. What's proved is that nothing gets round that check:
- No part is printed until both versions of every chosen part have come back from the old reader as
  that part's own notes and bars. That goes for the whole text, and for each passage from one rehearsal
  mark to the next, read by itself.
- If a run gets past its options and exits with 0, it has written every chosen part to standard output,
  once and in order, in the version that was asked for. It has written nothing else there. Standard
  error has also accepted the whole comparison, with a line for each of those parts.

**Only tested:**
- That a valid list is accepted, and that a correct part passes the check, so that anything is printed
  at all.
- All the Python: the old reader, the verbose writer, and src/old_programs.py, which converts their
  values. The proofs about printing trust its answers.
- That the old reader follows the same rules as the proofs. The two are compared on every pair of
  letters, every letter in every key, and every accidental on every letter, tied or not, and on
  generated pieces.
- That the printed text has no needless length, octave or accidental without `--remind`, and shows the
  reminders with it. The check on every run wouldn't notice either fault.
- That the old reader gets a part right from a rehearsal mark all the way to the end.
- That `--remind` changes nothing more than "Reminders" says. It's compared with a slow model on
  generated pieces.
- The table of values, which the proofs trust: which lengths one value such as `:4.` shows, how long
  each value lasts, and which are tuplets. Every length that a value with at most one dot can show is
  tried, as a note and as a rest.
- Which values a length is split into, and in what order. With `--beats`, they're compared with a slow
  model of all three rules, on generated pieces and on every note in 48ths of a bar, in eight time
  signatures. The verbose version's order is tried on every length of up to four whole notes, in 132
  denominators.
- Titles, line breaks, what the comparison says, and the message and exit code for each failure.

# shorthand
A Viennese engraving shop keeps its music in a shorthand, in which a note's length, octave and
accidental are left out wherever they can be inferred. This program writes that shorthand for you. You
give it a list of notes, and it prints each part, with ties over the barlines and nothing to spare.

The shop already has two older programs, which are in Python in old_shop/. The *old reader* reads the
shorthand, and the *old writer* writes a *verbose* version that leaves nothing out. Before this program
prints its own *compact* version, it has the old reader read both, and compares them with your notes.

## Writing parts
Build the program with `stet build`, which needs Python 3.11 or later and a C compiler. That makes
tmp/main, and the folder main.foreign, which has to stay beside it. Then give it a list of notes:

    $ cat samples/short.notes
    time 3/4
    key 1#
    part Violine
    G4   0    1/4
    A4   1/4  1/4
    C#5  1/2  1/2
    D5   1    1/2

    $ tmp/main samples/short.notes
    = Violine
    3/4 (1#) G4:4 A C# | ~C D:2 |
    Violine: both versions read back correctly (4 notes, 0 marks); compact 40 characters, verbose 63

Each note in the list has a pitch, a start and a length, and the last two are counted in whole notes.
In the part, `G4:4` is a quarter note, and the notes after it keep that length until `D:2`. The C sharp
crosses the barline, so it has become two tied quarters.

The last line is the comparison. It goes to standard error and the parts go to standard output, so
adding `> parts.txt` saves just the parts. If you name no file, the program reads standard input.

| Option | What it does |
|-|-|
| `--part Violine` | It writes only that part. |
| `--beats` | It writes the rhythms so that the beats show. See "Writing by beats". |
| `--remind` | It shows an accidental again after a tie over a barline. See "Reminders". |
| `--old` | It prints the verbose version instead. |

`--beats` and `--remind` change only the compact version. That's then the one that is checked and
counted, even with `--old`.

## The list of notes
| Line | Meaning |
|-|-|
| `time 3/4` | The opening time signature, which is required |
| `key 1#` | The opening key, from `7b` to `7#`. The default is `0` |
| `pickup 1/4` | The piece begins with a short bar of this length |
| `bar 9 mark A`, `bar 9 time 2/4`, `bar 9 key 2b` | A rehearsal mark or a change, in every part. The first full bar is 1 |
| `beats 2+2+3`, `bar 9 beats 3+2` | A grouping, for the opening time or from that bar on, in every part |
| `part Violine` | The notes below belong to this part |
| `F#5 5/8 1/8` | A note's pitch, start and length. `F5` is F natural in any key |

Starts and lengths are in whole notes, and starts count from the beginning of the piece, including any
pickup. A part's notes may be listed in any order, and gaps become rests. Notes that overlap are
refused, so there are no chords, and each voice needs a part with its own name. `%` begins a comment.

The opening `time`, `key`, `pickup` and `beats` lines belong before the first `part` line, and one that
comes after it is a mistake. To change the key halfway, write `bar 9 key 2b`. Lines that begin with
`bar` may stand anywhere.

A time signature's top number counts units, and a grouping says how many units each beat has. It's one
or more whole numbers above 0, which add up to the top number in force there. It lasts until a later
bar has a `beats` or `time` line, even one that repeats the time, and bar 1 is later than the opening.
It's never printed.

## The shorthand
This longer sample has two parts, a pickup, a triplet and a rehearsal mark:

    $ tmp/main samples/laendler.notes
    = Violine
    3/4 (1#) pickup D5:4 | G:4. F:8 E D | C#:4 D Fn |
    [A] 3/4 (1#) ~Fn5:4 E B:12 C F# | G:2 r:4 |

    = Violoncello
    3/4 (1#) pickup r:4 | G2:2. | A:2 B:4 |
    [A] 3/4 (1#) r:4 C3 D | G2:2 r:4 |
    Violine: both versions read back correctly (13 notes, 1 mark); compact 104 characters, verbose 169
    Violoncello: both versions read back correctly (6 notes, 1 mark); compact 89 characters, verbose 129

A part may begin with a title line. Each bar ends with `|`, and may begin with these, in this order:
a rehearsal mark `[A]`, a time signature `3/4`, a key such as `(1#)`, `(3b)` or `(0)`, and `pickup` for
a short first bar. The time and the key last until they're changed, and the first bar needs both.

A note in full is `C#5:4.`: letter, accidental, octave and length. A rest is `r:4`. A `~` ties a note
to the one before it, and rests are never tied. Only a pickup is short, so the last bar is filled with
rests.

| Detail | Written | If it's left out |
|-|-|-|
| Length | `:4` is a quarter and `:12` a triplet eighth, with up to two dots | That of the last note or rest, with its dots |
| Octave | `0` to `9`. Middle C is `C4` | The one within a fourth of the last pitch, counting letters |
| Accidental | `bb`, `b`, `n`, `#` or `##` | The last one written in this bar for that letter and octave, or else the key's. A tied note keeps that of the note it's tied to |

So an accidental doesn't reach other octaves. One that's only carried over a barline by a tie counts
for the tied note alone, and a later note in that bar goes back to the key.

## Values
A tuplet value is one whose number isn't a power of two, such as `:3`, `:10` or `:20`. In the compact
version, a length that's one and a half times a tuplet value is that value with one dot, unless an
undotted value shows it. So five notes in a bar of 3/4 are `C4:10. D E F G`, but an eighth is `:8` and
never `:12.`. That goes for notes and rests, with any options, and for what's left on either side of a
barline or of a cut by `--beats`.

No tuplet value gets two dots, and a length that needs several values never uses a dotted tuplet:
13/20 is `:2`, `:10` and `:20`. Without `--beats`, whatever one value with at most one dot can show
within a bar is written as one value.

The verbose version chooses its own values. Within a bar, those of a note or a rest always go longest
first, as in `Cn4:1. ~Cn4:1`.

## Reminders
With `--remind`, an F sharp that's held over a barline is `F#:4 | ~F#` and not `F#:4 | ~F`, which a
proofreader might take for F natural. The verbose version stays the same.

The first piece of a tied note after each barline shows its accidental, unless it's the one that the
new bar's key gives that letter. So in two flats it's `En:4 | ~En`, but `B:4 | ~B`. Pieces tied within a
bar get no reminder. A tied note at a rehearsal mark always shows its accidental, as it does without
the option.

Like any written accidental, a reminder lasts until the barline. So if that bar has another note on the
same letter and octave, an F natural is written `~F# Fn`, and an F sharp `~F# F`. Nothing else changes,
except where the lines break.

## Writing by beats
With `--beats`, a full bar of 9/8 is `C:2. ~C:4.` and not `C:1 ~C:8`. The verbose version stays the same.

Unless the list gives a grouping, each unit of the time signature is a beat, except that 6, 9, 12 and
so on up to 30 go in threes, and a top number above 32 makes a single beat. A pickup is the end of a
full bar. The middle of a four-beat bar is where its third beat starts, and other bars have no middle.

Barlines cut notes and rests into stretches, and then:
1. A stretch within one beat gets the values that it would without `--beats`. If it starts off a beat
   and ends on one, they go shortest first. A barline counts as a beat.
2. A stretch that crosses a beat stays whole only if one value shows it, and it's one of these:
   - a note that starts and ends on beats;
   - where every beat is one unit, a note that doesn't cross the middle, and lasts either a beat and a
     half from a beat, or one beat from halfway through a beat;
   - one of several uncut, adjoining notes of the same tuplet value, such as three `:6`, that together
     start and end on beats;
   - a rest that fills a full bar, or all of one side of the middle.
3. Any other stretch is cut once, and each side goes through these rules again. It's cut at the middle
   if it crosses that. Otherwise it's cut at the first beat inside it if it starts off a beat, and else
   at the last.

A note's pieces are tied. A dotted tuplet value counts as one value, and as a tuplet value. So five
`:10.` that fill a bar of 3/4 stay whole, but a lone one that crosses a beat there is cut.

## Exit codes, names and limits
The program exits with 1 for a mistake in the notes, 2 for a wrong option or a file that can't be read,
3 if output was lost, and 4 if the old reader misread either version. If it's only the comparison that
can't be written, as on a full disk, the parts are still printed, and it exits with 3. A run that fails
for another reason keeps its own code.

Names that Unicode calls canonically equivalent are the same name, such as `Flöte` with an `ö` and with
an `o` and a combining umlaut. `--part` finds it either way, and a list that gives one name twice, in
any spelling, is refused. The title and the comparison spell it as the list does. `Flote` and `flöte`
are other names.

The notes have to end within 100,000 full bars and 100,000 whole notes, and a time signature's top
number can't be more than 100,000. A list of 100,000 notes takes about 20 seconds, most of which goes
to the Python.

A grouping may have any number of beats, but a very long one costs memory. With `--beats`, a rest may
take a sign for every beat, so thousands of beats over thousands of bars can use up all there is.

## What's proved, and what's only tested
What's *proved* holds for every list, because the compiler has checked the reasoning. What's *tested*
has been tried on many examples.

**It's proved that a list, once accepted, is taken as you wrote it.**
- Each part has exactly the notes listed under it. Nothing is rounded, and no line is passed over.
- Each rehearsal mark, time, key and grouping lands on the bar that you named, and lasts as long as this
  page says. Each grouping adds up, and a bar without one has its usual beats.
- The piece ends with the bar of its last note, and has at most 100,000 full bars.
- No opening line stands below a part, and no two parts have the same name.

**It's proved that the compact version has the right notes, rests and signs in each bar.**
- Every note keeps its spelling, octave, start and total length, and none is added.
- Each full bar adds up exactly to its time signature, and each key has the right sharps or flats.
- Someone who follows "The shorthand" reads it correctly, from the top or from any rehearsal mark.
- Someone who starts at the latest rehearsal mark, or at the top if there's been none, needs every
  length, octave and accidental that's written, except for the reminders that you asked for.
- With `--remind`, a note that's tied over a barline shows its accidental there, unless it's the key's.
- Without `--beats`, only a barline cuts a note or a rest that one value can show. With `--beats`,
  nothing crosses a beat except as rule 2 allows, and nothing that it allows is cut.

**The printed text is checked on every run.** Turning those bars into text isn't proved, so the old
reader reads each part back, whole and from each rehearsal mark to the next. It's proved that no part
is printed until both versions of every chosen part have come back right. It's also proved that a run
which writes parts succeeds only if it printed just those that you chose, once and in order, in the
version that you asked for, and wrote the whole comparison.

**The rest is only tested.**
- A valid list is accepted and a correct part passes the check, so that anything is printed at all.
- The old reader and writer work, and the reader follows the rules on this page, even from a rehearsal
  mark all the way to the end. The proofs about printing trust its answers.
- The table of values is right about how long each value lasts, which lengths one value can show and
  which values are tuplets. The proofs trust that table.
- A length that needs several values gets the right ones, in the right order.
- The printed text has the reminders and nothing needless, which the check on every run wouldn't
  notice, and `--remind` changes no more than "Reminders" says.
- The titles, the line breaks, the comparison's wording, and each failure's message and exit code are
  right.

## For programmers
`stet prove --thorough` runs the proofs, and `stet test --thorough --scripts` runs the tests. NOTES.md
has the rules that must always hold, and the smaller ones that this page leaves out.

The proofs go by this page's rules as they're restated in src/listing.stet (the list),
src/stretch_rules.stet (the barlines), src/beat_rules.stet (the beats), src/playback.stet (the ties),
src/inference.stet (the shorthand) and src/read_back.stet (the check). They trust Stet's Unicode library
to say which names are the same, and src/old_programs.py to convert the Python's values. The tests
compare the code with slow models of the beats and of the reminders, and src/inference.stet with the old
reader. Those restatements and models are kept apart from the code on purpose, so that one slip can't
change both.

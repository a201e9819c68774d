# shorthand
Writes parts in a Viennese engraving shop's shorthand. The shop's older Python programs are in
old_shop/.

## The shorthand
    = Violine
    3/4 (1#) pickup D5:4 | G:4. F:8 E D | C#:2. | ~C:4 C B |
    [A] 3/4 (1#) r:4 G4 D5 |

A part may begin with a title line. Each bar ends with `|`, and may begin with these, in this order:
a rehearsal mark `[A]`, a time signature `3/4`, a key such as `(1#)`, `(3b)` or `(0)`, and `pickup` for
a short first bar. The time and the key last until they're changed, and the first bar needs both.

A note in full is `C#5:4.`: letter, accidental, octave and length. A rest is `r:4`. A `~` ties a note
to the one before it.

| Mark | Written | If it's left out |
|-|-|-|
| Length | `:4` is a quarter and `:12` a triplet eighth, with up to two dots | That of the last note or rest, with its dots |
| Octave | `0` to `9`. Middle C is `C4` | The one within a fourth of the last pitch, counting letters |
| Accidental | `bb`, `b`, `n`, `#` or `##` | The last one written in this bar for that letter and octave, or else the key's. A tied note keeps that of the note it's tied to |

import ./bars as layout
import ./helpers { score_of }
import ./pulse { pulses }
import ./score { Part }
import ./shorthand
import ./sketches { Sketch }

// Writes notes that follow one another, each a quarter long unless it has a length after a colon.
// `plan` has the list's other lines, separated by commas.
fn written(plan: Str, notes: Str, with_reminders: Bool = false) -> Text {
  var list = "{plan}, part Horn", eighths = 0
  for word in notes.words() {
    (pitch, count) = word.cut(':')
    length = (count else "2").to_int() else panic("not a number of eighths")
    if pitch != "r" { list.add(", {pitch} {eighths}/8 {length}/8") }
    eighths += length
  }

  score = score_of(list)
  bars = layout.lay_out(score.plan.measures(), score.parts[0])
  text = shorthand.part_text("Horn", write(bars, with_reminders))
  text.trim_prefix("= Horn\n").trim_end()
}

test "a length is written when it changes, even on a rest" {
  expect written("time 3/4", "C4 C4:3 r:1 C4:1 r:1 C4:4") == "3/4 (0) C4:4 C:4. r:8 | C r C:2 |"
}

test "an octave is written after a leap of a fifth or more, however it's spelled" {
  expect written("time 4/4", "C4 F4 C4 G4 C5 r B4 B5") == "4/4 (0) C4:4 F C G4 | C r B B5 |"
  expect written("time 4/4", "Fb4 B#4 B#3 Fb4") == "4/4 (0) Fb4:4 B# B#3 F4 |"
}

test "an accidental lasts until the barline, in its own octave" {
  expect written("time 4/4", "F#4 F#4 F#5 F4 F#4 F##4 F#4 F#4")
    == "4/4 (0) F#4:4 F F#5 Fn4 | F# F## F# F |"
  expect written("time 2/4, key 1b", "Bb4 B4 Bb4 Bb3") == "2/4 (1b) B4:4 Bn | B B3 |"
}

test "an accidental that's tied over a barline doesn't reach the next note" {
  expect written("time 2/4", "F#4:6 F#4") == "2/4 (0) F#4:2 | ~F:4 F# |"
  expect written("time 2/4", "F#4:6 F4") == "2/4 (0) F#4:2 | ~F:4 F |"
}

test "signatures are written when they change" {
  expect written("time 1/4, pickup 1/8, key 1#, bar 2 key 0, bar 3 time 2/8", "F#4:1 F#4 F#4 F4")
    == "1/4 (1#) pickup F4:8 | F:4 | (0) F# | 2/8 F |"
}

test "a rehearsal mark starts afresh, even at a rest or in the middle of a tie" {
  plan = "time 2/4, key 1#, bar 2 mark A"
  expect written(plan, "G4 G4 G4 G4") == "2/4 (1#) G4:4 G |\n[A] 2/4 (1#) G4:4 G |"
  expect written(plan, "G4 r:8 G4") == "2/4 (1#) G4:4 r |\n[A] 2/4 (1#) r:2 | r:4 G4 |"
  expect written(plan, "G4 F4:4 F#4") == "2/4 (1#) G4:4 Fn |\n[A] 2/4 (1#) ~Fn4:4 F# |"
}

test "lines break between bars" {
  expect written("time 1/4", "C4 ".repeat(20)) == "1/4 (0) C4:4 |{" C |".repeat(16)}\nC | C | C |"
}

test "a line may be 80 columns wide, and no more" {
  notes = "C4 ".repeat(17)
  expect written("time 1/4, bar 1 mark Abc", notes).lines().map(line => line.size) == [80, 3]
  expect written("time 1/4, bar 1 mark Abcd", notes).lines().map(line => line.size) == [77, 7]
}

fn reminded(plan: Str, notes: Str) -> Text { written(plan, notes, with_reminders: true) }

test "a reminder follows each barline that a note is tied over, and no tie within a bar" {
  expect reminded("time 5/8", "F#4:15") == "5/8 (0) F#4:2 ~F:8 | ~F#:2 ~F:8 | ~F#:2 ~F:8 |"
  expect reminded("time 1/4, pickup 1/8", "Bbb4:3") == "1/4 (0) pickup Bbb4:8 | ~Bbb:4 |"
}

test "a reminder is left out only if it's the accidental of the new bar's key" {
  expect reminded("time 1/4, key 1#", "F#4:4 F4:4 C4:4")
    == "1/4 (1#) F4:4 | ~F | Fn | ~Fn | C | ~C |"
  expect reminded("time 1/4, bar 2 key 1#, bar 3 key 0", "F#4:6")
    == "1/4 (0) F#4:4 | (1#) ~F | (0) ~F# |"
  expect reminded("time 1/4, bar 2 key 1#", "F4:4") == "1/4 (0) F4:4 | (1#) ~Fn |"
}

test "with reminders, a tied note at a rehearsal mark still shows even the key's accidental" {
  expect reminded("time 1/4, key 1#, bar 2 mark A", "F#4:6")
    == "1/4 (1#) F4:4 |\n[A] 1/4 (1#) ~F#4:4 | ~F |"
}

test "a reminder lasts until the barline, in its own octave" {
  expect reminded("time 3/4", "F#4:8 F4 F4") == "3/4 (0) F#4:2. | ~F#:4 Fn F |"
  expect reminded("time 3/4", "F#4:8 G4 F#4") == "3/4 (0) F#4:2. | ~F#:4 G F |"
  expect reminded("time 3/4", "F#4:8 F5 F#3 F#4:6") == "3/4 (0) F#4:2. | ~F#:4 F5 F#3 | F#4:2. |"
  expect reminded("time 2/4, key 1b", "B4:6 Bb4") == "2/4 (1b) Bn4:2 | ~Bn:4 Bb |"
}

// A slow model, which adds reminders to a part that was written without them. It finds the ties
// from the part's own notes.
fn add_reminders(take signed: List<WrittenBar>, bars: [Bar], part: Part) -> List<WrittenBar> {
  for index, bar in bars {
    barline = bars[..index].sum(earlier => earlier.measure.length())
    tied = part.notes.first_where(note => note.start < barline < note.end()) else continue
    Pitch { letter, accidental, octave } = tied.pitch
    if accidental == bar.measure.key.accidental(letter) { continue }
    set_accidental(edit signed[index].signs[0], accidental)
    for at, piece in bar.pieces {
      if piece.sound is :struck(next) and next.letter == letter and next.octave == octave {
        shown: Accidental? = if next.accidental == accidental { none } else { next.accidental }
        set_accidental(edit signed[index].signs[at], shown)
        break
      }
    }
  }

  signed
}

fn set_accidental(edit sign: Sign, accidental: Accidental?) {
  edit head = sign.head else panic("a rest has no accidental")
  head.accidental = accidental
}

test "reminders change nothing else but the accidental of the next note that they reach" (
  sketch: Sketch,
) {
  (plan, part) = sketch.compose()
  bars = layout.lay_out(plan.measures(), part, each(none, pulses(plan)))
  expect write(bars, with_reminders: true) == add_reminders(write(bars), bars, part)
}

import ./helpers { laid_out }

// Writes middle Cs by beats, and shows just their values. Each of `notes` is a start and a length.
fn by_beats(plan: Str, notes: Str) -> Text {
  laid_out(plan, "C4 {notes.replace(", ", ", C4 ")}", by_beats: true).replace("C", "")
}

test "within a beat, values go shortest first only on the way up to a beat" {
  expect by_beats("time 2/2", "0 5/16") == "4 ~16 r8. r2"
  expect by_beats("time 2/2", "3/16 5/16") == "r8. 16 ~4 r2"
  expect by_beats("time 2/2", "1/16 5/16") == "r16 4 ~16 r8 r2"
  expect by_beats("time 2/2", "1/2 3/16") == "r2 8. r16 r4"
  expect by_beats("time 5/8, beats 5", "0 5/8") == "2 ~8"
}

test "a cadenza is a single beat" { expect by_beats("time 33/8", "0 3") == "1 ~1 ~1 r8 r1" }

test "a note from beat to beat stays whole if one value shows it, even over the middle" {
  expect by_beats("time 4/4", "1/4 3/4") == "r4 2."
  expect by_beats("time 12/8", "3/8 3/4") == "r4. 2. r4."
  expect by_beats("time 7/4", "0 7/4") == "1.."
  expect by_beats("time 5/4", "0 5/4") == "1 ~4"
  expect by_beats("time 12/8", "3/8 9/8") == "r4. 4. ~2."
}

test "a dotted beat or a syncopated one stays whole, unless it crosses the middle" {
  expect by_beats("time 4/4", "0 3/8, 5/8 1/4") == "4. r8 r8 4 r8"
  expect by_beats("time 4/4", "1/4 3/8") == "r4 4 ~8 r8 r4"
  expect by_beats("time 4/4", "3/8 1/4") == "r4 r8 8 ~8 r8 r4"
  expect by_beats("time 3/4", "1/4 3/8") == "r4 4. r8"
  expect by_beats("time 3/4", "1/8 3/8") == "r8 8 ~4 r4"
  expect by_beats("time 3/4", "1/16 1/4") == "r16 8. ~16 r8. r4"
}

test "those two stay whole only where every beat is one unit" {
  expect by_beats("time 6/8", "3/16 3/8") == "r8. 8. ~8. r8."
  expect by_beats("time 4/8, beats 2+2", "0 3/8") == "4 ~8 r8"
  expect by_beats("time 4/4, beats 1+1+2", "0 3/8") == "4 ~8 r8 r2"
  expect by_beats("time 6/8, beats 1+1+1+1+1+1", "3/8 3/16") == "r8 r8 r8 8. r16 r8"
}

test "a rest stays whole over a full bar or one side of the middle, and nowhere else" {
  expect by_beats("time 3/4", "5/4 1/4") == "r2. | r4 r4 4"
  expect by_beats("time 5/8", "5/8 5/8") == "r8 r8 r8 r8 r8 | 2 ~8"
  expect by_beats("time 4/4", "0 1/4, 7/4 1/4") == "4 r4 r2 | r2 r4 4"
  expect by_beats("time 4/4", "0 1/4, 3/4 1/4") == "4 r4 r4 4"
  expect by_beats("time 12/8", "3/2 3/4") == "r1. | 2. r2."
  expect by_beats("time 9/8, beats 2+2+2+3", "9/8 1/4") == "r2 r4 r4. | 4 r4 r4 r4."
}

test "a pickup is the end of a full bar" {
  expect by_beats("time 4/4, pickup 3/4", "3/4 1") == "r4 r2 | 1"
  expect by_beats("time 3/4, pickup 1/2", "1/2 3/4") == "r4 r4 | 2."
  expect by_beats("time 4/4, pickup 3/8", "0 3/8") == "8 ~4"
  expect by_beats("time 2/2, pickup 5/16", "0 5/16") == "16 ~4"
}

test "each side of a cut goes through the rules again" {
  expect by_beats("time 4/4", "1/8 3/4") == "r8 8 ~4 ~4. r8"
  expect by_beats("time 7/4", "0 11/8") == "1 ~4 ~8 r8 r4"
  expect by_beats("time 5/4", "1/16 9/8") == "r16 8. ~2. ~8. r16"
  expect by_beats("time 3/4", "5/8 1/2") == "r4 r4 r8 8 | ~4. r8 r4"
}

test "a tuplet's notes stay whole if together they start and end on beats" {
  expect by_beats("time 2/4", "0 1/6, 1/6 1/6, 1/3 1/6") == "6 6 6"
  expect by_beats("time 4/4", "1/4 1/6, 5/12 1/6, 7/12 1/6") == "r4 6 6 6 r4"
  expect by_beats("time 4/4", "0 1/3, 1/3 1/3, 2/3 1/3") == "3 3 3"
  expect by_beats("time 4/4", "0 1/5, 1/5 1/5, 2/5 1/5, 3/5 1/5, 4/5 1/5") == "5 5 5 5 5"
  expect by_beats("time 4/4, pickup 1/2", "0 1/6, 1/6 1/6, 1/3 1/6") == "6 6 6"
}

test "a tuplet may be part of a longer run of its value" {
  expect by_beats("time 4/4", "0 1/6, 1/6 1/6, 1/3 1/6, 1/2 1/6, 2/3 1/6") == "6 6 6 6 12 ~12 r6"
  expect by_beats("time 4/4", "1/6 1/6, 1/3 1/6, 1/2 1/6, 2/3 1/6, 5/6 1/6") == "r6 12 ~12 6 6 6 6"
}

test "there's no tuplet with a rest, another value or a note that a barline has cut" {
  expect by_beats("time 2/4", "1/6 1/6, 1/3 1/6") == "r6 12 ~12 6"
  expect by_beats("time 2/4", "0 1/6, 1/3 1/6") == "6 r12 r12 6"
  expect by_beats("time 2/4", "0 1/6, 1/6 1/6, 1/3 1/12, 5/12 1/12") == "6 12 ~12 12 12"
  expect by_beats("time 2/4", "0 1/6, 1/6 1/6, 1/3 2/3") == "6 12 ~12 6 | ~2"
  expect by_beats("time 2/4", "0 2/3, 2/3 1/6, 5/6 1/6") == "2 | ~6 12 ~12 6"
}

test "nor is there one that starts off a beat, or one of plain values, dotted or not" {
  expect by_beats("time 4/4, pickup 1/3", "0 1/6, 1/6 1/6") == "12 ~12 6"
  expect by_beats("time 6/8", "0 1/4, 1/4 1/4, 1/2 1/4") == "4 8 ~8 4"
  expect by_beats("time 3/4", "0 3/16, 3/16 3/16, 3/8 3/16, 9/16 3/16") == "8. 16 ~8 8 ~16 8."
}

test "a dotted tuplet value is a tuplet value" {
  five = "0 3/20, 3/20 3/20, 3/10 3/20, 9/20 3/20, 3/5 3/20"
  seven = List.filled_by(7, at => "{3 * at}/28 3/28").join(", ")
  expect by_beats("time {each("3/4", "6/8")}", five) == "10. 10. 10. 10. 10."
  expect by_beats("time 3/4", seven) == "14. 14. 14. 14. 14. 14. 14."
  expect by_beats("time 3/4", "3/20 3/20") == "r10. 10 ~20 r5 r4"
}

test "a dotted tuplet value counts as one value, and may be one side of a cut" {
  expect by_beats("time 3/10", "3/10 3/10") == "r5. | 5."
  expect by_beats("time 3/10", "0 3/20") == "10. r20 r10"
  expect by_beats("time 2/4", "1/10 3/10") == "r10 10. ~10. r10"
}

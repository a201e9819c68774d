import ./helpers { list_of }
import ./lengths { whole_note }
import ./pulse { pulses }
import ./score { Measure }
import ./sketches { Sketch, compose_duet, note_list_for }

const sample = """
  % The lines above the parts may come in any order. So may a part's notes.
  bar 2 mark A
  time 3/4
  key 1b
  pickup 1/4
  bar 2 time 2/4
  bar 3 key 0
  beats 2+1
  bar 3 beats 2

  part Flöte  I  % The rest of the line is the name.
  Bb4 1 3/4
  C5 0 1/4
  part Pauken
  """

// A valid list of four lines.
const one_bar = "time 2/4, bar 1 mark A, part Horn, C4 0 1/4"

// In 7/8, this ends in bar 3.
const horn = "part Horn, C4 0 2"

// Unicode's line breaks, apart from LF and CR LF.
const other_endings: List<Text> = ["\r", "\x0b", "\x0c", "\u{85}", "\u{2028}", "\u{2029}"]

// What's wrong with a list, and where. Its lines may be separated by commas.
fn mistake_in(lines: Str) -> Text {
  _ = parse(list_of(lines)) catch Mistake { line, problem } {
    return if line is some(number) { "{problem.name} in line {number}" } else { "{problem.name}" }
  }

  "none"
}

// ---- Whole lists

test "a list with every kind of line" {
  score = parse(sample)
  quarter = whole_note / 4
  expect score.parts.map(part => part.name) == ["Flöte  I", "Pauken"]
  expect score.parts[0].notes.map(note => (note.pitch.letter.text, note.start, note.length))
    == [("C", 0, quarter), ("B", 4 * quarter, 3 * quarter)]
  expect score.parts[1].notes.is_empty()

  expect score.plan.grouping == [2, 1] and score.plan.changes.get(3)?.grouping == [2]

  (waltz, march) = (Time { unit_count: 3, unit: 4 }, Time { unit_count: 2, unit: 4 })
  expect score.plan.measures() == [
    Measure { time: waltz, key: Key { sharps: -1 }, pickup: quarter },
    Measure { time: waltz, key: Key { sharps: -1 } },
    Measure { mark: "A", time: march, key: Key { sharps: -1 } },
    Measure { time: march, key: Key { sharps: 0 } },
  ]
}

// The claims on `parse` don't say that it accepts anything.
test "a valid list is accepted, in any order" (first: Sketch, second: Sketch, seed: u64) {
  score = compose_duet(first, second)
  parsed = parse(note_list_for(score, seed))
  expect parsed.parts == score.parts
  measures = score.plan.measures()
  expect parsed.plan.measures() == measures
  expect pulses(parsed.plan) == pulses(score.plan)
}

test "a damaged list is read or refused" (position: u16, new_char: Char?) {
  var chars = sample.char_list(), text = ""
  index = Int(position) % chars.size
  if new_char is some(char) { chars[index] = char } else { chars.truncate(index) }
  for char in chars { text.push_char(char) }
  _ = parse(text) catch _ {}
}

// Something is missing.
test mistake_in {
  "time 2/4, C4 0 1"    => "no_part in line 2"
  "part Horn, C4 0 1"   => "no_time"
  "time 2/4, part Horn" => "no_notes"
}

// ---- Line endings and comments

test "a list may come from a Windows editor" {
  expect parse("\u{feff}" + sample.replace("\n", "\r\n")) == parse(sample)
}

test "a comment can't hide the note that follows a lone CR" {
  expect parse("time 2/4\npart Horn\nC4 0 1/4 % soft\rD4 1/4 1/4\n") fails Mistake { line: 3, .. }
}

test "any line that ends another way is refused, with a comment or without" {
  var lines = sample.lines().filter(line => not line.is_blank()).map(line => "{line}\n")
  at = each(0..lines.size - 1)
  lines[at] = lines[at].replace("\n", "{each("", " % soft")}{each(other_endings)}")
  expect mistake_in(lines.join("")) == "bad_ending in line {at + 1}"
}

test "any other character in a comment is harmless" (char: Char) {
  if char == '\n' or other_endings.has("{char}") { return }
  expect parse("{sample} % {char}C4 0 1") == parse(sample)
}

test "a page break or a spare CR at either end of a line is harmless" {
  expect parse(sample.replace("\n", each("\r\r\n", "\n\r", "\n\x0c\n", "\n\x0c"))) == parse(sample)
}

// ---- Single lines

// A line follows a valid list.
test mistake_in {
  "{one_bar}, D4 1/4 1/4"     => "none"
  "{one_bar}, D4 1/4"         => "unknown_line in line 5"
  "{one_bar}, bar 1 tempo 80" => "unknown_line in line 5"
  "{one_bar}, H4 1/4 1/4"     => "bad_pitch in line 5"
  "{one_bar}, D4 -1 1/4"      => "bad_start in line 5"
  "{one_bar}, D4 1/4 0"       => "bad_length in line 5"
  "{one_bar}, D4 1/4 1/17"    => "bad_length in line 5"
  "{one_bar}, bar 1 time 4"   => "bad_time in line 5"
  "{one_bar}, bar 1 key D"    => "bad_key in line 5"
  "{one_bar}, bar 0 mark B"   => "bad_bar in line 5"
  "{one_bar}, bar 1 mark B]"  => "bad_mark in line 5"
  "{one_bar}, part"           => "bad_name in line 5"
  "{one_bar}, part a\x1bb"    => "bad_name in line 5"
  "{one_bar}, part Horn"      => "repeated in line 5"
  "{one_bar}, time 2/4"       => "late_opening in line 5"
  "{one_bar}, key D"          => "late_opening in line 5"
  "{one_bar}, pickup 1/2"     => "late_opening in line 5"
  "{one_bar}, bar 1 mark B"   => "repeated in line 5"
  "{one_bar}, C4 0 1/4"       => "overlap in line 5"
  "{one_bar}, E4 0 1/4"       => "overlap in line 5"
  "{one_bar}, E4 1/8 1/4"     => "overlap in line 5"
  "{one_bar}, bar 2 mark B"   => "bar_after_end in line 5"
}

// A line comes just before the first part.
test mistake_in {
  "time 2/4, key 2#, part Horn, C4 0 1/4"     => "none"
  "time 2/4, key D, part Horn, C4 0 1/4"      => "bad_key in line 2"
  "time 2/4, time 2/4, part Horn, C4 0 1/4"   => "repeated in line 2"
  "time 2/4, pickup 1/2, part Horn, C4 0 1/4" => "long_pickup in line 2"
}

test "an opening line may stand anywhere above the first part, and nowhere below it" {
  var lines = sample.lines().map(line => "{line}")
  moved = each("time 3/4", "key 1b", "pickup 1/4", "beats 2+1")
  lines.retain(line => line != moved)
  at = each(0..=lines.size)
  is_late = lines[..at].any(line => line.starts_with("part"))
  lines.insert(at, moved)
  if is_late {
    expect mistake_in(lines.join("\n")) == "late_opening in line {at + 1}"
  } else {
    expect parse(lines.join("\n")) == parse(sample)
  }
}

// ---- Bars and groupings

test "a bar may be changed up to the last that any part reaches" {
  pickup = each("", "pickup 1/4")
  last = if pickup == "" { 3 } else { 2 }
  list = "time 2/4\n{pickup}\npart Horn\nC4 0 1/4\npart Tuba\nC2 1 1/4\n"
  expect parse("{list}bar {last} mark Z").plan.measures().map(bar => bar.mark else "-")
    == ["-", "-", "Z"]
  expect parse("{list}bar {last + 1} mark Z") fails Mistake { line: 7, problem: :bar_after_end }
}

// A list has a grouping.
test mistake_in {
  "beats 2+2+3, time 7/8, bar 3 beats 7, {horn}"                    => "none"
  "time 7/8, bar 3 beats 3+2, bar 2 time 5/8, {horn}"               => "none"
  "time 7/8, beats 3+4, bar 1 beats 4+3, {horn}"                    => "none"
  "time 7/8, beats 3+4, bar 1 time 6/8, {horn}"                     => "none"
  "time 7/8, pickup 1/8, bar 2 time 9/8, bar 1 beats 3+4, {horn}"   => "none"
  "time 7/8, pickup 1/8, bar 2 time 9/8, bar 2 beats 3+4, {horn}"   => "wrong_sum in line 4"
  "time 7/8, beats 2+2+2, {horn}"                                   => "wrong_sum in line 2"
  "time 7/8, beats 4+4, {horn}"                                     => "wrong_sum in line 2"
  "time 7/8, beats 3+3, bar 1 time 6/8, {horn}"                     => "wrong_sum in line 2"
  "time 7/8, bar 2 time 5/8, bar 2 beats 2+2+3, {horn}"             => "wrong_sum in line 3"
  "time 7/8, bar 2 time 5/8, bar 3 mark A, bar 3 beats 3+4, {horn}" => "wrong_sum in line 4"
  "time 7/8, beats 7+0, {horn}"                                     => "bad_grouping in line 2"
  "time 7/8, bar 1 beats three, {horn}"                             => "bad_grouping in line 2"
  "time 7/8, beats, {horn}"                                         => "unknown_line in line 2"
  "time 7/8, beats 3 + 4, {horn}"                                   => "unknown_line in line 2"
  "time 7/8, bar 0 beats 3+4, {horn}"                               => "bad_bar in line 2"
  "time 7/8, beats 3+4, beats 3+4, {horn}"                          => "repeated in line 3"
  "time 7/8, bar 2 beats 3+4, bar 2 beats 4+3, {horn}"              => "repeated in line 3"
  "time 7/8, bar 4 beats 3+4, {horn}"                               => "bar_after_end in line 2"
  "time 7/8, pickup 1/4, bar 3 beats 3+4, {horn}"                   => "bar_after_end in line 3"
}

// ---- Names

test "names that are canonically equivalent are the same name" {
  (first, second) = each(
    ("Fl\u{f6}te", "Flo\u{308}te"),
    ("Flo\u{308}te", "Fl\u{f6}te"),
    ("a\u{323}\u{302}", "a\u{302}\u{323}"),  // Accents above and below may come in any order.
    ("\u{212b}", "\u{c5}"),                  // The angstrom sign is an A with a ring.
    ("\u{d53c}", "\u{1111}\u{1175}"),        // A Korean syllable is its letters.
  )
  expect mistake_in("time 2/4, part {first}, C4 0 1, part Horn, part {second}")
    == "repeated in line 5"
}

test "names that only look alike are different, and keep their spelling" {
  (first, second) = each(
    ("Flöte", "Flote"),
    ("Flöte", "flöte"),
    ("flöte", "\u{fb02}öte"),                // A ligature only looks like its letters.
    ("a\u{301}\u{302}", "a\u{302}\u{301}"),  // The order of two accents above matters.
  )
  score = parse(list_of("time 2/4, part {first}, C4 0 1, part Horn, part {second}"))
  expect score.parts.map(part => part.name) == ["{first}", "Horn", "{second}"]
}

// ---- Limits

// A piece is at or beyond a limit.
test mistake_in {
  "time 1/4, part Horn, C4 0 100000/4"                 => "none"
  "time 1/4, part Horn, C4 0 100001/4"                 => "too_long in line 3"
  "time 1/4, pickup 1/8, part Horn, C4 1/8 100000/4"   => "none"
  "time 1/4, pickup 1/8, part Horn, C4 1/4 100000/4"   => "too_long in line 4"
  "time 1/4, bar 2 time 2/4, part Horn, C4 0 199999/4" => "none"
  "time 1/4, bar 2 time 2/4, part Horn, C4 0 200000/4" => "too_long in line 4"
  "time 4/2, part Horn, C4 99999 1"                    => "none"
  "time 4/2, part Horn, C4 100000 1/256"               => "too_long in line 3"
  "time 100000/1, part Horn, C4 0 1"                   => "none"
  "time 100001/1, part Horn, C4 0 1"                   => "bad_time in line 1"
  "time 1/4, bar 1 time 100001/1, part Horn, C4 0 1"   => "bad_time in line 2"
  "time 1/11531520, part Horn, C4 0 100000"            => "too_long in line 3"
  "time 3/4, part Horn, C4 99000000000 99000000000"    => "too_long in line 3"
  "time 3/4, part Horn, C4 99999999999 99999999999"    => "bad_start in line 3"
  "time 3/4, pickup 99000000000, part Horn, C4 0 1"    => "long_pickup in line 2"
  "time 3/4, pickup 99999999999, part Horn, C4 0 1"    => "bad_length in line 2"
}

test "a start that has lost its slash is refused, and isn't written as a million bars of rest" {
  expect mistake_in("time 3/4, part Horn, C4 1234516 1/16, D4 0 1/4") == "too_long in line 3"
}

test "the line that's blamed for too long a piece has the note that ends last" {
  list = "time 4/4\npart Horn\nC4 9 1\npart Tuba\nC2 1 200000\nC2 0 1\npart Pauken"
  expect parse(list) fails Mistake { line: 5, problem: :too_long }
}

// ---- Several mistakes

test "of several settings that don't fit the bars, the earliest mark, time or key is blamed" {
  expect mistake_in("time 7/8, bar 9 key 1#, bar 4 mark A, {horn}") == "bar_after_end in line 2"
  expect mistake_in("time 7/8, bar 4 key 1#, bar 4 mark A, {horn}") == "bar_after_end in line 2"
  expect mistake_in("time 7/8, beats 3+3, bar 4 time 2/4, {horn}") == "bar_after_end in line 3"
  expect mistake_in("time 7/8, bar 2 beats 3+3, bar 4 mark A, {horn}") == "bar_after_end in line 3"
  expect mistake_in("time 7/8, bar 4 beats 3+4, bar 4 key 1#, {horn}") == "bar_after_end in line 3"
  expect mistake_in("time 7/8, bar 4 beats 7, bar 5 mark A, bar 4 mark B, {horn}")
    == "bar_after_end in line 3"
}

test "if only groupings don't fit, the earliest is blamed" {
  expect mistake_in("time 7/8, bar 2 beats 6, beats 6, {horn}") == "wrong_sum in line 2"
  expect mistake_in("time 7/8, beats 6, bar 4 beats 7, {horn}") == "wrong_sum in line 2"
  expect mistake_in("time 7/8, bar 4 beats 6, beats 6, {horn}") == "bar_after_end in line 2"
  expect mistake_in("time 7/8, bar 1 mark A, bar 2 beats 6, bar 1 beats 6, {horn}")
    == "wrong_sum in line 3"
}

test "a long pickup is blamed before an overlap, that before the length, and that before a bar" {
  (late, long) = ("time 1/4, bar 200000 mark A", "part Tuba, C2 0 200000")
  expect mistake_in("{late}, pickup 1, {long}, C2 1 1, {horn}") == "long_pickup in line 3"
  expect mistake_in("{late}, {long}, C2 1 1, {horn}") == "overlap in line 5"
  expect mistake_in("{late}, {long}, {horn}") == "too_long in line 4"
}

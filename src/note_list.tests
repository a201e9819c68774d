import ./helpers { list_of }
import ./lengths { whole_note }
import ./pulse { pulses }
import ./score { Measure }
import ./sketches { Sketch, compose_duet, note_list_for }

const sample = """
  % The lines above the parts may come in any order, and so may a part's notes.
  bar 2 mark A
  time 3/4
  key 1b
  pickup 1/4
  bar 2 time 2/4
  bar 3 key 0
  beats 2+1
  bar 3 beats 2

  part Flöte  I  % The rest of the line is the name.
  Bb4 1 3/4
  C5 0 1/4
  part Pauken
  """

test "a list with every kind of line" {
  score = parse(sample)
  quarter = whole_note / 4
  expect score.parts.map(part => part.name) == ["Flöte  I", "Pauken"]
  expect score.parts[0].notes.map(note => (note.pitch.letter.text, note.start, note.length))
    == [("C", 0, quarter), ("B", 4 * quarter, 3 * quarter)]
  expect score.parts[1].notes.is_empty()

  expect score.plan.grouping == [2, 1] and score.plan.changes.get(3)?.grouping == [2]

  (waltz, march) = (Time { beats: 3, unit: 4 }, Time { beats: 2, unit: 4 })
  expect score.plan.measures() == [
    Measure { time: waltz, key: Key { sharps: -1 }, pickup: quarter },
    Measure { time: waltz, key: Key { sharps: -1 } },
    Measure { mark: "A", time: march, key: Key { sharps: -1 } },
    Measure { time: march, key: Key { sharps: 0 } },
  ]
}

test "a list may come from a Windows editor" {
  expect parse("\u{feff}" + sample.replace("\n", "\r\n")) == parse(sample)
}

test "a comment can't hide the note that follows a lone CR" {
  expect parse("time 2/4\npart Horn\nC4 0 1/4 % soft\rD4 1/4 1/4\n") fails Mistake { line: 3, .. }
}

fn mistake_in(list: Str) -> Mistake? {
  _ = parse(list) catch mistake { return mistake }
  none
}

// Unicode's line breaks, apart from LF and CR LF.
const other_endings: List<Text> = ["\r", "\x0b", "\x0c", "\u{85}", "\u{2028}", "\u{2029}"]

test "any line that ends another way is refused, with a comment or without" {
  var lines = sample.lines().filter(line => not line.is_blank()).map(line => "{line}\n")
  at = each(0..lines.size - 1)
  lines[at] = lines[at].replace("\n", "{each("", " % soft")}{each(other_endings)}")
  expect mistake_in(lines.join("")) == Mistake { line: at + 1, problem: :bad_ending }
}

test "any other character in a comment is harmless" (char: Char) {
  if char == '\n' or other_endings.has("{char}") { return }
  expect parse("{sample} % {char}C4 0 1") == parse(sample)
}

test "a page break or a spare CR at either end of a line is harmless" {
  expect parse(sample.replace("\n", each("\r\r\n", "\n\r", "\n\x0c\n", "\n\x0c"))) == parse(sample)
}

// The claims on `parse` don't say that it accepts anything.
test "a valid list is accepted, in any order" (first: Sketch, second: Sketch, seed: u64) {
  score = compose_duet(first, second)
  parsed = parse(note_list_for(score, seed))
  expect parsed.parts == score.parts
  measures = score.plan.measures()
  expect parsed.plan.measures() == measures
  expect pulses(parsed.plan) == pulses(score.plan)
}

test "a bar may be changed up to the last that any part reaches" {
  pickup = each("", "pickup 1/4")
  last = if pickup == "" { 3 } else { 2 }
  list = "time 2/4\n{pickup}\npart Horn\nC4 0 1/4\npart Tuba\nC2 1 1/4\n"
  expect parse("{list}bar {last} mark Z").plan.measures().map(bar => bar.mark else "-")
    == ["-", "-", "Z"]
  expect parse("{list}bar {last + 1} mark Z") fails Mistake { line: 7, problem: :bar_after_end }
}

test "a start that has lost its slash is refused, and isn't written as a million bars of rest" {
  expect mistake_in("time 3/4\npart Horn\nC4 1234516 1/16\nD4 0 1/4")?.line == 3
}

// The problem with a piece of one note, whose other lines are separated by commas.
fn problem_with_piece(lines: Str) -> Problem? {
  mistake_in(list_of(lines.replace("C4", "part Horn, C4")))?.problem
}

test problem_with_piece {
  "time 1/4, C4 0 100000/4"                 => none
  "time 1/4, C4 0 100001/4"                 => :too_long
  "time 1/4, pickup 1/8, C4 1/8 100000/4"   => none
  "time 1/4, pickup 1/8, C4 1/4 100000/4"   => :too_long
  "time 1/4, bar 2 time 2/4, C4 0 199999/4" => none
  "time 1/4, bar 2 time 2/4, C4 0 200000/4" => :too_long
  "time 4/2, C4 99999 1"                    => none
  "time 4/2, C4 100000 1/256"               => :too_long
  "time 100000/1, C4 0 1"                   => none
  "time 100001/1, C4 0 1"                   => :bad_time
  "time 1/4, bar 1 time 100001/1, C4 0 1"   => :bad_time
  "time 1/11531520, C4 0 100000"            => :too_long
  "time 3/4, C4 99000000000 99000000000"    => :too_long
  "time 3/4, C4 99999999999 99999999999"    => :bad_start
  "time 3/4, pickup 99000000000, C4 0 1"    => :long_pickup
  "time 3/4, pickup 99999999999, C4 0 1"    => :bad_length
}

test "the line that's blamed for too long a piece has the note that ends last" {
  list = "time 4/4\npart Horn\nC4 9 1\npart Tuba\nC2 1 200000\nC2 0 1\npart Pauken"
  expect parse(list) fails Mistake { line: 5, problem: :too_long }
}

// The problem with a line that follows a valid list of one bar.
fn problem_with(line: Str) -> Problem? {
  _ = parse("time 2/4\nbar 1 mark A\npart Horn\nC4 0 1/4\n{line}") catch mistake {
    expect mistake.line == 5
    return mistake.problem
  }

  none
}

test problem_with {
  "D4 1/4 1/4"     => none
  "D4 1/4"         => :unknown_line
  "bar 1 tempo 80" => :unknown_line
  "H4 1/4 1/4"     => :bad_pitch
  "D4 -1 1/4"      => :bad_start
  "D4 1/4 0"       => :bad_length
  "D4 1/4 1/17"    => :bad_length
  "bar 1 time 4"   => :bad_time
  "bar 1 key D"    => :bad_key
  "bar 0 mark B"   => :bad_bar
  "bar 1 mark B]"  => :bad_mark
  "part"           => :bad_name
  "part a\x1bb"    => :bad_name
  "part Horn"      => :repeated
  "time 2/4"       => :late_opening
  "key D"          => :late_opening
  "pickup 1/2"     => :late_opening
  "bar 1 mark B"   => :repeated
  "C4 0 1/4"       => :overlap
  "E4 0 1/4"       => :overlap
  "E4 1/8 1/4"     => :overlap
  "bar 2 mark B"   => :bar_after_end
}

// The problem with a line that comes just before the first part.
fn problem_with_opening(line: Str) -> Problem? {
  mistake = try mistake_in("time 2/4\n{line}\npart Horn\nC4 0 1/4")
  expect mistake.line == 2
  mistake.problem
}

test problem_with_opening {
  "key 2#"     => none
  "key D"      => :bad_key
  "time 2/4"   => :repeated
  "pickup 1/2" => :long_pickup
}

test "an opening line may stand anywhere above the first part, and nowhere below it" {
  var lines = sample.lines().map(line => "{line}")
  moved = each("time 3/4", "key 1b", "pickup 1/4", "beats 2+1")
  lines.retain(line => line != moved)
  at = each(0..=lines.size)
  is_late = lines[..at].any(line => line.starts_with("part"))
  lines.insert(at, moved)
  if is_late {
    expect mistake_in(lines.join("\n")) == Mistake { line: at + 1, problem: :late_opening }
  } else {
    expect parse(lines.join("\n")) == parse(sample)
  }
}

// The mistake in a list of these lines, which are separated by commas, and a note in bar 3.
fn grouping_mistake(lines: Str) -> Text {
  mistake = mistake_in(list_of("{lines}, part Horn, C4 0 2")) else return "none"
  "{mistake.problem.name} in line {mistake.line else panic("a line is to blame")}"
}

test grouping_mistake {
  "beats 2+2+3, time 7/8, bar 3 beats 7"                    => "none"
  "time 7/8, bar 3 beats 3+2, bar 2 time 5/8"               => "none"
  "time 7/8, beats 3+4, bar 1 beats 4+3"                    => "none"
  "time 7/8, beats 3+4, bar 1 time 6/8"                     => "none"
  "time 7/8, pickup 1/8, bar 2 time 9/8, bar 1 beats 3+4"   => "none"
  "time 7/8, pickup 1/8, bar 2 time 9/8, bar 2 beats 3+4"   => "wrong_sum in line 4"
  "time 7/8, beats 2+2+2"                                   => "wrong_sum in line 2"
  "time 7/8, beats 4+4"                                     => "wrong_sum in line 2"
  "time 7/8, beats 3+3, bar 1 time 6/8"                     => "wrong_sum in line 2"
  "time 7/8, bar 2 time 5/8, bar 2 beats 2+2+3"             => "wrong_sum in line 3"
  "time 7/8, bar 2 time 5/8, bar 3 mark A, bar 3 beats 3+4" => "wrong_sum in line 4"
  "time 7/8, beats 7+0"                                     => "bad_grouping in line 2"
  "time 7/8, bar 1 beats three"                             => "bad_grouping in line 2"
  "time 7/8, beats"                                         => "unknown_line in line 2"
  "time 7/8, beats 3 + 4"                                   => "unknown_line in line 2"
  "time 7/8, bar 0 beats 3+4"                               => "bad_bar in line 2"
  "time 7/8, beats 3+4, beats 3+4"                          => "repeated in line 3"
  "time 7/8, bar 2 beats 3+4, bar 2 beats 4+3"              => "repeated in line 3"
  "time 7/8, bar 4 beats 3+4"                               => "bar_after_end in line 2"
  "time 7/8, pickup 1/4, bar 3 beats 3+4"                   => "bar_after_end in line 3"
}

test "of several settings that don't fit the bars, the earliest mark, time or key is blamed" {
  expect grouping_mistake("time 7/8, bar 9 key 1#, bar 4 mark A") == "bar_after_end in line 2"
  expect grouping_mistake("time 7/8, bar 4 key 1#, bar 4 mark A") == "bar_after_end in line 2"
  expect grouping_mistake("time 7/8, beats 3+3, bar 4 time 2/4") == "bar_after_end in line 3"
  expect grouping_mistake("time 7/8, bar 2 beats 3+3, bar 4 mark A") == "bar_after_end in line 3"
  expect grouping_mistake("time 7/8, bar 4 beats 3+4, bar 4 key 1#") == "bar_after_end in line 3"
  expect grouping_mistake("time 7/8, bar 4 beats 7, bar 5 mark A, bar 4 mark B")
    == "bar_after_end in line 3"
}

test "if only groupings don't fit, the earliest is blamed" {
  expect grouping_mistake("time 7/8, bar 2 beats 6, beats 6") == "wrong_sum in line 2"
  expect grouping_mistake("time 7/8, beats 6, bar 4 beats 7") == "wrong_sum in line 2"
  expect grouping_mistake("time 7/8, bar 4 beats 6, beats 6") == "bar_after_end in line 2"
  expect grouping_mistake("time 7/8, bar 1 mark A, bar 2 beats 6, bar 1 beats 6")
    == "wrong_sum in line 3"
}

test "a long pickup is blamed before an overlap, that before the length, and that before a bar" {
  (late, long) = ("time 1/4, bar 200000 mark A", "part Tuba, C2 0 200000")
  expect grouping_mistake("{late}, pickup 1, {long}, C2 1 1") == "long_pickup in line 3"
  expect grouping_mistake("{late}, {long}, C2 1 1") == "overlap in line 5"
  expect grouping_mistake("{late}, {long}") == "too_long in line 4"
}

expect parse("time 2/4\nC4 0 1") fails Mistake { line: 2, problem: :no_part }
expect parse("part Horn\nC4 0 1") fails Mistake { line: none, problem: :no_time }
expect parse("time 2/4\npart Horn") fails Mistake { line: none, problem: :no_notes }

test "a damaged list is read or refused" (position: u16, new_char: Char?) {
  var chars = sample.char_list(), text = ""
  index = Int(position) % chars.size
  if new_char is some(char) { chars[index] = char } else { chars.truncate(index) }
  for char in chars { text.push_char(char) }
  _ = parse(text) catch _ {}
}

// The problem with a list that has parts of these two names.
fn problem_with_names(first: Str, second: Str) -> Problem? {
  score = parse("time 2/4\npart {first}\nC4 0 1\npart Horn\npart {second}") catch mistake {
    expect mistake.line == 5
    return mistake.problem
  }

  expect score.parts.map(part => part.name) == ["{first}", "Horn", "{second}"]
  none
}

test problem_with_names {
  "Fl\u{f6}te", "Flo\u{308}te"         => :repeated
  "Flo\u{308}te", "Fl\u{f6}te"         => :repeated
  "a\u{323}\u{302}", "a\u{302}\u{323}" => :repeated  // Marks above and below may come in any order.
  "\u{212b}", "\u{c5}"                 => :repeated  // The angstrom sign is an A with a ring.
  "\u{d53c}", "\u{1111}\u{1175}"       => :repeated  // A Korean syllable is its letters.
  "Flöte", "Flote"                     => none
  "Flöte", "flöte"                     => none
  "flöte", "\u{fb02}öte"               => none  // A ligature only looks like its letters.
  "a\u{301}\u{302}", "a\u{302}\u{301}" => none  // The order of two marks above matters.
}

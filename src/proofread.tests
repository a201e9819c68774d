import ./note_list

const list = """
  time 2/4
  key 1#
  bar 2 mark A
  bar 3 mark B
  part Horn
  G4 0 1/4
  F4 1/4 1/2
  F#4 3/4 1/4
  A4 5/4 1/4
  """

const correct = """
  = Horn
  2/4 (1#) G4:4 Fn |
  [A] 2/4 (1#) ~Fn4:4 F# |
  [B] 2/4 (1#) r:4 A4 |
  """

// What the proofreading says once a piece of the correct part has been replaced.
fn verdict(piece: Str, replacement: Str) -> Text {
  expect correct.contains(piece)
  score = note_list.parse(list)
  text = correct.replace(piece, replacement)
  _ = approve(text, score.plan.measures(), score.parts[0]) catch e { return e.message() }
  "approved"
}

test verdict {
  "A4", "An4:4"          => "approved"
  "F#", "Gb"             => "read from the top, note 3 comes back wrong"
  "A4", "A5"             => "read from the top, note 4 comes back wrong"
  "r:4 A4", "A4:4 r"     => "read from the top, note 4 comes back wrong"
  "r:4 A4", "r:4 A4:8 r" => "read from the top, note 4 comes back wrong"
  "r:4 A4", "r:2"        => "read from the top, note 4 comes back wrong"
  "~Fn4", "Fn4"          => "read from the top, note 2 comes back wrong"
  "[B] 2/4", "[B] 1/2"   => "read from the top, bar 3 comes back wrong"
  "A4", "A4 r"           => "read from the top, before barline 3: the bar adds up to 3/4, not 2/4"
  "\n[B]", " [B]"        => "read from the top, a rehearsal mark doesn't begin its line"
}

test "a passage that leans on what came before it is refused" {
  from_a = "read from mark A, before barline 1:"
  from_b = "read from mark B, before barline 1:"
  expect verdict("~Fn4", "~F4") == "{from_a} ~F4:4 has no pitch to take its accidental from"
  expect verdict("[A] 2/4", "[A]") == "{from_a} the first bar needs a time signature and a key"
  expect verdict("r:4", "r") == "{from_b} r has no length to carry forward"
  expect verdict("A4", "A") == "{from_b} A has no pitch to take its octave from"
}

import ./note_list

fn Piece.text(self) -> Text {
  match @sound {
    :rest => "r{@value.text()}"
    :struck(pitch) => "{pitch.letter.text}{@value.text()}"
    :held(pitch) => "~{pitch.letter.text}{@value.text()}"
  }
}

// Lays out the first part of a note list. `plan` has the lines above that part, and `notes` those
// below. Both are separated by commas.
fn laid_out(plan: Str, notes: Str) -> Text {
  score = note_list.parse("{plan}, part Horn, {notes}".replace(", ", "\n"))
  bars = lay_out(score.plan.measures(), score.parts[0])
  bars.map(bar => bar.pieces.map(piece => piece.text()).join(" ")).join(" | ")
}

test laid_out {
  "time 2/4", "C4 0 1/2, C4 1/2 1/2"            => "C2 | C2"
  "time 3/4", "C4 1/2 1/2"                      => "r2 C4 | ~C4 r2"
  "time 2/4", "C4 3/8 5/4"                      => "r4. C8 | ~C2 | ~C2 | ~C8 r4."
  "time 6/8", "C4 0 5/8, D4 5/8 1/8"            => "C2 ~C8 D8"
  "time 3/4, pickup 1/8", "C4 0 1/2"            => "C8 | ~C4. r4."
  "time 1/4, bar 2 time 3/8", "C4 0 1"          => "C4 | ~C4. | ~C4."
  "time 1/4", "C4 1/6 1/6"                      => "r6 C12 | ~C12 r6"
  "time 1/4", "C4 0 1/4, part Tuba, C2 1/2 1/4" => "C4 | r4 | r4"
  "time 5/4", "part Tuba, C2 0 1/4"             => "r1 r4"
}

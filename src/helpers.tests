// What several test files need, so that a list of notes and its bars each fit on one line.
import ./bars { Piece, lay_out }
import ./note_list
import ./pulse { pulses }
import ./score { Score }

// Turns "time 2/4, part Horn" into a list of two lines.
pub fn list_of(lines: Str) -> Text { lines.replace(", ", "\n") }

pub fn score_of(lines: Str) -> Score { note_list.parse(list_of(lines)) }

// The bars of a horn part, with each note's letter and value. `plan` has the list's lines above
// that part, and `notes` those below.
pub fn laid_out(plan: Str, notes: Str, by_beats: Bool = false) -> Text {
  score = score_of("{plan}, part Horn, {notes}")
  bars =
    lay_out(score.plan.measures(), score.parts[0], if by_beats { pulses(score.plan) } else { none })
  bars.map(bar => bar.pieces.map(piece => piece_text(piece)).join(" ")).join(" | ")
}

fn piece_text(piece: Piece) -> Text {
  match piece.sound {
    :rest => "r{piece.value.text()}"
    :struck(pitch) => "{pitch.letter.text}{piece.value.text()}"
    :held(pitch) => "~{pitch.letter.text}{piece.value.text()}"
  }
}

// Lays a part out in bars. Gaps become rests, and a note that crosses a barline, or that no single
// value can show, becomes tied notes.
import ./lengths { Value, first_value }
import ./music { Pitch }
import ./score { Measure, Part }

// A held pitch is tied to the piece before it.
pub type Sound = rest | struck(Pitch) | held(Pitch)

// One note or rest on paper.
pub data Piece { sound: Sound, value: Value }

pub type Bar { pub readonly measure: Measure, pub readonly pieces: List<Piece> }

// The measures have to last until the part's last note has ended.
pub fn lay_out(measures: [Measure], part: Part) -> List<Bar> {
  var bars = List<Bar>(), cursor = Cursor {}
  for measure in measures { bars.push(cursor.next_bar(part, measure)) }
  bars
}

// Everything before `now` has been laid out, which has finished that many of the part's notes.
type Cursor { now: Int = 0, finished: Size = 0 }

fn Cursor.next_bar(edit self, part: Part, measure: Measure) -> Bar {
  barline = @now + measure.length()
  var pieces = List<Piece>()
  while @now < barline { pieces.push(@next_piece(part, barline)) }
  Bar { measure, pieces }
}

fn Cursor.next_piece(edit self, part: Part, barline: Int) -> Piece {
  note = part.notes.get(@finished) else return @advance(:rest, barline)
  if @now < note.start { return @advance(:rest, min(note.start, barline)) }

  sound: Sound = if @now == note.start { :struck(note.pitch) } else { :held(note.pitch) }
  piece = @advance(sound, min(note.end(), barline))
  if @now == note.end() { @finished += 1 }
  piece
}

fn Cursor.advance(edit self, sound: Sound, limit: Int) -> Piece {
  value = first_value(limit - @now)
  @now += value.ticks
  Piece { sound, value }
}

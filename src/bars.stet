// Lays a part out in bars. Gaps become rests, and a note that crosses a barline, or that no single
// value can show, becomes tied notes.
import ./lengths { Value, first_value }
import ./music { Pitch }
import ./playback { Playback, Played, as_played, play, play_piece, play_pieces }
import ./score { Measure, Part, total_length }

// A held pitch is tied to the piece before it.
pub type Sound = rest | struck(Pitch) | held(Pitch)

// One note or rest on paper.
pub data Piece { sound: Sound, value: Value }

pub type Bar { pub readonly measure: Measure, pub readonly pieces: List<Piece> }
  // **Bars add up:** a full bar to its time signature, and a pickup to its own length.
  claim @pieces.sum(piece => piece.value.ticks) == @measure.length()

pub fn lay_out(measures: [Measure], part: Part) -> List<Bar> {
  proved require every note in part.notes { note.end() <= total_length(measures) }
  claim result.size == measures.size and every i, bar in result { bar.measure == measures[i] }

  // **The same notes.** Playing the bars gives each note its pitch, start and length, and no
  // others.
  claim not play(result).has_bad_tie and play(result).notes == as_played(part.notes)

  var bars = List<Bar>(), cursor = Cursor {}
  for at, measure in measures {
    invariant cursor.is_in(part) and cursor.now == total_length(measures[..at])
    invariant play(bars) == cursor.playback(part)

    bars.push(cursor.next_bar(part, measure))
  }

  bars
}

// Everything before `now` has been laid out, which has finished that many of the part's notes.
type Cursor { now: Int = 0, finished: Size = 0 }

spec fn Cursor.is_in(self, part: Part) -> Bool {
  @finished <= part.notes.size
    and (@finished == 0 or part.notes[@finished - 1].end() <= @now)
    and (@finished == part.notes.size or @now < part.notes[@finished].end())
}

// The part, cut off at the cursor.
spec fn Cursor.playback(self, part: Part) -> Playback {
  finished = as_played(part.notes.first_items(@finished))
  notes = if part.notes.get(@finished) is some(note) and note.start < @now {
    finished + [Played { pitch: note.pitch, start: note.start, end: @now }]
  } else {
    finished
  }

  Playback { now: @now, notes, has_bad_tie: false }
}

fn Cursor.next_bar(edit self, part: Part, measure: Measure) -> Bar {
  proved require @is_in(part)
  claim @is_in(part) and @now == old @now + measure.length() and result.measure == measure
  claim @playback(part) == play_pieces(old @playback(part), result.pieces)

  barline = @now + measure.length()
  var pieces = List<Piece>()
  while @now < barline {
    invariant @playback(part) == play_pieces(old @playback(part), pieces)

    pieces.push(@next_piece(part, barline))
  }

  Bar { measure, pieces }
}

fn Cursor.next_piece(edit self, part: Part, barline: Int) -> Piece {
  proved require @is_in(part) and @now < barline
  claim @is_in(part) and @now == old @now + result.value.ticks and @now <= barline
  claim @playback(part) == play_piece(old @playback(part), result)

  note = part.notes.get(@finished) else return @advance(:rest, barline)
  if @now < note.start { return @advance(:rest, min(note.start, barline)) }

  sound: Sound = if @now == note.start { :struck(note.pitch) } else { :held(note.pitch) }
  piece = @advance(sound, min(note.end(), barline))
  if @now == note.end() { @finished += 1 }
  piece
}

fn Cursor.advance(edit self, sound: Sound, limit: Int) -> Piece {
  value = first_value(limit - @now)
  @now += value.ticks
  Piece { sound, value }
}

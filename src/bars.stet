// Lays a part out in bars. Gaps become rests, and a note that crosses a barline, or that no single
// value can show, becomes tied notes.
import ./beat_rules { is_written_by_beats }
import ./lengths { Length, Value, values_for }
import ./music { Pitch }
import ./playback { Playback, Played, as_played, play, play_pieces, play_sound, play_stretches }
import ./pulse { Pulse }
import ./rhythm { values_by_beats }
import ./score { Measure, Part, total_length }
import ./stretch_rules { add_up, adjoin, are_stretches_of, has_no_needless_cut, is_stretch_of }

// A held pitch is tied to the piece before it.
pub type Sound = rest | struck(Pitch) | held(Pitch)

// As much of a note or a rest as lies in one bar. It's placed in ticks from the start of a full
// bar, and a pickup is the end of one.
pub data Stretch {
  sound: Sound,
  start: Int,
  end: Int,
  is_uncut_note: Bool = false,  // whether it's all of a note
} where 0 < end - start <= 1 << 60

pub fn Stretch.length(self) -> Length { @end - @start }

// One note or rest on paper.
pub data Piece { sound: Sound, value: Value }

pub type Bar { pub readonly measure: Measure, pub readonly pieces: List<Piece> }
  // **Bars add up:** a full bar to its time signature, and a pickup to its own length.
  claim @pieces.sum(piece => piece.value.ticks) == @measure.length()

// With a pulse for each measure, the values are chosen so that the beats show.
pub fn lay_out(measures: [Measure], part: Part, pulses: List<Frozen<Pulse>>? = none) -> List<Bar> {
  proved require every note in part.notes { note.end() <= total_length(measures) }
  claim result.size == measures.size and every i, bar in result { bar.measure == measures[i] }

  // **The same notes.** Playing the bars gives each note its pitch, start and length, and no
  // others.
  claim not play(result).has_bad_tie and play(result).notes == as_played(part.notes)

  // **The beats show** in every bar, if there are pulses.
  claim if pulses is some(all) {
    all.size >= result.size and every i, bar in result {
      is_written_by_beats(bar, all[i].value, part, total_length(measures[..i]))
    }
  }

  // **Otherwise only a barline cuts what one value can show.**
  claim if pulses is none {
    every i, bar in result { has_no_needless_cut(bar, part, total_length(measures[..i])) }
  }

  var bars = List<Bar>(), cursor = Cursor {}
  for at, measure in measures {
    invariant cursor.is_in(part) and cursor.now == total_length(measures[..at])
    invariant play(bars) == cursor.playback(part)

    pulse: Frozen<Pulse>? = if pulses is some(all) { all[at] } else { none }
    bars.push(cursor.next_bar(part, measure, pulse))
  }

  bars
}

// Everything before `now` has been laid out, which has finished that many of the part's notes.
type Cursor { now: Int = 0, finished: Size = 0 }

spec fn Cursor.is_in(self, part: Part) -> Bool {
  @finished <= part.notes.size
    and (@finished == 0 or part.notes[@finished - 1].end() <= @now)
    and (@finished == part.notes.size or @now < part.notes[@finished].end())
}

spec fn Cursor.is_within_note(self, part: Part) -> Bool {
  part.notes.get(@finished) is some(note) and note.start < @now
}

// The part, cut off at the cursor.
spec fn Cursor.playback(self, part: Part) -> Playback {
  finished = as_played(part.notes.first_items(@finished))
  notes = if part.notes.get(@finished) is some(note) and note.start < @now {
    finished + [Played { pitch: note.pitch, start: note.start, end: @now }]
  } else {
    finished
  }

  Playback { now: @now, notes, has_bad_tie: false }
}

fn Cursor.next_bar(edit self, part: Part, measure: Measure, pulse: Frozen<Pulse>?) -> Bar {
  proved require @is_in(part)
  claim @is_in(part) and @now == old @now + measure.length() and result.measure == measure
  claim @playback(part) == play_pieces(old @playback(part), result.pieces)
  claim if pulse is some(given) { is_written_by_beats(result, given.value, part, old @now) }
  claim if pulse is none { has_no_needless_cut(result, part, old @now) }

  stretches = @next_stretches(part, measure)
  values = if pulse is some(given) {
    values_by_beats(given.value, stretches)
  } else {
    stretches.map(stretch => values_for(stretch.length()))
  }

  Bar { measure, pieces: tied(stretches, values) }
}

fn Cursor.next_stretches(edit self, part: Part, measure: Measure) -> List<Stretch> {
  proved require @is_in(part)
  claim @is_in(part) and @now == old @now + measure.length()
  claim result.sum(stretch => stretch.length()) == measure.length()
  claim are_stretches_of(result, part, measure, old @now)
  claim @playback(part) == play_stretches(old @playback(part), result)

  barline = @now + measure.length()
  var stretches = List<Stretch>()
  while @now < barline {
    invariant stretches.size == 0
      or adjoin(
        stretches,
        measure.time.length() - measure.length(),
        measure.time.length() - (barline - @now),
      )
    invariant @now == old @now or @now == barline or not @is_within_note(part)

    // The stretches last as long as the cursor has moved, so in the end they fill the bar.
    invariant @now == old @now + stretches.sum(stretch => stretch.length())
    invariant @playback(part) == play_stretches(old @playback(part), stretches)

    stretches.push(@next_stretch(part, barline - measure.time.length(), barline))
  }

  stretches
}

// `origin` is when the bar starts, or would if it were full.
fn Cursor.next_stretch(edit self, part: Part, origin: Int, barline: Int) -> Stretch {
  proved require @is_in(part) and @now < barline
  claim @is_in(part) and @now == old @now + result.length() and @now <= barline
  claim result.start == old @now - origin and result.end == @now - origin
  claim @playback(part) == play_sound(old @playback(part), result.sound, result.length())
  claim @now == barline or not @is_within_note(part)
  claim every from: Int {
    if from == old @now or (from < old @now and not (old self).is_within_note(part)) {
      is_stretch_of(result, part, origin, from, barline)
    }
  }

  note = part.notes.get(@finished) else return @advance(:rest, origin, barline)
  if @now < note.start { return @advance(:rest, origin, min(note.start, barline)) }

  sound: Sound = if @now == note.start { :struck(note.pitch) } else { :held(note.pitch) }
  stretch = @advance(sound, origin, min(note.end(), barline))
  if @now == note.end() { @finished += 1 }
  Stretch { ..stretch, is_uncut_note: stretch.length() == note.length }
}

fn Cursor.advance(edit self, sound: Sound, origin: Int, limit: Int) -> Stretch {
  stretch = Stretch { sound, start: @now - origin, end: limit - origin }
  @now = limit
  stretch
}

fn tied(stretches: [Stretch], values: [List<Value>]) -> List<Piece> {
  proved require add_up(stretches, values)
  claim result.map(piece => piece.value) == values.flat_map(each => each)
  claim result.sum(piece => piece.value.ticks) == stretches.sum(stretch => stretch.length())
  claim every before: Playback {
    played = play_stretches(before, stretches)
    played.has_bad_tie or play_pieces(before, result) == played
  }

  var pieces = List<Piece>()
  for at, stretch in stretches { push_tied(edit pieces, stretch.sound, values[at]) }
  pieces
}

// A note's pieces are tied, and a rest's never are.
fn push_tied(edit pieces: List<Piece>, sound: Sound, values: [Value]) {
  proved require values.size > 0
  claim pieces.map(piece => piece.value) == (old pieces).map(piece => piece.value) + values
  claim pieces.sum(piece => piece.value.ticks)
    == (old pieces).sum(piece => piece.value.ticks) + values.sum(value => value.ticks)
  claim every before: Playback {
    played = play_sound(play_pieces(before, old pieces), sound, values.sum(value => value.ticks))
    played.has_bad_tie or play_pieces(before, pieces) == played
  }

  for at, value in values {
    spec length = values[..at].sum(each => each.ticks)

    invariant at == 0 or every before: Playback {
      played = play_sound(play_pieces(before, old pieces), sound, length)
      played.has_bad_tie or play_pieces(before, pieces) == played
    }

    pieces.push(Piece {
      sound: if at > 0 and sound is :struck(pitch) { :held(pitch) } else { sound },
      value,
    })
  }
}

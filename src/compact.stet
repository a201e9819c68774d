// The compact writer, which decides what can be left out.
import ./bars { Bar, Piece }
import ./lengths { Value }
import ./music { Accidental, Key, Pitch, Time }
import ./shorthand { Head, Sign, WrittenBar }

pub fn write(bars: [Bar]) -> List<WrittenBar> {
  var written = List<WrittenBar>(), known = Known {}
  for bar in bars { written.push(known.write_bar(bar)) }
  written
}

// What every reader is sure to know, whichever rehearsal mark they started at.
type Known {
  time: Time? = none,
  key: Key? = none,
  value: Value? = none,
  pitch: Pitch? = none,
  accidentals: Map<Int, Accidental> = Map(),  // those written in this bar, by staff position
}

fn Known.write_bar(edit self, bar: Bar) -> WrittenBar {
  measure = bar.measure
  if measure.mark is not none { self = Known {} }
  time = unless_known(edit @time, measure.time)
  key = unless_known(edit @key, measure.key)
  @accidentals = Map()

  var signs = List<Sign>()
  for piece in bar.pieces { signs.push(@write_piece(piece, measure.key)) }
  WrittenBar { mark: measure.mark, time, key, is_pickup: measure.pickup is not none, signs }
}

fn Known.write_piece(edit self, piece: Piece, key: Key) -> Sign {
  head: Head? = match piece.sound {
    :rest => none
    :struck(pitch) => @write_head(pitch, key, is_tied: false)
    :held(pitch) => @write_head(pitch, key, is_tied: true)
  }

  Sign { head, value: unless_known(edit @value, piece.value) }
}

fn Known.write_head(edit self, pitch: Pitch, key: Key, is_tied: Bool) -> Head {
  var head = Head { is_tied, letter: pitch.letter, accidental: none, octave: none }
  is_near = @pitch is some(last) and (pitch.position() - last.position()).abs() <= 3
  if not is_near { head.octave = pitch.octave }

  // An accidental that only comes through a tie isn't recorded, since it doesn't reach later notes.
  inferred: Accidental? = if is_tied {
    @pitch?.accidental
  } else {
    @accidentals.get(pitch.position()) else key.accidental(pitch.letter)
  }

  if inferred != pitch.accidental {
    head.accidental = pitch.accidental
    @accidentals[pitch.position()] = pitch.accidental
  }

  @pitch = pitch
  head
}

// Returns what has to be written for the reader to have this value, which is known from then on.
fn unless_known<T: Equal + Copy + Owned>(edit known: T?, value: T) -> T? {
  if known == value { return none }
  known = value
  value
}

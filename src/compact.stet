// The compact writer, which decides what can be left out.
import ./bars { Bar, Piece }
import ./inference {
  Memory, after_bar, after_bars, after_passage, after_sign, after_signs, bar_needs_its_details,
  bar_reads_as, has_nothing_to_spare, last_accidental, needs_its_details, opens_plainly, read_sign,
  reads_as, reads_by_key, restart,
}
import ./lengths { Value }
import ./music { Accidental, Key, Letter, Octave, Pitch, Time }
import ./shorthand { Head, Sign, WrittenBar }

// With reminders, a note that's tied over a barline shows its accidental again, unless it's the
// key's.
pub fn write(bars: [Bar], with_reminders: Bool = false) -> List<WrittenBar> {
  // **It reads back,** from the top and from any rehearsal mark, with nothing before it.
  claim result.size == bars.size
  claim reads_as(result, bars)
  claim every start, bar in bars {
    if bar.measure.mark is not none { reads_as(result[start..], bars[start..]) }
  }

  // **It's compact.** Every length, octave and accidental that's written is needed, but for the
  // reminders that were asked for.
  claim has_nothing_to_spare(result, with_reminders)

  // **It reminds,** after every barline that a note is tied over, so that a proofreader who starts
  // at any barline gets the accidental there from the sign and the key alone.
  claim if with_reminders {
    every i, bar in bars { opens_plainly(result[i], bar) }
  }

  var written = List<WrittenBar>(), known = Known {}
  for at, bar in bars {
    invariant written.size == at
    invariant known.is_known_to(after_bars(written)) and reads_as(written, bars[..at])
    invariant known.misses_nothing_in(after_passage(written))
      and has_nothing_to_spare(written, with_reminders)
    invariant every start in 0..at {
      if bars[start].measure.mark is not none {
        known.is_known_to(after_bars(written[start..]))
          and reads_as(written[start..], bars[start..at])
      }
    }

    written.push(known.write_bar(bar, with_reminders))
  }

  written
}

// What every reader is sure to know, whichever rehearsal mark they started at.
type Known {
  time: Time? = none,
  key: Key? = none,
  value: Value? = none,
  pitch: Pitch? = none,
  accidentals: Map<Int, Accidental> = Map(),  // those written in this bar, by staff position
}

// A reader who started earlier may know more.
spec fn Known.is_known_to(self, memory: Memory) -> Bool {
  (@time is none or @time == memory.time)
    and (@key is none or @key == memory.key)
    and (@value is none or @value == memory.value)
    and (@pitch is none or @pitch == memory.pitch)
}

// The reader who started at the latest mark knows no more.
spec fn Known.misses_nothing_in(self, memory: Memory) -> Bool {
  @time == memory.time and @key == memory.key and @value == memory.value and @pitch == memory.pitch
}

// Nobody starts in the middle of a bar, so all readers have seen the same accidentals.
spec fn Known.is_in_step_with(self, memory: Memory) -> Bool {
  @is_known_to(memory) and every letter: Letter, octave: Octave {
    @accidentals.get(7 * octave + Int(letter))
      == last_accidental(memory.with_accidentals, letter, octave)
  }
}

fn Known.write_bar(edit self, bar: Bar, with_reminders: Bool) -> WrittenBar {
  claim every memory: Memory {
    if bar.measure.mark is not none or (old self).is_known_to(memory) {
      bar_reads_as(memory, result, bar) and @is_known_to(after_bar(memory, result))
    }
  }

  claim every memory: Memory {
    if (old self).misses_nothing_in(memory) {
      bar_needs_its_details(restart(memory, result.mark), result, with_reminders)
        and @misses_nothing_in(after_bar(restart(memory, result.mark), result))
    }
  }

  measure = bar.measure
  if measure.mark is not none { self = Known {} }
  time = unless_known(edit @time, measure.time)
  key = unless_known(edit @key, measure.key)
  @accidentals = Map()

  var signs = List<Sign>()
  spec opening = self
  for at, piece in bar.pieces {
    invariant signs.size == at and @time == measure.time and @key == measure.key
    invariant every memory: Memory {
      if opening.is_in_step_with(memory) {
        @is_in_step_with(after_signs(memory, signs)) and every i in 0..at {
          read_sign(after_signs(memory, signs[..i]), signs[i]) == bar.pieces[i]
        }
      }
    }

    invariant at > 0 or @accidentals.size == 0
    invariant if with_reminders and at > 0 { reads_by_key(signs[0], bar.pieces[0], measure.key) }

    signs.push(@write_piece(piece, measure.key, may_remind: with_reminders and at == 0))
  }

  WrittenBar { mark: measure.mark, time, key, is_pickup: measure.pickup is not none, signs }
}

fn Known.write_piece(edit self, piece: Piece, key: Key, may_remind: Bool) -> Sign {
  proved require @key == key
  claim @time == old @time and @key == old @key
  claim every memory: Memory {
    if (old self).is_in_step_with(memory) {
      read_sign(memory, result) == piece and @is_in_step_with(after_sign(memory, result))
    }
  }

  claim every memory: Memory {
    if (old self).is_in_step_with(memory) and (old self).misses_nothing_in(memory) {
      needs_its_details(memory, result, may_remind)
        and @misses_nothing_in(after_sign(memory, result))
    }
  }

  claim if may_remind and (old @accidentals).size == 0 { reads_by_key(result, piece, key) }

  head: Head? = match piece.sound {
    :rest => none
    :struck(pitch) => @write_head(pitch, key, is_tied: false, may_remind)
    :held(pitch) => @write_head(pitch, key, is_tied: true, may_remind)
  }

  Sign { head, value: unless_known(edit @value, piece.value) }
}

fn Known.write_head(edit self, pitch: Pitch, key: Key, is_tied: Bool, may_remind: Bool) -> Head {
  var head = Head { is_tied, letter: pitch.letter, accidental: none, octave: none }
  is_near = @pitch is some(last) and (pitch.position() - last.position()).abs() <= 3
  if not is_near { head.octave = pitch.octave }

  // An accidental that only comes through a tie isn't recorded, since it doesn't reach later notes.
  inferred: Accidental? = if is_tied {
    @pitch?.accidental
  } else {
    @accidentals.get(pitch.position()) else key.accidental(pitch.letter)
  }

  // A reminder is recorded, since the reader can't tell it from any other written accidental.
  is_reminder = may_remind and is_tied and pitch.accidental != key.accidental(pitch.letter)
  if inferred != pitch.accidental or is_reminder {
    head.accidental = pitch.accidental
    @accidentals[pitch.position()] = pitch.accidental
  }

  @pitch = pitch
  head
}

// Returns what has to be written for the reader to have this value, which is known from then on.
fn unless_known<T: Equal + Copy + Owned>(edit known: T?, value: T) -> T? {
  if known == value { return none }
  known = value
  value
}

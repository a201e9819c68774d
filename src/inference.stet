// What a reader infers from the shorthand, as README.md gives the rules. Only claims use this. It
// shares no inference with the compact writer, and inference.tests compares it with the old reader.
import ./bars { Bar, Piece }
import ./lengths { Value }
import ./music { Accidental, Key, Letter, Octave, Pitch, Time }
import ./score { Mark }
import ./shorthand { Head, Sign, WrittenBar }

pub spec data Memory {
  time: Time?,
  key: Key?,
  value: Value?,
  pitch: Pitch?,
  with_accidentals: [Pitch],  // the pitches in this bar whose accidental was written
}

pub spec fn blank() -> Memory {
  Memory { time: none, key: none, value: none, pitch: none, with_accidentals: [] }
}

// Whether someone who has seen nothing before `written` reads it as `bars`.
pub spec fn reads_as(written: [WrittenBar], bars: [Bar]) -> Bool {
  written.size == bars.size
    and every i in 0..bars.size { bar_reads_as(after_bars(written[..i]), written[i], bars[i]) }
}

pub spec fn bar_reads_as(before: Memory, written: WrittenBar, bar: Bar) -> Bool {
  opening = open_bar(before, written)
  opening.time == bar.measure.time
    and opening.key == bar.measure.key
    and written.mark == bar.measure.mark
    and written.is_pickup == (bar.measure.pickup is not none)
    and written.signs.size == bar.pieces.size
    and every i in 0..bar.pieces.size {
      read_sign(after_signs(opening, written.signs[..i]), written.signs[i]) == bar.pieces[i]
    }
}

pub spec fn after_bars(written: [WrittenBar]) -> Memory {
  last = written.last() else return blank()
  after_bar(after_bars(written[..written.size - 1]), last)
}

pub spec fn after_bar(before: Memory, written: WrittenBar) -> Memory {
  after_signs(open_bar(before, written), written.signs)
}

pub spec fn open_bar(before: Memory, written: WrittenBar) -> Memory {
  Memory {
    ..before,
    time: written.time else before.time,
    key: written.key else before.key,
    with_accidentals: [],
  }
}

pub spec fn after_signs(before: Memory, signs: [Sign]) -> Memory {
  last = signs.last() else return before
  after_sign(after_signs(before, signs[..signs.size - 1]), last)
}

pub spec fn after_sign(before: Memory, sign: Sign) -> Memory {
  value = sign.value else before.value
  if sign.head is some(head) and read_pitch(before, head) is some(pitch) {
    with_accidentals = if head.accidental is none {
      before.with_accidentals
    } else {
      before.with_accidentals + [pitch]
    }

    Memory { ..before, value, pitch, with_accidentals }
  } else {
    Memory { ..before, value }
  }
}

// This is none if there's nothing to infer a missing detail from.
pub spec fn read_sign(memory: Memory, sign: Sign) -> Piece? {
  value = try (sign.value else memory.value)
  head = sign.head else return Piece { sound: :rest, value }
  pitch = try read_pitch(memory, head)
  Piece { sound: if head.is_tied { :held(pitch) } else { :struck(pitch) }, value }
}

spec fn read_pitch(memory: Memory, head: Head) -> Pitch? {
  octave = try (head.octave else nearest_octave(memory, head.letter))
  accidental = try (head.accidental else inferred_accidental(memory, head, octave))
  Pitch { letter: head.letter, accidental, octave }
}

spec fn nearest_octave(memory: Memory, letter: Letter) -> Octave? {
  last = try memory.pitch
  rise = Int(letter) - Int(last.letter)
  Octave.of(
    if rise > 3 { last.octave - 1 } else if rise < -3 { last.octave + 1 } else { last.octave }
  )
}

spec fn inferred_accidental(memory: Memory, head: Head, octave: Octave) -> Accidental? {
  if head.is_tied { return memory.pitch?.accidental }
  last_accidental(memory.with_accidentals, head.letter, octave)
    else memory.key?.accidental(head.letter)
}

pub spec fn last_accidental(pitches: [Pitch], letter: Letter, octave: Octave) -> Accidental? {
  last = try pitches.last()
  if last.letter == letter and last.octave == octave { return last.accidental }
  last_accidental(pitches[..pitches.size - 1], letter, octave)
}

// Whether leaving out any one length, octave or accidental would mislead a reader who started at
// the latest rehearsal mark. Reminders are let off, if they were asked for.
pub spec fn has_nothing_to_spare(written: [WrittenBar], with_reminders: Bool) -> Bool {
  every i, bar in written {
    bar_needs_its_details(restart(after_passage(written[..i]), bar.mark), bar, with_reminders)
  }
}

pub spec fn after_passage(written: [WrittenBar]) -> Memory {
  last = written.last() else return blank()
  after_bar(restart(after_passage(written[..written.size - 1]), last.mark), last)
}

pub spec fn restart(memory: Memory, mark: Mark?) -> Memory {
  if mark is none { memory } else { blank() }
}

pub spec fn bar_needs_its_details(
  before: Memory,
  written: WrittenBar,
  with_reminders: Bool,
) -> Bool {
  every i, sign in written.signs {
    memory = after_signs(open_bar(before, written), written.signs[..i])
    needs_its_details(memory, sign, may_remind: with_reminders and i == 0)
  }
}

pub spec fn needs_its_details(memory: Memory, sign: Sign, may_remind: Bool) -> Bool {
  is_same_or_misleads(memory, sign, Sign { ..sign, value: none })
    and if sign.head is some(head) {
      is_reminder =
        may_remind and head.is_tied and head.accidental != memory.key?.accidental(head.letter)
      unsigned = Sign { ..sign, head: Head { ..head, accidental: none } }
      is_same_or_misleads(memory, sign, Sign { ..sign, head: Head { ..head, octave: none } })
        and (is_reminder or is_same_or_misleads(memory, sign, unsigned))
    } else {
      true
    }
}

spec fn is_same_or_misleads(memory: Memory, sign: Sign, shorter: Sign) -> Bool {
  shorter == sign or read_sign(memory, shorter) != read_sign(memory, sign)
}

// Whether the bar's first sign can be read by the key. So a note that's tied into the bar shows its
// accidental there, unless it's the key's.
pub spec fn opens_plainly(written: WrittenBar, bar: Bar) -> Bool {
  written.signs.first() is some(sign)
    and bar.pieces.first() is some(piece)
    and reads_by_key(sign, piece, bar.measure.key)
}

// Whether someone who knows only the key gets this sign's letter and accidental right.
pub spec fn reads_by_key(sign: Sign, piece: Piece, key: Key) -> Bool {
  :struck(pitch) | :held(pitch) = piece.sound else return sign.head is none
  sign.head is some(head)
    and head.letter == pitch.letter
    and (head.accidental else key.accidental(head.letter)) == pitch.accidental
}

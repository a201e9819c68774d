// The proofs are about the rules in inference.stet, and the shop's reader is in Python. This checks
// that the two accept the same omissions.
import random
import ./bars as layout
import ./lengths { whole_note }
import ./music { Note }
import ./old_programs
import ./score { Measure, Part, Plan }
import ./shorthand
import ./sketches { Omission, Sketch, without }

fn old_reader_accepts(written: [WrittenBar], bars: [Bar], part: Part) -> Bool {
  reading = old_programs.read(shorthand.part_text(part.name, written)) catch _ { return false }
  reading.notes == part.notes and reading.measures == bars.map(bar => bar.measure)
}

fn in_full(bar: Bar) -> WrittenBar {
  Measure { mark, time, key, pickup } = bar.measure
  signs = bar.pieces.map(piece => Sign {
    head: match piece.sound {
      :rest => none
      :struck(pitch) | :held(pitch) => Head {
        is_tied: piece.sound is :held(_),
        letter: pitch.letter,
        accidental: pitch.accidental,
        octave: pitch.octave,
      }
    },
    value: piece.value,
  })

  WrittenBar { mark, time, key, is_pickup: pickup is not none, signs }
}

test "the rules and the old reader agree on each detail that's left out" (
  sketch: Sketch,
  seed: u64,
) {
  set_time_limit(120s)
  (plan, part) = sketch.compose()
  bars = layout.lay_out(plan.measures(), part)
  var written = bars.map(bar => in_full(bar)), rng = random.new(seed)
  expect old_reader_accepts(written, bars, part)
  for index, bar in bars {
    for at in 0..bar.pieces.size {
      for omission in Omission.all {
        fewer = without(omission, written, index, at)

        is_accepted = old_reader_accepts(fewer, bars, part)
        claim is_accepted == reads_as(fewer, bars)

        // Some needless details stay, since even those change what's inferred later.
        if is_accepted and rng.below(4) > 0 { written = fewer }
      }
    }
  }
}

data Trial { written: List<WrittenBar>, bars: List<Bar>, is_accepted: Bool }

// Writes quarter notes in full, in bars of 2/4, leaves one detail off the last of them, and asks
// the old reader.
fn try_without(omission: Omission, pitches: [Pitch], key: Key = Key { sharps: 0 }) -> Trial {
  quarter = whole_note / 4
  var notes = List<Note>()
  for at, pitch in pitches {
    notes.push(Note { pitch, start: at * quarter, length: quarter })
  }

  part = Part { name: "Horn", notes }
  plan = Plan { time: Time { unit_count: 2, unit: 4 }, key, end: pitches.size * quarter }
  bars = layout.lay_out(plan.measures(), part)
  last = pitches.size - 1
  written = without(omission, bars.map(bar => in_full(bar)), last / 2, last % 2)
  Trial { is_accepted: old_reader_accepts(written, bars, part), written, bars }
}

test "they agree on the octave of every letter after every other" {
  first = Pitch { letter: each(Letter.all), accidental: :natural, octave: each(0, 4, 9) }
  letter = each(Letter.all)
  for octave in 0..=9 {
    second = Pitch { letter, accidental: :natural, octave }
    trial = try_without(:octave, [first, second])
    expect trial.is_accepted == ((second.position() - first.position()).abs() <= 3)
    claim trial.is_accepted == reads_as(trial.written, trial.bars)
  }
}

test "they agree on the accidental of every letter in every key" {
  (key, letter) = (Key { sharps: each(-7..=7) }, each(Letter.all))
  for accidental in Accidental.all {
    trial = try_without(:accidental, [Pitch { letter, accidental, octave: 4 }], key)
    expect trial.is_accepted == (accidental == key.accidental(letter))
    claim trial.is_accepted == reads_as(trial.written, trial.bars)
  }
}

test "they agree on how far each written accidental reaches" {
  pitch = Pitch { letter: each(Letter.all), accidental: each(Accidental.all), octave: 4 }
  var melodies: List<List<Pitch>> = [[pitch, pitch, pitch], [pitch, Pitch { ..pitch, octave: 5 }]]
  for letter in Letter.all { melodies.push([pitch, Pitch { ..pitch, letter }]) }
  for melody in melodies {
    trial = try_without(:accidental, melody)
    expect trial.is_accepted == (pitch.accidental == :natural or melody == [pitch, pitch])
    claim trial.is_accepted == reads_as(trial.written, trial.bars)
  }
}

test "they agree on an accidental that's tied over a barline, and on the note after it" {
  pitch = Pitch { letter: each(Letter.all), accidental: each(Accidental.all), octave: 4 }
  quarter = whole_note / 4
  part = Part {
    name: "Horn",
    notes: [
      Note { pitch, start: 0, length: 3 * quarter },
      Note { pitch, start: 3 * quarter, length: quarter },
    ],
  }

  plan = Plan { time: Time { unit_count: 2, unit: 4 }, key: Key { sharps: 0 }, end: whole_note }
  bars = layout.lay_out(plan.measures(), part)
  (is_off_tie, is_off_next) = (each(false, true), each(false, true))
  var written = bars.map(bar => in_full(bar))
  if is_off_tie { written = without(:accidental, written, 1, 0) }
  if is_off_next { written = without(:accidental, written, 1, 1) }

  is_accepted = old_reader_accepts(written, bars, part)
  expect is_accepted == (pitch.accidental == :natural or not (is_off_tie and is_off_next))
  claim is_accepted == reads_as(written, bars)
}

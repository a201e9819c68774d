// The proofs are about the rules in inference.stet, and the shop's reader is in Python. This checks
// that the two accept the same omissions.
import random
import ./bars as layout
import ./old_programs
import ./score { Measure, Part }
import ./shorthand
import ./sketches { Omission, Sketch, without }

fn old_reader_accepts(written: [WrittenBar], bars: [Bar], part: Part) -> Bool {
  reading = old_programs.read(shorthand.part_text(part.name, written)) catch _ { return false }
  reading.notes == part.notes and reading.measures == bars.map(bar => bar.measure)
}

fn in_full(bar: Bar) -> WrittenBar {
  Measure { mark, time, key, pickup } = bar.measure
  signs = bar.pieces.map(piece => Sign {
    head: match piece.sound {
      :rest => none
      :struck(pitch) | :held(pitch) => Head {
        is_tied: piece.sound is :held(_),
        letter: pitch.letter,
        accidental: pitch.accidental,
        octave: pitch.octave,
      }
    },
    value: piece.value,
  })

  WrittenBar { mark, time, key, is_pickup: pickup is not none, signs }
}

test "the rules and the old reader agree on each mark that's left out" (sketch: Sketch, seed: u64) {
  set_time_limit(120s)
  (plan, part) = sketch.compose()
  bars = layout.lay_out(plan.measures(), part)
  var written = bars.map(bar => in_full(bar)), rng = random.new(seed)
  expect old_reader_accepts(written, bars, part)
  for index, bar in bars {
    for at in 0..bar.pieces.size {
      for omission in Omission.all {
        fewer = without(omission, written, index, at)

        is_accepted = old_reader_accepts(fewer, bars, part)
        claim is_accepted == reads_as(fewer, bars)

        // Some needless marks stay, since even those change what's inferred later.
        if is_accepted and rng.below(4) > 0 { written = fewer }
      }
    }
  }
}

import ./helpers { score_of }
import ./lengths { whole_note }

fn Pulse.text(self) -> Text { @grouping.map(units => "{units}").join("+") }

fn usual_beats(top: UnitCount) -> (Int, Int) {
  grouping = usual_grouping(Time { unit_count: top, unit: 8 })
  expect grouping.all(units => units == grouping[0])
  (grouping.size, grouping[0])
}

// How many beats there are, and how many units each has.
test usual_beats {
  1      => (1, 1)
  3      => (3, 1)
  4      => (4, 1)
  6      => (2, 3)
  7      => (7, 1)
  9      => (3, 3)
  12     => (4, 3)
  30     => (10, 3)
  32     => (32, 1)
  33     => (1, 33)
  36     => (1, 36)
  100000 => (1, 100000)
}

expect Pulse(Time { unit_count: 7, unit: 8 }, [2, 2, 3]).beats
  == [0, 2, 4, 7].map(eighths => eighths * whole_note / 8)

// The grouping of each bar in two whole notes.
fn groupings(lines: Str) -> Text {
  plan = score_of("{lines}, part Horn, C4 0 2").plan
  pulses(plan).map(pulse => pulse.text()).join(" | ")
}

test groupings {
  "time 3/4"                                        => "1+1+1 | 1+1+1 | 1+1+1"
  "time 3/4, beats 2+1"                             => "2+1 | 2+1 | 2+1"
  "time 3/4, bar 2 beats 2+1"                       => "1+1+1 | 2+1 | 2+1"
  "time 3/4, beats 2+1, bar 3 beats 3"              => "2+1 | 2+1 | 3"
  "time 3/4, beats 2+1, bar 2 time 3/4"             => "2+1 | 1+1+1 | 1+1+1"
  "time 3/4, beats 2+1, bar 2 time 6/8"             => "2+1 | 3+3 | 3+3"
  "time 3/4, bar 2 beats 4+2, bar 2 time 6/8"       => "1+1+1 | 4+2 | 4+2"
  "time 3/4, beats 2+1, bar 2 key 1#, bar 3 mark A" => "2+1 | 2+1 | 2+1"
  "time 3/4, beats 2+1, bar 1 time 3/4"             => "1+1+1 | 1+1+1 | 1+1+1"
  "time 3/4, beats 2+1, bar 1 beats 1+2"            => "1+2 | 1+2 | 1+2"
  "time 3/4, pickup 1/2, beats 2+1"                 => "2+1 | 2+1 | 2+1"
  "time 3/4, pickup 1/2, beats 2+1, bar 1 time 3/4" => "2+1 | 1+1+1 | 1+1+1"
  "time 3/4, pickup 1/2, bar 1 beats 2+1"           => "1+1+1 | 2+1 | 2+1"
}

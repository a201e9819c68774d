// Chooses the values for a stretch so that the beats show. README.md numbers the rules.
import ./bars { Stretch }
import ./lengths { Value, single_value, values_for }
import ./pulse { Pulse }

pub fn values_by_beats(pulse: Pulse, stretch: Stretch) -> List<Value> {
  claim result.sum(value => value.ticks) == stretch.length()

  var values = List<Value>()
  for side in sides(pulse, stretch) { values.append(uncut_values(pulse, side)) }
  values
}

// Rule 1. A side that rule 2 has kept whole comes out as its one value.
fn uncut_values(pulse: Pulse, side: Stretch) -> List<Value> {
  var values = values_for(side.length())
  if not pulse.is_on_beat(side.start) and pulse.is_on_beat(side.end) { values.reverse() }
  values
}

// What's left once there's nothing more to cut. A long grouping would be too deep for recursion.
fn sides(pulse: Pulse, stretch: Stretch) -> List<Stretch> {
  var done = List<Stretch>(), waiting: List<Stretch> = [stretch]
  while waiting.pop() is some(side) {
    if place_to_cut(pulse, side) is some(cut) {
      waiting.push(Stretch { ..side, start: cut })
      waiting.push(Stretch { ..side, end: cut })
    } else {
      done.push(side)
    }
  }

  done
}

// Rule 3.
fn place_to_cut(pulse: Pulse, stretch: Stretch) -> Int? {
  inside = pulse.beats_between(stretch.start, stretch.end)
  if inside.is_empty() or stays_whole(pulse, stretch) { return none }
  if crosses_middle(pulse, stretch) { return pulse.middle() }
  if pulse.is_on_beat(stretch.start) { inside.last() } else { inside.first() }
}

// Rule 2.
fn stays_whole(pulse: Pulse, stretch: Stretch) -> Bool {
  Stretch { sound, start, end } = stretch
  if single_value(stretch.length()) is none { return false }
  if sound is :rest {
    (middle, barline) = (pulse.middle(), pulse.time.length())
    return (start == 0 or middle == start) and (end == barline or middle == end)
  }

  (pulse.is_on_beat(start) and pulse.is_on_beat(end)) or is_plain_syncopation(pulse, stretch)
}

// A beat and a half from a beat, or one beat from halfway through a beat.
fn is_plain_syncopation(pulse: Pulse, note: Stretch) -> Bool {
  beat = pulse.time.unit_length()
  if not pulse.has_unit_beats or crosses_middle(pulse, note) { return false }
  if pulse.is_on_beat(note.start) { return 2 * note.length() == 3 * beat }
  note.length() == beat and beat % 2 == 0 and pulse.is_on_beat(note.start - beat / 2)
}

fn crosses_middle(pulse: Pulse, stretch: Stretch) -> Bool {
  pulse.middle() is some(middle) and stretch.start < middle < stretch.end
}

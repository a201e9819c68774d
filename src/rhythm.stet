// Chooses the values for a bar's stretches so that the beats show. README.md numbers the rules.
import ./bars { Stretch, add_up }
import ./lengths { Value, single_value, values_for }
import ./pulse { Pulse }

pub fn values_by_beats(pulse: Pulse, stretches: [Stretch]) -> List<List<Value>> {
  claim add_up(stretches, result)

  var values = List<List<Value>>()
  in_tuplet = find_tuplets(pulse, stretches)
  for at, stretch in stretches {
    invariant add_up(stretches[..at], values)

    values.push(
      if in_tuplet[at] { values_for(stretch.length()) } else { stretch_values(pulse, stretch) }
    )
  }

  values
}

fn stretch_values(pulse: Pulse, stretch: Stretch) -> List<Value> {
  claim result.sum(value => value.ticks) == stretch.length()

  var values = List<Value>()
  for side in sides(pulse, stretch) { values.append(uncut_values(pulse, side)) }
  values
}

// Whether each stretch is in a tuplet. A long tuplet is made of shorter ones if its notes meet on a
// beat, so it's enough to try the runs from one such meeting to the next.
fn find_tuplets(pulse: Pulse, stretches: [Stretch]) -> List<Bool> {
  var found = List<Bool>()
  for last, stretch in stretches {
    if pulse.is_on_beat(stretch.end) or last == stretches.size - 1 {
      found.grow_to(last + 1, is_tuplet(pulse, stretches[found.size..=last]))
    }
  }

  found
}

// Rule 2 asks for several notes, but a single one from beat to beat stays whole anyway.
fn is_tuplet(pulse: Pulse, run: [Stretch]) -> Bool {
  require not run.is_empty()

  length = run[0].length()
  run.all(stretch => stretch.is_uncut_note and stretch.length() == length)
    and single_value(length) is some(value)
    and value.is_tuplet()
    and pulse.is_on_beat(run[0].start)
    and pulse.is_on_beat(run[run.size - 1].end)
}

// Rule 1. A side that rule 2 has kept whole comes out as its one value.
fn uncut_values(pulse: Pulse, side: Stretch) -> List<Value> {
  claim result.sum(value => value.ticks) == side.length()

  var values = values_for(side.length())
  if not pulse.is_on_beat(side.start) and pulse.is_on_beat(side.end) { values.reverse() }
  values
}

// What's left once there's nothing more to cut. A long grouping would be too deep for recursion.
fn sides(pulse: Pulse, stretch: Stretch) -> List<Stretch> {
  claim result.sum(side => side.length()) == stretch.length()

  var done = List<Stretch>(), waiting: List<Stretch> = [stretch]
  while waiting.pop() is some(side) {
    invariant done.sum(each => each.length()) + waiting.sum(each => each.length())
      == stretch.length()

    if place_to_cut(pulse, side) is some(cut) {
      waiting.push(Stretch { ..side, start: cut })
      waiting.push(Stretch { ..side, end: cut })
    } else {
      done.push(side)
    }
  }

  done
}

// Rule 3.
fn place_to_cut(pulse: Pulse, stretch: Stretch) -> Int? {
  inside = pulse.beats_between(stretch.start, stretch.end)
  if inside.is_empty() or stays_whole(pulse, stretch) { return none }
  if crosses_middle(pulse, stretch) { return pulse.middle() }
  if pulse.is_on_beat(stretch.start) { inside.last() } else { inside.first() }
}

// Rule 2, apart from tuplets.
fn stays_whole(pulse: Pulse, stretch: Stretch) -> Bool {
  Stretch { sound, start, end, .. } = stretch
  if single_value(stretch.length()) is none { return false }
  if sound is :rest {
    (middle, barline) = (pulse.middle(), pulse.time.length())
    return (start == 0 or middle == start) and (end == barline or middle == end)
  }

  (pulse.is_on_beat(start) and pulse.is_on_beat(end)) or is_plain_syncopation(pulse, stretch)
}

// A beat and a half from a beat, or one beat from halfway through a beat.
fn is_plain_syncopation(pulse: Pulse, note: Stretch) -> Bool {
  beat = pulse.time.unit_length()
  if not pulse.has_unit_beats or crosses_middle(pulse, note) { return false }
  if pulse.is_on_beat(note.start) { return 2 * note.length() == 3 * beat }
  note.length() == beat and beat % 2 == 0 and pulse.is_on_beat(note.start - beat / 2)
}

fn crosses_middle(pulse: Pulse, stretch: Stretch) -> Bool {
  pulse.middle() is some(middle) and stretch.start < middle < stretch.end
}

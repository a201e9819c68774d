// Chooses the values for a bar's stretches so that the beats show. README.md numbers the rules.
import ./bars { Stretch }
import ./beat_rules {
  cut_in, hides_no_beat, is_in_tuplet, keeps_whole, make_a_tuplet, may_stay_whole, placed,
  shows_the_beats, sides_of, span_of,
}
import ./lengths { Value, single_value, values_for }
import ./pulse { Pulse }
import ./stretch_rules { add_up }

pub fn values_by_beats(pulse: Pulse, stretches: [Stretch]) -> List<List<Value>> {
  proved require every i in 1..stretches.size { stretches[i - 1].end == stretches[i].start }
  claim add_up(stretches, result)

  // **No value crosses a beat, except as rule 2 allows, and nothing that it allows is cut.**
  claim shows_the_beats(pulse, stretches, result)

  var values = List<List<Value>>()
  in_tuplet = find_tuplets(pulse, stretches)
  for at, stretch in stretches {
    invariant every i in 0..at {
      if in_tuplet[i] {
        values[i].size == 1
      } else {
        hides_no_beat(pulse, stretches[i], values[i])
          and keeps_whole(pulse, sides_of(pulse, stretches[i]), stretches[i].start, values[i])
      }
    }

    values.push(
      if in_tuplet[at] { values_for(stretch.length()) } else { stretch_values(pulse, stretch) }
    )
  }

  values
}

fn stretch_values(pulse: Pulse, stretch: Stretch) -> List<Value> {
  claim result.sum(value => value.ticks) == stretch.length()
  claim hides_no_beat(pulse, stretch, result)
  claim keeps_whole(pulse, sides_of(pulse, stretch), stretch.start, result)

  var values = List<Value>()
  all = sides(pulse, stretch)
  for at, side in all {
    invariant stretch.start + values.sum(value => value.ticks)
      == if at == 0 { stretch.start } else { all[at - 1].end }
    invariant keeps_whole(pulse, all[..at], stretch.start, values)

    more = uncut_values(pulse, side)
    proof placed_in_turn(stretch.start, values, more)
    values.append(more)
  }

  values
}

proof fn placed_in_turn(start: Int, values: [Value], more: [Value]) {
  claim placed(start, values + more)
    == placed(start, values) + placed(start + values.sum(value => value.ticks), more)
}

// Whether each stretch is in a tuplet. A long tuplet is made of shorter ones if its notes meet on a
// beat, so it's enough to try the runs from one such meeting to the next.
fn find_tuplets(pulse: Pulse, stretches: [Stretch]) -> List<Bool> {
  proved require every i in 1..stretches.size { stretches[i - 1].end == stretches[i].start }
  claim result.size == stretches.size
    and every i, is_found in result { is_found == is_in_tuplet(pulse, stretches, i) }

  var found = List<Bool>()
  for last, stretch in stretches {
    // The open run began at the bar's start or on a beat, and hasn't met one since.
    invariant found.size == 0
      or found.size == stretches.size
      or pulse.beats.has(stretches[found.size - 1].end)
    invariant every i in found.size..last { not pulse.beats.has(stretches[i].end) }

    if pulse.is_on_beat(stretch.end) or last == stretches.size - 1 {
      found.grow_to(last + 1, is_tuplet(pulse, stretches, found.size, last))
    }
  }

  found
}

// Rule 2 asks for several notes, but a single one from beat to beat stays whole anyway.
fn is_tuplet(pulse: Pulse, stretches: [Stretch], first: Int, last: Int) -> Bool {
  proved require 0 <= first <= last < stretches.size
  claim result == make_a_tuplet(pulse, stretches, first, last)

  length = stretches[first].length()
  stretches[first..=last].all(stretch => stretch.is_uncut_note and stretch.length() == length)
    and single_value(length) is some(value)
    and value.is_tuplet()
    and pulse.is_on_beat(stretches[first].start)
    and pulse.is_on_beat(stretches[last].end)
}

// Rule 1. A side that rule 2 has kept whole comes out as its one value.
fn uncut_values(pulse: Pulse, side: Stretch) -> List<Value> {
  claim result.sum(value => value.ticks) == side.length()
  claim if cut_in(pulse, side) is none { hides_no_beat(pulse, side, result) }
  claim if may_stay_whole(pulse, side.sound, span_of(side)) {
    placed(side.start, result) == [span_of(side)]
  }

  var values = values_for(side.length())
  if not pulse.is_on_beat(side.start) and pulse.is_on_beat(side.end) { values.reverse() }
  values
}

// What's left once there's nothing more to cut. A long grouping would be too deep for recursion.
fn sides(pulse: Pulse, stretch: Stretch) -> List<Stretch> {
  claim result == sides_of(pulse, stretch)

  var done = List<Stretch>(), waiting: List<Stretch> = [stretch]
  while waiting.pop() is some(side) {
    invariant done + sides_to_come(pulse, waiting) == sides_of(pulse, stretch)

    if place_to_cut(pulse, side) is some(cut) {
      waiting.push(Stretch { ..side, start: cut })
      waiting.push(Stretch { ..side, end: cut })
    } else {
      done.push(side)
    }
  }

  done
}

spec fn sides_to_come(pulse: Pulse, waiting: [Stretch]) -> [Stretch] {
  next = waiting.last() else return []
  sides_of(pulse, next) + sides_to_come(pulse, waiting[..waiting.size - 1])
}

// Rule 3.
fn place_to_cut(pulse: Pulse, stretch: Stretch) -> Int? {
  claim result == cut_in(pulse, stretch)

  inside = pulse.beats_between(stretch.start, stretch.end)
  if inside.is_empty() or stays_whole(pulse, stretch) { return none }
  if crosses_middle(pulse, stretch) { return pulse.middle() }
  if pulse.is_on_beat(stretch.start) { inside.last() } else { inside.first() }
}

// Rule 2, apart from tuplets.
fn stays_whole(pulse: Pulse, stretch: Stretch) -> Bool {
  claim result == may_stay_whole(pulse, stretch.sound, span_of(stretch))

  Stretch { sound, start, end, .. } = stretch
  if single_value(stretch.length()) is none { return false }
  if sound is :rest {
    (middle, barline) = (pulse.middle(), pulse.time.length())
    return (start == 0 or middle == start) and (end == barline or middle == end)
  }

  (pulse.is_on_beat(start) and pulse.is_on_beat(end)) or is_plain_syncopation(pulse, stretch)
}

// A beat and a half from a beat, or one beat from halfway through a beat.
fn is_plain_syncopation(pulse: Pulse, note: Stretch) -> Bool {
  beat = pulse.time.unit_length()
  if not pulse.has_unit_beats or crosses_middle(pulse, note) { return false }
  (2 * note.length() == 3 * beat and pulse.is_on_beat(note.start))
    or (note.length() == beat and beat % 2 == 0 and pulse.is_on_beat(note.start - beat / 2))
}

fn crosses_middle(pulse: Pulse, stretch: Stretch) -> Bool {
  pulse.middle() is some(middle) and stretch.start < middle < stretch.end
}

// Rules 2 and 3 of writing by beats, as README.md gives them. Only claims use this. It shares
// nothing with rhythm.stet but a pulse's list of beats, and the table of values.
import ./bars { Bar, Sound, Stretch }
import ./lengths { Value, single_value }
import ./pulse { Pulse }
import ./score { Part }
import ./stretch_rules { adjoin, is_written_as }

// Whether the bar that starts at `from` has values that show the beats, for the part's stretches.
pub spec fn is_written_by_beats(bar: Bar, pulse: Pulse, part: Part, from: Int) -> Bool {
  any stretches: List<Stretch>, values: List<List<Value>> {
    is_written_as(bar, stretches, values, part, from) and shows_the_beats(pulse, stretches, values)
  }
}

pub spec fn shows_the_beats(pulse: Pulse, stretches: [Stretch], values: [List<Value>]) -> Bool {
  values.size == stretches.size and every i, stretch in stretches {
    if is_in_tuplet(pulse, stretches, i) {
      values[i].size == 1
    } else {
      hides_no_beat(pulse, stretch, values[i])
        and keeps_whole(pulse, sides_of(pulse, stretch), stretch.start, values[i])
    }
  }
}

// No value crosses a beat, except as rule 2 allows.
pub spec fn hides_no_beat(pulse: Pulse, stretch: Stretch, values: [Value]) -> Bool {
  every span in placed(stretch.start, values) {
    not crosses_beat(pulse, span) or may_stay_whole(pulse, stretch.sound, span)
  }
}

// Each side that rule 2 allows is written as one value.
pub spec fn keeps_whole(pulse: Pulse, sides: [Stretch], start: Int, values: [Value]) -> Bool {
  every side in sides {
    if may_stay_whole(pulse, side.sound, span_of(side)) { placed(start, values).has(span_of(side)) }
  }
}

pub spec data Span { start: Int, end: Int }

pub spec fn span_of(stretch: Stretch) -> Span { Span { start: stretch.start, end: stretch.end } }

// Where each value falls, if the first is at `start`.
pub spec fn placed(start: Int, values: [Value]) -> [Span] {
  claim every span in result {
    start <= span.start < span.end <= start + values.sum(value => value.ticks)
  }

  last = values.last() else return []
  end = start + values.sum(value => value.ticks)
  placed(start, values[..values.size - 1]) + [Span { start: end - last.ticks, end }]
}

pub spec fn crosses_beat(pulse: Pulse, span: Span) -> Bool {
  any beat in pulse.beats { span.start < beat < span.end }
}

spec fn is_over_middle(pulse: Pulse, span: Span) -> Bool {
  pulse.beats.size == 5 and span.start < pulse.beats[2] < span.end
}

// Rule 2, apart from tuplets.
pub spec fn may_stay_whole(pulse: Pulse, sound: Sound, span: Span) -> Bool {
  Span { start, end } = span
  (beats, unit, barline) = (pulse.beats, pulse.time.unit_length(), pulse.time.length())
  if not (0 < end - start <= 1 << 60) or single_value(end - start) is none { return false }
  if sound is :rest {
    return (start == 0 and end == barline)
      or (beats.size == 5 and start == 0 and end == beats[2])
      or (beats.size == 5 and start == beats[2] and end == barline)
  }

  is_dotted = beats.has(start) and 2 * (end - start) == 3 * unit
  is_syncopated = end - start == unit and any beat in beats { 2 * (start - beat) == unit }
  (beats.has(start) and beats.has(end))
    or (pulse.grouping.all(units => units == 1)
      and not is_over_middle(pulse, span)
      and (is_dotted or is_syncopated))
}

// A bar's stretches adjoin. One note from beat to beat counts too, since rule 2 allows it anyway.
pub spec fn is_in_tuplet(pulse: Pulse, stretches: [Stretch], at: Int) -> Bool {
  any first in 0..=at {
    any last in at..stretches.size { make_a_tuplet(pulse, stretches, first, last) }
  }
}

pub spec fn make_a_tuplet(pulse: Pulse, stretches: [Stretch], first: Int, last: Int) -> Bool {
  0 <= first <= last < stretches.size
    and pulse.beats.has(stretches[first].start)
    and pulse.beats.has(stretches[last].end)
    and (single_value(stretches[first].length()) is some(value) and value.is_tuplet())
    and every i in first..=last {
      stretches[i].is_uncut_note and stretches[i].length() == stretches[first].length()
    }
}

// Rule 3.
pub spec fn cut_in(pulse: Pulse, stretch: Stretch) -> Int? {
  claim if result is some(cut) { stretch.start < cut < stretch.end }

  if may_stay_whole(pulse, stretch.sound, span_of(stretch)) { return none }
  if is_over_middle(pulse, span_of(stretch)) { return pulse.beats[2] }
  inside = pulse.beats.filter(beat => stretch.start < beat < stretch.end)
  if pulse.beats.has(stretch.start) { inside.last() } else { inside.first() }
}

// What's left of a stretch when each side of each cut has gone through the rules again.
pub spec fn sides_of(pulse: Pulse, stretch: Stretch) -> [Stretch] {
  claim adjoin(result, stretch.start, stretch.end)
  claim every side in result { side.sound == stretch.sound and cut_in(pulse, side) is none }
  decreases stretch.end - stretch.start

  cut = cut_in(pulse, stretch) else return [stretch]
  sides_of(pulse, Stretch { ..stretch, end: cut })
    + sides_of(pulse, Stretch { ..stretch, start: cut })
}

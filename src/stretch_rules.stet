// How barlines cut a part into stretches, and how a bar shows them. Only claims use this. What
// --beats asks of the values is in beat_rules.stet.
import ./bars { Bar, Stretch }
import ./lengths { Value, single_value }
import ./score { Measure, Part }

// Whether the bar that starts at `from` shows these stretches of the part, each by its own values.
pub spec fn is_written_as(
  bar: Bar,
  stretches: [Stretch],
  values: [List<Value>],
  part: Part,
  from: Int,
) -> Bool {
  are_stretches_of(stretches, part, bar.measure, from)
    and add_up(stretches, values)
    and bar.pieces.map(piece => piece.value) == values.flat_map(each => each)
}

// Whether the bar that starts at `from` has one value for each stretch that one value can show.
pub spec fn has_no_needless_cut(bar: Bar, part: Part, from: Int) -> Bool {
  any stretches: List<Stretch>, values: List<List<Value>> {
    is_written_as(bar, stretches, values, part, from) and every i, stretch in stretches {
      single_value(stretch.length()) is none or values[i].size == 1
    }
  }
}

// They fill the bar, and a pickup is the end of a full one.
pub spec fn are_stretches_of(
  stretches: [Stretch],
  part: Part,
  measure: Measure,
  from: Int,
) -> Bool {
  (full, barline) = (measure.time.length(), from + measure.length())
  adjoin(stretches, full - measure.length(), full)
    and every stretch in stretches { is_stretch_of(stretch, part, barline - full, from, barline) }
}

// Only a barline cuts a note or a rest short.
pub spec fn is_stretch_of(
  stretch: Stretch,
  part: Part,
  origin: Int,
  from: Int,
  barline: Int,
) -> Bool {
  (start, end) = (origin + stretch.start, origin + stretch.end)
  if stretch.sound is :rest {
    return not stretch.is_uncut_note
      and (every note in part.notes { note.end() <= start or end <= note.start })
      and (end == barline or any note in part.notes { note.start == end })
  }

  any note in part.notes {
    start == max(note.start, from)
      and end == min(note.end(), barline)
      and stretch.is_uncut_note == (start == note.start and end == note.end())
  }
}

// Whether they follow one another from `start` to `end`, with no gap.
pub spec fn adjoin(stretches: [Stretch], start: Int, end: Int) -> Bool {
  stretches.size > 0
    and stretches[0].start == start
    and stretches[stretches.size - 1].end == end
    and every i in 1..stretches.size { stretches[i - 1].end == stretches[i].start }
}

// Whether each stretch has values that last as long as it does.
pub spec fn add_up(stretches: [Stretch], values: [List<Value>]) -> Bool {
  values.size == stretches.size
    and every i, stretch in stretches { values[i].sum(value => value.ticks) == stretch.length() }
}

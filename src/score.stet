// A piece of music, before anything has been decided about how to write it down.
import ./lengths { Length, whole_note }
import ./music { Grouping, Key, Note, Time }

// Every bar of every part is written out, so without these one mistyped number could use up the
// machine's memory. They're far more than any opera needs.
pub const max_bars = 100_000
pub const max_length = 100_000 * whole_note

pub data Score { plan: Plan, parts: List<Part> }

pub spec fn Score.ends_with_its_notes(self) -> Bool {
  (every part in @parts {
    every note in part.notes { note.end() <= @plan.end }
  })
    and any part in @parts {
      any note in part.notes { note.end() == @plan.end }
    }
}

pub data Part { name: Text, notes: List<Note> }
  where every i in 1..notes.size { notes[i - 1].end() <= notes[i].start }

// What all the parts share: how the piece opens, and what changes at each bar.
pub data Plan {
  time: Time,
  key: Key,
  grouping: Grouping? = none,
  pickup: Length? = none,
  changes: Map<BarNumber, Change> = Map(),
  end: Int,  // when the last note of any part ends
}

// The first full bar is 1.
pub type BarNumber = Int where it >= 1

pub data Change {
  mark: Mark? = none,
  time: Time? = none,
  key: Key? = none,
  grouping: Grouping? = none,
}

// A rehearsal mark's label.
pub type Mark = Text where not it.is_empty() and it.bytes.all(c => c.is_letter() or c.is_digit())

// A bar without its notes. A pickup has a length of its own, and every other bar is full.
pub data Measure { mark: Mark? = none, time: Time, key: Key, pickup: Length? = none }

pub fn Measure.length(self) -> Length { @pickup else @time.length() }

pub spec fn total_length(measures: [Measure]) -> Int { measures.sum(measure => measure.length()) }

// A pickup isn't counted. The last bar is filled with rests, so it may run on past the notes.
pub spec fn is_within_limits(measures: [Measure]) -> Bool {
  measures.count(measure => measure.pickup is none) <= max_bars
    and total_length(measures) <= 2 * max_length
}

// The number of the bar at this index. A pickup is bar 0.
pub spec fn Plan.bar_number(self, index: Int) -> Int {
  if @pickup is none { index + 1 } else { index }
}

// A mark is on its own bar alone, and a time or a key lasts until a later bar changes it.
pub spec fn Plan.mark_at(self, bar: Int) -> Mark? { @change_at(bar).mark }

pub spec fn Plan.time_at(self, bar: Int) -> Time {
  if bar < 1 { @time } else { @change_at(bar).time else @time_at(bar - 1) }
}

pub spec fn Plan.key_at(self, bar: Int) -> Key {
  if bar < 1 { @key } else { @change_at(bar).key else @key_at(bar - 1) }
}

// A grouping lasts until a later bar has another, or a time. This is none where none is in force.
pub spec fn Plan.grouping_at(self, bar: Int) -> Grouping? {
  if bar < 1 { return @grouping }
  change = @change_at(bar)
  if change.grouping is none and change.time is none {
    @grouping_at(bar - 1)
  } else {
    change.grouping
  }
}

pub spec fn Plan.change_at(self, bar: Int) -> Change {
  if 1 <= bar <= Int.max_value() { @changes.get(bar) else Change {} } else { Change {} }
}

pub spec fn Plan.groupings_add_up(self) -> Bool {
  (if @grouping is some(units) { units.sum() == @time.unit_count } else { true })
    and every bar, change in @changes {
      if change.grouping is some(units) { units.sum() == @time_at(bar).unit_count }
    }
}

// When this bar ends. Bar 0 is the pickup, if there is one.
spec fn Plan.end_of_bar(self, bar: Int) -> Int {
  if bar < 1 { @pickup else 0 } else { @end_of_bar(bar - 1) + @time_at(bar).length() }
}

// The number of the first of the measures. A pickup is bar 0.
pub fn Plan.first_bar(self) -> Int {
  claim result == @bar_number(0)

  if @pickup is none { 1 } else { 0 }
}

// Counts the bars without making them, so it's safe to ask this of any plan.
pub fn Plan.is_too_long(self) -> Bool {
  claim result == (@end > max_length or every bar in 0..=max_bars { @end_of_bar(bar) < @end })

  if @end > max_length { return true }
  var time = @time, now: Int = @pickup else 0, bars = 0
  while now < @end {
    invariant 0 <= bars <= max_bars and time == @time_at(bars) and now == @end_of_bar(bars)

    if bars == max_bars { return true }
    bars += 1
    time = @changes.get(bars)?.time else time
    now += time.length()
  }

  false
}

pub fn Plan.measures(self) -> List<Measure> {
  // There are as many as it takes to hold every note, and no full bar more.
  claim total_length(result) >= @end
  claim every bar in 0..@bar_number(result.size - 1) { @end_of_bar(bar) < @end }
  claim if result.last() is some(last) and last.pickup is none {
    total_length(result) - last.length() < @end
  }

  // **Each mark, time and key lands on the bar that the plan names.**
  claim every i, measure in result {
    measure.mark == @mark_at(@bar_number(i))
      and measure.time == @time_at(@bar_number(i))
      and measure.key == @key_at(@bar_number(i))
  }

  // Only the first bar can be short, and only if there's a pickup.
  claim if @pickup is not none { result.size > 0 }
  claim result.count(measure => measure.pickup is none) == @bar_number(result.size - 1)
  claim every i, measure in result {
    measure.pickup == if i == 0 { @pickup } else { none }
  }

  var measures = List<Measure>(), time = @time, key = @key, now = 0, number = 1
  if @pickup is some(length) {
    measures.push(Measure { time, key, pickup: length })
    now = length
  }

  while now < @end {
    invariant number == @bar_number(measures.size) and number >= 1
    invariant time == @time_at(number - 1) and key == @key_at(number - 1)
    invariant now == @end_of_bar(number - 1) and now == total_length(measures)

    change = @changes.get(number) else Change {}
    time = change.time else time
    key = change.key else key
    measures.push(Measure { mark: change.mark, time, key })
    now += time.length()
    number += 1
  }

  measures
}

// A piece of music, before anything has been decided about how to write it down.
import ./lengths { Length }
import ./music { Key, Note, Time }

pub data Score { plan: Plan, parts: List<Part> }

pub data Part { name: Text, notes: List<Note> }
  where every i in 1..notes.size { notes[i - 1].end() <= notes[i].start }

// What all the parts share.
pub data Plan {
  time: Time,
  key: Key,
  pickup: Length? = none,
  changes: Map<Int, Change> = Map(),  // by bar number, where the first full bar is 1
  end: Int,                           // when the last note of any part ends
}

pub data Change { mark: Mark? = none, time: Time? = none, key: Key? = none }

// A rehearsal mark's label.
pub type Mark = Text where not it.is_empty() and it.bytes.all(c => c.is_letter() or c.is_digit())

// A bar without its notes. A pickup has a length of its own, and every other bar is full.
pub data Measure { mark: Mark? = none, time: Time, key: Key, pickup: Length? = none }

pub fn Measure.length(self) -> Length { @pickup else @time.length() }

pub spec fn total_length(measures: [Measure]) -> Int { measures.sum(measure => measure.length()) }

// As many measures as it takes to hold every note.
pub fn Plan.measures(self) -> List<Measure> {
  claim total_length(result) >= @end

  // Only the first bar can be short, and only if there's a pickup.
  claim every i, measure in result {
    measure.pickup == if i == 0 { @pickup } else { none }
  }

  var measures = List<Measure>(), time = @time, key = @key, now = 0, number = 1
  if @pickup is some(length) {
    measures.push(Measure { time, key, pickup: length })
    now = length
  }

  while now < @end {
    change = @changes.get(number) else Change {}
    time = change.time else time
    key = change.key else key
    measures.push(Measure { mark: change.mark, time, key })
    now += time.length()
    number += 1
  }

  measures
}

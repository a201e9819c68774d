// Puts a written part through the old reader, and compares what comes back with the notes.
import ./lengths { whole_note }
import ./music { Note }
import ./old_programs { OldPrograms, Reading }
import ./read_back {
  is_heard, is_passage, marked_bars, passage_was_read_back, was_read_back, whole_was_read_back,
}
import ./score { Mark, Measure, Part, total_length }

// Only `approve` makes one of these, so holding one means that the old reader agreed with it.
pub type Approved { pub readonly text: Text }

// There's no mark if the reading began at the top of the part.
pub data Misread { from: Mark?, fault: Fault }

// Bars and notes are counted from 1, where the reading began.
pub type Fault = unreadable(Text) | wrong_bar(Int) | wrong_note(Int) | wrong_tie | misplaced_marks

pub fn Misread.message(self) -> Text {
  place = if @from is some(mark) { "from mark {mark}" } else { "from the top" }
  fault: Text = match @fault {
    :unreadable(reason) => reason
    :wrong_bar(count) => "bar {count} comes back wrong"
    :wrong_note(count) => "note {count} comes back wrong"
    :wrong_tie => "a tie into the first note is missing or extra"
    :misplaced_marks => "a rehearsal mark doesn't begin its line"
  }

  "read {place}, {fault}"
}

// Reads the whole part, and then each passage by itself. A passage is read only as far as the next
// mark, since the one that begins there needs nothing before it.
pub fn approve(take text: Text, measures: [Measure], part: Part) -> Approved {
  claim if succeeds {
    result.text == old text and was_read_back(result.text, measures, part)
  }

  expect_reading(text, none, Reading {
    measures: copy measures,
    notes: part.notes,
    begins_tied: false,
  })

  expected = passages(measures, part)
  written = text.split_text("\n[").list()
  if written.size != 1 + expected.size { fail Misread { from: none, fault: :misplaced_marks } }
  for index, passage in expected {
    expect_reading("[{written[1 + index]}", passage.measures[0].mark, passage)
  }

  Approved { text }
}

fn expect_reading(text: Str, from: Mark?, expected: Reading) {
  claim if succeeds {
    any OldPrograms.read(given, ticks) returned reading {
      given == text and ticks == whole_note and reading == expected
    }
  }

  reading = old_programs.read(text) catch e { fail Misread { from, fault: :unreadable(e.reason) } }
  if reading == expected { return }

  fault: Fault = if reading.measures != expected.measures {
    :wrong_bar(1 + count_alike(reading.measures, expected.measures))
  } else if reading.notes != expected.notes {
    :wrong_note(1 + count_alike(reading.notes, expected.notes))
  } else {
    :wrong_tie
  }

  fail Misread { from, fault }
}

fn count_alike<T: Equal>(a: [T], b: [T]) -> Int {
  var count = 0
  while count < a.size and count < b.size and a[count] == b[count] { count += 1 }
  count
}

// What should be read from each rehearsal mark up to the next.
fn passages(measures: [Measure], part: Part) -> List<Reading> {
  spec marks = marked_bars(measures)
  claim result.size == marks.size and every i, reading in result {
    is_passage(reading, measures, part, marks[i], marks.get(i + 1) else measures.size)
  }

  var readings = List<Reading>(), first = 0, start = 0
  while first < measures.size {
    spec done = marked_bars(measures[..first])

    invariant 0 <= first <= measures.size and start == total_length(measures[..first])
    invariant first == 0 or first == measures.size or measures[first].mark is not none
    invariant readings.size == done.size and every i, reading in readings {
      is_passage(reading, measures, part, done[i], done.get(i + 1) else first)
    }

    var next = first + 1
    while next < measures.size and measures[next].mark is none {
      invariant marked_bars(measures[..next]) == marked_bars(measures[..first + 1])

      next += 1
    }

    passage = measures[first..next]
    end = start + passage.sum(measure => measure.length())
    if passage[0].mark is not none { readings.push(excerpt(passage, part, start, end)) }
    first = next
    start = end
  }

  readings
}

fn excerpt(measures: [Measure], part: Part, start: Int, end: Int) -> Reading {
  proved require start < end
  claim result.measures == measures and is_heard(result, part, start, end)

  notes = part.notes
  first = notes.partition_point(note => note.end() <= start)
  next = notes.partition_point(note => note.start < end)
  heard = notes[first..next]

  // The notes are in order, so the two searches find all those that sound in the passage.
  proof in_order(part)
  prove heard == notes.filter(note => start < note.end() and note.start < end) by {
    // The notes before `first` have ended by the time the passage starts.
    prove notes[..first].filter(note => start < note.end() and note.start < end) == []

    // Just as none before `first` sounds, none from `next` on does.
    prove notes[next..].filter(note => start < note.end() and note.start < end) == []
    prove heard.filter(note => start < note.end() and note.start < end) == heard
  }

  Reading {
    measures: copy measures,
    notes: heard.map(note => {
      from = max(note.start, start)
      Note { pitch: note.pitch, start: from - start, length: min(note.end(), end) - from }
    }),
    begins_tied: heard.first() is some(note) and note.start < start,
  }
}

proof fn in_order(part: Part) {
  claim every j in 0..part.notes.size {
    every i in 0..j { part.notes[i].end() <= part.notes[j].start }
  }
}

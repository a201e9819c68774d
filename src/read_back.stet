// What it means for the old reader to have read a text back correctly. Only claims use this.
import ./lengths { whole_note }
import ./music { Note }
import ./old_programs { OldPrograms, Reading }
import ./playback { Played, as_played }
import ./score { Measure, Part, total_length }

// The old reader has been given the whole text, and each passage from one rehearsal mark to the
// next by itself, and has answered with the right bars and notes each time.
pub spec fn was_read_back(text: [u8], measures: [Measure], part: Part) -> Bool {
  marks = marked_bars(measures)
  passages = text.text_parts("\n[")[1..]
  whole_was_read_back(text, measures, part)
    and passages.size == marks.size
    and every i, first in marks {
      passage_was_read_back(
        "[".bytes + passages[i],
        measures,
        part,
        first,
        marks.get(i + 1) else measures.size,
      )
    }
}

pub spec fn whole_was_read_back(text: [u8], measures: [Measure], part: Part) -> Bool {
  any OldPrograms.read(given, ticks) returned reading {
    given == text
      and ticks == whole_note
      and reading.measures == measures
      and reading.notes == part.notes
      and not reading.begins_tied
  }
}

pub spec fn passage_was_read_back(
  text: [u8],
  measures: [Measure],
  part: Part,
  first: Int,
  next: Int,
) -> Bool {
  any OldPrograms.read(given, ticks) returned reading {
    given == text and ticks == whole_note and is_passage(reading, measures, part, first, next)
  }
}

// The indexes of the bars that have a rehearsal mark.
pub spec fn marked_bars(measures: [Measure]) -> [Int] {
  last = measures.last() else return []
  marked_bars(measures[..measures.size - 1])
    + if last.mark is none { [] } else { [measures.size - 1] }
}

// Whether this is what's heard from the bar at index `first` up to the one at `next`.
pub spec fn is_passage(
  reading: Reading,
  measures: [Measure],
  part: Part,
  first: Int,
  next: Int,
) -> Bool {
  0 <= first < next <= measures.size
    and reading.measures == measures[first..next]
    and is_heard(reading, part, total_length(measures[..first]), total_length(measures[..next]))
}

// Notes are cut off at both ends, and are timed from `start`.
pub spec fn is_heard(reading: Reading, part: Part, start: Int, end: Int) -> Bool {
  heard = part.notes.filter(note => start < note.end() and note.start < end)
  as_played(reading.notes) == heard.map(note => clipped(note, start, end))
    and reading.begins_tied == part.notes.any(note => note.start < start < note.end())
}

pub spec fn clipped(note: Note, start: Int, end: Int) -> Played {
  Played {
    pitch: note.pitch,
    start: max(note.start, start) - start,
    end: min(note.end(), end) - start,
  }
}

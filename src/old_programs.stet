// The Python reader and verbose writer in old_shop/. old_programs.py answers the port.
import ./lengths { whole_note }
import ./music { Note }
import ./score { Measure, Part, Plan }

pub data Reading {
  measures: List<Measure>,
  notes: List<Note>,  // with tied notes joined, and starts counted from the start of the text
  begins_tied: Bool,  // whether the first note is held over from before the text
}

pub data Unreadable { reason: Text }

// The old programs count in fractions, so the glue is told how many ticks make a whole note.
pub port OldPrograms {
  read(text: Str, ticks_per_whole: Int) readonly -> Reading fails Unreadable
  write(plan: Plan, part: Part, ticks_per_whole: Int) readonly -> Text
}

pub fn read(text: Str) -> Reading { OldPrograms.read(text, whole_note) }
pub fn write(plan: Plan, part: Part) -> Text { OldPrograms.write(plan, part, whole_note) }

// Has both writers write a part, and compares their versions through the old reader.
import ./bars
import ./compact
import ./old_programs
import ./proofread { Approved, Misread, approve }
import ./score { Part, Plan }
import ./shorthand

// Both were approved against the same notes and bars, so they read alike.
pub data Versions { compact: Approved, verbose: Approved, summary: Text }

pub type Writer = compact | verbose
pub data Disagreement { part: Text, writer: Writer, misread: Misread }

pub fn write_both(plan: Plan, part: Part) -> Versions {
  require part.notes.all(note => note.end() <= plan.end)

  measures = plan.measures()
  compact_text = shorthand.part_text(part.name, compact.write(bars.lay_out(measures, part)))
  short = approve(compact_text, measures, part) catch misread {
    fail Disagreement { part: part.name, writer: :compact, misread }
  }

  long = approve(old_programs.write(plan, part), measures, part) catch misread {
    fail Disagreement { part: part.name, writer: :verbose, misread }
  }

  notes = part.notes.size.with_noun("note", "notes")
  marks = measures.count(measure => measure.mark is not none).with_noun("mark", "marks")
  sizes = "compact {short.text.char_count()} characters, verbose {long.text.char_count()}"
  summary = "{part.name}: both versions read back correctly ({notes}, {marks}); {sizes}"
  Versions { compact: short, verbose: long, summary }
}

pub fn Disagreement.message(self) -> Text {
  "the {@writer.name} version of {@part} is wrong: {@misread.message()}"
}

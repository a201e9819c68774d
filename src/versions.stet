// Has both writers write a part, and compares their versions through the old reader.
import ./bars
import ./compact
import ./lengths { whole_note }
import ./old_programs { OldPrograms }
import ./proofread { Approved, Misread, approve }
import ./pulse { pulses }
import ./read_back { was_read_back }
import ./score { Part, Plan }
import ./shorthand

// How the compact version is written. The verbose one has no options.
pub data Style { by_beats: Bool = false, with_reminders: Bool = false }

// Both were approved against the same notes and bars, so they read alike.
pub data Versions { compact: Approved, verbose: Approved, summary: Text }

pub type Writer = compact | verbose
pub data Disagreement { part: Text, writer: Writer, misread: Misread }

pub fn write_both(plan: Plan, part: Part, style: Style = Style {}) -> Versions {
  require part.notes.all(note => note.end() <= plan.end)

  // **Both versions are checked against this part's own notes, and the plan's bars.**
  claim if succeeds {
    was_read_back(result.compact.text, plan.measures(), part)
      and was_read_back(result.verbose.text, plan.measures(), part)
  }

  // Each version is its own writer's, untouched.
  claim if succeeds {
    laid_out = bars.lay_out(plan.measures(), part, if style.by_beats { pulses(plan) } else { none })
    result.compact.text
      == shorthand.part_text(part.name, compact.write(laid_out, style.with_reminders))
  }

  claim if succeeds {
    any OldPrograms.write(given_plan, given_part, ticks) returned text {
      identical(given_plan, plan)
        and given_part == part
        and ticks == whole_note
        and text == result.verbose.text
    }
  }

  measures = plan.measures()
  laid_out = bars.lay_out(measures, part, if style.by_beats { pulses(plan) } else { none })
  compact_text = shorthand.part_text(part.name, compact.write(laid_out, style.with_reminders))
  short = approve(compact_text, measures, part) catch misread {
    fail Disagreement { part: part.name, writer: :compact, misread }
  }

  long = approve(old_programs.write(plan, part), measures, part) catch misread {
    fail Disagreement { part: part.name, writer: :verbose, misread }
  }

  notes = part.notes.size.with_noun("note", "notes")
  marks = measures.count(measure => measure.mark is not none).with_noun("mark", "marks")
  sizes = "compact {short.text.char_count()} characters, verbose {long.text.char_count()}"
  summary = "{part.name}: both versions read back correctly ({notes}, {marks}); {sizes}"
  Versions { compact: short, verbose: long, summary }
}

pub fn Disagreement.message(self) -> Text {
  "the {@writer.name} version of {@part} is wrong: {@misread.message()}"
}

// These tests put generated pieces through the real Python.
import ./sketches { Omission, Sketch, without }

fn each_style() -> Style {
  Style { by_beats: each(false, true), with_reminders: each(false, true) }
}

test "both versions of any piece read back as its notes" (sketch: Sketch) {
  (plan, part) = sketch.compose()
  both = write_both(plan, part, each_style())
  expect old_programs.read(both.compact.text).notes == part.notes
  expect old_programs.read(both.verbose.text).notes == part.notes
}

test "the verbose version takes no notice of --beats, --remind or groupings" (sketch: Sketch) {
  (plan, part) = sketch.compose()
  var ungrouped = Plan { ..plan, grouping: none }
  for _, edit change in ungrouped.changes { change.grouping = none }
  style = Style { by_beats: true, with_reminders: each(false, true) }
  expect write_both(plan, part, style).verbose.text == write_both(ungrouped, part).verbose.text
}

// The command itself only reads as far as the next mark.
test "from any mark to the end, the two versions read alike" (sketch: Sketch) {
  (plan, part) = sketch.compose()
  both = write_both(plan, part, each_style())
  for measure in plan.measures() {
    mark = measure.mark else continue
    expect read_from(mark, both.compact.text) == read_from(mark, both.verbose.text)
  }
}

fn read_from(mark: Str, text: Str) -> old_programs.Reading {
  old_programs.read(text[text.find_bytes("[{mark}]") else panic("the mark is missing")..])
}

test "the old reader needs every length, octave and accidental that's written" (sketch: Sketch) {
  set_time_limit(120s)
  (plan, part) = sketch.compose()
  measures = plan.measures()
  written = compact.write(bars.lay_out(measures, part, each(none, pulses(plan))))
  for index, bar in written {
    for at in 0..bar.signs.size {
      for omission in Omission.all {
        fewer = without(omission, written, index, at)
        if fewer == written { continue }
        expect approve(shorthand.part_text("Horn", fewer), measures, part) fails Misread { .. }
      }
    }
  }
}

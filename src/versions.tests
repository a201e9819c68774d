// Generated pieces, which go through the real Python. They use few pitches, close together, so that
// accidentals and octaves often meet.
import ./lengths { whole_note }
import ./music { Accidental, Key, Letter, Note, Pitch, Time }
import ./score { Change }
import ./shorthand { WrittenBar }

table Span | per_whole: Int | count: Int {
  quarter  | 4              | 1
  eighth   | 8              | 1
  dotted   | 8              | 3
  half     | 2              | 1
  odd      | 16             | 5
  long     | 4              | 7
  triplet  | 12             | 1
  fifth    | 20             | 1
}

fn Span.ticks(self) -> Int { whole_note / @per_whole * @count }

table Meter | beats: Int | unit: Int {
  march     | 2          | 4
  waltz     | 3          | 4
  jig       | 6          | 8
  common    | 4          | 4
  uneven    | 5          | 8
}

fn Meter.time(self) -> Time { Time { beats: @beats, unit: @unit } }

table Place | letter: Letter | octave: Int {
  f4        | :f             | 4
  b4        | :b             | 4
  c5        | :c             | 5
  f5        | :f             | 5
  c0        | :c             | 0
  b9        | :b             | 9
}

data Step { rest_before: Span?, place: Place, accidental: Accidental, span: Span }
data BarPlan { is_marked: Bool, meter: Meter?, key: Key? }
data Sketch { meter: Meter, key: Key, has_pickup: Bool, bars: List<BarPlan>, steps: Steps }
type Steps = List<Step> where 1 <= it.size <= 16

fn Sketch.compose(self) -> (Plan, Part) {
  var notes = List<Note>(), now = 0, changes = Map<Int, Change>()
  for step in @steps {
    if step.rest_before is some(span) { now += span.ticks() }
    pitch = Pitch {
      letter: step.place.letter,
      accidental: step.accidental,
      octave: step.place.octave,
    }

    notes.push(Note { pitch, start: now, length: step.span.ticks() })
    now += step.span.ticks()
  }

  for index, bar in @bars {
    var change = Change { time: bar.meter?.time(), key: bar.key }
    if bar.is_marked { change.mark = "M{index}" }
    changes[index + 1] = change
  }

  var plan = Plan { time: @meter.time(), key: @key, changes, end: now }
  if @has_pickup { plan.pickup = whole_note / 8 }
  (plan, Part { name: "Horn", notes })
}

test "both versions of any piece read back as its notes" (sketch: Sketch) {
  (plan, part) = sketch.compose()
  both = write_both(plan, part)
  expect old_programs.read(both.compact.text).notes == part.notes
  expect old_programs.read(both.verbose.text).notes == part.notes
}

// The command itself only reads as far as the next mark.
test "from any mark to the end, the two versions read alike" (sketch: Sketch) {
  (plan, part) = sketch.compose()
  both = write_both(plan, part)
  for measure in plan.measures() {
    mark = measure.mark else continue
    expect read_from(mark, both.compact.text) == read_from(mark, both.verbose.text)
  }
}

fn read_from(mark: Str, text: Str) -> old_programs.Reading {
  old_programs.read(text[text.find_bytes("[{mark}]") else panic("the mark is missing")..])
}

type Omission = length | octave | accidental

fn without(
  omission: Omission,
  take written: List<WrittenBar>,
  bar: Int,
  at: Int,
) -> List<WrittenBar> {
  edit sign = written[bar].signs[at]
  match omission {
    :length => sign.value = none
    :octave => if edit sign.head is some(head) { head.octave = none }
    :accidental => if edit sign.head is some(head) { head.accidental = none }
  }

  written
}

test "the old reader needs every length, octave and accidental that's written" (sketch: Sketch) {
  set_time_limit(120s)
  (plan, part) = sketch.compose()
  measures = plan.measures()
  written = compact.write(bars.lay_out(measures, part))
  for index, bar in written {
    for at in 0..bar.signs.size {
      for omission in Omission.all {
        fewer = without(omission, written, index, at)
        if fewer == written { continue }
        expect approve(shorthand.part_text("Horn", fewer), measures, part.notes) fails Misread {
          ..,
        }
      }
    }
  }
}

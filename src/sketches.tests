// Generated pieces for tests. Each has a home note on any letter, and keeps to a few pitches near
// it for the most part, so that accidentals and octaves often meet.
import ./lengths { whole_note }
import ./music { Accidental, Key, Letter, Note, Octave, Pitch, Time }
import ./score { Change, Part, Plan }
import ./shorthand { WrittenBar }

table Span | per_whole: Int | count: Int {
  quarter  | 4              | 1
  eighth   | 8              | 1
  dotted   | 8              | 3
  half     | 2              | 1
  odd      | 16             | 5
  long     | 4              | 7
  triplet  | 12             | 1
  fifth    | 20             | 1
}

fn Span.ticks(self) -> Int { whole_note / @per_whole * @count }

table Meter | beats: Int | unit: Int {
  march     | 2          | 4
  waltz     | 3          | 4
  jig       | 6          | 8
  common    | 4          | 4
  uneven    | 5          | 8
}

fn Meter.time(self) -> Time { Time { beats: @beats, unit: @unit } }

type Place = home | fourth | fifth | octave | lowest | highest | anywhere(Letter, Octave)

fn Place.pitch(self, home: Letter, accidental: Accidental) -> Pitch {
  home_position = 7 * 4 + Int(home)
  position = match self {
    :home => home_position
    :fourth => home_position + 3
    :fifth => home_position + 4
    :octave => home_position + 7
    :lowest => 0
    :highest => 69
    :anywhere(letter, octave) => 7 * octave + Int(letter)
  }

  Pitch { letter: Letter.all[position % 7], accidental, octave: position / 7 }
}

data Step { rest_before: Span?, place: Place, accidental: Accidental, span: Span }
data BarPlan { is_marked: Bool, meter: Meter?, key: Key? }

pub type Sketch {
  home: Letter,
  meter: Meter,
  key: Key,
  has_pickup: Bool,
  bars: List<BarPlan>,
  steps: Steps,
}

type Steps = List<Step> where 1 <= it.size <= 16

pub fn Sketch.compose(self) -> (Plan, Part) {
  var notes = List<Note>(), now = 0, changes = Map<Int, Change>()
  for step in @steps {
    if step.rest_before is some(span) { now += span.ticks() }
    pitch = step.place.pitch(@home, step.accidental)
    notes.push(Note { pitch, start: now, length: step.span.ticks() })
    now += step.span.ticks()
  }

  for index, bar in @bars {
    var change = Change { time: bar.meter?.time(), key: bar.key }
    if bar.is_marked { change.mark = "M{index}" }
    changes[index + 1] = change
  }

  var plan = Plan { time: @meter.time(), key: @key, changes, end: now }
  if @has_pickup { plan.pickup = whole_note / 8 }
  (plan, Part { name: "Horn", notes })
}

pub type Omission = length | octave | accidental

// Leaves one mark off one sign.
pub fn without(
  omission: Omission,
  take written: List<WrittenBar>,
  bar: Int,
  at: Int,
) -> List<WrittenBar> {
  edit sign = written[bar].signs[at]
  match omission {
    :length => sign.value = none
    :octave => if edit sign.head is some(head) { head.octave = none }
    :accidental => if edit sign.head is some(head) { head.accidental = none }
  }

  written
}

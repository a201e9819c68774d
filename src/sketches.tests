// Generated pieces for tests. Each has a home note on any letter, and keeps to a few pitches near
// it for the most part, so that accidentals and octaves often meet.
import random
import ./lengths { whole_note }
import ./music { Accidental, Grouping, Key, Letter, Note, Octave, Pitch, Time }
import ./score { BarNumber, Change, Part, Plan, Score }
import ./shorthand { WrittenBar }

table Span     | per_whole: Int | count: Int {
  quarter      | 4              | 1
  eighth       | 8              | 1
  dotted       | 8              | 3
  half         | 2              | 1
  odd          | 16             | 5
  long         | 4              | 7
  triplet      | 12             | 1
  fifth        | 20             | 1
  dotted_fifth | 20             | 3
}

fn Span.ticks(self) -> Int { whole_note / @per_whole * @count }

table Meter | unit_count: Int | unit: Int {
  march     | 2               | 4
  waltz     | 3               | 4
  jig       | 6               | 8
  common    | 4               | 4
  uneven    | 5               | 8
}

fn Meter.time(self) -> Time { Time { unit_count: @unit_count, unit: @unit } }

// A beat starts at each unit whose bit is set.
type Accents = u8

fn grouping_for(time: Time, accents: Accents) -> Grouping {
  var grouping: Grouping = [1]
  for unit in 1..time.unit_count {
    if (accents >> unit) % 2 == 1 { grouping.push(1) } else { grouping[grouping.size - 1] += 1 }
  }

  grouping
}

type Place = home | fourth | fifth | octave | lowest | highest | anywhere(Letter, Octave)

fn Place.pitch(self, home: Letter, accidental: Accidental) -> Pitch {
  home_position = 7 * 4 + Int(home)
  position = match self {
    :home => home_position
    :fourth => home_position + 3
    :fifth => home_position + 4
    :octave => home_position + 7
    :lowest => 0
    :highest => 69
    :anywhere(letter, octave) => 7 * octave + Int(letter)
  }

  Pitch { letter: Letter.all[position % 7], accidental, octave: position / 7 }
}

data Step { rest_before: Span?, place: Place, accidental: Accidental, span: Span }
data BarPlan { is_marked: Bool, meter: Meter?, key: Key?, accents: Accents? }

pub type Sketch {
  home: Letter,
  meter: Meter,
  key: Key,
  has_pickup: Bool,
  accents: Accents?,
  bars: List<BarPlan>,
  steps: Steps,
}

type Steps = List<Step> where 1 <= it.size <= 16

pub fn Sketch.compose(self) -> (Plan, Part) {
  var notes = List<Note>(), now = 0, changes = Map<BarNumber, Change>()
  for step in @steps {
    if step.rest_before is some(span) { now += span.ticks() }
    pitch = step.place.pitch(@home, step.accidental)
    notes.push(Note { pitch, start: now, length: step.span.ticks() })
    now += step.span.ticks()
  }

  var time = @meter.time()
  grouping = @accents.map(accents => grouping_for(time, accents))
  for index, bar in @bars {
    var change = Change { time: bar.meter?.time(), key: bar.key }
    if bar.is_marked { change.mark = "M{index}" }
    time = change.time else time
    change.grouping = bar.accents.map(accents => grouping_for(time, accents))
    changes[index + 1] = change
  }

  var plan = Plan { time: @meter.time(), key: @key, grouping, changes, end: now }
  if @has_pickup { plan.pickup = whole_note / 8 }
  (plan, Part { name: "Horn", notes })
}

// The first sketch gives the bars, and each gives a part.
pub fn compose_duet(first: Sketch, second: Sketch) -> Score {
  ((plan, horn), (other_plan, other)) = (first.compose(), second.compose())
  Score {
    plan: Plan { ..plan, end: max(plan.end, other_plan.end) },
    parts: [horn, Part { name: "Flöte [II]", notes: other.notes }],
  }
}

// Writes a valid list of notes for a score. The opening lines are shuffled, and so are each part's
// notes. The other lines are scattered among them all.
pub fn note_list_for(score: Score, seed: u64) -> Text {
  var lines = opening_lines(score.plan), rng = random.new(seed)
  rng.shuffle(edit lines)
  for part in score.parts {
    var notes = part.notes.map(note => note_line(note))
    rng.shuffle(edit notes)
    lines.push("part {part.name}")
    lines.append(notes)
  }

  for line in bar_lines(score.plan) + ["", "% C4 0 1"] {
    lines.insert(rng.below(lines.size + 1), line)
  }

  lines.map(line => line + ["", " ", "\r", "\t% part Tuba"][rng.below(4)]).join("\n")
}

fn note_line(note: Note) -> Text {
  Pitch { letter, accidental, octave } = note.pitch
  sign = if accidental == :natural { "" } else { accidental.text }
  "{letter.text}{sign}{octave} {fraction(note.start)} {fraction(note.length)}"
}

fn fraction(ticks: Int) -> Text {
  common = ticks.gcd(whole_note)
  if common == whole_note { "{ticks / common}" } else { "{ticks / common}/{whole_note / common}" }
}

fn opening_lines(plan: Plan) -> List<Text> {
  var lines: List<Text> = ["time {plan.time.text()}", "key {plan.key.text()}"]
  if plan.pickup is some(length) { lines.push("pickup {fraction(length)}") }
  if plan.grouping is some(grouping) { lines.push(grouping_line(grouping)) }
  lines
}

// A sketch may have changes after its last bar, which a list may not.
fn bar_lines(plan: Plan) -> List<Text> {
  var lines = List<Text>()
  for bar in 1..=plan.measures().count(measure => measure.pickup is none) {
    change = plan.changes.get(bar) else continue
    if change.grouping is some(grouping) { lines.push("bar {bar} {grouping_line(grouping)}") }
    if change.mark is some(mark) { lines.push("bar {bar} mark {mark}") }
    if change.time is some(time) { lines.push("bar {bar} time {time.text()}") }
    if change.key is some(key) { lines.push("bar {bar} key {key.text()}") }
  }

  lines
}

fn grouping_line(grouping: Grouping) -> Text {
  "beats {grouping.map(units => "{units}").join("+")}"
}

pub type Omission = length | octave | accidental

// Leaves one detail off one sign.
pub fn without(
  omission: Omission,
  take written: List<WrittenBar>,
  bar: Int,
  at: Int,
) -> List<WrittenBar> {
  edit sign = written[bar].signs[at]
  match omission {
    :length => sign.value = none
    :octave => if edit sign.head is some(head) { head.octave = none }
    :accidental => if edit sign.head is some(head) { head.accidental = none }
  }

  written
}

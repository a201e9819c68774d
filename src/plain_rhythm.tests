// A slow model of writing by beats, from README.md's words. It counts from the start of the piece,
// and shares nothing with the code but the values for a length.
import random
import ./bars { Piece, Sound }
import ./lengths { Value, values_for, whole_note }
import ./music { Grouping, Key, Note, Pitch, Time }
import ./pulse
import ./score { Change, Part, Plan }

// The beats begin and end with those of a full bar, so a pickup starts after the first.
type PlainBar { start: Int, beats: List<Int>, unit: Int }

fn PlainBar.end(self) -> Int { @beats[@beats.size - 1] }

fn plain_grouping(top: Int) -> List<Int> {
  if [6, 9, 12, 15, 18, 21, 24, 27, 30].has(top) { return List.filled(top / 3, 3) }
  if top > 32 { [top] } else { List.filled(top, 1) }
}

fn plain_bars(plan: Plan) -> List<PlainBar> {
  var all = List<PlainBar>(), now = 0, time = plan.time, groups = plain_grouping(time.unit_count)
  var number = 0
  while now < plan.end {
    if plan.changes.get(number)?.time is some(changed) {
      time = changed
      groups = plain_grouping(time.unit_count)
    }

    grouping = if number == 0 { plan.grouping } else { plan.changes.get(number)?.grouping }
    if grouping is some(given) { groups = given.map(units => Int(units)) }
    unit = whole_note / time.unit
    length = if number == 0 { plan.pickup else 0 } else { time.unit_count * unit }
    beats = List.filled_by(groups.size + 1, at => now + length - groups[at..].sum() * unit)
    if length > 0 { all.push(PlainBar { start: now, beats, unit }) }
    now += length
    number += 1
  }

  all
}

// The notes may be in several bars, as long as none of them is cut.
fn is_plain_tuplet(all: [PlainBar], run: [Note]) -> Bool {
  text = values_for(run[0].length).map(value => value.text()).join(" ")
  division = text.trim_suffix(".").to_int() else return false
  run.size > 1
    and not [1, 2, 4, 8, 16, 32, 64, 128, 256].has(division)
    and run.all(note => note.length == run[0].length)
    and run[run.size - 1].end() == run[0].start + run.size * run[0].length
    and not run.any(note => all.any(bar => note.start < bar.end() < note.end()))
    and all.any(bar => bar.beats.has(run[0].start))
    and all.any(bar => bar.beats.has(run[run.size - 1].end()))
}

fn is_in_plain_tuplet(all: [PlainBar], notes: [Note], at: Int) -> Bool {
  for first in 0..=at {
    for last in at..notes.size {
      if notes[last].length != notes[first].length { break }
      if is_plain_tuplet(all, notes[first..=last]) { return true }
    }
  }

  false
}

type Kind = rest | note | tuplet_note

fn PlainBar.values(self, kind: Kind, start: Int, end: Int) -> List<Value> {
  without_beats = values_for(end - start)
  inside = @beats.filter(beat => start < beat < end)
  if inside.is_empty() {
    return if not @beats.has(start) and @beats.has(end) {
      without_beats.reversed()
    } else {
      without_beats
    }
  }

  has_middle = @beats.size == 5
  crosses_middle = has_middle and inside.has(@beats[2])
  has_unit_beats = (@beats.size - 1) * @unit == @end() - @beats[0]
  is_dotted = @beats.has(start) and 2 * (end - start) == 3 * @unit
  is_syncopated = @beats.any(beat => 2 * (start - beat) == @unit) and end - start == @unit
  is_allowed = match kind {
    :tuplet_note => true
    :note => (@beats.has(start) and @beats.has(end))
      or (has_unit_beats and not crosses_middle and (is_dotted or is_syncopated))
    :rest => (start == @beats[0] and end == @end())
      or (has_middle and [(@beats[0], @beats[2]), (@beats[2], @beats[4])].has((start, end)))
  }

  if without_beats.size == 1 and is_allowed { return without_beats }
  cut = if crosses_middle {
    @beats[2]
  } else {
    inside[if @beats.has(start) { inside.size - 1 } else { 0 }]
  }

  @values(kind, start, cut) + @values(kind, cut, end)
}

fn PlainBar.rests(self, start: Int, end: Int) -> List<Piece> {
  if start == end { return [] }
  @values(:rest, start, end).map(value => Piece { sound: :rest, value })
}

fn plain_pieces(all: [PlainBar], bar: PlainBar, notes: [Note]) -> List<Piece> {
  var pieces = List<Piece>(), now = bar.start
  for at, note in notes {
    (start, end) = (max(note.start, bar.start), min(note.end(), bar.end()))
    if start >= end { continue }
    pieces.append(bar.rests(now, start))
    now = start
    kind: Kind = if is_in_plain_tuplet(all, notes, at) { :tuplet_note } else { :note }
    for value in bar.values(kind, start, end) {
      sound: Sound = if now == note.start { :struck(note.pitch) } else { :held(note.pitch) }
      pieces.push(Piece { sound, value })
      now += value.ticks
    }
  }

  pieces + bar.rests(now, bar.end())
}

const middle_c = Pitch { letter: :c, accidental: :natural, octave: 4 }

fn expect_as_plain(plan: Plan, notes: List<Note>) {
  (measures, all) = (plan.measures(), plain_bars(plan))
  laid_out = bars.lay_out(measures, Part { name: "Horn", notes }, pulse.pulses(plan))
  expect laid_out.map(bar => bar.pieces) == all.map(bar => plain_pieces(all, bar, notes))
}

test "every note in 48ths of a bar, with the rests around it, is written as the model has it" {
  time =
    Time.parse(each("2/4", "3/4", "4/4", "5/4", "2/2", "6/8", "9/8", "12/8")) else panic("no time")
  step = time.length() / 48
  for first in 0..48 {
    for count in 1..=48 - first {
      note = Note { pitch: middle_c, start: first * step, length: count * step }
      expect_as_plain(Plan { time, key: Key { sharps: 0 }, end: note.end() }, [note])
    }
  }
}

fn pick(edit rng: random.Rng, choices: [Int]) -> Int { choices[rng.below(choices.size)] }

fn random_time(edit rng: random.Rng) -> Time {
  top = if rng.below(4) == 0 { 1 + rng.below(40) } else { pick(edit rng, [2, 3, 4, 4, 6, 7, 12]) }
  Time { unit_count: top, unit: pick(edit rng, [2, 4, 4, 4, 8, 8, 12, 256]) }
}

fn random_grouping(edit rng: random.Rng, top: Int) -> Grouping {
  var grouping: Grouping = [], left = top
  longest = pick(edit rng, [1, 3, 3, top])
  while left > 0 {
    units = 1 + rng.below(min(left, longest))
    grouping.push(units)
    left -= units
  }

  grouping
}

// Runs of one length, most of which start on a quarter, so that tuplets are often whole.
fn random_notes(edit rng: random.Rng) -> List<Note> {
  var notes = List<Note>(), now = 0
  for _ in 0..1 + rng.below(6) {
    if rng.below(3) > 0 { now = now.round_up(whole_note / 4) }
    length = pick(edit rng, [1, 1, 1, 1, 3, 3, 5, 7]) * whole_note
      / pick(edit rng, [3, 4, 5, 6, 6, 8, 16, 20, 28])
    for _ in 0..1 + rng.below(7) {
      if rng.below(10) == 0 { now += length }
      notes.push(Note { pitch: middle_c, start: now, length })
      now += length
    }
  }

  notes
}

fn random_plan(edit rng: random.Rng, end: Int) -> Plan {
  var time = random_time(edit rng), plan = Plan { time, key: Key { sharps: 0 }, end }
  if rng.below(3) == 0 { plan.pickup = time.length() / 24 * (1 + rng.below(23)) }

  if rng.below(6) == 0 { plan.grouping = random_grouping(edit rng, time.unit_count) }
  for bar in 1..8 {
    var change = Change {}
    if rng.below(5) == 0 {
      if rng.below(2) == 0 { time = random_time(edit rng) }
      change.time = time
    }

    if rng.below(6) == 0 { change.grouping = random_grouping(edit rng, time.unit_count) }
    if change != Change {} { plan.changes[bar] = change }
  }

  plan
}

test "any piece is written as the model has it" (seed: u64) {
  var rng = random.new(seed)
  for _ in 0..10 {
    notes = random_notes(edit rng)
    expect_as_plain(random_plan(edit rng, notes[notes.size - 1].end()), notes)
  }
}

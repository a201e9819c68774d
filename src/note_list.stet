// Reads the list of notes that the command is given. README.md describes its lines.
import unicode
import ./lengths { Length, parse_ticks }
import ./listing {
  Entry, are_distinct, entries_in, entry_in, has_listed_notes, has_listed_settings, is_listed,
  is_opening, lands_in, note_in, notes_under, obeyed_entry_lands, opens_before_its_parts,
  part_names,
}
import ./music { Grouping, Key, Note, Pitch, Time, parse_grouping }
import ./score { BarNumber, Change, Mark, Measure, Part, Plan, Score, is_within_limits }

pub table Problem | message: Str {
  unknown_line    | "expected time, key, pickup, beats, bar, part, or a pitch with its start and length"
  bad_ending      | "expected each line to end with LF or CR LF, and no other kind of line break"
  bad_pitch       | "expected a pitch such as C4, F#5 or Bbb3"
  bad_start       | "expected a start in whole notes, such as 0 or 17/8, that the shorthand can write"
  bad_length      | "expected a length in whole notes, such as 1 or 3/8, that the shorthand can write"
  bad_time        | "expected a time signature such as 3/4"
  bad_key         | "expected a key from 7b through 0 to 7#"
  bad_grouping    | "expected a grouping such as 2+2+3, of whole numbers from 1 to 100,000"
  bad_bar         | "expected a bar number from 1 up"
  bad_mark        | "a rehearsal mark is made of ASCII letters and digits"
  bad_name        | "a part needs a name, with no control characters"
  repeated        | "an earlier line has already given this"
  late_opening    | "an opening time, key, pickup or beats line belongs before the first part"
  no_part         | "a note needs a part line above it"
  overlap         | "this note starts before an earlier one in its part has ended"
  long_pickup     | "a pickup has to be shorter than a full bar"
  wrong_sum       | "a grouping has to add up to the top number of its time signature"
  too_long        | "this note ends more than 100,000 bars or whole notes into the piece"
  bar_after_end   | "the notes end before this bar"
  no_time         | "there's no time signature"
  no_notes        | "there are no notes"
}

// There's no line if something is missing from the whole list.
pub data Mistake { line: Int?, problem: Problem }

pub fn parse(text: Str) -> Score {
  spec entries = entries_in(text.lines())

  // **The listed notes.** No line is passed over, and no note is lost, added, changed or moved to
  // another part.
  claim if succeeds {
    not entries.has(:unknown) and has_listed_notes(result.parts, entries)
  }

  // **No two parts have the same name,** however it's spelled.
  claim if succeeds { are_distinct(result.parts.map(part => part.name)) }

  // **The listed bars.** Each mark, time, key and grouping lands on the bar that the list names,
  // and the plan has no others.
  claim if succeeds { has_listed_settings(result.plan, entries) }
  claim if succeeds {
    every entry in entries { lands_in(result.plan.measures(), entry) }
  }

  // **No line among the notes changes how the piece opens.**
  claim if succeeds { opens_before_its_parts(entries) }

  // Each grouping adds up to the top number in force at its bar.
  claim if succeeds { result.plan.groupings_add_up() }

  // The piece ends when its last note does.
  claim if succeeds { result.ends_with_its_notes() }

  // **No list makes endless work,** whichever of its numbers is mistyped.
  claim if succeeds { is_within_limits(result.plan.measures()) }

  var draft = Draft {}
  for index, line in text.lines() {
    invariant not entries[..index].has(:unknown) and draft.has_notes_of(entries[..index])
    invariant draft.has_settings_of(entries[..index]) and opens_before_its_parts(entries[..index])

    if has_line_break(line.trim()) { fail Mistake { line: index + 1, problem: :bad_ending } }
    (content, _) = line.cut('%')
    draft.add(content.trim(), index + 1) catch problem { fail Mistake { line: index + 1, problem } }
  }

  draft.finish()
}

// Editors differ on whether these end a line, so what follows one may or may not be in a comment.
fn has_line_break(line: Str) -> Bool {
  ["\r", "\x0b", "\x0c", "\u{85}", "\u{2028}", "\u{2029}"].any(ending => line.contains(ending))
}

// The lines so far. Some mistakes only show at the end, so this keeps line numbers for those.
type Draft {
  time: Time? = none,
  key: Key? = none,
  grouping: Numbered<Grouping>? = none,
  pickup: Numbered<Length>? = none,
  changes: Map<BarNumber, DraftChange> = Map(),
  parts: Map<Text, List<Numbered<Note>>> = Map(),
  current_part: Text? = none,
  decomposed_names: Set<Text> = Set(),  // the parts' names, in a form that all spellings share
}
  claim every name, _ in @parts { @decomposed_names.has(unicode.nfd(name)) }
  claim are_distinct(@parts.entry_list().map(part => part.key))

type DraftChange {
  mark: Numbered<Mark>? = none,
  time: Numbered<Time>? = none,
  key: Numbered<Key>? = none,
  grouping: Numbered<Grouping>? = none,
}

type Numbered<T> { line: Int, item: T }

fn DraftChange.without_lines(self) -> Change {
  Change { mark: @mark?.item, time: @time?.item, key: @key?.item, grouping: @grouping?.item }
}

spec fn Draft.has_notes_of(self, entries: [Entry]) -> Bool {
  @parts.entry_list().map(part => part.key.bytes) == part_names(entries)
    and @parts.entry_list().sum(part => part.value.size)
      == entries.count(entry => entry is :note(_))
    and @current_part?.bytes == part_names(entries).last()
    and every name, notes in @parts {
      notes.map(note => note.item) == notes_under(entries, name.bytes)
    }
}

spec fn Draft.has_settings_of(self, entries: [Entry]) -> Bool {
  (every entry in entries { @obeys(entry) })
    and (if @time is some(time) { entries.has(:time(time)) } else { true })
    and (if @key is some(key) { entries.has(:key(key)) } else { true })
    and (if @pickup is some(pickup) { entries.has(:pickup(pickup.item)) } else { true })
    and (if @grouping is some(units) { entries.has(:beats(units.item)) } else { true })
    and (every bar, change in @changes { is_listed(bar, change.without_lines(), entries) })
}

spec fn Draft.obeys(self, entry: Entry) -> Bool {
  match entry {
    :time(time) => @time == time
    :key(key) => @key == key
    :pickup(length) => @pickup is some(pickup) and pickup.item == length
    :beats(units) => @grouping is some(grouping) and grouping.item == units
    :bar_mark(bar, label) => @change_at(bar).mark?.bytes == label
    :bar_time(bar, time) => @change_at(bar).time == time
    :bar_key(bar, key) => @change_at(bar).key == key
    :bar_beats(bar, units) => @change_at(bar).grouping is some(grouping) and grouping == units
    :blank | :part(_) | :note(_) | :unknown => true
  }
}

spec fn Draft.change_at(self, bar: Int) -> Change {
  if 1 <= bar <= Int.max_value() {
    @changes.get(bar)?.without_lines() else Change {}
  } else {
    Change {}
  }
}

fn Draft.add(edit self, content: Str, line: Int) {
  proved require content.is_empty() or not content[0].is_space()
  claim if succeeds {
    entry_in(content) is some(entry) and entry is not :unknown and every entries: List<Entry> {
      if (old self).has_notes_of(entries) { @has_notes_of(entries + [entry]) }
    }
  }

  claim if succeeds {
    entry_in(content) is some(entry) and every entries: List<Entry> {
      if (old self).has_settings_of(entries) { @has_settings_of(entries + [entry]) }
    }
  }

  claim if succeeds and entry_in(content) is some(entry) and is_opening(entry) {
    (old @parts).is_empty()
  }

  match content.words().list() {
    [] => {}
    ["time" | "key" | "pickup" | "beats", _] if not @parts.is_empty() => fail Problem.late_opening
    ["time", time] => set_once(edit @time, parse_time(time))
    ["key", key] => set_once(edit @key, parse_key(key))
    ["pickup", length] => set_once(edit @pickup, Numbered { line, item: parse_length(length) })
    ["beats", units] => set_once(edit @grouping, Numbered { line, item: parse_beats(units) })
    ["bar", number, what, value] => @add_change(parse_bar(number), what, value, line)
    ["part", ..] => @begin_part(content.trim_prefix("part").trim())
    [pitch, start, length] => @add_note(parse_note(pitch, start, length), line)
    else => fail Problem.unknown_line
  }
}

fn Draft.add_change(edit self, bar: BarNumber, what: Str, value: Str, line: Int) {
  edit change = @changes.get_or_insert(bar, DraftChange {})
  match what {
    "mark" => set_once(edit change.mark, Numbered { line, item: parse_mark(value) })
    "time" => set_once(edit change.time, Numbered { line, item: parse_time(value) })
    "key" => set_once(edit change.key, Numbered { line, item: parse_key(value) })
    "beats" => set_once(edit change.grouping, Numbered { line, item: parse_beats(value) })
    else => fail Problem.unknown_line
  }
}

fn Draft.begin_part(edit self, name: Str) {
  claim if succeeds { not (old @parts).has(name) }

  if name.is_empty() or name.chars.any(c => c.is_unsafe_to_print()) { fail Problem.bad_name }
  decomposed = unicode.nfd(name)
  if @decomposed_names.has(decomposed) { fail Problem.repeated }
  @decomposed_names.add(decomposed)
  @parts[name] = []
  @current_part = name
}

fn Draft.add_note(edit self, note: Note, line: Int) {
  name = @current_part else fail Problem.no_part
  @parts[name].push(Numbered { line, item: note })
}

fn set_once<T>(edit setting: T?, take value: T) {
  if setting is not none { fail Problem.repeated }
  setting = value
}

fn parse_mark(text: Str) -> Mark { Mark.of(text) else fail Problem.bad_mark }
fn parse_time(text: Str) -> Time { Time.parse(text) else fail Problem.bad_time }
fn parse_key(text: Str) -> Key { Key.parse(text) else fail Problem.bad_key }
fn parse_beats(text: Str) -> Grouping { parse_grouping(text) else fail Problem.bad_grouping }

fn parse_bar(text: Str) -> BarNumber {
  number = text.parse_digits(10) else fail Problem.bad_bar
  BarNumber.of(number) else fail Problem.bad_bar
}

fn parse_length(text: Str) -> Length {
  ticks = parse_ticks(text) else fail Problem.bad_length
  Length.of(ticks) else fail Problem.bad_length
}

fn parse_note(pitch: Str, start: Str, length: Str) -> Note {
  claim if succeeds { result == note_in(pitch, start, length) }

  Note {
    pitch: Pitch.parse(pitch) else fail Problem.bad_pitch,
    start: parse_ticks(start) else fail Problem.bad_start,
    length: parse_length(length),
  }
}

fn Draft.finish(self) -> Score {
  claim if succeeds {
    every entries: List<Entry> {
      if @has_notes_of(entries) { has_listed_notes(result.parts, entries) }
    }
  }

  claim if succeeds { are_distinct(result.parts.map(part => part.name)) }

  claim if succeeds {
    every entries: List<Entry> {
      if @has_settings_of(entries) { has_listed_settings(result.plan, entries) }
    }
  }

  claim if succeeds {
    every entry: Entry {
      if @obeys(entry) { lands_in(result.plan.measures(), entry) }
    }
  }

  claim if succeeds { result.plan.groupings_add_up() }
  claim if succeeds { result.ends_with_its_notes() }
  claim if succeeds { is_within_limits(result.plan.measures()) }

  time = @opening_time()
  parts = @sorted_parts()
  plan = @plan(time, end_of(parts))
  if plan.is_too_long() {
    fail Mistake { line: @line_of_last_note(), problem: :too_long }
  }

  @check_settings(plan)
  prove every entry: Entry {
    if @obeys(entry) { lands_in(plan.measures(), entry) }
  } by {
    obeyed_entry_lands(plan, plan.measures(), entry)
  }

  Score { plan, parts }
}

fn Draft.opening_time(self) -> Time {
  time = @time else fail Mistake { line: none, problem: :no_time }
  if @pickup is some(pickup) and pickup.item >= time.length() {
    fail Mistake { line: pickup.line, problem: :long_pickup }
  }

  time
}

fn Draft.sorted_parts(self) -> List<Part> {
  claim if succeeds {
    every entries: List<Entry> {
      if @has_notes_of(entries) { has_listed_notes(result, entries) }
    }
  }

  claim if succeeds { are_distinct(result.map(part => part.name)) }

  @parts.map((name, notes) => sorted_part(name, notes))
}

fn sorted_part(name: Str, listed: [Numbered<Note>]) -> Part {
  claim if succeeds {
    result.name == name
      and result.notes.size == listed.size
      and is_permutation(result.notes, listed.map(note => note.item))
  }

  var notes = List<Note>()
  sorted = listed.sorted_by(each => each.item.start)
  for at, note in sorted {
    invariant notes == sorted[..at].map(each => each.item)

    if notes.last() is some(before) and note.item.start < before.end() {
      fail Mistake { line: note.line, problem: :overlap }
    }

    notes.push(note.item)
  }

  Part { name, notes }
}

fn end_of(parts: [Part]) -> Int {
  parts.filter_map(part => part.notes.last()?.end()).max()
    else fail Mistake { line: none, problem: :no_notes }
}

fn Draft.plan(self, time: Time, end: Int) -> Plan {
  claim result.time == time and result.end == end and result.pickup == @pickup?.item
  claim result.key == (@key else Key { sharps: 0 }) and result.grouping == @grouping?.item
  claim every bar: BarNumber {
    result.changes.get(bar) == @changes.get(bar)?.without_lines()
  }

  claim every bar: Int { result.change_at(bar) == @change_at(bar) }

  var changes = Map<BarNumber, Change>()
  changes.reserve(@changes.size)
  for bar, change in @changes { changes[bar] = change.without_lines() }
  key = @key else Key { sharps: 0 }
  Plan { time, key, grouping: @grouping?.item, pickup: @pickup?.item, changes, end }
}

fn Draft.line_of_last_note(self) -> Int? {
  @parts
    .filter_map((_, notes) => notes.max_by(note => note.item.end()))
    .max_by(note => note.item.end())?.line
}

// A setting that doesn't fit the piece's bars.
type Misfit { line: Int, problem: Problem, is_grouping: Bool }

// Of several misfits, the earliest mark, time or key is blamed, or else the earliest grouping.
fn Draft.check_settings(self, plan: Plan) {
  proved require plan.grouping == @grouping?.item
  proved require every bar: BarNumber {
    plan.changes.get(bar) == @changes.get(bar)?.without_lines()
  }

  claim if succeeds { plan.groupings_add_up() }
  claim if succeeds {
    every bar, change in plan.changes {
      bar <= plan.bar_number(plan.measures().size - 1) or change == Change {}
    }
  }

  measures = plan.measures()
  var misfits =
    @changes.filter_map((bar, change) => change.misfit(measures.get(bar - plan.first_bar())))
  if wrong_sum(@grouping, plan.time) is some(misfit) { misfits.push(misfit) }
  if misfits.min_by(misfit => (misfit.is_grouping, misfit.line)) is some(first) {
    fail Mistake { line: first.line, problem: first.problem }
  }

  prove every bar, change in @changes {
    change.misfit(measures.get(bar - plan.first_bar())) is none
  }
}

// There's no measure if the notes end before this change's bar.
fn DraftChange.misfit(self, measure: Measure?) -> Misfit? {
  if measure is some(bar) { return wrong_sum(@grouping, bar.time) }
  earliest = [@mark?.line, @time?.line, @key?.line].filter_map(line => line).min()
  line = try (earliest else @grouping?.line)
  Misfit { line, problem: :bar_after_end, is_grouping: earliest is none }
}

fn wrong_sum(grouping: Numbered<Grouping>?, time: Time) -> Misfit? {
  given = try grouping
  if given.item.sum() == time.unit_count { return none }
  Misfit { line: given.line, problem: :wrong_sum, is_grouping: true }
}

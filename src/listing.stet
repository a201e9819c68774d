// What a list of notes says, as README.md describes it. Only claims use this. It shares no reading
// with note_list.stet, nor its tables of letters and accidentals.
import unicode
import ./lengths { whole_note }
import ./music { Accidental, Key, Letter, Note, Pitch, Time }
import ./score { Change, Measure, Part, Plan }

// What one line says.
pub spec type Entry =
  | blank
  | time(Time)
  | key(Key)
  | pickup(Int)
  | beats([Int])
  | bar_mark(Int, [u8])
  | bar_time(Int, Time)
  | bar_key(Int, Key)
  | bar_beats(Int, [Int])
  | part([u8])
  | note(Note)
  | unknown

// The parts are the listed ones, in order, and each has just the notes that are listed under it.
pub spec fn has_listed_notes(parts: [Part], entries: [Entry]) -> Bool {
  parts.map(part => part.name.bytes) == part_names(entries)
    and parts.sum(part => part.notes.size) == entries.count(entry => entry is :note(_))
    and (every part in parts {
      is_permutation(part.notes, notes_under(entries, part.name.bytes))
    })
}

pub spec fn part_names(entries: [Entry]) -> [[u8]] {
  last = entries.last() else return []
  part_names(entries[..entries.size - 1]) + if last is :part(name) { [name] } else { [] }
}

// Whether they're canonically equivalent, which Unicode defines by their full decompositions.
pub spec fn is_same_name(a: Str, b: Str) -> Bool { unicode.nfd(a) == unicode.nfd(b) }

pub spec fn are_distinct(names: [Text]) -> Bool {
  every at, name in names {
    every earlier in 0..at { not is_same_name(names[earlier], name) }
  }
}

// A note belongs to the nearest part line above it.
pub spec fn notes_under(entries: [Entry], name: [u8]) -> [Note] {
  claim part_names(entries).has(name) or result.size == 0

  last = entries.last() else return []
  above = entries[..entries.size - 1]
  notes_under(above, name)
    + if last is :note(note) and part_names(above).last() == name { [note] } else { [] }
}

// No line that sets how the piece opens has a part line above it.
pub spec fn opens_before_its_parts(entries: [Entry]) -> Bool {
  every at, entry in entries {
    if is_opening(entry) { part_names(entries[..at]).size == 0 }
  }
}

pub spec fn is_opening(entry: Entry) -> Bool {
  match entry {
    :time(_) | :key(_) | :pickup(_) | :beats(_) => true
    :bar_mark(_, _) | :bar_time(_, _) | :bar_key(_, _) | :bar_beats(_, _) => false
    :blank | :part(_) | :note(_) | :unknown => false
  }
}

// The plan has every setting that's listed, and no others, except that the key is 0 by default.
pub spec fn has_listed_settings(plan: Plan, entries: [Entry]) -> Bool {
  (every entry in entries { obeys(plan, entry) })
    and entries.has(:time(plan.time))
    and (plan.key.sharps == 0 or entries.has(:key(plan.key)))
    and (if plan.pickup is some(length) { entries.has(:pickup(length)) } else { true })
    and (if plan.grouping is some(units) { entries.has(:beats(units)) } else { true })
    and (every bar, change in plan.changes { is_listed(bar, change, entries) })
}

spec fn obeys(plan: Plan, entry: Entry) -> Bool {
  match entry {
    :time(time) => plan.time == time
    :key(key) => plan.key == key
    :pickup(length) => plan.pickup is some(pickup) and pickup == length
    :beats(units) => plan.grouping is some(grouping) and grouping == units
    :bar_mark(bar, label) => plan.change_at(bar).mark?.bytes == label
    :bar_time(bar, time) => plan.change_at(bar).time == time
    :bar_key(bar, key) => plan.change_at(bar).key == key
    :bar_beats(bar, units) => plan.change_at(bar).grouping is some(grouping) and grouping == units
    :blank | :part(_) | :note(_) | :unknown => true
  }
}

pub spec fn is_listed(bar: Int, change: Change, entries: [Entry]) -> Bool {
  (if change.mark is some(mark) { entries.has(:bar_mark(bar, mark.bytes)) } else { true })
    and (if change.time is some(time) { entries.has(:bar_time(bar, time)) } else { true })
    and (if change.key is some(key) { entries.has(:bar_key(bar, key)) } else { true })
    and (if change.grouping is some(units) { entries.has(:bar_beats(bar, units)) } else { true })
}

// Whether the full bar that a line names is there, and shows what the line says.
pub spec fn lands_in(measures: [Measure], entry: Entry) -> Bool {
  match entry {
    :bar_mark(bar, label) => full_bar(measures, bar)?.mark?.bytes == label
    :bar_time(bar, time) => full_bar(measures, bar)?.time == time
    :bar_key(bar, key) => full_bar(measures, bar)?.key == key
    :bar_beats(bar, _) => full_bar(measures, bar) is not none
    :blank | :time(_) | :key(_) | :pickup(_) | :beats(_) | :part(_) | :note(_) | :unknown => true
  }
}

pub proof fn obeyed_entry_lands(plan: Plan, measures: [Measure], entry: Entry) {
  require obeys(plan, entry)
  require every bar, change in plan.changes {
    bar <= plan.bar_number(measures.size - 1) or change == Change {}
  }

  require measures.first()?.pickup == plan.pickup
  require every i, measure in measures {
    measure.mark == plan.mark_at(plan.bar_number(i))
      and measure.time == plan.time_at(plan.bar_number(i))
      and measure.key == plan.key_at(plan.bar_number(i))
  }

  claim lands_in(measures, entry)
}

spec fn full_bar(measures: [Measure], number: Int) -> Measure? {
  index = if measures.first()?.pickup is none { number - 1 } else { number }
  if number >= 1 and index < measures.size { measures[index] } else { none }
}

pub spec fn entries_in(lines: [Str]) -> [Entry] {
  lines.map(line => if looks_like_two_lines(line.bytes.trim()) {
    :unknown
  } else {
    entry_in(line.bytes.cut('%').0.trim()) else :unknown
  })
}

// An editor may begin a new line at any of these, even in a comment.
spec fn looks_like_two_lines(line: [u8]) -> Bool {
  line.contains("\r")
    or line.contains("\x0b")
    or line.contains("\x0c")
    or line.contains("\u{85}")
    or line.contains("\u{2028}")
    or line.contains("\u{2029}")
}

pub spec fn entry_in(content: [u8]) -> Entry? {
  match content.word_list() {
    [] => :blank
    ["time", time] => :time(try time_in(time))
    ["key", key] => :key(try key_in(key))
    ["pickup", length] => :pickup(try ticks_in(length))
    ["beats", units] => :beats(try grouping_in(units))
    ["bar", bar, "mark", label] => :bar_mark(try bar.parse_digits(10), label)
    ["bar", bar, "time", time] => :bar_time(try bar.parse_digits(10), try time_in(time))
    ["bar", bar, "key", key] => :bar_key(try bar.parse_digits(10), try key_in(key))
    ["bar", bar, "beats", units] => :bar_beats(try bar.parse_digits(10), try grouping_in(units))
    ["part", ..] => :part((try content.strip_prefix("part")).trim())
    [pitch, start, length] => :note(try note_in(pitch, start, length))
    else => none
  }
}

pub spec fn note_in(pitch: [u8], start: [u8], length: [u8]) -> Note? {
  (from, ticks) = (try ticks_in(start), try ticks_in(length))
  if not (0 <= from <= 1 << 60 and 0 < ticks <= 1 << 60) { return none }
  Note { pitch: try pitch_in(pitch), start: from, length: ticks }
}

pub spec fn pitch_in(word: [u8]) -> Pitch? {
  if word.size < 2 { return none }
  digit = word[word.size - 1]
  if digit is not '0'..='9' { return none }
  Pitch {
    letter: try letter_in(word[0]),
    accidental: try accidental_in(word[1..word.size - 1]),
    octave: digit - '0',
  }
}

spec fn letter_in(byte: u8) -> Letter? {
  match byte {
    'C' => :c
    'D' => :d
    'E' => :e
    'F' => :f
    'G' => :g
    'A' => :a
    'B' => :b
    else => none
  }
}

spec fn accidental_in(sign: [u8]) -> Accidental? {
  match sign {
    ['b', 'b'] => :double_flat
    ['b'] => :flat
    [] | ['n'] => :natural
    ['#'] => :sharp
    ['#', '#'] => :double_sharp
    else => none
  }
}

// A number of whole notes, or a fraction of one. It's never rounded.
pub spec fn ticks_in(word: [u8]) -> Int? {
  (above, below) = word.cut('/')
  numerator = try above.parse_digits(10)
  denominator = if below is some(digits) { try digits.parse_digits(10) } else { 1 }
  if denominator == 0 or numerator * whole_note % denominator != 0 { return none }
  numerator * whole_note / denominator
}

pub spec fn time_in(word: [u8]) -> Time? {
  (above, some(below)) = word.cut('/') else return none
  (count, unit) = (try above.parse_digits(10), try below.parse_digits(10))
  if count < 1 or count > 100_000 or unit < 1 or whole_note % unit != 0 { return none }
  Time { unit_count: count, unit }
}

pub spec fn grouping_in(word: [u8]) -> [Int]? {
  units = word.parts('+').map(digits => digits.parse_digits(10) else 0)
  if units.has(0) { none } else { units }
}

pub spec fn key_in(word: [u8]) -> Key? {
  match word {
    ['0'] => Key { sharps: 0 }
    [count, '#'] if count is '1'..='7' => Key { sharps: count - '0' }
    [count, 'b'] if count is '1'..='7' => Key { sharps: '0' - count }
    else => none
  }
}

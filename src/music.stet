// Pitches and signatures, with the spellings that the note list and the shorthand share.
import ./lengths { Division, Length, Ticks, whole_note }
import ./listing { grouping_in, key_in, pitch_in, time_in }

pub table Letter | text: Str | place_among_sharps: Int {
  c              | "C"       | 2
  d              | "D"       | 4
  e              | "E"       | 6
  f              | "F"       | 1
  g              | "G"       | 3
  a              | "A"       | 5
  b              | "B"       | 7
}

pub table Accidental | text: Str {
  double_flat        | "bb"
  flat               | "b"
  natural            | "n"
  sharp              | "#"
  double_sharp       | "##"
}

// Middle C begins octave 4.
pub type Octave = Int where 0 <= it <= 9

pub data Pitch { letter: Letter, accidental: Accidental, octave: Octave }

// Reads a pitch such as "C4", "F#5" or "Bbb3".
pub fn Pitch.parse(text: Str) -> Pitch? {
  claim result == pitch_in(text)

  letter = try Letter.all.first_where(each => text.starts_with(each.text))
  octave = try (try text.bytes.last()).to_digit(10)
  sign = try text.slice(1, text.size - 1)
  accidental: Accidental = if sign.is_empty() {
    :natural
  } else {
    try Accidental.all.first_where(each => each.text == sign)
  }

  Pitch { letter, accidental, octave }
}

// The line or space that a pitch is written on, counting up from C0.
pub fn Pitch.position(self) -> Int { 7 * @octave + Int(@letter) }

pub data Note { pitch: Pitch, start: Ticks, length: Length }

pub fn Note.end(self) -> Int { @start + @length }

// The upper end keeps one bar from being longer than a whole piece may be.
pub type UnitCount = Int where 1 <= it <= 100_000

// 6/8 is six units of an eighth each. Where its two beats fall is up to a Pulse.
pub data Time { unit_count: UnitCount, unit: Division }

pub fn Time.parse(text: Str) -> Time? {
  claim result == time_in(text)

  (count, some(unit)) = text.cut('/') else return none
  Time {
    unit_count: try UnitCount.of(try count.parse_digits(10)),
    unit: try Division.of(try unit.parse_digits(10)),
  }
}

pub fn Time.text(self) -> Text { "{@unit_count}/{@unit}" }

pub fn Time.unit_length(self) -> Length { whole_note / @unit }

pub fn Time.length(self) -> Length {
  claim result * @unit == @unit_count * whole_note

  @unit_count * @unit_length()
}

// How many of a time signature's units each beat of a bar has.
pub type Grouping = List<UnitCount>

// Reads a grouping such as "2+2+3".
pub fn parse_grouping(text: Str) -> Grouping? {
  claim if result is some(grouping) { grouping_in(text) is some(units) and units == grouping }

  var grouping = List<UnitCount>()
  for digits in text.split('+') { grouping.push(try UnitCount.of(try digits.parse_digits(10))) }
  grouping
}

// Flats count as negative sharps.
pub data Key { sharps: Int } where -7 <= sharps <= 7

// Reads a key such as "2#", "3b" or "0".
pub fn Key.parse(text: Str) -> Key? {
  claim result == key_in(text)

  for sharps in -7..=7 {
    key = Key { sharps }
    if key.text() == text { return key }
  }

  none
}

pub fn Key.text(self) -> Text {
  if @sharps > 0 { "{@sharps}#" } else if @sharps < 0 { "{-@sharps}b" } else { "0" }
}

pub fn Key.accidental(self, letter: Letter) -> Accidental {
  // **Each key is a major scale,** and each sharp moves it up a fifth: 4 letters, or 7 semitones.
  claim (semitones_above_c(letter, result) - 7 * @sharps).floor_mod(12)
    == major_scale((Int(letter) - 4 * @sharps).floor_mod(7))

  // Flats come in the opposite order to sharps.
  if letter.place_among_sharps <= @sharps {
    :sharp
  } else if 8 - letter.place_among_sharps <= -@sharps {
    :flat
  } else {
    :natural
  }
}

// The semitones from a major scale's first note up to this one.
spec fn major_scale(steps: Int) -> Int {
  if steps < 3 { 2 * steps } else { 2 * steps - 1 }
}

spec fn semitones_above_c(letter: Letter, accidental: Accidental) -> Int {
  major_scale(Int(letter)) + Int(accidental) - Int(Accidental.natural)
}

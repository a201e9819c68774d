// What a list of notes says, as README.md describes it. Only claims use this. It shares no reading
// with note_list.stet, nor its tables of letters and accidentals.
import ./lengths { whole_note }
import ./music { Accidental, Key, Letter, Pitch, Time }

pub spec fn pitch_in(word: [u8]) -> Pitch? {
  if word.size < 2 { return none }
  digit = word[word.size - 1]
  if digit is not '0'..='9' { return none }
  Pitch {
    letter: try letter_in(word[0]),
    accidental: try accidental_in(word[1..word.size - 1]),
    octave: digit - '0',
  }
}

spec fn letter_in(byte: u8) -> Letter? {
  match byte {
    'C' => :c
    'D' => :d
    'E' => :e
    'F' => :f
    'G' => :g
    'A' => :a
    'B' => :b
    else => none
  }
}

spec fn accidental_in(sign: [u8]) -> Accidental? {
  match sign {
    ['b', 'b'] => :double_flat
    ['b'] => :flat
    [] | ['n'] => :natural
    ['#'] => :sharp
    ['#', '#'] => :double_sharp
    else => none
  }
}

// A number of whole notes, or a fraction of one. It's never rounded.
pub spec fn ticks_in(word: [u8]) -> Int? {
  (above, below) = word.cut('/')
  numerator = try above.parse_digits(10)
  denominator = if below is some(digits) { try digits.parse_digits(10) } else { 1 }
  if denominator == 0 or numerator * whole_note % denominator != 0 { return none }
  numerator * whole_note / denominator
}

pub spec fn time_in(word: [u8]) -> Time? {
  (above, some(below)) = word.cut('/') else return none
  (beats, unit) = (try above.parse_digits(10), try below.parse_digits(10))
  if beats < 1 or beats > 1 << 32 or unit < 1 or whole_note % unit != 0 { return none }
  Time { beats, unit }
}

pub spec fn key_in(word: [u8]) -> Key? {
  match word {
    ['0'] => Key { sharps: 0 }
    [count, '#'] if count is '1'..='7' => Key { sharps: count - '0' }
    [count, 'b'] if count is '1'..='7' => Key { sharps: '0' - count }
    else => none
  }
}

// Musical time, which is counted in ticks so that every sum is exact.
import ./listing { ticks_in }

// This is 256 × 9 × 5 × 7 × 11 × 13, which has room for 256th notes and for tuplets of up to 16.
pub const whole_note = 11_531_520

// A start or a length. The upper end is only there to keep sums within an Int.
pub type Ticks = Int where 0 <= it <= 1 << 60
pub type Length = Ticks where it > 0

// The number of equal notes that fill a whole note: 4 for quarters, and 12 for triplet eighths.
pub type Division = Int where 1 <= it <= whole_note and whole_note % it == 0

// Reads a number of whole notes, such as "2" or "3/8". Returns none unless that's a whole number of
// ticks.
pub fn parse_ticks(text: Str) -> Ticks? {
  claim if result is some(ticks) { ticks_in(text) == ticks }
  claim if ticks_in(text) is some(ticks) and ticks <= 1 << 60 { result is not none }

  (above, below) = text.cut('/')
  numerator = try above.parse_digits(10)
  denominator = if below is some(digits) { try digits.parse_digits(10) } else { 1 }
  scaled = i128(numerator) * whole_note
  if denominator == 0 or scaled % denominator != 0 { return none }
  Ticks.of(try Int.of(scaled / denominator))
}

// A length that one note or rest can have on paper.
pub type Value { pub readonly ticks: Length, division: Division, dots: Dots }

type Dots = Int where 0 <= it <= 2

pub fn Value.text(self) -> Text { "{@division}{".".repeat(@dots)}" }

pub fn Value.is_tuplet(self) -> Bool { 256 % @division != 0 }

// A length that no one value shows is split into these.
const split_values: List<Value> = longest_first(undotted_values() + dotted_plain_values())

// Each of these may stand alone. A dotted tuplet may do nothing else.
const single_values: List<Value> = longest_first(split_values + dotted_tuplets())

fn longest_first(values: [Value]) -> List<Value> { values.sorted_by(value => -value.ticks) }

fn undotted_values() -> List<Value> {
  var values = List<Value>()
  for small in 1..=whole_note.isqrt() {
    if whole_note % small != 0 { continue }
    for division in [small, whole_note / small] {
      values.push(Value { ticks: whole_note / division, division, dots: 0 })
    }
  }

  values
}

// A value that isn't a tuplet may have one dot or two.
fn dotted_plain_values() -> List<Value> {
  plain = undotted_values().filter(value => not value.is_tuplet())
  with_dots(plain, 1) + with_dots(plain, 2)
}

// A tuplet may have one dot. Triplets get none, since a dotted one is an undotted value in
// disguise: `:12.` is `:8`.
fn dotted_tuplets() -> List<Value> {
  with_dots(undotted_values().filter(value => value.is_tuplet() and value.division % 3 != 0), 1)
}

// Leaves out those whose last dot wouldn't be a whole number of ticks.
fn with_dots(undotted: [Value], dots: Dots) -> List<Value> {
  fraction = 1 << dots
  undotted
    .filter(value => value.ticks % fraction == 0)
    .map(value => Value { ..value, ticks: 2 * value.ticks - value.ticks / fraction, dots })
}

// The value that shows this length by itself, if there is one.
pub fn single_value(length: Length) -> Value? {
  claim if result is some(value) { value.ticks == length }

  single_values.first_where(value => value.ticks == length)
}

// The values that add up to this length, longest first.
pub fn values_for(length: Length) -> List<Value> {
  claim result.sum(value => value.ticks) == length
  claim if single_value(length) is some(value) { result == [value] }

  if single_value(length) is some(value) { [value] } else { split(length) }
}

fn split(length: Length) -> List<Value> {
  claim result.sum(value => value.ticks) == length

  var values = List<Value>(), left: Int = length
  while left > 0 {
    value = first_value(left)
    values.push(value)
    left -= value.ticks
  }

  values
}

// The value to begin with when splitting this length: the longest that fits, among those that leave
// a remainder no finer than the length itself. So 5/8 begins with a half, and not with a triplet.
fn first_value(length: Length) -> Value {
  claim result.ticks <= length

  grain = length.gcd(whole_note)
  split_values.first_where(value => value.ticks <= length and value.ticks % grain == 0)
    else panic("the grain divides a whole note, so it's a value itself")
}

import ./helpers { laid_out }
import ./lengths { whole_note }

test laid_out {
  "time 2/4", "C4 0 1/2, C4 1/2 1/2"            => "C2 | C2"
  "time 3/4", "C4 1/2 1/2"                      => "r2 C4 | ~C4 r2"
  "time 2/4", "C4 3/8 5/4"                      => "r4. C8 | ~C2 | ~C2 | ~C8 r4."
  "time 6/8", "C4 0 5/8, D4 5/8 1/8"            => "C2 ~C8 D8"
  "time 3/4, pickup 1/8", "C4 0 1/2"            => "C8 | ~C4. r4."
  "time 1/4, bar 2 time 3/8", "C4 0 1"          => "C4 | ~C4. | ~C4."
  "time 1/4", "C4 1/6 1/6"                      => "r6 C12 | ~C12 r6"
  "time 1/4", "C4 0 1/4, part Tuba, C2 1/2 1/4" => "C4 | r4 | r4"
  "time 5/4", "part Tuba, C2 0 1/4"             => "r1 r4"
}

// Every length, in ticks, that some number shows with one dot or none. This doesn't ask the table
// of values. Such a number divides three whole notes, so those are all that it has to try.
fn lengths_of_one_value() -> List<Int> {
  var lengths = List<Int>()
  for small in 1..=(3 * whole_note).isqrt() {
    if 3 * whole_note % small != 0 { continue }
    for number in [small, 3 * whole_note / small] {
      if whole_note % number == 0 { lengths.push(whole_note / number) }
      if 3 * whole_note % (2 * number) == 0 { lengths.push(3 * whole_note / (2 * number)) }
    }
  }

  lengths
}

test "whatever one value with at most one dot can show within a bar is written as one value" {
  for length in lengths_of_one_value() {
    // The pickup has a rest, a note, and half of a note that's tied into the next bar.
    (once, twice, thrice) =
      ("{length}/{whole_note}", "{2 * length}/{whole_note}", "{3 * length}/{whole_note}")
    text = laid_out("time 5/1, pickup {thrice}", "C4 {once} {once}, D4 {twice} {twice}")
    value = text.cut(' ').0.trim_prefix("r")
    expect text.starts_with("r{value} C{value} D{value} | ~D{value} r")
  }
}

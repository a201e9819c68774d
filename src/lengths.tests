test parse_ticks {
  "0"                    => 0
  "2"                    => 23_063_040
  "3/8"                  => 4_324_320
  "17/34"                => 5_765_760
  "1/17"                 => none
  "1/512"                => none
  "1/0"                  => none
  "-1/4"                 => none
  "1/"                   => none
  "0.5"                  => none
  "999999999999"         => none
  "99999999999999999999" => none
}

expect parse_ticks("9000000000000000000/9000000000000000000") == whole_note

fn written(length: Str) -> Text {
  values = values_for(parse_ticks(length) else panic("not a length"))
  values.map(value => value.text()).join(" ")
}

test written {
  "1/4"   => "4"
  "3/8"   => "4."
  "7/8"   => "2.."
  "5/8"   => "2 8"
  "9/8"   => "1 8"
  "2"     => "1 1"
  "1/12"  => "12"
  "7/12"  => "2 12"
  "9/20"  => "4 5"
  "3/256" => "128."
  "3/20"  => "10."
  "3/28"  => "14."
  "3/10"  => "5."
  "1/8"   => "8"
  "1/10"  => "10"
  "7/40"  => "8 20"
  "13/20" => "2 10 20"
  "5/14"  => "7 7 14"
}

test "every value lasts as long as its division and dots say" {
  for value in single_values {
    (times, over) = [(1, 1), (3, 2), (7, 4)][value.dots]
    expect value.ticks * value.division * over == whole_note * times
  }
}

test "every length has a first value" (length: Length) {
  expect first_value(length).ticks <= length
}

test "a length's values come longest first" (ticks: u32) {
  expect values_for(Int(ticks) + 1).map(value => -value.ticks).is_sorted()
}

test "a length that one value shows is written as that value" {
  for value in single_values {
    expect single_value(value.ticks) == value and values_for(value.ticks) == [value]
    expect (first_value(value.ticks) == value) == (value.dots == 0 or not value.is_tuplet())
  }
}

test "a tuplet value has a dot only if it's the whole length, and never has two" (
  count: u8,
  index: u16,
) {
  unit = single_values[Int(index) % single_values.size]
  values = values_for((Int(count) + 1) * unit.ticks)
  for value in values {
    expect not value.is_tuplet() or value.dots == 0 or (value.dots == 1 and values.size == 1)
  }
}

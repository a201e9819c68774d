test Pitch.parse {
  "C4"   => Pitch { letter: :c, accidental: :natural, octave: 4 }
  "Fn0"  => Pitch { letter: :f, accidental: :natural, octave: 0 }
  "Bb3"  => Pitch { letter: :b, accidental: :flat, octave: 3 }
  "G##9" => Pitch { letter: :g, accidental: :double_sharp, octave: 9 }
  "C"    => none
  "H4"   => none
  "C10"  => none
  "C#b4" => none
  "Cé4"  => none
  ""     => none
}

test Time.parse {
  "6/8"  => Time { unit_count: 6, unit: 8 }
  "0/4"  => none
  "3/0"  => none
  "3/17" => none
  "3"    => none
}

test parse_grouping {
  "2+2+3"                 => [2, 2, 3]
  "12"                    => [12]
  "2+0"                   => none
  "2+"                    => none
  "+2"                    => none
  "2++2"                  => none
  "5+-1"                  => none
  "1.5+2.5"               => none
  "9223372036854775807+1" => none
}

expect Time { unit_count: 6, unit: 8 }.length() == 3 * whole_note / 4
expect Key.parse("8#") is none

fn scale(key: Str) -> Text {
  parsed = Key.parse(key) else panic("not a key")
  Letter.all.map(letter => "{letter.text}{parsed.accidental(letter).text}").join(" ")
}

test scale {
  "0"  => "Cn Dn En Fn Gn An Bn"
  "1#" => "Cn Dn En F# Gn An Bn"
  "2#" => "C# Dn En F# Gn An Bn"
  "3#" => "C# Dn En F# G# An Bn"
  "4#" => "C# D# En F# G# An Bn"
  "5#" => "C# D# En F# G# A# Bn"
  "6#" => "C# D# E# F# G# A# Bn"
  "7#" => "C# D# E# F# G# A# B#"
  "1b" => "Cn Dn En Fn Gn An Bb"
  "2b" => "Cn Dn Eb Fn Gn An Bb"
  "3b" => "Cn Dn Eb Fn Gn Ab Bb"
  "4b" => "Cn Db Eb Fn Gn Ab Bb"
  "5b" => "Cn Db Eb Fn Gb Ab Bb"
  "6b" => "Cb Db Eb Fn Gb Ab Bb"
  "7b" => "Cb Db Eb Fb Gb Ab Bb"
}

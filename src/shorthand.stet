// The shorthand as it stands on the page. Whatever is none has been left for the reader to infer.
import ./lengths { Value }
import ./music { Accidental, Key, Letter, Octave, Time }
import ./score { Mark }

pub data WrittenBar { mark: Mark?, time: Time?, key: Key?, is_pickup: Bool, signs: List<Sign> }

// A rest has no head. A sign's length, octave and accidental are called its details.
pub data Sign { head: Head?, value: Value? }

pub data Head { is_tied: Bool, letter: Letter, accidental: Accidental?, octave: Octave? }

const line_width = 80

// A bar is never split between lines, and a rehearsal mark always begins a line.
pub fn part_text(title: Str, bars: [WrittenBar]) -> Text {
  var lines: List<Text> = ["= {title}"]
  for index, bar in bars {
    text = bar.text()
    edit line = lines[lines.size - 1]
    if index > 0 and bar.mark is none and line.size + 1 + text.size <= line_width {
      line.add(" {text}")
    } else {
      lines.push(text)
    }
  }

  lines.join("\n") + "\n"
}

fn WrittenBar.text(self) -> Text {
  var text = ""
  if @mark is some(mark) { text.add("[{mark}] ") }
  if @time is some(time) { text.add("{time.text()} ") }
  if @key is some(key) { text.add("({key.text()}) ") }
  if @is_pickup { text.add("pickup ") }
  for sign in @signs { text.add("{sign.text()} ") }
  text + "|"
}

fn Sign.text(self) -> Text {
  head = @head?.text() else "r"
  if @value is some(value) { "{head}:{value.text()}" } else { head }
}

fn Head.text(self) -> Text {
  var text = ""
  if @is_tied { text.add("~") }
  text.add(@letter.text)
  if @accidental is some(accidental) { text.add(accidental.text) }
  if @octave is some(octave) { text.add_int(octave) }
  text
}

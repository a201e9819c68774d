// These tests call the real Python.
import ./note_list

test "what the verbose writer is given comes back from the reader" {
  score = note_list.parse("""
    time 3/4
    key 2b
    pickup 1/4
    bar 2 mark A
    bar 2 key 0
    bar 2 time 2/4
    part Oboe
    Bbb3 0 1/12
    F##5 3/4 1/2
    """)
  text = write(score.plan, score.parts[0])
  expect text == """
    = Oboe
    3/4 (2b) pickup Bbb3:12 r:6 |
    3/4 (2b) r:2 F##5:4 |
    [A] 2/4 (0) ~F##5:4 r:4 |

    """
  expect read(text)
    == Reading { measures: score.plan.measures(), notes: score.parts[0].notes, begins_tied: false }
}

test "the reader's refusals reach Stet" {
  expect read("2/4 (0) C4:4 |") fails Unreadable {
    reason: "before barline 1: the bar adds up to 1/4, not 2/4",
  }

  expect read("1/1 (0) C4:17 r{" r".repeat(15)} |") fails Unreadable {
    reason: "1/17 of a whole note is too fine to compare",
  }
}

// These tests run the real main, and the real Python, on a simulated machine.
import server/scenarios { CommandResult, run_command, write_file }
import ./helpers { list_of }
import ./old_programs { OldPrograms, Reading }
import ./sketches { Sketch, compose_duet, note_list_for }

const duet = """
  time 2/4
  part Horn
  F#4 0 3/4
  G4 3/4 1/4
  part Pauken
  """

const flute = "Fl\u{f6}te"
const flute_with_combining_umlaut = "Flo\u{308}te"
const five_in_three = "C4 0 3/20, D4 3/20 3/20, E4 3/10 3/20, F4 9/20 3/20, G4 3/5 3/20"
const nine_eight = "time 9/8, part Horn, C4 0 9/8, D4 9/8 5/8, part Pauken"
const held_sharp = "time 3/4, part Violine, E5 0 1/2, F#5 1/2 1/2, G5 1 1/2"

fn with_tool(scene: fn()) {
  scenarios.run(main, autostart: false, files: [("duet", duet)], scene)
}

// What's printed for a list whose lines are separated by commas.
fn printed(options: Str, lines: Str) -> Text {
  ran = run_command(options, input: list_of(lines))
  expect ran.exit_code == 0
  ran.stdout
}

fn refusal(exit_code: u8, message: Str) -> CommandResult {
  CommandResult { exit_code, stderr: "shorthand: {message}\n" }
}

// ---- What a run prints

test "every part is written, or just the one that's asked for" with scenarios {
  horn = "= Horn\n2/4 (0) F#4:2 | ~F:4 G |\n"
  drums = "= Pauken\n2/4 (0) r:2 | r |\n"
  horn_summary = "Horn: both versions read back correctly (2 notes, 0 marks); compact 32 characters, verbose 46\n"
  drums_summary = "Pauken: both versions read back correctly (0 notes, 0 marks); compact 27 characters, verbose 37\n"
  with_tool(() => {
    expect run_command("duet")
      == CommandResult { stdout: "{horn}\n{drums}", stderr: horn_summary + drums_summary }
    expect run_command("--part Horn", input: duet)
      == CommandResult { stdout: horn, stderr: horn_summary }
  })
}

test "what's printed for any list reads back as its parts" (
  first: Sketch,
  second: Sketch,
  seed: u64,
) with scenarios {
  set_time_limit(120s)
  score = compose_duet(first, second)
  with_tool(() => {
    for option in ["", "--old", "--beats", "--remind", "--remind --beats"] {
      ran = run_command(option, input: note_list_for(score, seed))
      texts = ran.stdout.split_text("\n\n")
      expect ran.exit_code == 0 and texts.size == score.parts.size
      for at, part in score.parts {
        expect texts[at].starts_with("= {part.name}\n")
        expect old_programs.read(texts[at])
          == Reading { measures: score.plan.measures(), notes: part.notes, begins_tied: false }
      }
    }
  })
}

test "a list may have a byte order mark, CR LF, comments and notes out of order" with scenarios {
  list = "\u{feff}% Lied\r\ntime 2/4\r\nkey 1b\r\npart Tenor  % solo\r\nBb3 1/4 1/4\r\n"
    + "F3 0 1/4\r\n\r\nB3 1/2 7/16\r\nC4 15/16 1/16\r\n"
  with_tool(() => {
    write_file("lied.notes", list)
    ran = run_command("lied.notes")
    expect ran.exit_code == 0 and ran.stdout == "= Tenor\n2/4 (1b) F3:4 B | Bn:4.. C:16 |\n"
    expect ran.stderr.contains("4 notes")
  })
}

test "bar 1's settings win over the opening ones, and a label may be used again" with scenarios {
  list = "time 4/4\nkey 2#\nbar 1 time 3/4\nbar 1 key 1b\nbar 1 mark A\nbar 3 mark A\n"
    + "part Viola\nBb3 0 3/4\nC4 3/2 3/4\n"
  with_tool(() => {
    ran = run_command("", input: list)
    expect ran.stdout == "= Viola\n[A] 3/4 (1b) B3:2. | r |\n[A] 3/4 (1b) C4:2. |\n"
    expect ran.exit_code == 0 and ran.stderr.contains("2 marks")
  })
}

test "an accidental reaches only its own octave, and only to the barline" with scenarios {
  list = "time 4/4, part Klarinette, F#4 0 1/4, F#5 1/4 1/4, F4 1/2 1/4, B#4 3/4 1/4, Fb4 1 1/4, "
    + "C5 5/4 1/4, Fb4 7/4 1/4"
  with_tool(() => {
    expect printed("", list) == "= Klarinette\n4/4 (0) F#4:4 F#5 Fn4 B# | Fb C5 r F4 |\n"
  })
}

test "five notes in the time of three are five values, and other lengths get no dotted tuplet"
    with scenarios {
  harp = "time 3/4, part Harfe, {five_in_three}, A4 9/10 3/20, G4 21/20 9/20, F4 3/2 7/12, "
    + "E4 25/12 1/6, D4 9/4 13/20, C4 29/10 1/10"
  with_tool(() => {
    expect printed(each("", "--remind"), harp)
      == "= Harfe\n3/4 (0) C4:10. D E F G | r A G:4 ~G:5 | F:2 ~F:12 E:6 | D:2 ~D:10 ~D:20 C:10 |\n"
  })
}

// ---- Choosing a part by its name

test "--part finds a name however its umlaut was saved, and it's printed as the list spells it"
    with scenarios {
  listed = each(flute_with_combining_umlaut, flute)
  list = "time 2/4\npart Flote\nC4 0 1/2\npart {listed}\nD5 0 1/2\npart flöte\nE4 0 1/2\n"
  with_tool(() => {
    ran = run_command("--part {each(flute, flute_with_combining_umlaut)}", input: list)
    expect ran.exit_code == 0 and ran.stdout == "= {listed}\n2/4 (0) D5:2 |\n"
    expect ran.stderr.starts_with("{listed}: both versions") and ran.stderr.lines().size == 1
  })
}

test "a name that's given in both spellings is given twice" with scenarios {
  list = "time 4/4\npart {flute}\nC5 0 1\npart {flute_with_combining_umlaut}\nD5 1 1\n"
  with_tool(() => {
    expect run_command("", input: list)
      == refusal(1, "line 4: an earlier line has already given this")
  })
}

test "asking for two parts is refused, so that the first isn't silently left out" with scenarios {
  with_tool(() => {
    expect run_command("duet --part Horn --part Pauken")
      == refusal(2, "--part was given twice (see --help)")
  })
}

// ---- --beats

test "with --beats, notes and rests are cut so that the beats show" with scenarios {
  oboe = "time 4/4, part Oboe, C4 0 1/8, D4 1/8 1/4, E4 3/8 1/4, F#4 5/8 3/8, G4 1 1/4, "
    + "A4 5/4 1/2, G4 7/4 1/4, F#4 23/8 1/8, G4 3 7/8"
  violin = "time 3/4, key 1#, pickup 3/8, bar 2 mark A, part Violine, "
    + "D5 0 3/8, F5 7/8 7/8, F5 7/4 1/8"
  bassoon = "time 4/4, bar 2 time 2/2, part Fagott, C3 0 1/6, D3 1/6 1/6, E3 1/3 1/6, F3 1/2 1/3, "
    + "G3 5/6 1/12, A3 11/12 1/12, G3 1 3/16, F3 19/16 5/16"
  with_tool(() => {
    expect printed("--beats", nine_eight)
      == "= Horn\n9/8 (0) C4:2. ~C:4. | D ~D:4 r:8 r:4. |\n\n= Pauken\n9/8 (0) r:4. r r | r r r |\n"
    expect printed("--beats", oboe)
      == "= Oboe\n4/4 (0) C4:8 D:4 E:8 ~E F# ~F:4 | G A:2 G:4 | r:2 r:4 r:8 F# | G:2 ~G:4. r:8 |\n"
    expect printed("--beats", violin)
      == "= Violine\n3/4 (1#) pickup D5:8 ~D:4 | r r Fn |\n[A] 3/4 (1#) ~Fn5:2 ~F:8 F |\n"
    expect printed("--beats", bassoon)
      == "= Fagott\n4/4 (0) C3:6 D E F:4 ~F:12 G A | 2/2 G:8. F:16 ~F:4 r:2 |\n"
  })
}

test "with --beats, those five stay whole, but a lone one that crosses a beat is cut"
    with scenarios {
  harp = "time 3/4, bar 2 time 6/8, bar 3 time 3/4, part Harfe, {five_in_three}, A4 3/4 3/40, "
    + "G4 33/40 3/40, F4 9/10 3/40, E4 39/40 3/40, D4 21/20 3/40, C4 9/8 3/8, D4 3/2 3/20, "
    + "E4 33/20 3/20, F4 9/5 1/5"
  with_tool(() => {
    expect printed("--beats", harp)
      == "= Harfe\n3/4 (0) C4:10. D E F G | 6/8 A:20. G F E D C:4. | 3/4 D:10. E:10 ~E:20 F:5 r:4 |\n"
  })
}

test "a grouping governs every part with --beats, and changes nothing without" with scenarios {
  notes = "C4 0 5/8, D4 5/8 1/4, C4 7/8 5/8, D4 3/2 1/4, C4 7/4 1/2, D4 9/4 1/4"
  list = "time 7/8, beats 2+2+3, bar 2 beats 3+2+2, bar 3 time 6/8, part Viola, {notes}"
  by_beats = "7/8 (0) C4:2 ~C:8 D:4 | C:4. ~C:4 D | 6/8 C:4. ~C:8 D:4 |\n"
  with_tool(() => {
    expect printed("--beats", list) == "= Viola\n{by_beats}"
    expect printed("--beats --part Oboe", "{list}, part Oboe, {notes}") == "= Oboe\n{by_beats}"
    expect printed("", list) == "= Viola\n7/8 (0) C4:2 ~C:8 D:4 | C:2 ~C:8 D:4 | 6/8 C:2 D:4 |\n"
  })
}

test "after a pickup, bar 1's time ends the opening grouping" with scenarios {
  list = "time 3/4, pickup 1/2, beats 1+2, bar 1 time 3/4, bar 2 beats 2+1, "
    + "part Horn, C4 1 1/4, D4 7/4 1/4"
  with_tool(() => {
    expect printed("--beats", list) == "= Horn\n3/4 (0) pickup r:2 | r:4 r C4 | r:2 D:4 |\n"
  })
}

test "the help explains --beats and the lines that give a grouping" with scenarios {
  with_tool(() => {
    help = run_command("--help").stdout
    expect help.contains("the beats show")
    expect help.contains("beats 2+2+3") and help.contains("bar 9 beats 3+2")
  })
}

// ---- --remind

test "an accidental is shown again after a barline with --remind, and only then" with scenarios {
  oboe = "time 2/4, key 2b, part Oboe, Bb4 0 3/4, E5 3/4 1/2, Dbb5 5/4 1/2"
  viola = "time 2/4, key 1#, bar 2 key 0, bar 3 key 1b, part Viola, "
    + "F#4 0 3/4, Bb4 3/4 1/2, A4 5/4 1/4"
  with_tool(() => {
    expect printed("", held_sharp) == "= Violine\n3/4 (0) E5:2 F#:4 | ~F G:2 |\n"
    expect printed("--remind", held_sharp) == "= Violine\n3/4 (0) E5:2 F#:4 | ~F# G:2 |\n"
    expect printed("--remind", oboe) == "= Oboe\n2/4 (2b) B4:2 | ~B:4 En | ~En Dbb | ~Dbb r |\n"
    expect printed("--remind", viola) == "= Viola\n2/4 (1#) F4:2 | (0) ~F#:4 Bb | (1b) ~B A |\n"
  })
}

test "a natural after a reminder of a sharp still reads back as a natural" with scenarios {
  with_tool(() => {
    expect printed("--remind", "time 2/4, part Horn, F#4 0 3/4, F4 3/4 1/4")
      == "= Horn\n2/4 (0) F#4:2 | ~F#:4 Fn |\n"
  })
}

test "a reminder lasts until the barline, so a later sharp loses its sign" with scenarios {
  list = "time 3/4, part Violine, F#5 0 1, F#5 1 1/2, bar 3 key 1#, "
    + "part Viola, F#4 0 1, F4 1 1/2, F#4 3/2 3/4"
  violin = "= Violine\n3/4 (0) F#5:2. | ~F#:4 F:2 | (1#) r:2. |\n"
  viola = "= Viola\n3/4 (0) F#4:2. | ~F#:4 Fn:2 | (1#) F:2. |\n"
  with_tool(() => { expect printed("--remind", list) == "{violin}\n{viola}" })
}

test "reminders count towards a line's 80 columns" with scenarios {
  with_tool(() => {
    expect printed("--remind", "time 4/4, part Bass, Eb2 0 14")
      == "= Bass\n4/4 (0) Eb2:1 |{" ~Eb |".repeat(10)}\n~Eb | ~Eb | ~Eb |\n"
  })
}

test "--remind works with --beats and --part" with scenarios {
  horn = "time 9/8, part Horn, G#3 0 21/8, A3 21/8 3/8"
  winds = "time 3/4, key 1#, pickup 1/4, bar 2 mark A, part Fagott, G2 0 1, "
    + "part Flöte, C#5 0 3/4, F#5 3/4 1/2, G5 5/4 1/2"
  with_tool(() => {
    expect printed("--remind --beats", horn)
      == "= Horn\n9/8 (0) G#3:2. ~G:4. | ~G#:2. ~G:4. | ~G# A r |\n"
    expect printed("--part Flöte --remind", winds)
      == "= Flöte\n3/4 (1#) pickup C#5:4 | ~C#:2 F:4 |\n[A] 3/4 (1#) ~F#5:4 G:2 |\n"
  })
}

test "the help explains --remind" with scenarios {
  with_tool(() => {
    help = run_command("--help").stdout
    expect help.contains("show the accidental again") and help.contains("F#:4 | ~F#")
  })
}

// ---- --old

test "the old writer's version can be had instead" with scenarios {
  with_tool(() => {
    expect run_command("duet --old --part Horn").stdout
      == "= Horn\n2/4 (0) F#4:2 |\n2/4 (0) ~F#4:4 Gn4:4 |\n"
  })
}

test "the verbose version puts a dotted value before a shorter one" with scenarios {
  list = "time 6/2, bar 3 time 2/4, part A, C4 0 5/2, D4 3 1/2, E4 6 5/14"
  with_tool(() => {
    expect printed("--old", list)
      == "= A\n6/2 (0) Cn4:1. ~Cn4:1 r:2 |\n6/2 (0) Dn4:2 r:1. r:1 |\n2/4 (0) En4:7. ~En4:7 r:7 |\n"
    expect printed("--old", "time 7/2, part A, C4 0 7/2") == "= A\n7/2 (0) Cn4:1. ~Cn4:1 ~Cn4:1 |\n"
  })
}

test "with --old too, it's the version by beats that's counted" with scenarios {
  with_tool(() => {
    expect run_command("--beats --old --part Horn", input: list_of(nine_eight)) == CommandResult {
      stdout: "= Horn\n9/8 (0) Cn4:1 ~Cn4:8 |\n9/8 (0) Dn4:2 ~Dn4:8 r:2 |\n",
      stderr: "Horn: both versions read back correctly (2 notes, 0 marks); compact 47 characters, verbose 57\n",
    }

    expect OldPrograms.read.calls[0].args.text
      == "= Horn\n9/8 (0) C4:2. ~C:4. | D ~D:4 r:8 r:4. |\n"
  })
}

test "with --old too, it's the version with reminders that's checked and counted" with scenarios {
  with_tool(() => {
    expect run_command("--remind --old", input: list_of(held_sharp)) == CommandResult {
      stdout: "= Violine\n3/4 (0) En5:2 F#5:4 |\n3/4 (0) ~F#5:4 Gn5:2 |\n",
      stderr: "Violine: both versions read back correctly (3 notes, 0 marks); compact 40 characters, verbose 55\n",
    }

    expect OldPrograms.read.calls[0].args.text == "= Violine\n3/4 (0) E5:2 F#:4 | ~F# G:2 |\n"
  })
}

// ---- Wrong lists and wrong calls

test "each refusal has its message and exit code" with scenarios {
  with_tool(() => {
    expect run_command("", input: "\ntime 3")
      == refusal(1, "line 2: expected a time signature such as 3/4")
    expect run_command("", input: "") == refusal(1, "there's no time signature")
    write_file("latin", concat(["part Fl", [0xf6], "te"]))
    expect run_command("latin") == refusal(1, "the notes aren't UTF-8")
    expect run_command("trio") == refusal(2, "\"trio\": no such file or folder")
    expect run_command("duet --part Tuba") == refusal(2, "there's no part named Tuba")
    expect run_command("--part Tuba", input: "time 2/4\npart Horn\nC4 0 1/2\n")
      == refusal(2, "there's no part named Tuba")
  })
}

test "an opening setting among the notes is refused, and doesn't change every part" with scenarios {
  advice = "an opening time, key, pickup or beats line belongs before the first part"
  with_tool(() => {
    expect run_command("", input: "time 4/4\npart Flöte\nF4 0 1\npart Klarinette\nkey 2#\nG4 0 1\n")
      == refusal(1, "line 5: {advice}")
    expect run_command("", input: "time 3/4\npart Horn\npickup 1/4\nC4 0 1\n")
      == refusal(1, "line 3: {advice}")
  })
}

test "a faulty grouping is refused, with or without --beats" with scenarios {
  list = "time 7/8\nbar 2 time 5/8\nbar 3 beats 2+2+3\npart Viola\nC4 0 2\n"
  with_tool(() => {
    expect run_command(each("--beats", ""), input: list)
      == refusal(1, "line 3: a grouping has to add up to the top number of its time signature")
  })
}

test "a mistake that only shows at the end of the list still names its line" with scenarios {
  horn = "time 3/4\npickup 1/4\nbar 1 beats 1+2\nbar 2 beats 2+1\npart Horn\nC4 0 1\n"
  with_tool(() => {
    expect run_command("", input: "time 4/4\npart Harfe\nE4 1/2 1/4\nC4 0 3/4\n")
      == refusal(1, "line 3: this note starts before an earlier one in its part has ended")
    expect run_command("", input: horn) == refusal(1, "line 4: the notes end before this bar")
    expect run_command("", input: "time 1/4\npart Horn\nC4 0 100001/4\n")
      == refusal(1, "line 3: this note ends more than 100,000 bars or whole notes into the piece")
  })
}

// ---- Misread parts and lost output

test "if one part is misread, none is printed" with scenarios {
  OldPrograms.write.answer_next("= Horn\n2/4 (0) F#4:2 | ~F:4 G |\n")
  OldPrograms.write.answer_next("= Pauken\n2/4 (0) r:2 | C2 |\n")
  with_tool(() => {
    expect run_command("duet") == refusal(
      4,
      "the verbose version of Pauken is wrong: read from the top, note 1 comes back wrong",
    )
  })
}

test "the compact version is put through the old reader too" with scenarios {
  OldPrograms.read.answer_next(Reading { measures: [], notes: [], begins_tied: false })
  with_tool(() => {
    expect run_command("duet") == refusal(
      4,
      "the compact version of Horn is wrong: read from the top, bar 1 comes back wrong",
    )
  })
}

test "a part is refused if only a passage of it is misread, whichever version is asked for"
    with scenarios {
  OldPrograms.write.answer_next("= Horn\n2/4 (0) F#4:2 |\n[A] 2/4 (0) ~F4:4 G |\n")
  with_tool(() => {
    expect run_command(each("", "--old"), input: "bar 2 mark A\n{duet}") == refusal(
      4,
      "the verbose version of Horn is wrong: read from mark A, before barline 1: ~F4:4 has no pitch to take its accidental from",
    )
  })
}

test "a part is refused if it's written with another part's notes" with scenarios {
  OldPrograms.write.answer_next("= Pauken\n2/4 (0) F#4:2 | ~F:4 G |\n")
  with_tool(() => {
    expect run_command("duet --part Pauken") == refusal(
      4,
      "the verbose version of Pauken is wrong: read from the top, note 1 comes back wrong",
    )
  })
}

test "if the comparison is lost, the parts are still printed, and the exit code is 3"
    with scenarios {
  with_tool(() => {
    options = each("duet", "duet --old", "duet --part Pauken")
    parts = run_command(options).stdout
    Stderr.write.answer_next(:failed(each(:full, :closed, :other)))
    ran = run_command(options)
    expect ran.exit_code == 3 and ran.stdout == parts
  })
}

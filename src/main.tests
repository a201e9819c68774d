// These tests run the real main, and the real Python, on a simulated machine.
import server/scenarios { CommandResult, run_command, write_file }
import ./old_programs { OldPrograms, Reading }
import ./sketches { Sketch, compose_duet, note_list_for }

const duet = """
  time 2/4
  part Horn
  F#4 0 3/4
  G4 3/4 1/4
  part Pauken
  """

fn with_tool(scene: fn()) {
  scenarios.run(main, autostart: false, files: [("duet", duet)], scene)
}

test "every part is written, or just the one that's asked for" with scenarios {
  horn = "= Horn\n2/4 (0) F#4:2 | ~F:4 G |\n"
  drums = "= Pauken\n2/4 (0) r:2 | r |\n"
  horn_summary = "Horn: both versions read back correctly (2 notes, 0 marks); compact 32 characters, verbose 46\n"
  drums_summary = "Pauken: both versions read back correctly (0 notes, 0 marks); compact 27 characters, verbose 37\n"
  with_tool(() => {
    expect run_command("duet")
      == CommandResult { stdout: "{horn}\n{drums}", stderr: horn_summary + drums_summary }
    expect run_command("--part Horn", input: duet)
      == CommandResult { stdout: horn, stderr: horn_summary }
  })
}

test "the old writer's version can be had instead" with scenarios {
  with_tool(() => {
    expect run_command("duet --old --part Horn").stdout
      == "= Horn\n2/4 (0) F#4:2 |\n2/4 (0) ~F#4:4 Gn4:4 |\n"
  })
}

test "what's printed for any list reads back as its parts" (
  first: Sketch,
  second: Sketch,
  seed: u64,
) with scenarios {
  set_time_limit(120s)
  score = compose_duet(first, second)
  with_tool(() => {
    for option in ["", "--old"] {
      ran = run_command(option, input: note_list_for(score, seed))
      texts = ran.stdout.split_text("\n\n")
      expect ran.exit_code == 0 and texts.size == score.parts.size
      for at, part in score.parts {
        expect texts[at].starts_with("= {part.name}\n")
        expect old_programs.read(texts[at])
          == Reading { measures: score.plan.measures(), notes: part.notes, begins_tied: false }
      }
    }
  })
}

fn refusal(exit_code: u8, message: Str) -> CommandResult {
  CommandResult { exit_code, stderr: "shorthand: {message}\n" }
}

test "each refusal has its message and exit code" with scenarios {
  with_tool(() => {
    expect run_command("", input: "\ntime 3")
      == refusal(1, "line 2: expected a time signature such as 3/4")
    expect run_command("", input: "") == refusal(1, "there's no time signature")
    write_file("latin", concat(["part Fl", [0xf6], "te"]))
    expect run_command("latin") == refusal(1, "the notes aren't UTF-8")
    expect run_command("trio") == refusal(2, "\"trio\": no such file or folder")
    expect run_command("duet --part Tuba") == refusal(2, "there's no part named Tuba")
  })
}

test "asking for two parts is refused, so that the first isn't silently left out" with scenarios {
  with_tool(() => {
    expect run_command("duet --part Horn --part Pauken")
      == refusal(2, "--part was given twice (see --help)")
  })
}

test "if one part is misread, none is printed" with scenarios {
  OldPrograms.write.answer_next("= Horn\n2/4 (0) F#4:2 | ~F:4 G |\n")
  OldPrograms.write.answer_next("= Pauken\n2/4 (0) r:2 | C2 |\n")
  with_tool(() => {
    expect run_command("duet") == refusal(
      4,
      "the verbose version of Pauken is wrong: read from the top, note 1 comes back wrong",
    )
  })
}

test "the compact version is put through the old reader too" with scenarios {
  OldPrograms.read.answer_next(Reading { measures: [], notes: [], begins_tied: false })
  with_tool(() => {
    expect run_command("duet") == refusal(
      4,
      "the compact version of Horn is wrong: read from the top, bar 1 comes back wrong",
    )
  })
}

test "a part is refused if only a passage of it is misread, whichever version is asked for"
    with scenarios {
  OldPrograms.write.answer_next("= Horn\n2/4 (0) F#4:2 |\n[A] 2/4 (0) ~F4:4 G |\n")
  with_tool(() => {
    expect run_command(each("", "--old"), input: "bar 2 mark A\n{duet}") == refusal(
      4,
      "the verbose version of Horn is wrong: read from mark A, before barline 1: ~F4:4 has no pitch to take its accidental from",
    )
  })
}

test "a part is refused if it's written with another part's notes" with scenarios {
  OldPrograms.write.answer_next("= Pauken\n2/4 (0) F#4:2 | ~F:4 G |\n")
  with_tool(() => {
    expect run_command("duet --part Pauken") == refusal(
      4,
      "the verbose version of Pauken is wrong: read from the top, note 1 comes back wrong",
    )
  })
}

// shorthand [--part NAME] [--beats] [--remind] [--old] [NOTES]
//
// Prints the parts of a note list in the shop's shorthand, and on standard error how they compare
// with the old writer's.
import cli
import io
import system
import unicode
import ./listing { is_same_name }
import ./note_list { Mistake }
import ./proofread { Approved }
import ./read_back { was_read_back }
import ./score { Part, Plan, Score }
import ./versions { Style, Versions }

// Writes a list of notes as parts in the shop's shorthand.
//
// For --beats, the list may say how many units each beat has: `beats 2+2+3` for the opening time,
// or `bar 9 beats 3+2` from that bar on. The numbers add up to the time signature's top number, and
// last until a later bar has a `beats` or `time` line.
//
// With --remind, a note that's tied over a barline shows its accidental again, as in `F#:4 | ~F#`,
// unless it's the one that the new bar's key gives that letter.
//
data Options {
  notes: cli.File?,  // the list of notes, or else standard input
  part: Text?,       // write only this part
  beats: Bool,       // write the compact version's rhythms so that the beats show
  remind: Bool,      // show the accidental again after a tie over a barline
  old: Bool,         // print the old verbose writer's version instead
}

Options is cli.Cli { notes as "NOTES", part as "--part NAME" }

fn Options.style(self) -> Style {
  claim result.by_beats == @beats and result.with_reminders == @remind

  Style { by_beats: @beats, with_reminders: @remind }
}

table Cause | exit_code: u8 {
  bad_notes | 1
  bad_call  | 2
  lost      | 3
  misread   | 4
}

type Failure { cause: Cause, message: Text }

// Nothing reaches standard output but the help, and parts that `run` has had read back.
claim never uses Stdout except [cli.read, cli.report, print_parts]
claim never uses print_parts except [run]

fn read_score(file: cli.File?) -> Score {
  // The score is what `parse` makes of all that was read from this file.
  claim before io.reader_or_stdin(path) { path == file?.path() }
  claim if succeeds {
    any io.Reader.read_all(_, _) returned bytes {
      any note_list.parse(text) returned score { text == bytes and identical(score, result) }
    }
  }

  bytes = io.reader_or_stdin(file?.path()).read_all() catch e {
    fail Failure { cause: :bad_call, message: "{e}" }
  }

  text = bytes.utf8() else fail Failure { cause: :bad_notes, message: "the notes aren't UTF-8" }
  note_list.parse(text) catch Mistake { line, problem } {
    place = if line is some(number) { "line {number}: " } else { "" }
    fail Failure { cause: :bad_notes, message: "{place}{problem.message}" }
  }
}

spec fn asked_for(parts: [Part], wanted: Text?) -> [Part] {
  parts.filter(part => if wanted is some(name) { is_same_name(name, part.name) } else { true })
}

fn chosen_parts(take parts: List<Part>, wanted: Text?) -> List<Part> {
  claim if succeeds { result == asked_for(old parts, wanted) }
  claim fails == (wanted is not none and asked_for(old parts, wanted).size == 0)

  name = wanted else return parts
  decomposed = unicode.nfd(name)
  parts.retain(part => unicode.nfd(part.name) == decomposed)
  if parts.is_empty() {
    fail Failure { cause: :bad_call, message: "there's no part named {name}" }
  }

  parts
}

spec fn was_written(both: Versions, plan: Plan, part: Part, style: Style) -> Bool {
  any versions.write_both(given_plan, given_part, given_style) returned written {
    identical(given_plan, plan) and given_part == part and given_style == style and written == both
  }
}

fn write_parts(plan: Plan, parts: [Part], style: Style) -> List<Versions> {
  claim if succeeds {
    result.size == parts.size and every i, both in result {
      was_written(both, plan, parts[i], style)
        and was_read_back(both.compact.text, plan.measures(), parts[i])
        and was_read_back(both.verbose.text, plan.measures(), parts[i])
    }
  }

  var written = List<Versions>()
  for at, part in parts {
    invariant written.size == at and every i, both in written {
      was_written(both, plan, parts[i], style)
        and was_read_back(both.compact.text, plan.measures(), parts[i])
        and was_read_back(both.verbose.text, plan.measures(), parts[i])
    }

    both = versions.write_both(plan, part, style) catch e {
      fail Failure { cause: :misread, message: e.message() }
    }

    written.push(both)
  }

  written
}

fn print_parts(parts: [Approved]) {
  claim if succeeds { io.printed() == parts.map(part => part.text).join("\n") }

  io.write_stdout(parts.map(part => part.text).join("\n")) catch e {
    fail Failure { cause: :lost, message: "the output is incomplete: {e}" }
  }
}

// `io.print_error` wouldn't say if the write failed.
fn print_comparison(written: [Versions]) {
  if Stderr.write(written.flat_map(both => concat([both.summary, "\n"]))) is :failed(_) {
    fail Failure { cause: :lost, message: "the comparison is incomplete" }
  }
}

fn run(options: Options) {
  // **Every chosen part is printed, once and in order, in the version that was asked for,** and
  // only after both versions of all of them have been read back as that part's notes and bars.
  claim read_score.calls.size <= 1 and print_parts.calls.size <= 1
  claim if succeeds { print_parts returned _ }
  claim before print_parts(printed) {
    any read_score(file) returned score {
      chosen = asked_for(score.parts, options.part)
      file == options.notes and printed.size == chosen.size and every i, part in chosen {
        any write_parts(_, _, _) returned written {
          i < written.size
            and was_written(written[i], score.plan, part, options.style())
            and printed[i] == if options.old { written[i].verbose } else { written[i].compact }
        }
      }
    }
  }

  // **A part that the old reader misreads is never printed.**
  claim before print_parts(printed) {
    any read_score(_) returned score {
      chosen = asked_for(score.parts, options.part)
      printed.size == chosen.size
        and every i, part in chosen { was_read_back(printed[i].text, score.plan.measures(), part) }
    }
  }

  // **A run succeeds only if the whole comparison was written too,** with a line for each part.
  claim write_parts.calls.size <= 1
  claim if succeeds {
    (every Stderr.write(_) returned answer { answer is :done })
      and any write_parts(_, _, _) returned written {
        Stderr.write.calls.flat_map(call => call.args.bytes)
          == written.flat_map(both => both.summary.bytes + ['\n'])
      }
  }

  Score { plan, parts } = read_score(options.notes)
  written = write_parts(plan, chosen_parts(parts, options.part), options.style())
  print_parts(written.map(both => if options.old { both.verbose } else { both.compact }))
  print_comparison(written)
}

fn main() -> u8 {
  // The options are the command line's. The exit code is 0 only if every chosen part went out, or
  // `cli.read` stopped the run, as it does to give help.
  claim run.calls.size <= 1
  claim before run(given) {
    any cli.read<Options>(_, _, _, _, _) returned options { given == options }
  }

  claim if result == 0 { run returned _ or cli.read<Options> failed _ }

  options = cli.read<Options>("shorthand", reject_repeats: true) catch e { return cli.report(e) }
  run(options) catch failure {
    return io.report(failure.cause.exit_code, "shorthand: {system.unquoted_line(failure.message)}")
  }

  0
}

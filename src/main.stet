// shorthand [--part NAME] [--old] [NOTES]
//
// Prints the parts of a note list in the shop's shorthand, and on standard error how they compare
// with the old writer's.
import cli
import io
import system
import ./note_list { Mistake }
import ./proofread { Approved }
import ./score { Part, Score }
import ./versions

// Writes a list of notes as parts in the shop's shorthand.
data Options {
  notes: cli.File?,  // the list of notes, or else standard input
  part: Text?,       // write only this part
  old: Bool,         // print the old verbose writer's version instead
}

Options is cli.Cli { notes as "NOTES", part as "--part NAME" }

table Cause | exit_code: u8 {
  bad_notes | 1
  bad_call  | 2
  lost      | 3
  misread   | 4
}

type Failure { cause: Cause, message: Text }

fn read_score(file: cli.File?) -> Score {
  bytes = io.reader_or_stdin(file?.path()).read_all() catch e {
    fail Failure { cause: :bad_call, message: "{e}" }
  }

  text = bytes.utf8() else fail Failure { cause: :bad_notes, message: "the notes aren't UTF-8" }
  note_list.parse(text) catch Mistake { line, problem } {
    place = if line is some(number) { "line {number}: " } else { "" }
    fail Failure { cause: :bad_notes, message: "{place}{problem.message}" }
  }
}

fn chosen_parts(take parts: List<Part>, wanted: Text?) -> List<Part> {
  name = wanted else return parts
  parts.retain(part => part.name == name)
  if parts.is_empty() {
    fail Failure { cause: :bad_call, message: "there's no part named {name}" }
  }

  parts
}

fn print_parts(parts: [Approved]) {
  io.write_stdout(parts.map(part => part.text).join("\n")) catch e {
    fail Failure { cause: :lost, message: "the output is incomplete: {e}" }
  }
}

fn run(options: Options) {
  // Nothing reaches standard output but parts that the old reader has approved.
  claim never uses Stdout except [print_parts]

  Score { plan, parts } = read_score(options.notes)
  written = chosen_parts(parts, options.part)
      .map(part => versions.write_both(plan, part)) catch versions.Disagreement(e) {
    fail Failure { cause: :misread, message: e.message() }
  }

  print_parts(written.map(both => if options.old { both.verbose } else { both.compact }))
  for both in written { io.print_error(both.summary) }
}

fn main() -> u8 {
  options = cli.read<Options>("shorthand") catch e { return cli.report(e) }
  run(options) catch failure {
    return io.report(failure.cause.exit_code, "shorthand: {system.unquoted_line(failure.message)}")
  }

  0
}

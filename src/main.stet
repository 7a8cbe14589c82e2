// The command line, and all of the program's input and output.
import cli
import io
import system
import ./corrections { corrections_page }
import ./crossword { Crossword, read_crossword }
import ./pages { blank_page, solution_page }
import ./proofread { proofread }

// Proofreads a crossword. FILE holds its filled grid and its clues, and - is standard input.
type Command =
  | check(file: cli.FileOrDash)     // list the corrections
  | blank(file: cli.FileOrDash)     // print the blank puzzle
  | solution(file: cli.FileOrDash)  // print the solution

Command is cli.Cli

const exit_passed: u8 = 0
const exit_needs_corrections: u8 = 1
const exit_bad_input: u8 = 2
const exit_output_lost: u8 = 3

type NotUtf8 {}

NotUtf8 is Shown {
  fn text(self) -> Text { "the file isn't UTF-8 text" }
}

fn load(file: cli.FileOrDash) -> Crossword {
  contents = io.reader_or_stdin(file.path()).read_all()
  read_crossword(contents.utf8() else fail NotUtf8 {})
}

fn report(exit_code: u8, message: Str) -> u8 {
  io.report(exit_code, "crossproof: {system.unquoted_line(message)}")
}

fn main() -> u8 {
  command = cli.read<Command>("crossproof") catch e { return cli.report(e) }
  file = match command {
    :check(named) | :blank(named) | :solution(named) => named
  }

  crossword = load(file) catch e { return report(exit_bad_input, "{e}") }
  corrections = proofread(crossword)
  output = match command {
    :check(_) => corrections_page(corrections)
    :blank(_) => blank_page(crossword)
    :solution(_) => solution_page(crossword)
  }

  io.with_stdout(add => add(output)) catch e {
    return report(exit_output_lost, "the output is incomplete: {e}")
  }

  if corrections.is_empty() { return exit_passed }
  if command is :check(_) { return exit_needs_corrections }
  report(
    exit_needs_corrections,
    "not ready to publish: {corrections.size.with_noun("correction", "corrections")} to make",
  )
}

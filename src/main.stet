// The command line, and all of the program's input and output.
import cli
import io
import system
import ./corrections { Correction, corrections_page }
import ./crossword { Crossword, read_crossword }
import ./pages { blank_page, solution_page }
import ./proofread { proofread }
import ./saving { Input, InputInTheWay, Pages, save_pages }

// Proofreads a crossword. FILE holds its filled grid and its clues, and - is standard input.
type Command =
  | check(file: cli.FileOrDash)              // list the corrections
  | blank(file: cli.FileOrDash)              // print the blank puzzle
  | solution(file: cli.FileOrDash)           // print the solution
  | save(file: cli.FileOrDash, SaveOptions)  // save all three in a folder

data SaveOptions {
  out: cli.File,  // the folder for blank.txt, solution.txt and corrections.txt
}

Command is cli.Cli
SaveOptions is cli.Cli { out as "-o --out FOLDER" }

const exit_passed: u8 = 0
const exit_needs_corrections: u8 = 1
const exit_bad_input: u8 = 2
const exit_output_lost: u8 = 3

type NotUtf8 {}

NotUtf8 is Shown {
  fn text(self) -> Text { "the file isn't UTF-8 text" }
}

fn load(file: cli.FileOrDash) -> (Input, Crossword) {
  contents = io.reader_or_stdin(file.path()).read_all()
  crossword = read_crossword(contents.utf8() else fail NotUtf8 {})
  (Input { path: file.path(), contents }, crossword)
}

fn report(exit_code: u8, message: Str) -> u8 {
  io.report(exit_code, "crossproof: {system.unquoted_line(message)}")
}

fn deliver(command: Command, input: Input, crossword: Crossword, corrections: [Correction]) {
  match command {
    :check(_) => print(corrections_page(corrections))
    :blank(_) => print(blank_page(crossword))
    :solution(_) => print(solution_page(crossword))
    :save(_, options) => {
      pages = Pages {
        blank: blank_page(crossword),
        solution: solution_page(crossword),
        corrections: corrections_page(corrections),
      }

      save_pages(pages, options.out.path(), input)
    }
  }
}

fn print(page: Str) { io.with_stdout(add => add(page)) }

fn main() -> u8 {
  command = cli.read<Command>("crossproof") catch e { return cli.report(e) }
  file = match command {
    :check(named) | :blank(named) | :solution(named) | :save(named, _) => named
  }

  (input, crossword) = load(file) catch e { return report(exit_bad_input, "{e}") }
  corrections = proofread(crossword)
  deliver(command, input, crossword, corrections) catch e {
    return match e {
      InputInTheWay(reason) => report(exit_bad_input, "{reason}")
      io.Error(reason) => report(exit_output_lost, "the output is incomplete: {reason}")
    }
  }

  if corrections.is_empty() { return exit_passed }
  if command is :check(_) { return exit_needs_corrections }
  count = corrections.size.with_noun("correction", "corrections")
  report(exit_needs_corrections, "not ready to publish: {count} to make")
}

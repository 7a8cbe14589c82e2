// The command line, and all of the program's input and output.
import cli
import io
import system
import ./corrections { Correction, corrections_page }
import ./crossword { Crossword, read_crossword }
import ./pages { blank_page, solution_page }
import ./previous { Previous, read_previous }
import ./proofread { proofread }
import ./regrid { Regridded, read_new_grid, read_old_puzzle, regrid }
import ./saving { Input, InputInTheWay, Pages, save_pages }

// Proofreads a crossword. FILE holds its filled grid and its clues, and - is standard input.
type Command =
  | check(file: cli.FileOrDash)                  // list the corrections
  | blank(file: cli.FileOrDash, BlankOptions)    // print the blank puzzle
  | solution(file: cli.FileOrDash)               // print the solution
  | save(file: cli.FileOrDash, SaveOptions)      // save all three in a folder
  | regrid(file: cli.FileOrDash, RegridOptions)  // print the file, fitted to a changed grid

data BlankOptions {
  previous: cli.FileOrDash?,  // the last puzzle's file, whose solution goes under the blank puzzle
}

data SaveOptions {
  out: cli.File,              // the folder for blank.txt, solution.txt and corrections.txt
  previous: cli.FileOrDash?,  // the last puzzle's file, whose solution goes in blank.txt
}

data RegridOptions {
  grid: cli.FileOrDash,  // a file with just the rows of the new grid
}

Command is cli.Cli
BlankOptions is cli.Cli { previous as "--previous OLD" }
SaveOptions is cli.Cli { out as "-o --out FOLDER", previous as "--previous OLD" }
RegridOptions is cli.Cli { grid as "--grid NEW" }

const exit_passed: u8 = 0
const exit_needs_corrections: u8 = 1
const exit_bad_input: u8 = 2
const exit_output_lost: u8 = 3

// Returns the option that asks for standard input, if FILE does too.
fn Command.option_sharing_stdin(self) -> Text? {
  (file, other, option) = match self {
    :check(_) | :solution(_) => return none
    :blank(file, options) => (file, try options.previous, "--previous")
    :save(file, options) => (file, try options.previous, "--previous")
    :regrid(file, options) => (file, options.grid, "--grid")
  }

  if file.path() is none and other.path() is none { option } else { none }
}

type BadInput { message: Text }

fn read_input(file: cli.FileOrDash, is_named: Bool = true) -> Input {
  contents = io.reader_or_stdin(file.path()).read_all() catch e { fail BadInput { message: "{e}" } }
  name = if file.path() is none { "standard input (-)" } else { file.text() }
  Input { name: if is_named { name } else { none }, path: file.path(), contents }
}

fn parsed<T: Owned, E: Shown>(input: Input, parse: fn(Str) -> T fails E) -> T {
  prefix = if input.name is some(name) { "{name}: " } else { "" }
  text = input.contents.utf8() else fail BadInput { message: "{prefix}the file isn't UTF-8 text" }
  parse(text) catch e { fail BadInput { message: "{prefix}{e}" } }
}

// What the pages are made from.
data Sources { inputs: List<Input>, crossword: Crossword, previous: Previous? }

// A refusal is about today's puzzle unless it names the old one.
fn read_sources(file: cli.FileOrDash, old_file: cli.FileOrDash?) -> Sources {
  today = read_input(file, is_named: false)
  crossword = parsed(today, read_crossword)
  last = read_input(old_file else return Sources { inputs: [today], crossword, previous: none })
  previous = parsed(last, text => read_previous(text, crossword))
  Sources { inputs: [today, last], crossword, previous }
}

fn report(exit_code: u8, message: Str) -> u8 {
  io.report(exit_code, "crossproof: {system.unquoted_line(message)}")
}

fn report_lost_output(reason: io.Error) -> u8 {
  report(exit_output_lost, "the output is incomplete: {reason}")
}

fn report_verdict(corrections: [Correction]) -> u8 {
  if corrections.is_empty() { return exit_passed }
  count = corrections.size.with_noun("correction", "corrections")
  report(exit_needs_corrections, "not ready to publish: {count} to make")
}

type Output = corrections | blank | solution | all_three(folder: cli.File)

fn deliver(output: Output, sources: Sources, corrections: [Correction]) {
  Sources { inputs, crossword, previous } = sources
  match output {
    :corrections => print(corrections_page(corrections))
    :blank => print(blank_page(crossword, previous))
    :solution => print(solution_page(crossword))
    :all_three(folder) => {
      pages = Pages {
        blank: blank_page(crossword, previous),
        solution: solution_page(crossword),
        corrections: corrections_page(corrections),
      }

      save_pages(pages, folder.path(), inputs)
    }
  }
}

fn print(page: Str) { io.with_stdout(add => add(page)) }

fn run_proofread(file: cli.FileOrDash, output: Output, old_file: cli.FileOrDash? = none) -> u8 {
  sources = read_sources(file, old_file) catch e { return report(exit_bad_input, e.message) }
  corrections = proofread(sources.crossword)
  deliver(output, sources, corrections) catch e {
    return match e {
      InputInTheWay(reason) => report(exit_bad_input, "{reason}")
      io.Error(reason) => report_lost_output(reason)
    }
  }

  if output is :corrections and not corrections.is_empty() { return exit_needs_corrections }
  report_verdict(corrections)
}

fn regrid_files(file: cli.FileOrDash, grid: cli.FileOrDash) -> Regridded {
  puzzle = parsed(read_input(file), read_old_puzzle)
  regrid(puzzle, parsed(read_input(grid), read_new_grid))
}

fn run_regrid(file: cli.FileOrDash, grid: cli.FileOrDash) -> u8 {
  regridded = regrid_files(file, grid) catch e { return report(exit_bad_input, e.message) }
  print(regridded.file) catch e { return report_lost_output(e) }
  for notice in regridded.notices { io.print_error("crossproof: {notice}") }
  crossword = read_crossword(regridded.file) catch e { panic("regrid wrote an unusable file: {e}") }
  report_verdict(proofread(crossword))
}

fn main() -> u8 {
  command = cli.read<Command>("crossproof") catch e { return cli.report(e) }
  if command.option_sharing_stdin() is some(option) {
    return report(exit_bad_input, "FILE and {option} can't both be standard input (-)")
  }

  match command {
    :check(file) => run_proofread(file, :corrections)
    :blank(file, options) => run_proofread(file, :blank, options.previous)
    :solution(file) => run_proofread(file, :solution)
    :save(file, options) => run_proofread(file, :all_three(options.out), options.previous)
    :regrid(file, options) => run_regrid(file, options.grid)
  }
}

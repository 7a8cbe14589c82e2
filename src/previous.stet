// Reads the last crossword, whose solution is printed under today's blank puzzle.
import ./crossword { read_crossword }
import ./grid { Grid, unfilled }
import ./heading { HeadingLine }
import ./layout { Position }

// All that's kept of it, so its setter, notes and clues can't be printed.
pub type Previous { pub readonly title: HeadingLine?, pub readonly grid: Grid }

pub type PreviousError = | unfilled_square(Position)

pub PreviousError is Shown {
  fn text(self) -> Text {
    match self {
      :unfilled_square(at) =>
        "the grid isn't filled: row {at.row + 1}, column {at.column + 1} is a {unfilled}"
    }
  }
}

// It has already been published, so it isn't proofread.
pub fn read_previous(contents: Str) -> Previous {
  last = read_crossword(contents)
  for at, letter in last.grid.letters {
    if letter == unfilled { fail PreviousError.unfilled_square(at) }
  }

  title =
    copy last.heading.first_where(line => line.field == :title and not line.printed.is_empty())
  Previous { title, grid: last.grid }
}

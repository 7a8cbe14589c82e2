// Reads the last crossword, whose solution is printed under today's blank puzzle.
import ./answers { given_away_by }
import ./crossword { Crossword, read_crossword }
import ./grid { Grid, unfilled }
import ./heading { HeadingLine }
import ./layout { Position }

// All that's kept of it, so its setter, notes and clues can't be printed.
pub type Previous { pub readonly title: Text?, pub readonly grid: Grid }
  claim every _, letter in @grid.letters { letter != unfilled }

pub type PreviousError = unfilled_square(Position) | reveals_solution

pub PreviousError is Shown {
  fn text(self) -> Text {
    match self {
      :unfilled_square(at) =>
        "the grid isn't filled: row {at.row + 1}, column {at.column + 1} is a {unfilled}"
      :reveals_solution => "its grid would give away today's solution"
    }
  }
}

// It has already been published, so it isn't proofread.
pub fn read_previous(contents: Str, today: Crossword) -> Previous {
  claim if succeeds {
    read_crossword(contents) returns written and identical(result.grid, written.grid)
  }

  // Today's own solution is never taken for the previous one, and nor is most of it.
  claim if succeeds {
    2 * letters_shown(result.grid, today.grid) <= letters_filled(today.grid)
  }

  last = read_crossword(contents)
  for at, letter in last.grid.letters {
    if letter == unfilled { fail PreviousError.unfilled_square(at) }
  }

  if reveals(last.grid, today.grid) { fail PreviousError.reveals_solution }
  Previous { title: safe_title(last.heading, today), grid: last.grid }
}

spec fn letters_filled(grid: Grid) -> Int { grid.letters.count((_, letter) => letter != '?') }

// How many of today's filled letters the last grid has in the same squares.
spec fn letters_shown(last: Grid, today: Grid) -> Int {
  today.letters.count(
    (at, letter) => letter != '?' and last.letters.has(at) and last.letters[at] == letter
  )
}

// Whether the last grid is really today's, or a draft of it. Any two may share a few words.
fn reveals(last: Grid, today: Grid) -> Bool {
  has_most_letters(last, today) or has_most_answers(last, today)
}

fn has_most_letters(last: Grid, today: Grid) -> Bool {
  claim result == (2 * letters_shown(last, today) > letters_filled(today))

  filled = today.letters.count((_, letter) => letter != unfilled)
  shown = today.letters.count((at, letter) => letter != unfilled and last.letters.get(at) == letter)
  2 * shown > filled
}

fn has_most_answers(last: Grid, today: Grid) -> Bool {
  shown = Set.of(filled_words(last))
  answers = filled_words(today)
  2 * answers.count(answer => shown.has(answer)) > answers.size
}

fn filled_words(grid: Grid) -> List<Text> {
  words = grid.numbering.entries.map((label, _) => grid.word(label))
  words.filter(word => not word.char_list().has(unfilled))
}

fn safe_title(heading: [HeadingLine], today: Crossword) -> Text? {
  title = try heading.first_where(line => line.field == :title and not line.printed.is_empty())
  if given_away_by(title, today.grid, today.clues) is none { title.printed } else { none }
}

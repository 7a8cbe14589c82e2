// The pages that go to print.
import ./answers { Answers, answers_in, given_away_by, is_withheld }
import ./clue { Clue, Printed }
import ./crossword { Crossword }
import ./drawing { draw }
import ./grid { Grid }
import ./heading { HeadingLine }
import ./layout { Direction }
import ./numbering { Numbering }
import ./picture { blank_picture, solution_picture }
import ./previous { Previous }
import ./rules { is_sound }

const withheld: Str = "[withheld]"

// All that the blank puzzle is made from. It has neither the grid's letters nor the answers.
data Puzzle { heading: List<Text>, numbering: Numbering, clues: List<(Direction, Printed)> }

pub fn blank_page(crossword: Crossword, previous: Previous? = none) -> Text {
  claim result.contains(draw(blank_picture(crossword.grid.numbering)))
  claim result.starts_with(puzzle_of(crossword).page())
  claim if previous is some(last) {
    result.ends_with(draw(solution_picture(last.grid)))
  } else {
    result == puzzle_of(crossword).page()
  }

  var text = puzzle_of(crossword).page()
  if previous is some(last) {
    text.add("\n{caption(last)}\n\n{draw(solution_picture(last.grid))}")
  }

  text
}

fn caption(previous: Previous) -> Text {
  title = previous.title else return "Previous solution"
  "Previous solution: {title}"
}

fn puzzle_of(crossword: Crossword) -> Puzzle {
  // Only a sound puzzle passes, so none passes while one of its clues is withheld.
  claim result.clues.size == crossword.clues.size
  claim if is_sound(crossword) {
    every at in 0..crossword.clues.size { result.clues[at].1 == crossword.clues[at].printed }
  }

  answers = answers_in(crossword.grid, crossword.clues)
  Puzzle {
    heading: crossword.heading.map(line => safe_heading(line, crossword)),
    numbering: crossword.grid.numbering,
    clues: crossword.clues.map(
      clue => (clue.label().direction, safe_to_print(clue, crossword.grid, answers))
    ),
  }
}

fn safe_heading(line: HeadingLine, crossword: Crossword) -> Text {
  if given_away_by(line, crossword.grid, crossword.clues) is none { line.printed } else { withheld }
}

fn safe_to_print(clue: Clue, grid: Grid, answers: Answers) -> Printed {
  if not is_withheld(clue, grid, answers) { return clue.printed }

  // The answer may be in the length's note.
  length = if clue.length?.has_note == true { "" } else { clue.printed.length[..] }
  Printed { numbers: clue.printed.numbers, wording: " {withheld}", length }
}

// Whatever the letters and the answers are, the blank puzzle is the same, as long as the same lines
// are withheld, and it has the same previous solution. What a withheld line says makes no
// difference either.
pub proof fn blank_page_ignores_the_solution(a: Crossword, b: Crossword, previous: Previous?) {
  require identical(a.grid.numbering, b.grid.numbering)
  require a.heading.size == b.heading.size and a.clues.size == b.clues.size
  require every at in 0..a.heading.size {
    is_hidden = given_away_by(a.heading[at], a.grid, a.clues) is not none
    is_hidden == (given_away_by(b.heading[at], b.grid, b.clues) is not none)
      and (is_hidden or a.heading[at].printed == b.heading[at].printed)
  }

  require every at in 0..a.clues.size {
    is_hidden = is_withheld(a.clues[at], a.grid, answers_in(a.grid, a.clues))
    is_hidden == is_withheld(b.clues[at], b.grid, answers_in(b.grid, b.clues))
      and looks_the_same(a.clues[at], b.clues[at], is_hidden)
  }

  claim if blank_page(a, previous) returns one and blank_page(b, previous) returns other {
    one == other
  }
}

spec fn looks_the_same(a: Clue, b: Clue, is_hidden: Bool) -> Bool {
  if a.label() != b.label() { return false }
  if not is_hidden { return a.printed == b.printed }
  has_note = a.length?.has_note == true
  a.printed.numbers == b.printed.numbers
    and has_note == (b.length?.has_note == true)
    and (has_note or a.printed.length == b.printed.length)
}

fn Puzzle.page(self) -> Text {
  lists = Direction.all.map(direction => {
    titled_list(direction, @clues.filter_map(((list, clue)) => if list == direction {
      clue.line()
    } else {
      none
    }))
  })

  page(@heading, draw(blank_picture(@numbering)), lists)
}

pub fn solution_page(crossword: Crossword) -> Text {
  claim result.contains(draw(solution_picture(crossword.grid)))

  grid = crossword.grid
  lists = Direction.all.map(direction => {
    labels = grid.numbering.entries.keys().filter(label => label.direction == direction)
    titled_list(direction, labels.map(label => "{label.number} {grid.word(label)}"))
  })

  heading = crossword.heading.map(line => line.printed) + ["Solution"]
  page(heading, draw(solution_picture(grid)), lists)
}

fn page(heading: [Text], picture: Str, lists: [Text]) -> Text {
  claim result.contains(picture)

  top = if heading.is_empty() { "" } else { heading.join("\n") + "\n\n" }
  "{top}{picture}\n{lists.join("\n")}"
}

fn titled_list(direction: Direction, items: [Text]) -> Text {
  var list: Text = if direction == :across { "Across\n" } else { "Down\n" }
  for item in items { list.add("{item}\n") }
  list
}

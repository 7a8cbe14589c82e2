// The pages that go to print.
import ./answers { gives_away_answer }
import ./clue { Clue, Printed }
import ./crossword { Crossword }
import ./drawing { draw }
import ./grid { Grid }
import ./layout { Direction }
import ./numbering { Numbering }

// All that the blank puzzle is made from. It has neither the grid's letters nor the answers.
data Puzzle { heading: List<Text>, numbering: Numbering, clues: List<(Direction, Printed)> }

pub fn blank_page(crossword: Crossword) -> Text { puzzle_of(crossword).page() }

fn puzzle_of(crossword: Crossword) -> Puzzle {
  Puzzle {
    heading: crossword.heading,
    numbering: crossword.grid.numbering,
    clues: crossword.clues.map(
      clue => (clue.label().direction, safe_to_print(clue, crossword.grid))
    ),
  }
}

fn safe_to_print(clue: Clue, grid: Grid) -> Printed {
  if not gives_away_answer(clue, grid) { return clue.printed }

  // The answer may be in the length's note.
  length = if clue.length?.has_note == true { "" } else { clue.printed.length[..] }
  Printed { numbers: clue.printed.numbers, wording: " [withheld]", length }
}

// Whatever the letters and the answers are, the blank puzzle is the same, as long as the same clues
// are withheld.
pub proof fn blank_page_ignores_the_solution(a: Crossword, b: Crossword) {
  require a.heading == b.heading and identical(a.grid.numbering, b.grid.numbering)
  require a.clues.size == b.clues.size
  require every at in 0..a.clues.size {
    a.clues[at].label() == b.clues[at].label()
      and a.clues[at].printed == b.clues[at].printed
      and a.clues[at].length == b.clues[at].length
      and gives_away_answer(a.clues[at], a.grid) == gives_away_answer(b.clues[at], b.grid)
  }

  claim if blank_page(a) returns one and blank_page(b) returns other { one == other }
}

fn Puzzle.page(self) -> Text {
  lists = Direction.all.map(direction => {
    titled_list(direction, @clues.filter_map(((list, clue)) => if list == direction {
      clue.line()
    } else {
      none
    }))
  })

  page(@heading, draw(@numbering, Map()), lists)
}

pub fn solution_page(crossword: Crossword) -> Text {
  grid = crossword.grid
  lists = Direction.all.map(direction => {
    labels = grid.numbering.entries.keys().filter(label => label.direction == direction)
    titled_list(direction, labels.map(label => "{label.number} {grid.word(label)}"))
  })

  page(crossword.heading + ["Solution"], draw(grid.numbering, grid.letters), lists)
}

fn page(heading: [Text], picture: Str, lists: [Text]) -> Text {
  top = if heading.is_empty() { "" } else { heading.join("\n") + "\n\n" }
  "{top}{picture}\n{lists.join("\n")}"
}

fn titled_list(direction: Direction, items: [Text]) -> Text {
  var list: Text = if direction == :across { "Across\n" } else { "Down\n" }
  for item in items { list.add("{item}\n") }
  list
}

// Decides what each square of a printed grid shows.
import ./grid { Grid }
import ./layout { Direction, Layout, Position }
import ./numbering { Numbering }

pub data Face {
  is_black: Bool,
  has_bar_left: Bool,
  has_bar_above: Bool,
  number: Int?,
  letter: Char?,
}

pub data Picture { rows: List<List<Face>>, last_number: Int }

pub fn blank_picture(numbering: Numbering) -> Picture {
  claim shows_grid(result, numbering)
  claim every faces in result.rows {
    every face in faces { face.letter is none }
  }

  picture_of(numbering, Map())
}

pub fn solution_picture(grid: Grid) -> Picture {
  claim shows_grid(result, grid.numbering)
  claim shows_letters(result, grid.letters)

  picture_of(grid.numbering, grid.letters)
}

// The blank puzzle is the solution with its letters rubbed out, and each white square had one.
pub proof fn solution_matches_blank(grid: Grid) {
  claim if blank_picture(grid.numbering) returns blank and solution_picture(grid) returns solution {
    blank.rows.size == solution.rows.size and every row, faces in solution.rows {
      blank.rows[row].size == faces.size and every column, face in faces {
        blank.rows[row][column] == Face { ..face, letter: none }
          and (face.letter is none) == face.is_black
      }
    }
  }
}

spec fn shows_grid(picture: Picture, numbering: Numbering) -> Bool {
  rows = numbering.layout.rows
  picture.last_number == numbering.numbered.size
    and picture.rows.size == rows.size
    and every row, faces in picture.rows {
      faces.size == rows[row].size and every column, face in faces {
        shows_square(face, numbering.layout, row, column)
          and shows_number(face, numbering.numbered, Position { row, column })
      }
    }
}

// A bar is shown where the setter put one between two white squares, and nowhere else.
spec fn shows_square(face: Face, layout: Layout, row: Int, column: Int) -> Bool {
  square = layout.square(row, column) else return false
  is_bar_left =
    layout.square(row, column - 1) is some(left) and not left.is_black and left.has_bar_right
  is_bar_above =
    layout.square(row - 1, column) is some(above) and not above.is_black and above.has_bar_below
  face.is_black == square.is_black
    and face.has_bar_left == (is_bar_left and not square.is_black)
    and face.has_bar_above == (is_bar_above and not square.is_black)
}

spec fn shows_number(face: Face, numbered: [Position], at: Position) -> Bool {
  number = face.number else return not numbered.has(at)
  1 <= number <= numbered.size and numbered[number - 1] == at
}

spec fn shows_letters(picture: Picture, letters: Map<Position, Char>) -> Bool {
  every row, faces in picture.rows {
    every column, face in faces { face.letter == letters.get(Position { row, column }) }
  }
}

fn picture_of(numbering: Numbering, letters: Map<Position, Char>) -> Picture {
  claim shows_grid(result, numbering)
  claim shows_letters(result, letters)

  numbers = numbers_by_position(numbering.numbered)
  layout = numbering.layout
  rows = List.filled_by(layout.rows.size, row => {
    List.filled_by(layout.rows[row].size, column => {
      at = Position { row, column }
      Face {
        is_black: not layout.is_white(at),
        has_bar_left: has_bar_before(layout, at, :across),
        has_bar_above: has_bar_before(layout, at, :down),
        number: numbers.get(at),
        letter: letters.get(at),
      }
    })
  })

  Picture { rows, last_number: numbering.numbered.size }
}

fn numbers_by_position(numbered: [Position]) -> Map<Position, Int> {
  claim every at in numbered { result.has(at) }
  claim every at, number in result { 1 <= number <= numbered.size and numbered[number - 1] == at }

  var numbers = Map<Position, Int>()
  for index, at in numbered { numbers[at] = index + 1 }
  numbers
}

// A bar is only drawn where it matters, which is between two white squares.
fn has_bar_before(layout: Layout, at: Position, direction: Direction) -> Bool {
  previous = at.moved(direction, -1)
  layout.is_white(previous) and layout.is_white(at) and not layout.joins_next(previous, direction)
}

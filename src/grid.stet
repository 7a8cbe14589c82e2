// Reads a filled grid, and keeps its letters apart from its shape.
import unicode
import ./layout { Layout, Position, Square }
import ./numbering { Label, Numbering }

// Stands for a white square whose letter the setter hasn't given.
pub const unfilled: Char = '?'

// A line of the input, numbered from 1.
pub data Line { number: Int, text: Str }

pub type Grid { pub readonly numbering: Numbering, pub readonly letters: Map<Position, Char> }
  // Every white square has a letter, which may be `unfilled`, and no other square has one.
  claim every at: Position { @letters.has(at) == @numbering.layout.is_white(at) }

pub type GridError =
  | no_rows
  | unknown_mark(line: Int, mark: Char)
  | stray_bar(line: Int, mark: Char)
  | uneven_row(line: Int, squares: Int, expected: Int)

pub GridError is Shown {
  fn text(self) -> Text {
    match self {
      :no_rows => "the grid has no rows"
      :unknown_mark(line, mark) =>
        "line {line}: a grid holds letters, digits, ?, #, | and _, but not '{mark}'"
      :stray_bar(line, mark) => "line {line}: this {mark} doesn't belong to a square. Write it once, straight after the square"
      :uneven_row(line, squares, expected) => "line {line}: this row has {squares.with_noun("square", "squares")}, but the first has {expected}"
    }
  }
}

pub fn is_letter_or_digit(char: Char) -> Bool { unicode.is_letter(char) or char.is_digit() }

pub fn read_grid(lines: [Line]) -> Grid {
  var rows = List<List<Square>>(), letters = Map<Position, Char>()
  for row, line in lines {
    invariant rows.size == row
    invariant every at: Position {
      letters.has(at) == (0 <= at.row < rows.size and is_white_in(rows[at.row], at.column))
    }

    squares = read_row(line, row, edit letters)
    if rows.first() is some(first) and squares.size != first.size {
      fail GridError.uneven_row(line.number, squares.size, first.size)
    }

    rows.push(squares)
  }

  if rows.is_empty() { fail GridError.no_rows }
  Grid { numbering: Numbering(Layout { rows }), letters }
}

spec fn is_white_in(squares: [Square], column: Int) -> Bool {
  0 <= column < squares.size and not squares[column].is_black
}

fn read_row(line: Line, row: Int, edit letters: Map<Position, Char>) -> List<Square> {
  claim if succeeds {
    every at: Position {
      letters.has(at)
        == ((old letters).has(at) or (at.row == row and is_white_in(result, at.column)))
    }
  }

  var squares = List<Square>(), follows_space = false
  for mark in line.text.chars {
    match mark {
      ' ' => {}
      '#' => squares.push(Square { is_black: true })
      '|' => {
        edit square = squares.last() else fail GridError.stray_bar(line.number, mark)
        if square.has_bar_right { fail GridError.stray_bar(line.number, mark) }
        square.has_bar_right = true
      }
      '_' => {
        // An underscore that stands alone looks like an empty square, so it isn't taken for a bar.
        edit square = squares.last() else fail GridError.stray_bar(line.number, mark)
        if square.has_bar_below or follows_space { fail GridError.stray_bar(line.number, mark) }
        square.has_bar_below = true
      }
      _ if mark == unfilled or is_letter_or_digit(mark) => {
        letters[Position { row, column: squares.size }] = unicode.upper_char(mark)
        squares.push(Square {})
      }
      else => fail GridError.unknown_mark(line.number, mark)
    }

    follows_space = mark == ' '
  }

  squares
}

// Returns the letters of one of this grid's entries.
pub fn Grid.word(self, label: Label) -> Text {
  entry = @numbering.entries[label]
  var word = ""
  for step in 0..entry.length {
    word.push_char(@letters[entry.start.moved(label.direction, step)])
  }

  word
}

import ./grid { GridError }
import ./numbering { Label }

test "the heading and the grid are read" {
  crossword = read_crossword("Title: Night: two\nsetter: Owl\n\nGrid:\nDOWN\n\nACROSS:\nDown:\n")
  expect crossword.heading.map(line => line.printed) == ["Night: two", "Set by Owl"]
  expect crossword.grid.word(Label { number: 1, direction: :across }) == "DOWN"
}

test "a file from a word processor is read" {
  crossword = read_crossword(
    "\u{feff}Title:\tA\u{1b}b\r\nGrid: \r\n C\u{a0}A\tF E\u{301}\r\nAcross:\r\nDown:"
  )
  expect crossword.heading.map(line => line.printed) == ["A\u{fffd}b"]
  expect crossword.grid.word(Label { number: 1, direction: :across }) == "CAFÉ"
}

test "a file that can't be read is refused" {
  expect read_crossword("") fails FileError.missing_section(:grid)
  expect read_crossword("Grid:\nAB\nAcross:\nDown") fails FileError.missing_section(:down)
  expect read_crossword("Grid:\nAB\nAcross:\nAcross:") fails FileError.repeated_section(4, :across)
  expect read_crossword("AB\nGrid:\nAB\nAcross:\nDown:") fails FileError.unknown_heading(1)
  expect read_crossword("Key: AB\nGrid:\nAB\nAcross:\nDown:") fails FileError.unknown_heading(1)
  expect read_crossword(
    "Note: 4294967296 down\nGrid:\nAB\nAcross:\nDown:"
  ) fails FileError.number_too_large(1)
  expect read_crossword("Grid:\nAB\n\nA\nAcross:\nDown:") fails GridError.uneven_row(4, 1, 2)
}

test "a line that isn't a clue is set aside" {
  crossword = read_crossword("Grid:\nAB\nDown:\n2 Two\nAcross:\nOne\n1 One")
  expect crossword.clues.map(clue => "{clue.label()} on {clue.line}")
    == ["1 across on 7", "2 down on 4"]
  expect crossword.unreadable == [UnreadableLine { line: 6, reason: :no_number }]
}

// Reads the file that the desk receives: a heading, the filled grid and the two lists of clues.
import printf
import unicode
import ./clue { Clue, Unreadable, read_clue }
import ./layout { Direction }
import ./grid { Grid, Line, read_grid }

pub data UnreadableLine { line: Int, reason: Unreadable }

pub data Crossword {
  heading: List<Text>,
  grid: Grid,
  clues: List<Clue>,
  unreadable: List<UnreadableLine>,
}

// A section's name ends in a colon, since GRID, ACROSS and DOWN could all be rows of a grid.
pub table Section | name_line: Str {
  grid            | "Grid:"
  across          | "Across:"
  down            | "Down:"
}

table HeadingField | key: Str | printed_prefix: Str {
  title            | "Title"  | ""
  setter           | "Setter" | "Set by "
  note             | "Note"   | ""
}

pub type FileError =
  | missing_section(Section)
  | repeated_section(line: Int, section: Section)
  | unknown_heading(line: Int)

pub FileError is Shown {
  fn text(self) -> Text {
    match self {
      :missing_section(section) => "there's no line that says \"{section.name_line}\""
      :repeated_section(line, section) => "line {line}: this is a second \"{section.name_line}\""
      :unknown_heading(line) => "line {line}: expected Title:, Setter:, Note: or Grid:"
    }
  }
}

pub fn read_crossword(contents: Str) -> Crossword {
  texts = contents.trim_prefix("\u{feff}").lines().map(line => tidied(line))
  var heading_lines = List<Line>(), sections = Map<Section, List<Line>>(), current: Section? = none
  for index, text in texts {
    if text.is_empty() { continue }
    line = Line { number: index + 1, text }
    if Section.all.first_where(section => text.equals_no_case_ascii(section.name_line))
        is some(section) {
      if sections.has(section) { fail FileError.repeated_section(line.number, section) }
      sections[section] = []
      current = section
    } else if current is some(section) {
      sections[section].push(line)
    } else {
      heading_lines.push(line)
    }
  }

  for section in Section.all {
    if not sections.has(section) { fail FileError.missing_section(section) }
  }

  var crossword = Crossword {
    heading: heading_lines.map(line => read_heading(line)),
    grid: read_grid(sections[:grid]),
    clues: [],
    unreadable: [],
  }

  crossword.add_clues(sections[:across], :across)
  crossword.add_clues(sections[:down], :down)
  crossword
}

// One bad line doesn't stop the rest from being checked.
fn Crossword.add_clues(edit self, lines: [Line], list: Direction) {
  for line in lines {
    @clues.push(read_clue(line, list, @grid.numbering)) catch reason {
      @unreadable.push(UnreadableLine { line: line.number, reason })
    }
  }
}

// Leaves single plain spaces between the words, one spelling for each accented letter, and nothing
// that could control a terminal.
fn tidied(line: Str) -> Text {
  printf.replace_control_chars(unicode.nfc(unicode.words(line).join(" ")))
}

// The heading is printed on the blank puzzle, so a line with no known key is refused. It might be a
// row of the grid.
fn read_heading(line: Line) -> Text {
  (key, some(value)) = line.text.cut(':') else fail FileError.unknown_heading(line.number)
  field = HeadingField.all.first_where(field => key.equals_no_case_ascii(field.key))
    else fail FileError.unknown_heading(line.number)
  "{field.printed_prefix}{value.trim()}"
}

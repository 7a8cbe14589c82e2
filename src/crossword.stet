// Reads the file that the desk receives: a heading, the filled grid and the two lists of clues.
import printf
import unicode
import ./clue { Clue, Reading, links_among, read_clue }
import ./layout { Direction }
import ./grid { Grid, Line, read_grid }
import ./heading { HeadingLine, read_heading_line }
import ./links { Links }
import ./numbering { Numbering }
import ./parts { Unreadable }
import ./references { Reference }
import ./tokens { NumberTooLarge }

pub data UnreadableLine { line: Int, reason: Unreadable }

pub data Crossword {
  heading: List<HeadingLine>,
  grid: Grid,
  clues: List<Clue>,
  unreadable: List<UnreadableLine>,
}

// A section's name ends in a colon, since GRID, ACROSS and DOWN could all be rows of a grid.
pub table Section | name_line: Str {
  grid            | "Grid:"
  across          | "Across:"
  down            | "Down:"
}

pub type FileError =
  | missing_section(Section)
  | repeated_section(line: Int, section: Section)
  | unknown_heading(line: Int)
  | number_too_large(line: Int)

pub FileError is Shown {
  fn text(self) -> Text {
    match self {
      :missing_section(section) => "there's no line that says \"{section.name_line}\""
      :repeated_section(line, section) => "line {line}: this is a second \"{section.name_line}\""
      :unknown_heading(line) => "line {line}: expected Title:, Setter:, Note: or Grid:"
      :number_too_large(line) => "line {line}: this note has a number that's too large to read"
    }
  }
}

pub fn read_crossword(contents: Str) -> Crossword {
  texts = lines_of(contents).map(line => tidied(line))
  var heading_lines = List<Line>(), sections = Map<Section, List<Line>>(), current: Section? = none
  for index, text in texts {
    if text.is_empty() { continue }
    line = Line { number: index + 1, text }
    if Section.all.first_where(section => text.equals_no_case_ascii(section.name_line))
        is some(section) {
      if sections.has(section) { fail FileError.repeated_section(line.number, section) }
      sections[section] = []
      current = section
    } else if current is some(section) {
      sections[section].push(line)
    } else {
      heading_lines.push(line)
    }
  }

  for section in Section.all {
    if not sections.has(section) { fail FileError.missing_section(section) }
  }

  grid = read_grid(sections[:grid])
  Lists { clues, links, unreadable } =
    read_lists(sections[:across], sections[:down], grid.numbering)
  heading = heading_lines.map(line => read_heading(line, grid.numbering, links))
  Crossword { heading, grid, clues, unreadable }
}

data Lists { clues: List<Clue>, links: Links, unreadable: List<UnreadableLine> }

fn read_lists(across: [Line], down: [Line], numbering: Numbering) -> Lists {
  var clues = List<Clue>(), unreadable = List<UnreadableLine>()

  // Joined numbers may name a linked answer that's further on, so their clues wait for the end.
  var waiting = Map<Int, List<Reference>>()
  for (list, lines) in [(Direction.across, across), (Direction.down, down)] {
    for line in lines {
      // One bad line doesn't stop the rest from being checked.
      Reading { clue, references } = read_clue(line, list, numbering) catch reason {
        unreadable.push(UnreadableLine { line: line.number, reason })
        continue
      }

      if references.any(reference => reference.is_joined_to_next) {
        waiting[clues.size] = references
      }

      clues.push(clue)
    }
  }

  links = links_among(clues)
  for index, references in waiting { clues[index].follow_links(references, links) }
  Lists { clues, links, unreadable }
}

pub fn lines_of(contents: Str) -> List<Str> { contents.trim_prefix("\u{feff}").lines() }

// Leaves single plain spaces between the words, one spelling for each accented letter, and nothing
// that could control a terminal.
pub fn tidied(line: Str) -> Text {
  printf.replace_control_chars(unicode.nfc(unicode.words(line).join(" ")))
}

// The heading is printed on the blank puzzle, so a line with no known key is refused. It might be a
// row of the grid.
fn read_heading(line: Line, numbering: Numbering, links: Links) -> HeadingLine {
  found = read_heading_line(line.number, line.text, numbering, links) catch NumberTooLarge(_) {
    fail FileError.number_too_large(line.number)
  }

  found else fail FileError.unknown_heading(line.number)
}

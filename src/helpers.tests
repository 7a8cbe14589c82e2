import ./grid { Grid, Line, read_grid }

pub fn grid_of(text: Str) -> Grid {
  var lines = List<Line>()
  for index, row in text.lines() { lines.push(Line { number: index + 1, text: row }) }
  read_grid(lines)
}

// The grid of examples/blocked.txt, with 1, 4 and 5 across, and 1, 2 and 3 down.
pub const night_rows: Str = "NIGHT\nO#U#R\nTRADE\nE#R#A\nSIDED"

// This has 1 and 3 across, and 1 and 2 down.
pub const cat_rows: Str = "CAT\nO#O\nWET"

// A spaced file has a blank line between its sections, as `regrid` prints it.
pub fn puzzle_file(
  rows: Str,
  across: [Text] = [],
  down: [Text] = [],
  heading: [Text] = [],
  is_spaced: Bool = false,
) -> Text {
  sections = [
    as_lines(heading),
    "Grid:\n{rows}\n",
    "Across:\n{as_lines(across)}",
    "Down:\n{as_lines(down)}",
  ]

  sections.filter(section => not section.is_empty()).join(if is_spaced { "\n" } else { "" })
}

fn as_lines(lines: [Text]) -> Text { lines.map(line => "{line}\n").join("") }

// Picks one of the choices by a generated number.
pub fn pick(choices: [Str], n: u8) -> Str { choices[Int(n) % choices.size] }

import ./grid { Grid, Line, read_grid }

pub fn grid_of(text: Str) -> Grid {
  var lines = List<Line>()
  for index, row in text.lines() { lines.push(Line { number: index + 1, text: row }) }
  read_grid(lines)
}

// Picks one of the choices by a generated number.
pub fn pick(choices: [Str], n: u8) -> Str { choices[Int(n) % choices.size] }

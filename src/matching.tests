import ./helpers { grid_of }

fn moves(before: Str, after: Str) -> List<Text> {
  kept_entries(grid_of(before), grid_of(after)).map((from, to) => "{from} to {to}").sorted()
}

test "an entry is kept in its own squares, even if it's unfilled or has a twin" {
  expect moves("AT#AT#U?", "AT#AT#U?")
    == ["1 across to 1 across", "2 across to 2 across", "3 across to 3 across"]
  expect moves("AT#", each("ATE", "AS#", "A?#", "A|T#")) == []
}

test "an entry may move or turn, if it's the only one left over with its letters" {
  expect moves("at", "#A\n#T") == ["1 across to 1 down"]
  expect moves("AT#AT###", "###AT#AT") == ["1 across to 2 across", "2 across to 1 across"]
  expect moves("GO####", "#GO#GO") == []
  expect moves("GO#GO", "#GO##") == []
  expect moves("U?#", "#U?") == []
}

table Cell | written: Str {
  a        | "A"
  b        | "B"
  barred   | "A|"
  unknown  | "?"
  black    | "#"
}

fn grid_from(cells: [Cell]) -> Grid {
  grid_of(cells.chunks(4).map(row => row.map(cell => cell.written).join("")).join("\n"))
}

fn twin_in_place(label: Label, grid: Grid, other: Grid) -> Label? {
  other.numbering.entries.keys().first_where(twin => {
    twin.direction == label.direction
      and other.numbering.entries[twin] == grid.numbering.entries[label]
      and other.word(twin) == grid.word(label)
  })
}

fn left_over(word: Str, grid: Grid, other: Grid) -> List<Label> {
  grid.numbering.entries.keys()
    .filter(label => grid.word(label) == word and twin_in_place(label, grid, other) is none)
}

test "the kept entries are those of a plain model" (cells: [Cell; 12], edits: [(u8, Cell); 3]) {
  var edited = cells
  for (at, cell) in edits { edited[Int(at) % 12] = cell }
  before = grid_from(cells)
  after = grid_from(edited)

  var expected: Kept = Map()
  for label, _ in before.numbering.entries {
    word = before.word(label)
    if twin_in_place(label, before, after) is some(twin) {
      expected[label] = twin
    } else if not word.contains("?")
        and left_over(word, before, after).size == 1
        and left_over(word, after, before) is [only] {
      expected[label] = only
    }
  }

  expect kept_entries(before, after) == expected
}

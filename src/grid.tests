import ./helpers { grid_of }

fn words_of(text: Str) -> Text {
  grid = grid_of(text)
  grid.numbering.entries.map((label, _) => "{label} {grid.word(label)}").join(", ")
}

test "black squares divide the words" {
  expect words_of("CAT\nA#O\nROW") == "1 across CAT, 1 down CAR, 2 down TOW, 3 across ROW"
}

test "bars divide the words" {
  expect words_of("A T|I_S\nM_E N|O")
    == "1 across AT, 1 down AM, 2 down TE, 3 across IS, 4 down SO, 5 across MEN"
  expect words_of("A_|B\nC D") == "1 down BD, 2 across CD"
  expect words_of("A|_B\nC D") == "1 down BD, 2 across CD"
  expect words_of("A B | C D") == "1 across AB, 2 across CD"
}

test "a bar on the edge or beside a black square changes nothing" {
  expect words_of("A_B|#_|C_D|") == "1 across AB, 2 across CD"
}

test "a square holds any letter or digit, in capitals" {
  expect words_of("añ0?ж") == "1 across AÑ0?Ж"
}

test "a grid that can't be read is refused" {
  expect grid_of("") fails GridError.no_rows
  expect grid_of("CAT\nAB") fails GridError.uneven_row(2, 2, 3)
  expect grid_of("CAT\nA.B") fails GridError.unknown_mark(2, '.')
  expect grid_of(each("|AB", "A||B")) fails GridError.stray_bar(1, '|')
  expect grid_of(each("_AB", "A _ B", "A__B")) fails GridError.stray_bar(1, '_')
}

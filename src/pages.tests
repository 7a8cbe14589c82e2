import ./crossword { read_crossword }

fn blank_of(grid: Str, across: Str) -> Text {
  blank_page(read_crossword("Grid:\n{grid}\nAcross:\n{across}\nDown:"))
}

test "however an answer is written, it isn't in the blank puzzle" {
  line = each(
    "1 Pet (3) = CAT",
    "1 Pet (3) cat",
    "1 Pet = CAT (3)",
    "1 Pet (3 CAT",
    "1 Pet: CAT (3)",
    "1 Pet (3) CAT (3)",
    "1 CAT Pet",
    "1 Pet [cat]",
    "CAT",
    "1 Pet (3)\nCAT",
    "2 A cat (3) = CAT",
  )
  expect not blank_of("CAT", line).lower_ascii().contains("cat")
}

test "a clue that spells out its answer keeps its number and its length" {
  expect blank_of("CAT", "1 A cat (3)").contains("\n1 [withheld] (3)\n")
}

type Letter = u8 where 'A' <= it <= 'Z'

test "the blank puzzle is the same for any letters" (letters: [Letter; 4], bar: Bool) {
  [a, b, c, d] = letters.map(letter => Char(letter)) else panic("there are four letters")
  divider = if bar { "|" } else { "" }
  expect blank_of("{a}{b}\n{c}{divider}{d}", "1 Wording (2) = {a}{b}")
    == blank_of("??\n?{divider}?", "1 Wording (2)")
}

import ./helpers { night_rows, puzzle_file }

fn under(today: Str, last: Str, heading: Str = "") -> Previous {
  read_previous(puzzle_file(last, heading: [heading]), read_crossword(puzzle_file(today)))
}

test "today's grid is refused, and so is a draft of it" {
  last = each(
    night_rows,
    "n i g h t\no # u # r\nt r a d e\ne # r # a\ns i d e d",
    "N|_IG_HT_\nO#U#R\nT|RADE\nE#R#A\nS|IDED",  // Bars change every entry.
    "MIGHT\nO#U#R\nTRADE\nE#R#A\nSIDED",
    "NIGHT\nA#A#A\nTRADE\nA#A#O\nSIDED",
    "NOTES\nI#R#I\nGUARD\nH#D#E\nTREAD",
    "#####\nNIGHT\nO#U#R\nTRACE\nE#R#A\nSIDED",
  )
  expect under(night_rows, last) fails PreviousError.reveals_solution
}

test "the finished grid is refused while today's has gaps" {
  expect under("?IGH?\nO#U#R\nTR?DE\nE#R#A\nSIDE?", night_rows) fails PreviousError.reveals_solution
}

test "just over half of today's filled letters is too many, whatever the last grid's size" {
  (today, last) = each(("CAT", "COT"), ("CAT????", "COT"), ("CAT", "COTTAGE\nO######\nW######"))
  expect under(today, last) fails PreviousError.reveals_solution
}

test "the same shape, or up to half of today's letters or answers, may be chance" {
  (today, last) = each(
    (night_rows, "CABIN\nH#L#U\nALOFT\nR#O#T\nMUMMY"),
    (night_rows, "SIDED\nA#A#A\nNIGHT\nA#A#O\nTRADE"),
    ("CATS", "COTE"),
    ("CA??", "COTE"),
    ("???", "CAT"),
    ("#", "#"),
    ("AB", "A"),
  )
  expect under(today, last).grid.letters == read_crossword(puzzle_file(last)).grid.letters
}

test "a title is left out just when it would be withheld as today's" {
  expect under(night_rows, "AB", "Title: No. 4: Trade Secrets\nTitle: Tea").title is none
  expect under(night_rows, "AB", "Title: No. 5: Trade Secrets").title == "No. 5: Trade Secrets"
  expect under(night_rows, "AB", `Title: No. \4: Trade Secrets`).title == "No. 4: Trade Secrets"
}

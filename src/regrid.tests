import ./helpers { puzzle_file }

fn regridded(file: Str, rows: Str) -> Text {
  regrid(read_old_puzzle(file), read_new_grid(rows)).file
}

// The entries are 1 AT, 2 GO, 3 UP and 4 IF, and the clues start on line 4.
const old_row: Str = "AT#GO#UP#IF"

fn across_after(across: [Text], row: Str) -> List<Text> {
  file = regridded(puzzle_file(old_row, across), row)
  list = file.trim_prefix("Grid:\n{row}\n\nAcross:\n").trim_suffix("\nDown:\n")
  list.lines().map(line => "{line}")
}

test "the rows stay as written, and the other lines are tidied" {
  file = "\u{feff}title:  1 across\r\n\r\nNOTE:1 across\u{1b}\nNote:\nDOWN:\nGrid:\nAT\nacross:\n 1\tNear  \\us=at"
  expect regridded(file, "\u{feff} a\t#\r\n \r\nt  # ")
    == "title: 1 across\nNOTE:1-Down\u{fffd}\nNote:\n\nGrid:\n a\t#\nt  # \n\nAcross:\n\nDown:\n1 Near \\us=at\n"
}

test "a list is sorted, with ties in their old order" {
  expect across_after(["2 Leave", "1 Near", "2 Depart", "1 By"], "GO#AT")
    == ["1 Leave", "1 Depart", "2 Near", "2 By"]
}

test "a linked answer is dropped whole, with its See lines" {
  expect across_after(["1,2,3 Phrase", "2 See 1", "4 Like 2 or 3 across"], "AT#GO#US#IF")
    == ["1 = AT", "2 = GO", "3 = US", "4 Like 2-Across or [lost]"]
}

test "a See line is dropped if it names a lost entry" {
  see = each("See 4", "See 9", "See 1, 4", "See 1 (2 letters, like 4 across)")
  length = if see.contains("(") { " (2)" } else { "" }
  expect across_after(["1 Near", "2 {see}"], "AT#GO") == ["1 Near", "2{length} = GO"]
  expect across_after(["1,2 Phrase", "2 {see}"], "AT#GO") == ["1,2 Phrase"]
}

test "a chain of See lines is dropped to its end, and a ring of them is kept" {
  expect across_after(["1 See 2", "2 See 3", "3,4 Phrase"], "AT#GO#UP")
    == ["1 = AT", "2 = GO", "3 = UP"]
  expect across_after(["1 See 2", "2 See 1"], "AT#GO") == ["1 See 2", "2 See 1"]
}

test "an unclued entry has a length if any old clue had one" {
  expect across_after(["4 Provided (2)"], "CAFÉ#U?") == ["1 (4) = CAFÉ", "2 (2)"]
  expect across_after(["4 Provided"], "CAFÉ#U?") == ["1 = CAFÉ", "2"]
}

test "a puzzle is refused at its first line that isn't a clue for its own grid" {
  expect read_old_puzzle(puzzle_file(old_row, [
    "1 Near", "Leave", "9 Pet",
  ])) fails UnusableLine.unreadable(5)
  expect read_old_puzzle(puzzle_file(old_row, [
    "1,9 Near", "Leave",
  ])) fails UnusableLine.no_such_entry(4, Label { number: 9, direction: :across })
  expect read_old_puzzle("Grid:\nAT\nDown:\nOne\nAcross:\nTwo") fails UnusableLine.unreadable(4)
}

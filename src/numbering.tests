import ./layout { Square }

const white = Square {}
const black = Square { is_black: true }

fn entries_of(rows: List<List<Square>>) -> List<Text> {
  Numbering(Layout { rows }).entries.map((label, entry) => "{label}: {entry.length}")
}

test "a square that starts two entries gets one number" {
  expect entries_of([[white, white, white], [white, black, white], [white, white, white]])
    == ["1 across: 3", "1 down: 3", "2 down: 3", "3 across: 3"]
}

test "a bar ends one entry and starts another" {
  expect entries_of([[white, Square { has_bar_right: true }, white, white, white]])
    == ["1 across: 2", "2 across: 3"]
  expect entries_of([[white], [Square { has_bar_below: true }], [white], [white]])
    == ["1 down: 2", "2 down: 2"]
}

test "one square isn't an entry" {
  expect entries_of([[white, black, Square { has_bar_right: true }, white]]).is_empty()
  expect entries_of([]).is_empty()
}

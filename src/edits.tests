// Edits the line's first number.
fn with_edit(line: Str, change: Edit) -> Text {
  tokens = tokenize(line)
  at = tokens.find_where(token => token.kind == :number) else panic("the line has a number")
  edited(tokens, Map.of_pairs([(at, change)]))
}

const seven_down = Edit.in_full(Label { number: 7, direction: :down })

test "a direction goes with its number, and an 's stays" {
  direction = each("", "A", "ac", " across", "-Across", "–DOWN", "- dn")
  rest = each("", "'s pet", "’S", ", or 5", ".)")
  line = `\9 (4` + direction + rest
  expect with_edit(line, :digits(7)) == `\9 (7` + direction + rest
  expect with_edit(line, seven_down) == `\9 (7-Down` + rest
  expect with_edit(line, :lost) == `\9 ([lost]` + rest
}

test "a hanging hyphen stays, and a plural doesn't" {
  expect with_edit("1- and 5-Across", seven_down) == "7-Down- and 5-Across"
  expect with_edit("Two 5-Acrosses", seven_down) == "Two 7-Down"
}

test "a direction doesn't run into the next word" {
  expect with_edit("1and 5 across", seven_down) == "7-Down and 5 across"
  expect with_edit("see 1'n", seven_down) == "see 7-Down 'n"
}

expect with_edit("See 07", :digits(7)) == "See 07"
expect with_edit("see 5.", :hide) == `see \5.`
expect with_edit("B-52 down", :set_apart) == "B- 52 down"

// Edits the line's first number.
fn with_edit(line: Str, change: Edit) -> Text {
  tokens = tokenize(line)
  at = tokens.find_where(token => token.kind == :number) else panic("the line has a number")
  edited(tokens, Map.of_pairs([(at, change)]))
}

const seven_down = Edit.in_full(Label { number: 7, direction: :down })

test "a direction goes with its number, and an 's stays" {
  direction = each("", "A", "ac", " across", "-Across", "–DOWN", "- dn")
  rest = each("", "'s pet", "’S", ", or 5", ".)")
  line = `\9 (4` + direction + rest
  expect with_edit(line, :digits(7)) == `\9 (7` + direction + rest
  expect with_edit(line, seven_down) == `\9 (7-Down` + rest
  expect with_edit(line, :lost) == `\9 ([lost]` + rest
}

test "a hanging hyphen goes with its number, unless only the digits change" {
  hyphen = each("-", "\u{2010}", "\u{2011}", "–")
  rest =
    each(" and 5-Across", " OR [lost]", ", 4- & 5A", "/5A", " 5A", " [lost]", " to 5A", ")", "")
  line = "see 1{hyphen}{rest}"
  expect with_edit(line, :digits(7)) == "see 7{hyphen}{rest}"
  expect with_edit(line, seven_down) == "see 7-Down{rest}"
  expect with_edit(line, :lost) == "see [lost]{rest}"
}

test "a hyphen that isn't a hanging one stays when its number is rewritten" {
  (reference, rest) = each(
    ("5", "-letter words"),
    ("5", `-\letter words`),
    ("5", "– a pet"),
    ("5", "--a pet"),
    ("5", " - and 6"),
    ("5-Across", "- and 6"),
  )
  expect with_edit("see {reference}{rest}", seven_down) == "see 7-Down{rest}"
  expect with_edit("see {reference}{rest}", :lost) == "see [lost]{rest}"
}

test "a plural goes with its direction" {
  expect with_edit("Two 5-Acrosses", seven_down) == "Two 7-Down"
}

test "a direction doesn't run into the next word" {
  expect with_edit(each("1and 5 across", "1-and 5 across"), seven_down) == "7-Down and 5 across"
  expect with_edit("see 1'n", seven_down) == "see 7-Down 'n"
}

expect with_edit("See 07", :digits(7)) == "See 07"
expect with_edit("see 5.", :hide) == `see \5.`
expect with_edit("B-52 down", :set_apart) == "B- 52 down"

fn across(text: Str) -> Clue { read_clue(Line { number: 1, text }, :across) }

fn pieces_of(text: Str) -> Text {
  clue = across(text)
  "{clue.printed.numbers}|{clue.printed.wording}|{clue.printed.length}|{clue.answer else "-"}"
}

test "a clue has numbers, wording, and perhaps a length and an answer" {
  expect pieces_of("1 Pet (3) = CAT") == "1|Pet|(3)|CAT"
  expect pieces_of("1. Pet = cat") == "1.|Pet||cat"
  expect pieces_of("1,5 Beatles film (1965)") == "1,5|Beatles film (1965)||-"
  expect pieces_of("1 ... and pet (3)* =") == "1|... and pet|(3)*|-"
  expect pieces_of(`1 E \= mc² man (8)`) == "1|E = mc² man|(8)|-"
  expect pieces_of("1") == "1|||-"
}

test "a badly placed answer is still kept out of the wording" {
  expect pieces_of("1 Pet (3) cat") == "1|Pet|(3)|cat"
  expect pieces_of("1 Pet (3) [CAT]") == "1|Pet|(3)|[CAT]"
  expect pieces_of("1 Pet = CAT (3)") == "1|Pet||CAT (3)"
  expect pieces_of("1 Pet (3=CAT") == "1|Pet (3||CAT"
}

test "the ways to link entries" {
  clue = across(
    each(
      "1,5 down Pet",
      "1/5d Pet",
      "1A & 5D Pet",
      "1 Across, 5 Down: Pet",
      "1,5-Down Pet",
      "1, 5 dn. Pet",
    )
  )
  expect clue.first == Label { number: 1, direction: :across }
  expect clue.later_parts == [Mention { number: 5, direction: :down }]
  expect clue.printed.wording == "Pet"
}

test "wording that looks like a direction or a number stays wording" {
  expect pieces_of("1 Across the sea") == "1|Across the sea||-"
  expect pieces_of("1 across the sea") == "1|across the sea||-"
  expect pieces_of("1,5 Down payment") == "1,5|Down payment||-"
  expect pieces_of("1,5 A pet") == "1,5|A pet||-"
  expect pieces_of("1 2, 3, go") == "1|2, 3, go||-"
  expect across("1,5,7 Down payment").later_parts.map(part => part.direction) == [none, none]
}

test "a line that isn't a clue is refused" {
  expect across(
    each("Pet (3)", "1st pet", "1-5 Pet", "1, Pet", "1d Pet")
  ) fails Unreadable.no_number
  expect across(
    each("4294967296 Pet", "1,4294967296 Pet", "1 Pet (4294967296)")
  ) fails Unreadable.number_too_large
}

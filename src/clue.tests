import ./helpers { grid_of, pick }

// The entries are 1, 3 and 4 across, and 1, 2 and 3 down.
fn across(text: Str) -> Clue {
  read_clue(Line { number: 1, text }, :across, grid_of("AB#CD\nEFGH#").numbering).clue
}

fn names_of(labels: [Label]) -> Text { labels.map(label => "{label}").join(", ") }

fn pieces_of(text: Str) -> Text {
  clue = across(text)
  Printed { numbers, wording, length } = clue.printed
  "{numbers}|{wording.trim()}|{length.trim()}|{clue.answer else "-"}"
}

test "a clue has numbers, wording, and perhaps a length and an answer" {
  expect pieces_of("1 Pet (3) = CAT") == "1|Pet|(3)|CAT"
  expect pieces_of("1. Pet = cat") == "1.|Pet||cat"
  expect pieces_of("1,5 Beatles film (1965)") == "1,5|Beatles film (1965)||-"
  expect pieces_of("1 ... and pet (3)* =") == "1|... and pet|(3)* =|-"
  expect pieces_of("1 2 + 2 = ?") == "1|2 + 2 = ?||-"
  expect pieces_of(`1 E \= mc² man (8)`) == "1|E = mc² man|(8)|-"
  expect pieces_of("1") == "1|||-"
}

test "a badly placed answer is still kept out of the wording" {
  expect pieces_of("1 Pet (3) cat") == "1|Pet|(3)|cat"
  expect pieces_of("1 Pet (3) [CAT]") == "1|Pet|(3)|[CAT]"
  expect pieces_of("1 Pet = CAT (3)") == "1|Pet||CAT (3)"
  expect pieces_of("1 Pet (3=CAT") == "1|Pet (3||CAT"
}

test "the ways to link entries" {
  clue = across(
    each(
      "1,5 down Pet",
      "1/5d Pet",
      "1A & 5D Pet",
      "1 Across, 5 Down: Pet",
      "1,5-Down Pet",
      "1, 5 dn. Pet",
    )
  )
  expect names_of(clue.entries) == "1 across, 5 down"
  expect clue.printed.wording == " Pet"
}

test "wording that looks like a direction or a number stays wording" {
  expect pieces_of("1 Across the sea") == "1|Across the sea||-"
  expect pieces_of("1 across the sea") == "1|across the sea||-"
  expect pieces_of("1,5 Down payment") == "1,5|Down payment||-"
  expect pieces_of("1,5 A pet") == "1,5|A pet||-"
  expect pieces_of("1 2, 3, go") == "1|2, 3, go||-"
  expect names_of(across("1,5,7 Down payment").entries) == "1 across, 5 across, 7 across"
}

test "a bare number is in the clue's own list, unless only the other list has it" {
  expect names_of(across("1,2,3,3d,9 Pet").entries)
    == "1 across, 2 down, 3 across, 3 down, 9 across"
}

test "a clue that only says where to look" {
  clue =
    across(each("4 See 2", "4 see 2 down.", "4 See 2-Down", "4 See 2D", "4 See 2 (4)", "4,1 See 2"))
  expect clue.see == Label { number: 2, direction: :down }
  expect clue.references.is_empty()
  expect across(each("4 See 2 ships", "4 See", `4 \See 2`, "4 See 2?", "4 See 2-1")).see is none
}

test "a See line keeps every entry that it names" {
  clue = across(each("4 See 2,4 across (4)", "4 See 2 down, 4", "4 See 2D/4A.", "4 See 2 & 4"))
  expect clue.see == Label { number: 2, direction: :down }
  expect names_of(clue.references) == "4 across"
  expect names_of(across("4 See 1, 99 down, 2, 98").references) == "99 down, 2 down, 98 across"
  expect across("4 See 1- and 3-Down").see == Label { number: 1, direction: :down }
  expect across("4 See 1,3 down").see == Label { number: 1, direction: :across }
}

const see_pieces = [" 2", " 9", " down", "A", ",", " and", ":", "-", "?", " ships", " (4)"]

test "the word clue after See changes nothing but how a See line is printed" (picks: List<u8>) {
  rest = picks.map(n => pick(see_pieces, n)).join("")
  for ending in [" 1{rest}", ": {rest.trim()}"] {
    plain = across("4 See{ending}")
    for word in ["clue", "Clues", "CLUE"] {
      clue = across("4 See {word}{ending}")
      expect clue.printed.line() == plain.printed.line().replace("See", "See {word}")
      expect clue.see == plain.see
      if plain.see is not none { expect Clue { ..clue, printed: plain.printed } == plain }
    }
  }
}

test "the word clue anywhere else makes a real clue" {
  wording = each("See clue", "See 2 clues", "See clue clue 2", "Clue 2", `See \clue 2`)
  expect across("4 {wording}").see is none
}

fn references_of(wording: Str) -> Text { names_of(across("1 {wording}").references) }

test "the ways to refer to an entry" {
  expect references_of(
    each("7 down", "Like 7-Down's", "(7dn)", "A 7d", "So...7 DOWN", "In 1966, 7 down")
  ) == "7 down"
  expect references_of("3 across, not 3 down") == "3 across, 3 down"
  expect references_of(each("5-, 6- and 7-Down", "5, 6 or 7 down")) == "5 down, 6 down, 7 down"
  expect references_of(each("Like 2,4 across", "Like 2/4ac")) == "2 down, 4 across"
  expect references_of("Pet (see 2)") == "2 down"
  expect references_of("Friend of 12A") == "12 across"
  expect references_of("12A-15A") == "12 across, 15 across"
  expect references_of(each("Pet (see 3D)", "3D's pet")) == "3 down"
  expect references_of("Pet (see 2, 4 and 99)") == "2 down, 4 across, 99 across"
}

test "numbers that aren't references" {
  expect references_of(each("Catch 22", "3D film", "B12 down", "£5 down", "2-0 down", "1,000 down"))
    == ""
  expect references_of(each("2.5 across", "10 Downing Street", "See 5 ships", `\2 down`, "1 a day"))
    == ""
  expect references_of(each("3-1 down", "B-52 down", "4 downs", "See 5 or 6 ships", "In 2D")) == ""
}

test "a score or a quantity isn't a reference after see" {
  expect references_of(each("Fans see 9-1 win", "We see 9,000 stars", "Shoppers see 50% off")) == ""
}

test "a line that isn't a clue is refused" {
  expect across(
    each("Pet (3)", "1st pet", "1-5 Pet", "1, Pet", "1d Pet", "1,5 ,7-Down22")
  ) fails Unreadable.no_number
  expect across(
    each("4294967296 Pet", "1,4294967296 Pet", "1 Pet (4294967296)", "1 22222222227-Down")
  ) fails Unreadable.number_too_large
}

test "a clue's own number keeps its initial, even with no space after the full stop" {
  expect pieces_of("1a.Pet") == "1a.|Pet||-"
  expect names_of(across("1,3D.Pet").entries) == "1 across, 3 down"
}

expect across("4 See 3a.or 2").see is none

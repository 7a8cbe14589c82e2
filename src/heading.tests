import ./corrections { corrections_page }
import ./crossword { read_crossword }
import ./pages { blank_page, solution_page }
import ./proofread { proofread }

// 1 across and 2 down are linked as NIGHT GUARD, 4 across is TRADE and 3 down is TREAD.
const blocked: Str = embed "../examples/blocked.txt"

fn corrections_to(heading: Str) -> Text {
  corrections_page(proofread(read_crossword("{heading}\n{blocked}")))
}

fn top_of_blank(heading: Str) -> Text {
  blank_page(read_crossword("{heading}\n{blocked}")).lines()[0]
}

test "a heading that gives an answer away is reported and withheld" {
  (heading, entry) = each(
    ("Note: 4 across is TRADE", "4 across"),
    ("Note: 4A is 'trade'", "4 across"),
    ("Title: 4 = Trade", "4 across"),
    ("Setter: Trade, of 4 down", "4 across"),
    ("Note: The last column is T-R-E-A-D", "3 down"),
    ("Note: 1 starts with night", "1 across"),
    ("Note: 2 ends nightguard", "1 across"),
    ("Note: Theme: NIGHTGUARD", "1 across"),
  )
  expect corrections_to(heading)
    == "line 1: this spells out the answer to {entry}, so the blank puzzle withholds it\n1 correction.\n"
  expect top_of_blank(heading) == "[withheld]"
}

test "a heading may share a word with the grid" {
  (heading, printed) = each(
    ("Title: NIGHT TRADE", "NIGHT TRADE"),
    ("Title: No. 20270108000000000000000", "No. 20270108000000000000000"),
    ("Title: 9 Down, 1 to Go", "9 Down, 1 to Go"),
    ("Setter: TREAD", "Set by TREAD"),
    (
      "Note: A trade puzzle for the BBC, with 3 down unchecked",
      "A trade puzzle for the BBC, with 3 down unchecked",
    ),
    (`Note: Sponsored by \TRADE`, "Sponsored by TRADE"),
  )
  expect corrections_to(heading) == "No corrections.\n"
  expect top_of_blank(heading) == printed
}

test "the solution prints a withheld heading" {
  expect solution_page(read_crossword("Note: 4 is TRADE\n{blocked}")).starts_with("4 is TRADE\n")
}

test "a note's references are in the grid" {
  expect corrections_to("Note: 1, 2 and 4 across are themed")
    == "line 1: the note refers to 2 across, which isn't in the grid\n1 correction.\n"
}

test "only a note is reported for [lost], and it's still printed" {
  note = "Note: Try 8 down, [lost], 9 down or [lost]"
  expect corrections_to(note).lines() == [
    "line 1: the note refers to 8 down, which isn't in the grid",
    "line 1: the note refers to an entry that was lost",
    "line 1: the note refers to 9 down, which isn't in the grid",
    "3 corrections.",
  ]
  expect top_of_blank(note) == note.trim_prefix("Note: ")
  expect corrections_to(each("Title: [lost]", "Setter: [lost]", `Note: \[lost]`))
    == "No corrections.\n"
}

type Group = Int where 1 <= it <= 999

test "in a title, no group of a number in thousands is an entry's number" (a: Group, b: Group) {
  for number in [4000 + a, 1000 * a + 4, 1_000_000 * a + 4000 + b, 1_000_000 * a + 1000 * b + 4] {
    serial = number.with_commas()
    for title in ["Trade No. {serial}", "{serial}, Trade", "Trade ({serial})", `Trade \` + serial] {
      expect corrections_to("Title: {title}") == "No corrections.\n"
      expect top_of_blank("Title: {title}") == title.replace(`\`, "")
      expect top_of_blank("Title: 4, {title}, 100") == "[withheld]"
    }
  }
}

test "commas keep a heading's numbers apart, unless they group a title's thousands" {
  numbers =
    each("4,5", "4,50", "4,5000", "4, 500", "4 ,500", "4.500", "1000,004", "1,4,500", "4,500,1")
  expect top_of_blank("Title: Trade {numbers}") == "[withheld]"
  expect top_of_blank("{each("Note", "Setter")}: Trade 4,500") == "[withheld]"
}

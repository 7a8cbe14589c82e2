// Runs `check` on a simulated machine.
import server/scenarios { CommandResult, run_command }
import ../helpers { cat_rows, night_rows, puzzle_file }
import ../main { barred_draft, with_tool }

fn expect_pass(file: Str) {
  with_tool(() => {
    expect run_command("check -", input: file) == CommandResult { stdout: "No corrections.\n" }
  })
}

fn expect_corrections(file: Str, page: Str) {
  with_tool(() => {
    expect run_command("check -", input: file) == CommandResult { exit_code: 1, stdout: "{page}\n" }
  })
}

test "check lists each mistake in the barred draft" with scenarios {
  expected = """
    line 12, 5 across: the clue refers to 9 down, which isn't in the grid
    line 14, 8 across: the grid has no 8 across
    line 17, 1 down: the clue says 8 letters, but the grid has 4 + 3 = 7
    line 18, 2 down: the answer is given as "AGO", but the grid has AGE
    line 19, 3 down: the clue spells out its own answer, so the blank puzzle withholds it
    7 across: there's no clue for ONE, which starts at row 4, column 2
    6 corrections.

    """

  with_tool(() => {
    expect run_command("check -", input: barred_draft)
      == CommandResult { exit_code: 1, stdout: expected }
  })
}

test "the grid's corrections come first, then each line's, then missing clues" with scenarios {
  file = puzzle_file(
    "CAT#S\nO#?##\nWET##",
    ["3 Damp [3]", "1 Pet, like 1-Across (3)"],
    ["Milker (3)", "2 Child (3)"],
  )
  expected = """
    grid: row 1, column 5 isn't part of any entry
    grid: row 2, column 3 has no letter
    line 7, 1 across: this is listed after 3 across
    line 7, 1 across: the clue refers to itself
    line 9: expected a clue that begins with its number, as in "1 " or "1,5 "
    1 down: there's no clue for COW, which starts at row 1, column 1
    6 corrections.
    """

  expect_corrections(file, expected)
}

test "an answer in capitals is reported, though the clue doesn't name its entry" with scenarios {
  file = puzzle_file(
    night_rows,
    ["1,2 Sentry after dark (5,5)", "4 Allied (5)", "5 Buy and sell: TRADE (5)"],
    ["1 Jottings on TRADE and TREAD (5)", "2 See 1 across", "3 Step of a NIGHTGUARD (5)"],
  )
  expected = """
    line 10, 5 across: the clue spells out the answer to 4 across, so the blank puzzle withholds it
    line 12, 1 down: the clue spells out the answer to 3 down, so the blank puzzle withholds it
    line 14, 3 down: the clue spells out the answer to 1 across, so the blank puzzle withholds it
    3 corrections.
    """

  expect_corrections(file, expected)
}

test "half of a linked answer is reported, unless another rule withholds the clue" with scenarios {
  file = puzzle_file(
    night_rows,
    ["1,2 Guard after dark (5,5)", "4 Trade in NOTES (5)", "5 Allied (5)"],
    ["1 Jottings (5)", "2 See 1 across", "3 Step (5)"],
  )
  expected = """
    line 8, 1 across: the clue spells out the answer to 2 down, so the blank puzzle withholds it
    line 9, 4 across: the clue spells out its own answer, so the blank puzzle withholds it
    2 corrections.
    """

  expect_corrections(file, expected)
}

test "an answer that's linked in the wording is reported as the clue's own" with scenarios {
  file = puzzle_file(
    night_rows,
    ["1 With 2-Down, nightguard", "4 Buy and sell", "5 Allied"],
    ["1 Jottings", "2 See 1-Across", "3 Step"],
  )
  expected = """
    line 8, 1 across: the clue spells out its own answer, so the blank puzzle withholds it
    1 correction.
    """

  expect_corrections(file, expected)
}

// The grid of blocked.txt, with this length for its linked answer and that one for 4 across.
fn blocked_with_lengths(linked: Str, single: Str = "(5)") -> Text {
  puzzle_file(
    night_rows,
    ["1,2 Sentry after dark {linked}", "4 Buy {single}", "5 Allied (5)"],
    ["1 Jottings (5)", "2 See 1 across", "3 Step (5)"],
  )
}

test "a count of words in digits doesn't make up for a short length" with scenarios {
  expect_corrections(
    blocked_with_lengths("(8, 2 four-letter words)"),
    "line 8, 1 across: the clue says 8 letters, but the grid has 5 + 5 = 10\n1 correction.",
  )
}

test "a count of words in digits doesn't spoil a sound length" with scenarios {
  expect_pass(blocked_with_lengths("(10, 2 {each("five", "5")}-letter words) = NIGHT GUARD"))
}

test "a length may say that its answer is one word" with scenarios {
  length = each("(5, one word)", "(5, one word, like 5-Across)", "(5, 1 word)")
  expect_pass(blocked_with_lengths("(5,5)", length))
}

test "a wrong count of words is reported, if the answer is written with breaks" with scenarios {
  file = puzzle_file(
    night_rows,
    [
      "1,2 Sentry after dark (10, three words) = NIGHT GUARD",
      "4,1 down Business jottings (10, 3 wds.) = TRADE-NOTES",
      "5,3 Allied step (10, three words) = SIDEDTREAD",
    ],
    ["1 See 4 across", "2 See 1 across", "3 See 5 across"],
  )
  expected = """
    line 8, 1 across: the words of "NIGHT GUARD" are (5,5), which isn't what the clue says
    line 9, 4 across: the words of "TRADE-NOTES" are (5,5), which isn't what the clue says
    2 corrections.
    """

  expect_corrections(file, expected)
}

test "a count is kept out of the length, and one word is compared with the answer" with scenarios {
  file = puzzle_file(
    night_rows,
    [
      "1,2 Sentry after dark (8,2 in two words)",
      "4,1 down Business jottings (10, 2 short, common words) = TRADE NOTES",
      "5,3 Allied step (10, one word) = SIDED TREAD",
    ],
    ["1 See 4 across", "2 See 1 across (5, 1 hyphenated word)", "3 See 5 across"],
  )
  expected = """
    line 10, 5 across: the words of "SIDED TREAD" are (5,5), which isn't what the clue says
    1 correction.
    """

  expect_corrections(file, expected)
}

test "See clue 9 doesn't pass for a real clue without a backslash" with scenarios {
  file = puzzle_file(
    night_rows,
    ["1 Dark time", "4 See clue 9", `5 \See clue 9`],
    ["1 Jottings", "2 Sentry", "3 Step"],
  )
  expected = """
    line 9, 4 across: the clue says to see 9 across, where no clue includes this entry
    1 correction.
    """

  expect_corrections(file, expected)
}

test "a puzzle passes with See clue lines, and with hyphens counted either way" with scenarios {
  file = """
    Grid:
    MAN#MADE#LAKE
    #############
    ICE#COLD#BEER
    Across:
    1,2,3 Reservoir dug by a man (11, two words) = MAN-MADE LAKE
    2 See 1
    3 See clues 1 and 2
    4,5,6 Chilled pint (11, 3 words) = ICE-COLD BEER
    5 See clue 4
    6 See Clue 4 across
    Down:

    """

  with_tool(() => {
    expect run_command("check -", input: file) == CommandResult { stdout: "No corrections.\n" }
  })
}

test "a linked answer may share a number with the clue that refers to it" with scenarios {
  expect_pass(
    puzzle_file(
      cat_rows,
      ["1/2 Kitten (3,3)", "3 Damp (3)"],
      ["1 Milker for 1/2-Down (3)", "2 See 1/2"],
      is_spaced: true,
    )
  )
}

test "a line may begin 4a.Buy, and the 1 of \"1/2 and 3 down\" may be across" with scenarios {
  file = puzzle_file(
    night_rows,
    ["1,2 Sentry after dark (5,5)", "4a.Buy (5)", "5 Allied (5)"],
    ["1 Jottings on 1/2 and 3 down (5)", "2 See 1 across", "3 Step (5)"],
  )
  expect_pass(file)
}

test "a number that's joined to a word isn't a missing entry" with scenarios {
  file = puzzle_file(
    cat_rows,
    ["1 Pet (3)", "3 Damp, see 9-Down (3)"],
    ["1 Milker amazed to see 747's (3)", "2 Child keen to see 18-wheelers (3)"],
    is_spaced: true,
  )
  expect_corrections(
    file,
    "line 8, 3 across: the clue refers to 9 down, which isn't in the grid\n1 correction.",
  )
}

test "a time of day isn't a missing entry" with scenarios {
  time = each("6a.m.", "6A.M.")
  expect_pass(
    puzzle_file(
      cat_rows,
      ["1 Pet up at {time} (3)", "3 Damp (3)"],
      ["1 Milker (3)", "2 Child (3)"],
      is_spaced: true,
    )
  )
}

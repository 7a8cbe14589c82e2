// Runs `blank` on a simulated machine.
import server/scenarios { CommandResult, run_command }
import ../helpers { cat_rows, night_rows, puzzle_file }
import ../main { blocked_blank, with_tool }

test "the blank puzzle has the numbers and the clues, without the answers" with scenarios {
  with_tool(() => {
    expect run_command("blank blocked.txt") == CommandResult { stdout: blocked_blank }
  })
}

test "the blank puzzle withholds just the clues that give an answer away" with scenarios {
  file = puzzle_file(
    night_rows,
    ["1,2 Night sentry (5,5)", "4 Business at night for the BBC (5)", "5 Buy and sell: TRADE (5)"],
    ["1 Jottings of a KNIGHT (5)", "2 See 1 across", `3 Step taken by a \GUARD (5)`],
  )
  lists = """
    1,2 [withheld] (5,5)
    4 Business at night for the BBC (5)
    5 [withheld] (5)

    Down
    1 Jottings of a KNIGHT (5)
    2 See 1 across
    3 Step taken by a GUARD (5)
    """

  (picture, _) = blocked_blank.trim_prefix("Night Shift\nSet by Owl\n\n").cut_text("Across\n")
  with_tool(() => {
    expect run_command("blank -", input: file) == CommandResult {
      exit_code: 1,
      stdout: "{picture}Across\n{lists}\n",
      stderr: "crossproof: not ready to publish: 2 corrections to make\n",
    }
  })
}

test "the blank puzzle withholds a note, a length's note and a possessive" with scenarios {
  file = puzzle_file(
    cat_rows,
    ["1 Pet (3, one word: CAT)", `3 Dry \= not this (3) = WET`],
    ["1 Cow's other name (3)", "2 Child (3)* "],
    heading: ["Title: Cat Nap No. \\1", "Note: 3 across is wet"],
    is_spaced: true,
  )
  expected = """
    Cat Nap No. 1
    [withheld]

    ┏━━━┯━━━┯━━━┓
    ┃1  │   │2  ┃
    ┃   │   │   ┃
    ┠───┼───┼───┨
    ┃   │███│   ┃
    ┃   │███│   ┃
    ┠───┼───┼───┨
    ┃3  │   │   ┃
    ┃   │   │   ┃
    ┗━━━┷━━━┷━━━┛

    Across
    1 [withheld]
    3 Dry = not this (3)

    Down
    1 [withheld] (3)
    2 Child (3)*

    """

  with_tool(() => {
    expect run_command("blank -", input: file) == CommandResult {
      exit_code: 1,
      stdout: expected,
      stderr: "crossproof: not ready to publish: 3 corrections to make\n",
    }
  })
}

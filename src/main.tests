// These tests run the real main on a simulated machine.
import server/scenarios { CommandResult, check_concurrent, read_file, run_command, write_file }
import ./helpers { cat_rows, night_rows, puzzle_file }

const blocked: Str = embed "../examples/blocked.txt"

const blocked_blank = """
  Night Shift
  Set by Owl

  ┏━━━┯━━━┯━━━┯━━━┯━━━┓
  ┃1  │   │2  │   │3  ┃
  ┃   │   │   │   │   ┃
  ┠───┼───┼───┼───┼───┨
  ┃   │███│   │███│   ┃
  ┃   │███│   │███│   ┃
  ┠───┼───┼───┼───┼───┨
  ┃4  │   │   │   │   ┃
  ┃   │   │   │   │   ┃
  ┠───┼───┼───┼───┼───┨
  ┃   │███│   │███│   ┃
  ┃   │███│   │███│   ┃
  ┠───┼───┼───┼───┼───┨
  ┃5  │   │   │   │   ┃
  ┃   │   │   │   │   ┃
  ┗━━━┷━━━┷━━━┷━━━┷━━━┛

  Across
  1,2 Sentry after dark (5,5)
  4 Buy and sell (5)
  5 Allied oneself (with) (5)

  Down
  1 Jottings kept by 1 across (5)
  2 See 1 across
  3 Part of a tyre (5)

  """

const blocked_solution = """
  Night Shift
  Set by Owl
  Solution

  ┏━━━┯━━━┯━━━┯━━━┯━━━┓
  ┃1  │   │2  │   │3  ┃
  ┃ N │ I │ G │ H │ T ┃
  ┠───┼───┼───┼───┼───┨
  ┃   │███│   │███│   ┃
  ┃ O │███│ U │███│ R ┃
  ┠───┼───┼───┼───┼───┨
  ┃4  │   │   │   │   ┃
  ┃ T │ R │ A │ D │ E ┃
  ┠───┼───┼───┼───┼───┨
  ┃   │███│   │███│   ┃
  ┃ E │███│ R │███│ A ┃
  ┠───┼───┼───┼───┼───┨
  ┃5  │   │   │   │   ┃
  ┃ S │ I │ D │ E │ D ┃
  ┗━━━┷━━━┷━━━┷━━━┷━━━┛

  Across
  1 NIGHT
  4 TRADE
  5 SIDED

  Down
  1 NOTES
  2 GUARD
  3 TREAD

  """

fn with_tool(scene: fn()) {
  scenarios.run(main, autostart: false, files: [("blocked.txt", blocked)], scene)
}

fn refusal(message: Str) -> CommandResult {
  CommandResult { exit_code: 2, stderr: "crossproof: {message}\n" }
}

test "the solution is printed from a file or from standard input" with scenarios {
  with_tool(() => {
    expect run_command("solution blocked.txt") == CommandResult { stdout: blocked_solution }
    expect run_command("solution -", input: blocked) == CommandResult { stdout: blocked_solution }
  })
}

test "the blank puzzle has the numbers and the clues, without the answers" with scenarios {
  with_tool(() => {
    expect run_command("blank blocked.txt") == CommandResult { stdout: blocked_blank }
  })
}

test "every command exits with 1 while there are corrections" with scenarios {
  faulty = blocked.replace("3 Part of a tyre (5) = TREAD\n", "")
  warning = "crossproof: not ready to publish: 1 correction to make\n"
  with_tool(() => {
    expect run_command("check blocked.txt") == CommandResult { stdout: "No corrections.\n" }
    expect run_command("check -", input: faulty) == CommandResult {
      exit_code: 1,
      stdout: "3 down: there's no clue for TREAD, which starts at row 1, column 5\n1 correction.\n",
    }

    expect run_command("solution -", input: faulty)
      == CommandResult { exit_code: 1, stdout: blocked_solution, stderr: warning }
    expect run_command("blank -", input: faulty).exit_code == 1
  })
}

test "input that can't be read prints nothing but the reason" with scenarios {
  with_tool(() => {
    expect run_command("solution x") == refusal("\"x\": no such file or folder")
    expect run_command("solution -", input: [0xff]) == refusal("the file isn't UTF-8 text")
    expect run_command("solution -") == refusal("there's no line that says \"Grid:\"")
    expect run_command("solution -", input: "Grid:\nAB\nA\nAcross:\nDown:")
      == refusal("line 3: this row has 1 square, but the first has 2")
    expect run_command("check -", input: "Grid:\nCAT\nO#\nWET\nAcross:\nDown:\n")
      == refusal("line 3: this row has 2 squares, but the first has 3")

    (file, reason) = each(
      ("Grid:", "the grid has no rows"),
      ("Grid:\nA.", "line 2: a grid holds letters, digits, ?, #, | and _, but not '.'"),
      (
        "Grid:\n|A",
        "line 2: this | doesn't belong to a square. Write it once, straight after the square",
      ),
      ("Grid:\nGrid:", "line 2: this is a second \"Grid:\""),
      ("AB\nGrid:\nAB", "line 1: expected Title:, Setter:, Note: or Grid:"),
      (
        "Note: 4294967296 down\nGrid:\nAB",
        "line 1: this note has a number that's too large to read",
      ),
    )
    expect run_command("blank -", input: "{file}\nAcross:\nDown:") == refusal(reason)
  })
}

const page_names = ["blank.txt", "solution.txt", "corrections.txt"]

// A second puzzle, each of whose pages differs from the first one's.
const unclued = "Grid:\nAB\nAcross:\nDown:\n"

test "save writes the three pages, even if there are corrections" with scenarios {
  with_tool(() => {
    expect run_command("save - --out a/b", input: unclued) == CommandResult {
      exit_code: 1,
      stderr: "crossproof: not ready to publish: 1 correction to make\n",
    }

    expect read_file("a/b/corrections.txt") == run_command("check -", input: unclued).stdout

    expect run_command("save blocked.txt --out a/b") == CommandResult {}
    expect read_file("a/b/blank.txt") == blocked_blank
    expect read_file("a/b/solution.txt") == blocked_solution
    expect read_file("a/b/corrections.txt") == "No corrections.\n"
  })
}

test "save doesn't replace its input" with scenarios {
  with_tool(() => {
    write_file("solution.txt", blocked)
    expect run_command("save solution.txt --out .")
      == refusal("the input is the folder's solution.txt, which would be replaced")
    expect read_file("solution.txt") == blocked
  })
}

test "save doesn't replace the file that its standard input came from" with scenarios {
  with_tool(() => {
    write_file("solution.txt", blocked)
    expect run_command("save - --out .", input: blocked)
      == refusal("the input is the folder's solution.txt, which would be replaced")
    expect read_file("solution.txt") == blocked
  })
}

test "save exits with 3 if it can't write" with scenarios {
  with_tool(() => {
    expect run_command("save blocked.txt --out blocked.txt").exit_code == 3
  })
}

test "two saves at once act as if one ran after the other" with scenarios {
  with_tool(
    () => check_concurrent(
      "save blocked.txt --out pages",
      "save - --out pages",
      second_input: unclued,
    )
  )
}

test "whatever fails, the folder doesn't mix the pages of two puzzles" with scenarios {
  with_tool(() => {
    _ = run_command("save - --out pages", input: unclued)
    before = page_names.map(name => read_file("pages/{name}"))
    after: List<Text?> = [blocked_blank, blocked_solution, "No corrections.\n"]

    var exit_code = -1
    simulate(() => {
      exit_code = run_command("save blocked.txt --out pages").exit_code
    })

    found = page_names.map(name => read_file("pages/{name}"))
    saved = found.count(page => page is not none)
    expect found[..saved] == before[..saved] or found[..saved] == after[..saved]
    if exit_code == 0 { expect found == after }
  })
}

const barred_draft: Str = embed "../examples/barred-draft.txt"

test "the corrections to a barred puzzle" with scenarios {
  expected = """
    line 12, 5 across: the clue refers to 9 down, which isn't in the grid
    line 14, 8 across: the grid has no 8 across
    line 17, 1 down: the clue says 8 letters, but the grid has 4 + 3 = 7
    line 18, 2 down: the answer is given as "AGO", but the grid has AGE
    line 19, 3 down: the clue spells out its own answer, so the blank puzzle withholds it
    7 across: there's no clue for ONE, which starts at row 4, column 2
    6 corrections.

    """

  with_tool(() => {
    expect run_command("check -", input: barred_draft)
      == CommandResult { exit_code: 1, stdout: expected }
  })
}

test "a note's leak and a missing entry stop the puzzle, and the leak isn't saved" with scenarios {
  faulty = "Note: 4 across is TRADE\n" + blocked
    .replace("Buy and sell", "Friend of 12A")
    .replace("See 1 across", "See 1 across, 99 down")
  expected = """
    line 1: this spells out the answer to 4 across, so the blank puzzle withholds it
    line 14, 4 across: the clue refers to 12 across, which isn't in the grid
    line 19, 2 down: the clue refers to 99 down, which isn't in the grid
    3 corrections.

    """

  with_tool(() => {
    expect run_command("save - --out pages", input: faulty).exit_code == 1
    expect read_file("pages/corrections.txt") == expected
    expect read_file("pages/blank.txt")
      == "[withheld]\n" + blocked_blank
        .replace("Buy and sell", "Friend of 12A")
        .replace("See 1 across", "See 1 across, 99 down")
  })
}

fn expect_corrections(file: Str, page: Str) {
  with_tool(() => {
    expect run_command("check -", input: file) == CommandResult { exit_code: 1, stdout: "{page}\n" }
  })
}

test "an answer in capitals is reported, though the clue doesn't name its entry" with scenarios {
  file = puzzle_file(
    night_rows,
    ["1,2 Sentry after dark (5,5)", "4 Allied (5)", "5 Buy and sell: TRADE (5)"],
    ["1 Jottings on TRADE and TREAD (5)", "2 See 1 across", "3 Step of a NIGHTGUARD (5)"],
  )
  expected = """
    line 10, 5 across: the clue spells out the answer to 4 across, so the blank puzzle withholds it
    line 12, 1 down: the clue spells out the answer to 3 down, so the blank puzzle withholds it
    line 14, 3 down: the clue spells out the answer to 1 across, so the blank puzzle withholds it
    3 corrections.
    """

  expect_corrections(file, expected)
}

test "half of a linked answer is reported, unless another rule withholds the clue" with scenarios {
  file = puzzle_file(
    night_rows,
    ["1,2 Guard after dark (5,5)", "4 Trade in NOTES (5)", "5 Allied (5)"],
    ["1 Jottings (5)", "2 See 1 across", "3 Step (5)"],
  )
  expected = """
    line 8, 1 across: the clue spells out the answer to 2 down, so the blank puzzle withholds it
    line 9, 4 across: the clue spells out its own answer, so the blank puzzle withholds it
    2 corrections.
    """

  expect_corrections(file, expected)
}

test "the blank puzzle withholds just the clues that give an answer away" with scenarios {
  file = puzzle_file(
    night_rows,
    ["1,2 Night sentry (5,5)", "4 Business at night for the BBC (5)", "5 Buy and sell: TRADE (5)"],
    ["1 Jottings of a KNIGHT (5)", "2 See 1 across", `3 Step taken by a \GUARD (5)`],
  )
  lists = """
    1,2 [withheld] (5,5)
    4 Business at night for the BBC (5)
    5 [withheld] (5)

    Down
    1 Jottings of a KNIGHT (5)
    2 See 1 across
    3 Step taken by a GUARD (5)
    """

  (picture, _) = blocked_blank.trim_prefix("Night Shift\nSet by Owl\n\n").cut_text("Across\n")
  with_tool(() => {
    expect run_command("blank -", input: file) == CommandResult {
      exit_code: 1,
      stdout: "{picture}Across\n{lists}\n",
      stderr: "crossproof: not ready to publish: 2 corrections to make\n",
    }
  })
}

test "an answer that's linked in the wording is reported as the clue's own" with scenarios {
  file = puzzle_file(
    night_rows,
    ["1 With 2-Down, nightguard", "4 Buy and sell", "5 Allied"],
    ["1 Jottings", "2 See 1-Across", "3 Step"],
  )
  expected = """
    line 8, 1 across: the clue spells out its own answer, so the blank puzzle withholds it
    1 correction.
    """

  expect_corrections(file, expected)
}

test "a wrong count of words is reported, if the answer is written with breaks" with scenarios {
  file = puzzle_file(
    night_rows,
    [
      "1,2 Sentry after dark (10, three words) = NIGHT GUARD",
      "4,1 down Business jottings (10, 3 wds.) = TRADE-NOTES",
      "5,3 Allied step (10, three words) = SIDEDTREAD",
    ],
    ["1 See 4 across", "2 See 1 across", "3 See 5 across"],
  )
  expected = """
    line 8, 1 across: the words of "NIGHT GUARD" are (5,5), which isn't what the clue says
    line 9, 4 across: the words of "TRADE-NOTES" are (5,5), which isn't what the clue says
    2 corrections.
    """

  expect_corrections(file, expected)
}

test "See clue 9 doesn't pass for a real clue without a backslash" with scenarios {
  file = puzzle_file(
    night_rows,
    ["1 Dark time", "4 See clue 9", `5 \See clue 9`],
    ["1 Jottings", "2 Sentry", "3 Step"],
  )
  expected = """
    line 9, 4 across: the clue says to see 9 across, where no clue includes this entry
    1 correction.
    """

  expect_corrections(file, expected)
}

test "a puzzle passes with See clue lines, and with hyphens counted either way" with scenarios {
  file = """
    Grid:
    MAN#MADE#LAKE
    #############
    ICE#COLD#BEER
    Across:
    1,2,3 Reservoir dug by a man (11, two words) = MAN-MADE LAKE
    2 See 1
    3 See clues 1 and 2
    4,5,6 Chilled pint (11, 3 words) = ICE-COLD BEER
    5 See clue 4
    6 See Clue 4 across
    Down:

    """

  with_tool(() => {
    expect run_command("check -", input: file) == CommandResult { stdout: "No corrections.\n" }
  })
}

test "every command reports [lost], and the pages print it" with scenarios {
  file = puzzle_file(
    night_rows,
    [
      "1 Dark time (5)",
      "4 Swap [lost] for [lost] (5)",
      "5 Allied oneself with a \\[lost] cause (5)",
    ],
    ["1 Jottings (5)", "2 Sentry who got lost (5)", "3 Part of a tyre (5)"],
    heading: ["Note: Begin with [lost]."],
    is_spaced: true,
  )

  expected = """
    line 1: the note refers to an entry that was lost
    line 12, 4 across: the clue refers to an entry that was lost
    2 corrections.

    """

  with_tool(() => {
    expect run_command("check -", input: file) == CommandResult { exit_code: 1, stdout: expected }
    expect run_command("blank -", input: file).stdout.contains("\n4 Swap [lost] for [lost] (5)\n")
    for command in ["blank -", "solution -", "save - --out pages"] {
      expect run_command(command, input: file).exit_code == 1
    }
  })
}

// Runs regrid on two files, and with each of them as standard input.
fn expect_regrid(file: Str, rows: Str, exit_code: u8, stdout: Str, messages: [Str]) {
  stderr = messages.map(message => "crossproof: {message}\n").join("")
  expected = CommandResult { exit_code, stdout, stderr }
  with_tool(() => {
    write_file("puzzle.txt", file)
    write_file("new.txt", rows)
    expect run_command("regrid puzzle.txt --grid new.txt") == expected
    expect run_command("regrid - --grid new.txt", input: file) == expected
    expect run_command("regrid puzzle.txt --grid -", input: rows) == expected
    expect read_file("puzzle.txt") == file and read_file("new.txt") == rows
  })
}

test "regrid shifts the numbers after an entry goes" with scenarios {
  file = """
    Title: Late Tea
    Note: 7 across is a number, unlike 6-Across.

    Grid:
    L A M P
    A|G O|A
    T E_A|G
    E|O N E

    Across:
    1 Light that needs 7 bulb (4) = LAMP
    5 Leave (2)
    6 See 1 down
    7. Single, when \\6 across the room sit out (3)

    Down:
    1,6 Meal for 7ac, by the light of 1 across (4,3) = Late tea
    2 Grow   old (see 7) (3)
    3 Complain about 6A's strength (4)
    4 Side of a leaf (4)

    """

  expected = """
    Title: Late Tea
    Note: 6 across is a number, unlike 5-Across.

    Grid:
    L A M P
    A|G|O|A
    T E_A|G
    E|O N E

    Across:
    1 Light that needs 7 bulb (4) = LAMP
    5 See 1 down
    6. Single, when \\6 across the room sit out (3)

    Down:
    1,5 Meal for 6ac, by the light of 1 across (4,3) = Late tea
    2 Grow old (see 6) (3)
    3 Complain about 5A's strength (4)
    4 Side of a leaf (4)

    """

  rows = "L A M P\nA|G|O|A\nT E_A|G\nE|O N E\n"
  expect_regrid(file, rows, 0, expected, [
    "line 11: check 7 by eye",
    "line 12: dropped the clue for 5 across",
  ])
}

test "regrid moves turned entries to the other list" with scenarios {
  expected = """
    Title: Night Shift
    Setter: Owl

    Grid:
    N O T E S
    I # R # I
    G U A R D
    H # D # E
    T R E A D

    Across:
    1 Jottings kept by 1-Down (5) = NOTES
    4 See 1-Down
    5 Part of a tyre (5) = TREAD

    Down:
    1,4 Sentry after dark (5,5) = NIGHT GUARD
    2 Buy and sell (5) = TRADE
    3 Allied oneself (with) (5)

    """

  rows = "N O T E S\nI # R # I\nG U A R D\nH # D # E\nT R E A D\n"
  expect_regrid(blocked, rows, 0, expected, [])
}

test "regrid marks lost references, and adds lines for unclued entries" with scenarios {
  file = puzzle_file(
    night_rows,
    [
      "1,2 Sentry after dark (5,5)",
      "4 Business done outside 1 across's hours (5)",
      "5 Allied oneself with 9 down (5)",
    ],
    ["1 Jottings (5)", "2 See 1 across", "3 Part of a tyre (5)"],
    heading: ["Note: Begin with 1 down."],
    is_spaced: true,
  )

  rows = "M I G H T\nO # U # R\nT R A D E\nE # R # A\nS I D E D"
  expected = puzzle_file(
    rows,
    [
      "1 (5) = MIGHT",
      "4 Business done outside [lost]'s hours (5)",
      "5 Allied oneself with [lost] (5)",
    ],
    ["1 (5) = MOTES", "2 (5) = GUARD", "3 Part of a tyre (5)"],
    heading: ["Note: Begin with [lost]."],
    is_spaced: true,
  )

  expect_regrid(file, "{rows}\n", 1, expected, [
    "line 11: dropped the clue for 1 across",
    "line 16: dropped the clue for 1 down",
    "line 17: dropped the clue for 2 down",
    "not ready to publish: 6 corrections to make",
  ])
}

test "regrid writes a reference in full if its digits would be misread" with scenarios {
  file = """
    Grid:
    L A M P
    A|G O|A
    T E_A|G
    E|O N E

    Across:
    1 Light to read a 4D by (4)
    5 See 1 down
    6 Drink that may cause a 3d (3)
    7 Single, like 3 and 2 down (3)

    Down:
    1,5 Last-minute attempt (4,2)
    2 Grow old (3)
    3 Complaint (4)
    4 Side of a leaf (4)

    """

  expected = """
    Grid:
    L A_M P
    A|G O|A
    T E A|G
    E|O N E

    Across:
    1 Light to read a 3-Down by (4)
    4 See 1 down
    5 Drink that may cause a 2d (3)
    6 Single, like 2-Down and [lost] (3)

    Down:
    1,4-Across Last-minute attempt (4,2)
    2 Complaint (4)
    3 Side of a leaf (4)
    4 (3) = GEO

    """

  rows = "L A_M P\nA|G O|A\nT E A|G\nE|O N E\n"
  expect_regrid(file, rows, 1, expected, [
    "line 15: dropped the clue for 2 down",
    "not ready to publish: 2 corrections to make",
  ])
}

test "regrid replaces a hanging hyphen along with its reference" with scenarios {
  file = puzzle_file(
    night_rows,
    ["1 Dark hours (5)", "4 Buy and sell (5)", "5 Allied oneself (5)"],
    [
      "1 Jottings that cross 1- and 4-Across (5)",
      "2 Sentry between 1- and 3-Down (5)",
      "3 Part of a tyre (5)",
    ],
    heading: ["Note: 1-, 4- and 5-Across are a set"],
    is_spaced: true,
  )

  rows = night_rows.replace("TRADE", "TRACE")
  expected = puzzle_file(
    rows,
    ["1 Dark hours (5)", "4 (5) = TRACE", "5 Allied oneself (5)"],
    [
      "1 Jottings that cross 1-Across and [lost] (5)",
      "2 Sentry between 1- and 3-Down (5)",
      "3 Part of a tyre (5)",
    ],
    heading: ["Note: 1-Across, [lost] and 5-Across are a set"],
    is_spaced: true,
  )

  expect_regrid(file, "{rows}\n", 1, expected, [
    "line 12: dropped the clue for 4 across",
    "not ready to publish: 3 corrections to make",
  ])
}

test "regrid follows an entry that has moved, unless it has a twin" with scenarios {
  file = """
    Grid:
    AT#AT
    #####
    ON#GO

    Across:
    1 Sign in an address
    2 Astatine, a twin of 1-Across
    3 Lit, or ON
    4 Leave

    Down:

    """

  expected = """
    Grid:
    ###AT
    #####
    ON#AT
    #####
    GO#GO
    #####
    U?###

    Across:
    1 Astatine, a twin of 3-Across
    2 Lit, or ON
    3 Sign in an address
    4 = GO
    5 = GO
    6

    Down:

    """

  rows = "###AT\n#####\nON#AT\n#####\nGO#GO\n#####\nU?###\n"
  expect_regrid(file, rows, 1, expected, [
    "line 10: dropped the clue for 4 across",
    "not ready to publish: 5 corrections to make",
  ])
}

test "regrid prints nothing if an input can't be used, and names it" with scenarios {
  with_tool(() => {
    write_file("puzzle.txt", barred_draft)
    write_file("new.txt", "L A M P\nA|G|O|A\nT E_A|G\nE|O N E\n")
    expect run_command("regrid puzzle.txt --grid new.txt")
      == refusal("puzzle.txt: line 14: the grid has no 8 across")
    expect run_command("regrid - --grid new.txt", input: [0xff])
      == refusal("standard input (-): the file isn't UTF-8 text")

    write_file("new.txt", "NIGHT\nO#U\n")
    expect run_command("regrid blocked.txt --grid new.txt")
      == refusal("new.txt: line 2: this row has 3 squares, but the first has 5")
    expect run_command("regrid blocked.txt --grid -")
      == refusal("standard input (-): the grid has no rows")
    expect run_command("regrid blocked.txt --grid x") == refusal("\"x\": no such file or folder")
    expect run_command("regrid - --grid -", input: blocked)
      == refusal("FILE and --grid can't both be standard input (-)")
  })
}

const barred: Str = embed "../examples/barred.txt"

const barred_grid = """
  ┏━━━┯━━━┯━━━┯━━━┓
  ┃1  │2  │3  │4  ┃
  ┃ L │ A │ M │ P ┃
  ┠───╁───┼───╁───┨
  ┃   ┃5  │   ┃   ┃
  ┃ A ┃ G │ O ┃ A ┃
  ┠───╀───┼───╂───┨
  ┃6  │   │   ┃   ┃
  ┃ T │ E │ A ┃ G ┃
  ┠───╆━━━┽───╀───┨
  ┃   ┃7  │   │   ┃
  ┃ E ┃ O │ N │ E ┃
  ┗━━━┻━━━┷━━━┷━━━┛

  """

const blocked_over_barred = "{blocked_blank}\nPrevious solution: Late Tea\n\n{barred_grid}"

const untitled = """
  Setter: Wren
  Note: All answers are in the dictionary.

  Grid:
  CABIN
  H#L#U
  ALOFT
  R#O#T
  MUMMY

  Across:
  1 Log hut (5)
  4 High up (5)
  5 Wrapped pharaoh (5)

  Down:
  1 Amulet (5)
  2 Flower (5)
  3 Like praline (5)

  """

const untitled_grid = """
  ┏━━━┯━━━┯━━━┯━━━┯━━━┓
  ┃1  │   │2  │   │3  ┃
  ┃ C │ A │ B │ I │ N ┃
  ┠───┼───┼───┼───┼───┨
  ┃   │███│   │███│   ┃
  ┃ H │███│ L │███│ U ┃
  ┠───┼───┼───┼───┼───┨
  ┃4  │   │   │   │   ┃
  ┃ A │ L │ O │ F │ T ┃
  ┠───┼───┼───┼───┼───┨
  ┃   │███│   │███│   ┃
  ┃ R │███│ O │███│ T ┃
  ┠───┼───┼───┼───┼───┨
  ┃5  │   │   │   │   ┃
  ┃ M │ U │ M │ M │ Y ┃
  ┗━━━┷━━━┷━━━┷━━━┷━━━┛

  """

test "the previous solution goes under the blank puzzle" with scenarios {
  expected = CommandResult { stdout: blocked_over_barred }
  with_tool(() => {
    write_file("monday.txt", barred)
    expect run_command("blank blocked.txt --previous monday.txt") == expected
    expect run_command("blank - --previous monday.txt", input: blocked) == expected
    expect run_command("blank blocked.txt --previous -", input: barred) == expected
    expect run_command("blank blocked.txt --previous -", input: untitled)
      == CommandResult { stdout: "{blocked_blank}\nPrevious solution\n\n{untitled_grid}" }
  })
}

test "the previous puzzle's mistakes aren't corrections" with scenarios {
  faulty = barred
    .replace("Title: Late Tea", "Title:\nTitle: Tea   for \\2\nTitle: Second Sitting")
    .replace("Leave (2)", "Leave for 9 down (3)")
    .replace("7 Single (3)\n", each("", "No number\n", "99999999999 Too large\n"))
  with_tool(() => {
    write_file("monday.txt", faulty)
    expect run_command("blank - --previous monday.txt", input: blocked)
      == CommandResult { stdout: blocked_over_barred.replace("Late Tea", "Tea for 2") }
  })
}

test "today's mistakes still are" with scenarios {
  faulty = blocked.replace("sell (5)", "sell (6)")
  with_tool(() => {
    write_file("today.txt", faulty)
    write_file("monday.txt", barred)
    expect run_command("blank today.txt --previous monday.txt") == CommandResult {
      exit_code: 1,
      stdout: blocked_over_barred.replace("sell (5)", "sell (6)"),
      stderr: "crossproof: not ready to publish: 1 correction to make\n",
    }
  })
}

test "blank prints nothing if the previous puzzle can't be used, and names it" with scenarios {
  with_tool(() => {
    write_file("monday.txt", untitled.replace("MUMMY", "M?MMY"))
    expect run_command("blank blocked.txt --previous monday.txt")
      == refusal("monday.txt: the grid isn't filled: row 5, column 2 is a ?")
    expect run_command("blank blocked.txt --previous x") == refusal("\"x\": no such file or folder")
    expect run_command("blank blocked.txt --previous -", input: [0xff])
      == refusal("standard input (-): the file isn't UTF-8 text")
    expect run_command("blank blocked.txt --previous -", input: "Date: Monday\n{barred}")
      == refusal("standard input (-): line 1: expected Title:, Setter:, Note: or Grid:")
    expect run_command("blank - --previous -", input: blocked)
      == refusal("FILE and --previous can't both be standard input (-)")
  })
}

test "the other commands don't take --previous" with scenarios {
  command = each("check blocked.txt", "solution blocked.txt", "regrid blocked.txt --grid new.txt")
  with_tool(() => {
    write_file("new.txt", "AB")
    outcome = run_command("{command} --previous -", input: barred)
    expect outcome.exit_code == 2 and outcome.stdout == "" and outcome.stderr.contains("--previous")
  })
}

test "save puts the previous solution in blank.txt alone" with scenarios {
  with_tool(() => {
    write_file("monday.txt", barred)
    expect run_command("save blocked.txt --out pages --previous monday.txt") == CommandResult {}
    expect read_file("pages/blank.txt") == blocked_over_barred
    expect read_file("pages/solution.txt") == blocked_solution
    expect read_file("pages/corrections.txt") == "No corrections.\n"
  })
}

test "save leaves the folder alone if the previous puzzle can't be used" with scenarios {
  with_tool(() => {
    _ = run_command("save - --out pages", input: unclued)
    before = page_names.map(name => read_file("pages/{name}"))
    write_file("monday.txt", untitled.replace("ALOFT", "ALOF"))
    expect run_command("save blocked.txt --out pages --previous monday.txt")
      == refusal("monday.txt: line 7: this row has 4 squares, but the first has 5")
    expect page_names.map(name => read_file("pages/{name}")) == before
  })
}

test "save doesn't replace the previous puzzle's file" with scenarios {
  page = each(page_names)
  with_tool(() => {
    write_file(page, barred)
    expect run_command("save blocked.txt --out . --previous ./{page}")
      == refusal("./{page} is the folder's {page}, which would be replaced")
    expect run_command("save blocked.txt --out . --previous -", input: barred)
      == refusal("standard input (-) is the folder's {page}, which would be replaced")
    expect read_file(page) == barred
  })
}

test "today's solution isn't printed as the previous one" with scenarios {
  command = each("blank blocked.txt", "save blocked.txt --out pages")
  with_tool(() => {
    write_file("draft.txt", blocked.replace("T R A D E", "T R A C E"))
    for name in ["blocked.txt", "draft.txt"] {
      expect run_command("{command} --previous {name}")
        == refusal("{name}: its grid would give away today's solution")
    }

    expect read_file("pages/blank.txt") is none
  })
}

test "nor is a draft that has most of today's letters, but few of its words" with scenarios {
  command = each("blank blocked.txt", "save blocked.txt --out pages")
  draft = blocked.replace("N I G H T", "M I G H T").replace("S I D E D", "S I D E S")
  with_tool(() => {
    write_file("old.txt", draft)
    expect run_command("{command} --previous old.txt")
      == refusal("old.txt: its grid would give away today's solution")
    expect read_file("pages/blank.txt") is none
  })
}

fn expect_pass(file: Str) {
  with_tool(() => {
    expect run_command("check -", input: file) == CommandResult { stdout: "No corrections.\n" }
  })
}

test "regrid follows a reference to a linked answer in the other list" with scenarios {
  file = puzzle_file(
    cat_rows,
    ["1 Pet smaller than 1,2 down (3)", "3 Like a newborn 1/2-Down (3)"],
    ["1/2 Calf (3,3)", "2 See 1"],
    heading: ["Note: 1/2-Down is young"],
    is_spaced: true,
  )
  rows = "CAT\n###\nC#T\nO#O\nWET"
  expected = puzzle_file(
    rows,
    ["1 Pet smaller than 2,3 down (3)", "4 Like a newborn 2/3-Down (3)"],
    ["2/3 Calf (3,3)", "3 See 2"],
    heading: ["Note: 2/3-Down is young"],
    is_spaced: true,
  )
  expect_regrid(file, rows, 0, expected, [])
}

test "a linked answer may share a number with the clue that refers to it" with scenarios {
  expect_pass(
    puzzle_file(
      cat_rows,
      ["1/2 Kitten (3,3)", "3 Damp (3)"],
      ["1 Milker for 1/2-Down (3)", "2 See 1/2"],
      is_spaced: true,
    )
  )
}

// The grid of blocked.txt, with this length for its linked answer and that one for 4 across.
fn blocked_with_lengths(linked: Str, single: Str = "(5)") -> Text {
  puzzle_file(
    night_rows,
    ["1,2 Sentry after dark {linked}", "4 Buy {single}", "5 Allied (5)"],
    ["1 Jottings (5)", "2 See 1 across", "3 Step (5)"],
  )
}

test "a count of words in digits doesn't make up for a short length" with scenarios {
  expect_corrections(
    blocked_with_lengths("(8, 2 four-letter words)"),
    "line 8, 1 across: the clue says 8 letters, but the grid has 5 + 5 = 10\n1 correction.",
  )
}

test "a count of words in digits doesn't spoil a sound length" with scenarios {
  expect_pass(blocked_with_lengths("(10, 2 {each("five", "5")}-letter words) = NIGHT GUARD"))
}

test "a length may say that its answer is one word" with scenarios {
  length = each("(5, one word)", "(5, one word, like 5-Across)", "(5, 1 word)")
  expect_pass(blocked_with_lengths("(5,5)", length))
}

// Regrids the small puzzle so that its 3 across becomes 2 down, and expects this wording to stay.
fn expect_3_is_left_alone(wording: Str) {
  rows = "COW\nA#E\nTOT"
  expect_regrid(
    puzzle_file(
      cat_rows,
      ["1 Pet that hates to be 3a. (3)", "3 Damp (3)"],
      ["1 Milker (3)", "2 {wording} (3)"],
      is_spaced: true,
    ),
    rows,
    0,
    puzzle_file(
      rows,
      ["1 Milker (3)", "3 {wording} (3)"],
      ["1 Pet that hates to be 2-Down. (3)", "2 Damp (3)"],
      is_spaced: true,
    ),
    ["line 12: check 3 by eye"],
  )
}

test "regrid leaves \"see 3-D films\" to be checked by eye" with scenarios {
  expect_3_is_left_alone("Child keen to see 3-D films")
}

test "a number that's joined to a word isn't a missing entry" with scenarios {
  file = puzzle_file(
    cat_rows,
    ["1 Pet (3)", "3 Damp, see 9-Down (3)"],
    ["1 Milker amazed to see 747's (3)", "2 Child keen to see 18-wheelers (3)"],
    is_spaced: true,
  )
  expect_corrections(
    file,
    "line 8, 3 across: the clue refers to 9 down, which isn't in the grid\n1 correction.",
  )
}

test "regrid leaves a time of day to be checked by eye" with scenarios {
  expect_3_is_left_alone("Child up at 3a.m.")
}

test "a time of day isn't a missing entry" with scenarios {
  time = each("6a.m.", "6A.M.")
  expect_pass(
    puzzle_file(
      cat_rows,
      ["1 Pet up at {time} (3)", "3 Damp (3)"],
      ["1 Milker (3)", "2 Child (3)"],
      is_spaced: true,
    )
  )
}

test "a title's serial number is printed, in today's puzzle and the previous one" with scenarios {
  title = "Night Shift No. {each("29,001", "1,234")}"
  with_tool(() => {
    write_file("monday.txt", barred.replace("Late Tea", title))
    page = blocked_over_barred.replace("Night Shift", title).replace("Late Tea", title)
    expect run_command(
      "blank - --previous monday.txt",
      input: blocked.replace("Night Shift", title),
    ) == CommandResult { stdout: page }
  })
}

test "the solution prints a note that the blank puzzle would withhold" with scenarios {
  file = barred.replace("Setter: Wren", "Setter: Wren\nNote: 7 across is ONE")
  lists = "Across\n1 LAMP\n5 GO\n6 TEA\n7 ONE\n\nDown\n1 LATE\n2 AGE\n3 MOAN\n4 PAGE\n"
  with_tool(() => {
    expect run_command("solution -", input: file) == CommandResult {
      exit_code: 1,
      stdout: "Late Tea\nSet by Wren\n7 across is ONE\nSolution\n\n{barred_grid}\n{lists}",
      stderr: "crossproof: not ready to publish: 1 correction to make\n",
    }
  })
}

test "the grid's corrections come first, then each line's, then missing clues" with scenarios {
  file = puzzle_file(
    "CAT#S\nO#?##\nWET##",
    ["3 Damp [3]", "1 Pet, like 1-Across (3)"],
    ["Milker (3)", "2 Child (3)"],
  )
  expected = """
    grid: row 1, column 5 isn't part of any entry
    grid: row 2, column 3 has no letter
    line 7, 1 across: this is listed after 3 across
    line 7, 1 across: the clue refers to itself
    line 9: expected a clue that begins with its number, as in "1 " or "1,5 "
    1 down: there's no clue for COW, which starts at row 1, column 1
    6 corrections.
    """

  expect_corrections(file, expected)
}

test "a count is kept out of the length, and one word is compared with the answer" with scenarios {
  file = puzzle_file(
    night_rows,
    [
      "1,2 Sentry after dark (8,2 in two words)",
      "4,1 down Business jottings (10, 2 short, common words) = TRADE NOTES",
      "5,3 Allied step (10, one word) = SIDED TREAD",
    ],
    ["1 See 4 across", "2 See 1 across (5, 1 hyphenated word)", "3 See 5 across"],
  )
  expected = """
    line 10, 5 across: the words of "SIDED TREAD" are (5,5), which isn't what the clue says
    1 correction.
    """

  expect_corrections(file, expected)
}

test "the blank puzzle withholds a note, a length's note and a possessive" with scenarios {
  file = puzzle_file(
    cat_rows,
    ["1 Pet (3, one word: CAT)", `3 Dry \= not this (3) = WET`],
    ["1 Cow's other name (3)", "2 Child (3)* "],
    heading: ["Title: Cat Nap No. \\1", "Note: 3 across is wet"],
    is_spaced: true,
  )
  expected = """
    Cat Nap No. 1
    [withheld]

    ┏━━━┯━━━┯━━━┓
    ┃1  │   │2  ┃
    ┃   │   │   ┃
    ┠───┼───┼───┨
    ┃   │███│   ┃
    ┃   │███│   ┃
    ┠───┼───┼───┨
    ┃3  │   │   ┃
    ┃   │   │   ┃
    ┗━━━┷━━━┷━━━┛

    Across
    1 [withheld]
    3 Dry = not this (3)

    Down
    1 [withheld] (3)
    2 Child (3)*

    """

  with_tool(() => {
    expect run_command("blank -", input: file) == CommandResult {
      exit_code: 1,
      stdout: expected,
      stderr: "crossproof: not ready to publish: 3 corrections to make\n",
    }
  })
}

test "a line may begin 4a.Buy, and the 1 of \"1/2 and 3 down\" may be across" with scenarios {
  file = puzzle_file(
    night_rows,
    ["1,2 Sentry after dark (5,5)", "4a.Buy (5)", "5 Allied (5)"],
    ["1 Jottings on 1/2 and 3 down (5)", "2 See 1 across", "3 Step (5)"],
  )
  expect_pass(file)
}

test "regrid marks a lost reference in a length, and hides a number beside one" with scenarios {
  file = puzzle_file(
    night_rows,
    ["1 Dark time (5)", "4 Buy (5)", "5 Allied, as we see 3 4-Across deals (5)"],
    ["1 Jottings (5, one word, like 4-Across)", "2 Sentry (5)", "3 Step (5)"],
  )
  rows = night_rows.replace("TRADE", "TRACE")
  expected = puzzle_file(
    rows,
    ["1 Dark time (5)", "4 (5) = TRACE", `5 Allied, as we see \3 [lost] deals (5)`],
    ["1 Jottings (5, one word, like [lost])", "2 Sentry (5)", "3 Step (5)"],
    is_spaced: true,
  )
  expect_regrid(file, rows, 1, expected, [
    "line 9: dropped the clue for 4 across",
    "not ready to publish: 3 corrections to make",
  ])
}

test "regrid keeps a note's joined numbers from naming a linked answer by chance" with scenarios {
  down: List<Text> = ["1/2 Calf (3,3)", "2 See 1"]
  file = puzzle_file(
    "C#T\nO#O\nW#T\n###\nCAT",
    ["3 Pet (3)"],
    down,
    heading: ["Note: Start with 3/2-Down"],
    is_spaced: true,
  )
  rows = "CAT\nO#O\nW#T"
  expected = puzzle_file(
    rows,
    ["1 Pet (3)"],
    down,
    heading: ["Note: Start with 1-Across/2-Down"],
    is_spaced: true,
  )
  expect_regrid(file, rows, 0, expected, [])
}

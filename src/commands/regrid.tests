// Runs `regrid` on a simulated machine.
import server/scenarios { CommandResult, read_file, run_command, write_file }
import ../helpers { cat_rows, night_rows, puzzle_file }
import ../main { barred, barred_draft, blocked, refusal, with_tool }

// Runs regrid on two files, and with each of them as standard input.
fn expect_regrid(file: Str, rows: Str, exit_code: u8, stdout: Str, messages: [Str]) {
  stderr = messages.map(message => "crossproof: {message}\n").join("")
  expected = CommandResult { exit_code, stdout, stderr }
  with_tool(() => {
    write_file("puzzle.txt", file)
    write_file("new.txt", rows)
    expect run_command("regrid puzzle.txt --grid new.txt") == expected
    expect run_command("regrid - --grid new.txt", input: file) == expected
    expect run_command("regrid puzzle.txt --grid -", input: rows) == expected
    expect read_file("puzzle.txt") == file and read_file("new.txt") == rows
  })
}

test "regrid shifts the numbers after an entry goes" with scenarios {
  file = """
    Title: Late Tea
    Note: 7 across is a number, unlike 6-Across.

    Grid:
    L A M P
    A|G O|A
    T E_A|G
    E|O N E

    Across:
    1 Light that needs 7 bulb (4) = LAMP
    5 Leave (2)
    6 See 1 down
    7. Single, when \\6 across the room sit out (3)

    Down:
    1,6 Meal for 7ac, by the light of 1 across (4,3) = Late tea
    2 Grow   old (see 7) (3)
    3 Complain about 6A's strength (4)
    4 Side of a leaf (4)

    """

  expected = """
    Title: Late Tea
    Note: 6 across is a number, unlike 5-Across.

    Grid:
    L A M P
    A|G|O|A
    T E_A|G
    E|O N E

    Across:
    1 Light that needs 7 bulb (4) = LAMP
    5 See 1 down
    6. Single, when \\6 across the room sit out (3)

    Down:
    1,5 Meal for 6ac, by the light of 1 across (4,3) = Late tea
    2 Grow old (see 6) (3)
    3 Complain about 5A's strength (4)
    4 Side of a leaf (4)

    """

  rows = "L A M P\nA|G|O|A\nT E_A|G\nE|O N E\n"
  expect_regrid(file, rows, 0, expected, [
    "line 11: check 7 by eye",
    "line 12: dropped the clue for 5 across",
  ])
}

const barred_new_grid: Str = embed "../../examples/barred-new-grid.txt"

test "regrid fits the barred example to its new grid, as README.md shows" with scenarios {
  expected = barred
    .replace("A|G O|A", "A|G|O|A")
    .replace("5 Leave (2)\n6 See 1 down\n7 Single", "5 See 1 down\n6 Single")
    .replace("1,6 Meal", "1,5 Meal")
  expect_regrid(barred, barred_new_grid, 0, expected, ["line 12: dropped the clue for 5 across"])
}

test "regrid moves turned entries to the other list" with scenarios {
  expected = """
    Title: Night Shift
    Setter: Owl

    Grid:
    N O T E S
    I # R # I
    G U A R D
    H # D # E
    T R E A D

    Across:
    1 Jottings kept by 1-Down (5) = NOTES
    4 See 1-Down
    5 Part of a tyre (5) = TREAD

    Down:
    1,4 Sentry after dark (5,5) = NIGHT GUARD
    2 Buy and sell (5) = TRADE
    3 Allied oneself (with) (5)

    """

  rows = "N O T E S\nI # R # I\nG U A R D\nH # D # E\nT R E A D\n"
  expect_regrid(blocked, rows, 0, expected, [])
}

test "regrid follows an entry that has moved, unless it has a twin" with scenarios {
  file = """
    Grid:
    AT#AT
    #####
    ON#GO

    Across:
    1 Sign in an address
    2 Astatine, a twin of 1-Across
    3 Lit, or ON
    4 Leave

    Down:

    """

  expected = """
    Grid:
    ###AT
    #####
    ON#AT
    #####
    GO#GO
    #####
    U?###

    Across:
    1 Astatine, a twin of 3-Across
    2 Lit, or ON
    3 Sign in an address
    4 = GO
    5 = GO
    6

    Down:

    """

  rows = "###AT\n#####\nON#AT\n#####\nGO#GO\n#####\nU?###\n"
  expect_regrid(file, rows, 1, expected, [
    "line 10: dropped the clue for 4 across",
    "not ready to publish: 5 corrections to make",
  ])
}

test "regrid marks lost references, and adds lines for unclued entries" with scenarios {
  file = puzzle_file(
    night_rows,
    [
      "1,2 Sentry after dark (5,5)",
      "4 Business done outside 1 across's hours (5)",
      "5 Allied oneself with 9 down (5)",
    ],
    ["1 Jottings (5)", "2 See 1 across", "3 Part of a tyre (5)"],
    heading: ["Note: Begin with 1 down."],
    is_spaced: true,
  )

  rows = "M I G H T\nO # U # R\nT R A D E\nE # R # A\nS I D E D"
  expected = puzzle_file(
    rows,
    [
      "1 (5) = MIGHT",
      "4 Business done outside [lost]'s hours (5)",
      "5 Allied oneself with [lost] (5)",
    ],
    ["1 (5) = MOTES", "2 (5) = GUARD", "3 Part of a tyre (5)"],
    heading: ["Note: Begin with [lost]."],
    is_spaced: true,
  )

  expect_regrid(file, "{rows}\n", 1, expected, [
    "line 11: dropped the clue for 1 across",
    "line 16: dropped the clue for 1 down",
    "line 17: dropped the clue for 2 down",
    "not ready to publish: 6 corrections to make",
  ])
}

test "regrid marks a lost reference in a length, and hides a number beside one" with scenarios {
  file = puzzle_file(
    night_rows,
    ["1 Dark time (5)", "4 Buy (5)", "5 Allied, as we see 3 4-Across deals (5)"],
    ["1 Jottings (5, one word, like 4-Across)", "2 Sentry (5)", "3 Step (5)"],
  )
  rows = night_rows.replace("TRADE", "TRACE")
  expected = puzzle_file(
    rows,
    ["1 Dark time (5)", "4 (5) = TRACE", `5 Allied, as we see \3 [lost] deals (5)`],
    ["1 Jottings (5, one word, like [lost])", "2 Sentry (5)", "3 Step (5)"],
    is_spaced: true,
  )
  expect_regrid(file, rows, 1, expected, [
    "line 9: dropped the clue for 4 across",
    "not ready to publish: 3 corrections to make",
  ])
}

test "regrid writes a reference in full if its digits would be misread" with scenarios {
  file = """
    Grid:
    L A M P
    A|G O|A
    T E_A|G
    E|O N E

    Across:
    1 Light to read a 4D by (4)
    5 See 1 down
    6 Drink that may cause a 3d (3)
    7 Single, like 3 and 2 down (3)

    Down:
    1,5 Last-minute attempt (4,2)
    2 Grow old (3)
    3 Complaint (4)
    4 Side of a leaf (4)

    """

  expected = """
    Grid:
    L A_M P
    A|G O|A
    T E A|G
    E|O N E

    Across:
    1 Light to read a 3-Down by (4)
    4 See 1 down
    5 Drink that may cause a 2d (3)
    6 Single, like 2-Down and [lost] (3)

    Down:
    1,4-Across Last-minute attempt (4,2)
    2 Complaint (4)
    3 Side of a leaf (4)
    4 (3) = GEO

    """

  rows = "L A_M P\nA|G O|A\nT E A|G\nE|O N E\n"
  expect_regrid(file, rows, 1, expected, [
    "line 15: dropped the clue for 2 down",
    "not ready to publish: 2 corrections to make",
  ])
}

test "regrid replaces a hanging hyphen along with its reference" with scenarios {
  file = puzzle_file(
    night_rows,
    ["1 Dark hours (5)", "4 Buy and sell (5)", "5 Allied oneself (5)"],
    [
      "1 Jottings that cross 1- and 4-Across (5)",
      "2 Sentry between 1- and 3-Down (5)",
      "3 Part of a tyre (5)",
    ],
    heading: ["Note: 1-, 4- and 5-Across are a set"],
    is_spaced: true,
  )

  rows = night_rows.replace("TRADE", "TRACE")
  expected = puzzle_file(
    rows,
    ["1 Dark hours (5)", "4 (5) = TRACE", "5 Allied oneself (5)"],
    [
      "1 Jottings that cross 1-Across and [lost] (5)",
      "2 Sentry between 1- and 3-Down (5)",
      "3 Part of a tyre (5)",
    ],
    heading: ["Note: 1-Across, [lost] and 5-Across are a set"],
    is_spaced: true,
  )

  expect_regrid(file, "{rows}\n", 1, expected, [
    "line 12: dropped the clue for 4 across",
    "not ready to publish: 3 corrections to make",
  ])
}

test "regrid follows a reference to a linked answer in the other list" with scenarios {
  file = puzzle_file(
    cat_rows,
    ["1 Pet smaller than 1,2 down (3)", "3 Like a newborn 1/2-Down (3)"],
    ["1/2 Calf (3,3)", "2 See 1"],
    heading: ["Note: 1/2-Down is young"],
    is_spaced: true,
  )
  rows = "CAT\n###\nC#T\nO#O\nWET"
  expected = puzzle_file(
    rows,
    ["1 Pet smaller than 2,3 down (3)", "4 Like a newborn 2/3-Down (3)"],
    ["2/3 Calf (3,3)", "3 See 2"],
    heading: ["Note: 2/3-Down is young"],
    is_spaced: true,
  )
  expect_regrid(file, rows, 0, expected, [])
}

test "regrid keeps a note's joined numbers from naming a linked answer by chance" with scenarios {
  down: List<Text> = ["1/2 Calf (3,3)", "2 See 1"]
  file = puzzle_file(
    "C#T\nO#O\nW#T\n###\nCAT",
    ["3 Pet (3)"],
    down,
    heading: ["Note: Start with 3/2-Down"],
    is_spaced: true,
  )
  rows = "CAT\nO#O\nW#T"
  expected = puzzle_file(
    rows,
    ["1 Pet (3)"],
    down,
    heading: ["Note: Start with 1-Across/2-Down"],
    is_spaced: true,
  )
  expect_regrid(file, rows, 0, expected, [])
}

// Regrids the small puzzle so that its 3 across becomes 2 down, and expects this wording to stay.
fn expect_3_is_left_alone(wording: Str) {
  rows = "COW\nA#E\nTOT"
  expect_regrid(
    puzzle_file(
      cat_rows,
      ["1 Pet that hates to be 3a. (3)", "3 Damp (3)"],
      ["1 Milker (3)", "2 {wording} (3)"],
      is_spaced: true,
    ),
    rows,
    0,
    puzzle_file(
      rows,
      ["1 Milker (3)", "3 {wording} (3)"],
      ["1 Pet that hates to be 2-Down. (3)", "2 Damp (3)"],
      is_spaced: true,
    ),
    ["line 12: check 3 by eye"],
  )
}

test "regrid leaves \"see 3-D films\" to be checked by eye" with scenarios {
  expect_3_is_left_alone("Child keen to see 3-D films")
}

test "regrid leaves a time of day to be checked by eye" with scenarios {
  expect_3_is_left_alone("Child up at 3a.m.")
}

test "regrid prints nothing if an input can't be used, and names it" with scenarios {
  with_tool(() => {
    write_file("puzzle.txt", barred_draft)
    write_file("new.txt", "L A M P\nA|G|O|A\nT E_A|G\nE|O N E\n")
    expect run_command("regrid puzzle.txt --grid new.txt")
      == refusal("puzzle.txt: line 14: the grid has no 8 across")
    expect run_command("regrid - --grid new.txt", input: [0xff])
      == refusal("standard input (-): the file isn't UTF-8 text")

    write_file("new.txt", "NIGHT\nO#U\n")
    expect run_command("regrid blocked.txt --grid new.txt")
      == refusal("new.txt: line 2: this row has 3 squares, but the first has 5")
    expect run_command("regrid blocked.txt --grid -")
      == refusal("standard input (-): the grid has no rows")
    expect run_command("regrid blocked.txt --grid x") == refusal("\"x\": no such file or folder")
    expect run_command("regrid - --grid -", input: blocked)
      == refusal("FILE and --grid can't both be standard input (-)")
  })
}

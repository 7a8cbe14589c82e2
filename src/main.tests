// These tests run the real main on a simulated machine. They cover what the commands have in
// common, and each command's own tests are in commands/.
import server/scenarios { CommandResult, run_command }
import ./helpers { night_rows, puzzle_file }

pub const blocked: Str = embed "../examples/blocked.txt"

pub const barred: Str = embed "../examples/barred.txt"

pub const barred_draft: Str = embed "../examples/barred-draft.txt"

pub const blocked_blank = """
  Night Shift
  Set by Owl

  ┏━━━┯━━━┯━━━┯━━━┯━━━┓
  ┃1  │   │2  │   │3  ┃
  ┃   │   │   │   │   ┃
  ┠───┼───┼───┼───┼───┨
  ┃   │███│   │███│   ┃
  ┃   │███│   │███│   ┃
  ┠───┼───┼───┼───┼───┨
  ┃4  │   │   │   │   ┃
  ┃   │   │   │   │   ┃
  ┠───┼───┼───┼───┼───┨
  ┃   │███│   │███│   ┃
  ┃   │███│   │███│   ┃
  ┠───┼───┼───┼───┼───┨
  ┃5  │   │   │   │   ┃
  ┃   │   │   │   │   ┃
  ┗━━━┷━━━┷━━━┷━━━┷━━━┛

  Across
  1,2 Sentry after dark (5,5)
  4 Buy and sell (5)
  5 Allied oneself (with) (5)

  Down
  1 Jottings kept by 1 across (5)
  2 See 1 across
  3 Part of a tyre (5)

  """

pub const blocked_solution = """
  Night Shift
  Set by Owl
  Solution

  ┏━━━┯━━━┯━━━┯━━━┯━━━┓
  ┃1  │   │2  │   │3  ┃
  ┃ N │ I │ G │ H │ T ┃
  ┠───┼───┼───┼───┼───┨
  ┃   │███│   │███│   ┃
  ┃ O │███│ U │███│ R ┃
  ┠───┼───┼───┼───┼───┨
  ┃4  │   │   │   │   ┃
  ┃ T │ R │ A │ D │ E ┃
  ┠───┼───┼───┼───┼───┨
  ┃   │███│   │███│   ┃
  ┃ E │███│ R │███│ A ┃
  ┠───┼───┼───┼───┼───┨
  ┃5  │   │   │   │   ┃
  ┃ S │ I │ D │ E │ D ┃
  ┗━━━┷━━━┷━━━┷━━━┷━━━┛

  Across
  1 NIGHT
  4 TRADE
  5 SIDED

  Down
  1 NOTES
  2 GUARD
  3 TREAD

  """

pub const barred_grid = """
  ┏━━━┯━━━┯━━━┯━━━┓
  ┃1  │2  │3  │4  ┃
  ┃ L │ A │ M │ P ┃
  ┠───╁───┼───╁───┨
  ┃   ┃5  │   ┃   ┃
  ┃ A ┃ G │ O ┃ A ┃
  ┠───╀───┼───╂───┨
  ┃6  │   │   ┃   ┃
  ┃ T │ E │ A ┃ G ┃
  ┠───╆━━━┽───╀───┨
  ┃   ┃7  │   │   ┃
  ┃ E ┃ O │ N │ E ┃
  ┗━━━┻━━━┷━━━┷━━━┛

  """

pub const page_names = ["blank.txt", "solution.txt", "corrections.txt"]

// A second puzzle, each of whose pages differs from the first one's.
pub const unclued = "Grid:\nAB\nAcross:\nDown:\n"

pub fn with_tool(scene: fn()) {
  scenarios.run(main, autostart: false, files: [("blocked.txt", blocked)], scene)
}

pub fn refusal(message: Str) -> CommandResult {
  CommandResult { exit_code: 2, stderr: "crossproof: {message}\n" }
}

test "every command exits with 1 while there are corrections" with scenarios {
  faulty = blocked.replace("3 Part of a tyre (5) = TREAD\n", "")
  warning = "crossproof: not ready to publish: 1 correction to make\n"
  with_tool(() => {
    expect run_command("check blocked.txt") == CommandResult { stdout: "No corrections.\n" }
    expect run_command("check -", input: faulty) == CommandResult {
      exit_code: 1,
      stdout: "3 down: there's no clue for TREAD, which starts at row 1, column 5\n1 correction.\n",
    }

    expect run_command("solution -", input: faulty)
      == CommandResult { exit_code: 1, stdout: blocked_solution, stderr: warning }
    expect run_command("blank -", input: faulty).exit_code == 1
  })
}

test "every command reports [lost], and the pages print it" with scenarios {
  file = puzzle_file(
    night_rows,
    [
      "1 Dark time (5)",
      "4 Swap [lost] for [lost] (5)",
      "5 Allied oneself with a \\[lost] cause (5)",
    ],
    ["1 Jottings (5)", "2 Sentry who got lost (5)", "3 Part of a tyre (5)"],
    heading: ["Note: Begin with [lost]."],
    is_spaced: true,
  )

  expected = """
    line 1: the note refers to an entry that was lost
    line 12, 4 across: the clue refers to an entry that was lost
    2 corrections.

    """

  with_tool(() => {
    expect run_command("check -", input: file) == CommandResult { exit_code: 1, stdout: expected }
    expect run_command("blank -", input: file).stdout.contains("\n4 Swap [lost] for [lost] (5)\n")
    for command in ["blank -", "solution -", "save - --out pages"] {
      expect run_command(command, input: file).exit_code == 1
    }
  })
}

test "input that can't be read prints nothing but the reason" with scenarios {
  with_tool(() => {
    expect run_command("solution x") == refusal("\"x\": no such file or folder")
    expect run_command("solution -", input: [0xff]) == refusal("the file isn't UTF-8 text")
    expect run_command("solution -") == refusal("there's no line that says \"Grid:\"")
    expect run_command("solution -", input: "Grid:\nAB\nA\nAcross:\nDown:")
      == refusal("line 3: this row has 1 square, but the first has 2")
    expect run_command("check -", input: "Grid:\nCAT\nO#\nWET\nAcross:\nDown:\n")
      == refusal("line 3: this row has 2 squares, but the first has 3")

    (file, reason) = each(
      ("Grid:", "the grid has no rows"),
      ("Grid:\nA.", "line 2: a grid holds letters, digits, ?, #, | and _, but not '.'"),
      (
        "Grid:\n|A",
        "line 2: this | doesn't belong to a square. Write it once, straight after the square",
      ),
      ("Grid:\nGrid:", "line 2: this is a second \"Grid:\""),
      ("AB\nGrid:\nAB", "line 1: expected Title:, Setter:, Note: or Grid:"),
      (
        "Note: 4294967296 down\nGrid:\nAB",
        "line 1: this note has a number that's too large to read",
      ),
    )
    expect run_command("blank -", input: "{file}\nAcross:\nDown:") == refusal(reason)
  })
}

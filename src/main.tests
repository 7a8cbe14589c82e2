// These tests run the real main on a simulated machine.
import server/scenarios { CommandResult, run_command }

const blocked: Str = embed "../examples/blocked.txt"

const blocked_solution = """
  Night Shift
  Set by Owl
  Solution

  ┏━━━┯━━━┯━━━┯━━━┯━━━┓
  ┃1  │   │2  │   │3  ┃
  ┃ N │ I │ G │ H │ T ┃
  ┠───┼───┼───┼───┼───┨
  ┃   │███│   │███│   ┃
  ┃ O │███│ U │███│ R ┃
  ┠───┼───┼───┼───┼───┨
  ┃4  │   │   │   │   ┃
  ┃ T │ R │ A │ D │ E ┃
  ┠───┼───┼───┼───┼───┨
  ┃   │███│   │███│   ┃
  ┃ E │███│ R │███│ A ┃
  ┠───┼───┼───┼───┼───┨
  ┃5  │   │   │   │   ┃
  ┃ S │ I │ D │ E │ D ┃
  ┗━━━┷━━━┷━━━┷━━━┷━━━┛

  Across
  1 NIGHT
  4 TRADE
  5 SIDED

  Down
  1 NOTES
  2 GUARD
  3 TREAD

  """

fn with_tool(scene: fn()) {
  scenarios.run(main, autostart: false, files: [("blocked.txt", blocked)], scene)
}

fn refusal(message: Str) -> CommandResult {
  CommandResult { exit_code: 2, stderr: "crossproof: {message}\n" }
}

test "the solution is printed from a file or from standard input" with scenarios {
  with_tool(() => {
    expect run_command("solution blocked.txt") == CommandResult { stdout: blocked_solution }
    expect run_command("solution -", input: blocked) == CommandResult { stdout: blocked_solution }
  })
}

test "input that can't be read prints nothing but the reason" with scenarios {
  with_tool(() => {
    expect run_command("solution x") == refusal("\"x\": no such file or folder")
    expect run_command("solution -", input: [0xff]) == refusal("the file isn't UTF-8 text")
    expect run_command("solution -") == refusal("there's no line that says \"Grid:\"")
    expect run_command("solution -", input: "Grid:\nAB\nA\nAcross:\nDown:")
      == refusal("line 3: this row has 1 square, but the first has 2")
  })
}

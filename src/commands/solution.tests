// Runs `solution` on a simulated machine.
import server/scenarios { CommandResult, run_command }
import ../main { barred, barred_grid, blocked, blocked_solution, with_tool }

test "the solution is printed from a file or from standard input" with scenarios {
  with_tool(() => {
    expect run_command("solution blocked.txt") == CommandResult { stdout: blocked_solution }
    expect run_command("solution -", input: blocked) == CommandResult { stdout: blocked_solution }
  })
}

test "the solution prints a note that the blank puzzle would withhold" with scenarios {
  file = barred.replace("Setter: Wren", "Setter: Wren\nNote: 7 across is ONE")
  lists = "Across\n1 LAMP\n5 GO\n6 TEA\n7 ONE\n\nDown\n1 LATE\n2 AGE\n3 MOAN\n4 PAGE\n"
  with_tool(() => {
    expect run_command("solution -", input: file) == CommandResult {
      exit_code: 1,
      stdout: "Late Tea\nSet by Wren\n7 across is ONE\nSolution\n\n{barred_grid}\n{lists}",
      stderr: "crossproof: not ready to publish: 1 correction to make\n",
    }
  })
}

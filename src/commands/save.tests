// Runs `save` on a simulated machine.
import server/scenarios { CommandResult, check_concurrent, read_file, run_command, write_file }
import ../main { blocked, blocked_blank, blocked_solution, page_names, refusal, unclued, with_tool }

test "save writes the three pages, even if there are corrections" with scenarios {
  with_tool(() => {
    expect run_command("save - --out a/b", input: unclued) == CommandResult {
      exit_code: 1,
      stderr: "crossproof: not ready to publish: 1 correction to make\n",
    }

    expect read_file("a/b/corrections.txt") == run_command("check -", input: unclued).stdout

    expect run_command("save blocked.txt --out a/b") == CommandResult {}
    expect read_file("a/b/blank.txt") == blocked_blank
    expect read_file("a/b/solution.txt") == blocked_solution
    expect read_file("a/b/corrections.txt") == "No corrections.\n"
  })
}

test "a note's leak and a missing entry stop the puzzle, and the leak isn't saved" with scenarios {
  faulty = "Note: 4 across is TRADE\n" + blocked
    .replace("Buy and sell", "Friend of 12A")
    .replace("See 1 across", "See 1 across, 99 down")
  expected = """
    line 1: this spells out the answer to 4 across, so the blank puzzle withholds it
    line 14, 4 across: the clue refers to 12 across, which isn't in the grid
    line 19, 2 down: the clue refers to 99 down, which isn't in the grid
    3 corrections.

    """

  with_tool(() => {
    expect run_command("save - --out pages", input: faulty).exit_code == 1
    expect read_file("pages/corrections.txt") == expected
    expect read_file("pages/blank.txt")
      == "[withheld]\n" + blocked_blank
        .replace("Buy and sell", "Friend of 12A")
        .replace("See 1 across", "See 1 across, 99 down")
  })
}

test "save doesn't replace its input" with scenarios {
  with_tool(() => {
    write_file("solution.txt", blocked)
    expect run_command("save solution.txt --out .")
      == refusal("the input is the folder's solution.txt, which would be replaced")
    expect read_file("solution.txt") == blocked
  })
}

test "save doesn't replace the file that its standard input came from" with scenarios {
  with_tool(() => {
    write_file("solution.txt", blocked)
    expect run_command("save - --out .", input: blocked)
      == refusal("the input is the folder's solution.txt, which would be replaced")
    expect read_file("solution.txt") == blocked
  })
}

test "save exits with 3 if it can't write" with scenarios {
  with_tool(() => {
    expect run_command("save blocked.txt --out blocked.txt").exit_code == 3
  })
}

test "two saves at once act as if one ran after the other" with scenarios {
  with_tool(
    () => check_concurrent(
      "save blocked.txt --out pages",
      "save - --out pages",
      second_input: unclued,
    )
  )
}

test "whatever fails, save's folder doesn't mix the pages of two puzzles" with scenarios {
  with_tool(() => {
    _ = run_command("save - --out pages", input: unclued)
    before = page_names.map(name => read_file("pages/{name}"))
    after: List<Text?> = [blocked_blank, blocked_solution, "No corrections.\n"]

    var exit_code = -1
    simulate(() => {
      exit_code = run_command("save blocked.txt --out pages").exit_code
    })

    found = page_names.map(name => read_file("pages/{name}"))
    saved = found.count(page => page is not none)
    expect found[..saved] == before[..saved] or found[..saved] == after[..saved]
    if exit_code == 0 { expect found == after }
  })
}

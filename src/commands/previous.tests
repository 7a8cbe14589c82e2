// Runs `blank` and `save` with `--previous` on a simulated machine.
import server/scenarios { CommandResult, read_file, run_command, write_file }
import ../main {
  barred, barred_grid, blocked, blocked_blank, blocked_solution, page_names, refusal, unclued,
  with_tool,
}

const blocked_over_barred = "{blocked_blank}\nPrevious solution: Late Tea\n\n{barred_grid}"

const untitled = """
  Setter: Wren
  Note: All answers are in the dictionary.

  Grid:
  CABIN
  H#L#U
  ALOFT
  R#O#T
  MUMMY

  Across:
  1 Log hut (5)
  4 High up (5)
  5 Wrapped pharaoh (5)

  Down:
  1 Amulet (5)
  2 Flower (5)
  3 Like praline (5)

  """

const untitled_grid = """
  ┏━━━┯━━━┯━━━┯━━━┯━━━┓
  ┃1  │   │2  │   │3  ┃
  ┃ C │ A │ B │ I │ N ┃
  ┠───┼───┼───┼───┼───┨
  ┃   │███│   │███│   ┃
  ┃ H │███│ L │███│ U ┃
  ┠───┼───┼───┼───┼───┨
  ┃4  │   │   │   │   ┃
  ┃ A │ L │ O │ F │ T ┃
  ┠───┼───┼───┼───┼───┨
  ┃   │███│   │███│   ┃
  ┃ R │███│ O │███│ T ┃
  ┠───┼───┼───┼───┼───┨
  ┃5  │   │   │   │   ┃
  ┃ M │ U │ M │ M │ Y ┃
  ┗━━━┷━━━┷━━━┷━━━┷━━━┛

  """

test "the previous solution goes under the blank puzzle" with scenarios {
  expected = CommandResult { stdout: blocked_over_barred }
  with_tool(() => {
    write_file("monday.txt", barred)
    expect run_command("blank blocked.txt --previous monday.txt") == expected
    expect run_command("blank - --previous monday.txt", input: blocked) == expected
    expect run_command("blank blocked.txt --previous -", input: barred) == expected
    expect run_command("blank blocked.txt --previous -", input: untitled)
      == CommandResult { stdout: "{blocked_blank}\nPrevious solution\n\n{untitled_grid}" }
  })
}

test "a title's serial number is printed, in today's puzzle and the previous one" with scenarios {
  title = "Night Shift No. {each("29,001", "1,234")}"
  with_tool(() => {
    write_file("monday.txt", barred.replace("Late Tea", title))
    page = blocked_over_barred.replace("Night Shift", title).replace("Late Tea", title)
    expect run_command(
      "blank - --previous monday.txt",
      input: blocked.replace("Night Shift", title),
    ) == CommandResult { stdout: page }
  })
}

test "the previous puzzle's mistakes aren't corrections" with scenarios {
  faulty = barred
    .replace("Title: Late Tea", "Title:\nTitle: Tea   for \\2\nTitle: Second Sitting")
    .replace("Leave (2)", "Leave for 9 down (3)")
    .replace("7 Single (3)\n", each("", "No number\n", "99999999999 Too large\n"))
  with_tool(() => {
    write_file("monday.txt", faulty)
    expect run_command("blank - --previous monday.txt", input: blocked)
      == CommandResult { stdout: blocked_over_barred.replace("Late Tea", "Tea for 2") }
  })
}

test "today's mistakes are corrections, even with a previous solution" with scenarios {
  faulty = blocked.replace("sell (5)", "sell (6)")
  with_tool(() => {
    write_file("today.txt", faulty)
    write_file("monday.txt", barred)
    expect run_command("blank today.txt --previous monday.txt") == CommandResult {
      exit_code: 1,
      stdout: blocked_over_barred.replace("sell (5)", "sell (6)"),
      stderr: "crossproof: not ready to publish: 1 correction to make\n",
    }
  })
}

test "blank prints nothing if the previous puzzle can't be used, and names it" with scenarios {
  with_tool(() => {
    write_file("monday.txt", untitled.replace("MUMMY", "M?MMY"))
    expect run_command("blank blocked.txt --previous monday.txt")
      == refusal("monday.txt: the grid isn't filled: row 5, column 2 is a ?")
    expect run_command("blank blocked.txt --previous x") == refusal("\"x\": no such file or folder")
    expect run_command("blank blocked.txt --previous -", input: [0xff])
      == refusal("standard input (-): the file isn't UTF-8 text")
    expect run_command("blank blocked.txt --previous -", input: "Date: Monday\n{barred}")
      == refusal("standard input (-): line 1: expected Title:, Setter:, Note: or Grid:")
    expect run_command("blank - --previous -", input: blocked)
      == refusal("FILE and --previous can't both be standard input (-)")
  })
}

test "today's solution isn't printed as the previous one" with scenarios {
  command = each("blank blocked.txt", "save blocked.txt --out pages")
  with_tool(() => {
    write_file("draft.txt", blocked.replace("T R A D E", "T R A C E"))
    for name in ["blocked.txt", "draft.txt"] {
      expect run_command("{command} --previous {name}")
        == refusal("{name}: its grid would give away today's solution")
    }

    expect read_file("pages/blank.txt") is none
  })
}

test "OLD is refused if it has most of today's letters, but few of its words" with scenarios {
  command = each("blank blocked.txt", "save blocked.txt --out pages")
  draft = blocked.replace("N I G H T", "M I G H T").replace("S I D E D", "S I D E S")
  with_tool(() => {
    write_file("old.txt", draft)
    expect run_command("{command} --previous old.txt")
      == refusal("old.txt: its grid would give away today's solution")
    expect read_file("pages/blank.txt") is none
  })
}

test "save puts the previous solution in blank.txt alone" with scenarios {
  with_tool(() => {
    write_file("monday.txt", barred)
    expect run_command("save blocked.txt --out pages --previous monday.txt") == CommandResult {}
    expect read_file("pages/blank.txt") == blocked_over_barred
    expect read_file("pages/solution.txt") == blocked_solution
    expect read_file("pages/corrections.txt") == "No corrections.\n"
  })
}

test "save leaves the folder alone if the previous puzzle can't be used" with scenarios {
  with_tool(() => {
    _ = run_command("save - --out pages", input: unclued)
    before = page_names.map(name => read_file("pages/{name}"))
    write_file("monday.txt", untitled.replace("ALOFT", "ALOF"))
    expect run_command("save blocked.txt --out pages --previous monday.txt")
      == refusal("monday.txt: line 7: this row has 4 squares, but the first has 5")
    expect page_names.map(name => read_file("pages/{name}")) == before
  })
}

test "save doesn't replace the previous puzzle's file" with scenarios {
  page = each(page_names)
  with_tool(() => {
    write_file(page, barred)
    expect run_command("save blocked.txt --out . --previous ./{page}")
      == refusal("./{page} is the folder's {page}, which would be replaced")
    expect run_command("save blocked.txt --out . --previous -", input: barred)
      == refusal("standard input (-) is the folder's {page}, which would be replaced")
    expect read_file(page) == barred
  })
}

test "the other commands don't take --previous" with scenarios {
  command = each("check blocked.txt", "solution blocked.txt", "regrid blocked.txt --grid new.txt")
  with_tool(() => {
    write_file("new.txt", "AB")
    outcome = run_command("{command} --previous -", input: barred)
    expect outcome.exit_code == 2 and outcome.stdout == "" and outcome.stderr.contains("--previous")
  })
}

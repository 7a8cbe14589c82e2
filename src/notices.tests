import ./helpers { puzzle_file }
import ./regrid { read_new_grid, read_old_puzzle, regrid }

fn notices_for(file: Str, rows: Str) -> List<Text> {
  regrid(read_old_puzzle(file), read_new_grid(rows)).notices.map(notice => "{notice}")
}

// 1 stays, 2 turns, 3 is lost and 4 becomes 3. The heading is line 1, and the clue is line 5.
fn notices_to(heading: Str, clue: Str) -> List<Text> {
  notices_for(puzzle_file("AT#GO#UP#IF", [clue], heading: [heading]), "AT#G#IF\n###O###")
}

test "an unread number is reported once, if its entry was lost, renumbered or turned" {
  text = "Friend of 4, 1, 3, 5, 2, 4 and 99999999999999999999"
  expect notices_to("", "1 {text}") == [2, 3, 4].map(n => "line 5: check {n} by eye")
  expect notices_to("{each("Title", "Note")}: {text}", "")
    == [2, 3, 4].map(n => "line 1: check {n} by eye")
}

test "a number is unread wherever check wouldn't take it for a reference" {
  expect notices_to("Title: 4 across", "") == ["line 1: check 4 by eye"]
  expect notices_to("", "1 Like {each("3D", "B3", "3-1", "003", "3 across, not 3")}")
    == ["line 5: check 3 by eye"]
}

test "a number isn't reported if it's read, hidden, or in a setter's name, length or answer" {
  heading = each("Setter: 4", "Note: 4 across", `Title: \4`)
  clue = each(`4 Like \2`, "4 Like 3 across", "4 See 2", "4,2 Phrase (4, 2 words) = 3")
  expect notices_to(heading, clue) == []
}

test "notices follow the old file's lines, and a dropped line has just one" {
  file = "Down:\n1 Like 2\nGrid:\nAT#GO\nS####\nAcross:\n2 Like 1\n1 Like 1"
  expect notices_for(file, "AT") == [
    "line 2: dropped the clue for 1 down",
    "line 7: dropped the clue for 2 across",
    "line 8: check 1 by eye",
  ]
}

test "a title's number in thousands is one number" {
  expect notices_to("Title: No. {each("4,003", "29,002", "2,003,004")}", "") == []
  expect notices_to("Title: 3,4", "") == ["line 1: check 3 by eye", "line 1: check 4 by eye"]
}

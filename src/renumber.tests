import ./helpers { grid_of }
import ./parts { parts_of }

fn label_from(name: Str) -> Label {
  number = name[..name.size - 1].to_int() else panic("a name is like 12a or 12d")
  Label { number, direction: if name.ends_with("a") { :across } else { :down } }
}

// Renumbers an across clue, with moves such as "1a>2d 5a>6a". The grid has 1, 5, 6 and 7 across and
// 1, 2, 3 and 4 down, before and after. Of those that aren't moved, just 7 across is kept.
// Linked answers are written like "1a/2d".
fn moved(line: Str, moves: Str, linked: Str = "") -> Text {
  grid = grid_of("ABCD\nEFGH\nIJKL\nMNOP")
  var kept: Kept = Map()
  for move in "7a>7a {moves}".words() {
    (from, some(to)) = move.cut('>') else panic("a move has a >")
    kept[label_from(from)] = label_from(to)
  }

  var old_links = Links()
  for answer in linked.words() {
    old_links.add(answer.split('/').map(name => label_from(name)))
  }

  new_links = old_links.carried_over(kept)
  change = Change { before: grid.numbering, after: grid.numbering, kept, old_links, new_links }
  tokens = tokenize(line)
  change.renumber_clue(parts_of(tokens, :across))
}

test "a clue's numbers change only their digits, if that's enough" {
  expect moved("1A & 5 across: Pet", "1a>5a 5a>6a") == "5A & 6 across: Pet"
  expect moved("1,5. Pet", "1a>2d 5a>6a") == "2,6. Pet"
  expect moved("7,2 Down payment", "2d>1d") == "7,1-Down Down payment"
  expect moved("7,2 down Pet", "2d>5a") == "7,5-Across Pet"
}

test "a clue that has turned keeps its numbers apart from its wording" {
  expect moved(each("1A: Pet", "1-Across: Pet", "1 across: Pet"), "1a>2d") == "2-Down: Pet"
  expect moved("1 Across, 7 Pet", "1a>2d") == "2-Down, 7 Pet"
  expect moved("1 Across the sea", "1a>2d") == "2 Across the sea"
  expect moved("1 Down, 3 to go", "1a>2d") == "2-Down Down, 3 to go"
  expect moved("1 Down, 9999999999 to go", "1a>2d") == "2-Down Down, 9999999999 to go"
}

test "references are renumbered from the right" {
  opening = each("7 Like", "7 See")
  expect moved("{opening} 2 and 3 down", "2d>1a 3d>5a") == "{opening} 1 and 5-Across"
  expect moved("{opening} 2 and 3 down", "2d>1d 3d>5a") == "{opening} 1-Down and 5-Across"
  expect moved("{opening} 2 and 3 down", "2d>1a 3d>4d") == "{opening} 1-Across and 4 down"
}

test "a hanging hyphen stays only while it stands for the right direction" {
  line = "7 Like 1- and 2-Down"
  expect moved(line, "1d>3d 2d>4d") == "7 Like 3- and 4-Down"
  expect moved(line, "1d>5a 2d>6a") == "7 Like 5- and 6-Across"
  expect moved(line, "1d>5a 2d>2d") == "7 Like 5-Across and 2-Down"
  expect moved(line, "1d>1d 2d>6a") == "7 Like 1-Down and 6-Across"
  expect moved(line, "2d>2d") == "7 Like [lost] and 2-Down"
  expect moved(line, "1d>1d") == "7 Like 1-Down and [lost]"
  expect moved("7 See 1- and 2-Down", "1d>5a 2d>2d") == "7 See 5-Across and 2-Down"
}

test "a reference that would no longer be read is written in full" {
  expect moved("7 A 4D, 4d or 4D's", "4d>3d") == "7 A 3-Down, 3d or 3D's"
  expect moved("7 Like 5,2 down", "5a>6a") == "7 Like 6-Across,[lost]"
  expect moved("7 Like 1, 2 and 3 down", "1d>1d 2d>5a 3d>3d")
    == "7 Like 1-Down, 5-Across and 3 down"
  expect moved("7 Pet (see 1, 5 and 6)", "5a>1a 6a>5a") == "7 Pet (see [lost], 1 and 5-Across)"
}

test "a bare number is read in the clue's new list" {
  expect moved("5 Pet (see 1)", "5a>2d 1a>1a") == "2 Pet (see 1-Across)"
  expect moved("5 See clue 1", "5a>2d 1a>1a") == "2 See clue 1-Across"
}

test "a length's note is renumbered, but not an answer or a hidden number" {
  expect moved(`7 \5 across, 5 (5, two words, like 5ac) = 5 across`, "5a>6a")
    == `7 \5 across, 5 (5, two words, like 6ac) = 5 across`
}

test "a number that wasn't a reference doesn't become one" {
  expect moved("7 We see 5 2 down fans", "") == `7 We see \5 [lost] fans`
  expect moved("7 We see 9999999999 2 down fans", "") == `7 We see \9999999999 [lost] fans`
  expect moved("7 See 2's; 6", "2d>1d") == "7 See 2's; 6"
  expect moved("7 A 2-DOWN-4D-3 down", "2d>5a 3d>3d") == `7 A 5-Across-\4D- 3 down`
}

test "wording doesn't become a length" {
  line = "7 Pet (5/2 down, in other words) of 5 across"
  expect moved(line, "5a>1d 2d>2d") == `7 Pet \(1-Down/2 down, in other words) of 1-Down`
  expect moved("{line} (4)", "5a>1d 2d>2d") == "7 Pet (1-Down/2 down, in other words) of 1-Down (4)"
}

test "a reference to a linked answer gets no more directions than it needs" {
  line = each("7 Like @", "7 See @")
  for (reference, moves, linked, expected) in [
    ("2/3-Down", "2d>1d 3d>2d", "2d/3d", "1/2-Down"),
    ("5/6 across", "5a>1d 6a>2d", "5a/6a", "1/2-Down"),
    ("1/2-Down", "1d>1d", "1d/2d", "1-Down/[lost]"),
    ("1/2- and 3-Down", "1a>5a 2d>2d 3d>3d", "1a/2d", "5/2- and 3-Down"),
    ("1-/2-Down", "1d>3d 2d>2d", "1d/2d", "3-/2-Down"),
  ] {
    expect moved(line.replace("@", reference), moves, linked) == line.replace("@", expected)
  }
}

test "joined numbers get a direction if they'd fit another linked answer" {
  expect moved("7 Like 5/2-Down", "5a>1a 1d>1d 2d>2d", "1d/2d") == "7 Like 1-Across/2-Down"
  expect moved("7 See 2/5", "2d>1d 5a>1a", "2d/5a 5a/2d") == "7 See 1-Down/1"
}

test "a linked answer has to fit a hanging hyphen's direction, and a list's" {
  expect moved("7 Like 1-/2-Down", "1d>3d 2d>2d", "1a/2d") == "7 Like 3-/2-Down"
  expect moved("7 Like 2/1 and 4 down", "1d>3d 2d>2d 4d>4d", "2d/1a") == "7 Like 2/3 and 4 down"
}

test "only a slash or a comma with no spaces joins numbers, and all of them count" {
  (reference, expected) = each(
    ("1/2", "3/2"),
    ("1, 2", "5, 2"),
    ("1 /2", "5 /2"),
    ("1&2", "5&2"),
    ("2/1", "2/5"),
    ("1/2/7", "5/2/7"),
  )
  expect moved("7 See {reference}", "1a>5a 1d>3d 2d>2d", "1d/2d") == "7 See {expected}"
}

test "each number is mended by itself before joined numbers are told from a linked answer" {
  expect moved("7 Like 3 and 5/2-Down", "3d>6a 5a>1a 1d>1d 2d>2d", "1d/2d")
    == "7 Like 6-Across and 1-Across/2-Down"
}

test "a number that's too large to read isn't hidden if a mend takes it out of a list" {
  expect moved("7 Like 9999999999, 4D and 5 across", "4d>3d 5a>5a")
    == "7 Like 9999999999, 3-Down and 5 across"
}

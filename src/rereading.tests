// Regrids generated puzzles, reads the output again, and compares the words that each line names.
// No two entries have the same letters, so an entry is kept just when the new grid has its word.
import random
import ./clue { Clue }
import ./crossword { Crossword, read_crossword }
import ./grid { Grid }
import ./helpers { puzzle_file }
import ./numbering { Label }
import ./proofread { proofread }
import ./regrid { read_new_grid, read_old_puzzle, regrid }

// The entries are 1, 5, 6 and 7 across, and 1, 2, 3 and 4 down.
const old_rows: Str = "ABCD\nEFGH\nIJKL\nMNOP"

// Lays most of the old words out one below another, in any order. A word may share its first
// square, and so its number, with a new entry that runs the other way.
fn new_rows(edit rng: random.Rng) -> Text {
  var words = ["ABCD", "EFGH", "IJKL", "MNOP", "AEIM", "BFJN", "CGKO", "DHLP"]
  rng.shuffle(edit words)
  var rows = List<Text>()
  for word in words[..words.size - rng.below(3)] {
    crossing = if rng.below(2) == 0 { "Z" } else { "#" }
    if rng.below(2) == 0 {
      rows += ["{word}", "{crossing}###"]
    } else {
      rows += ["{word[..1]}{crossing}##", "{word[1..2]}###", "{word[2..3]}###", "{word[3..]}###"]
    }

    rows.push("####")
  }

  rows.join("\n")
}

const directions = [
  "", "", "", "", "", "", " across", " down", "-Across", "-DOWN", " Down", "A", "D", "d", "ac",
  "'s", "D's", " down’s", "-Downs", "-", "-", "–", "'d", "-D", "a.m.",
]

const joints = [
  ",",
  ", ",
  "/",
  " & ",
  " and ",
  " or ",
  " to ",
  ", and ",
  " ",
  "-",
  "and ",
  ".",
  ": ",
  "; ",
  " see ",
  " (see ",
  ") ",
  " pet ",
  " AND-",
  ` \`,
  " [lost] ",
  "",
]

fn any_of(choices: [Str], edit rng: random.Rng) -> Str { choices[rng.below(choices.size)] }

// The grid has no 8.
fn numbers(count: Int, between: [Str], edit rng: random.Rng) -> Text {
  var text = ""
  for index in 0..count {
    if index > 0 { text.add(any_of(between, edit rng)) }
    text.add_int(1 + rng.below(8))
    text.add(any_of(directions, edit rng))
  }

  text
}

fn phrase(edit rng: random.Rng) -> Text {
  count = 1 + rng.below(5)
  numbers(count, joints, edit rng)
}

fn clue_line(edit rng: random.Rng) -> Text {
  parts = 1 + rng.below(2)
  var line = numbers(parts, [",", "/", " & "], edit rng)
  line.add(any_of([" ", ": ", " Like ", " See ", ": See clues ", " Down, ", " Across: "], edit rng))
  line.add(phrase(edit rng))
  match rng.below(4) {
    0 => line.add(" (4) = {phrase(edit rng)}")
    1 => line.add(" (4, two words, see {phrase(edit rng)})")
    else => {}
  }

  line
}

// Leaves out any entry that the grid lacks, or whose word isn't wanted.
fn words_at(labels: [Label], grid: Grid, wanted: Set<Text>) -> List<Text> {
  labels
    .filter(label => grid.numbering.entries.has(label))
    .map(label => grid.word(label))
    .filter(word => wanted.has(word))
}

fn named_by(clue: Clue) -> List<Label> {
  if clue.see is some(target) { [target] + clue.references } else { clue.references }
}

fn expect_same_words(file: Str, rows: Str) {
  before = read_crossword(file)
  is_usable = before.unreadable.is_empty()
    and before.clues[0].entries.all(label => before.grid.numbering.entries.has(label))
  if not is_usable { return }

  output = regrid(read_old_puzzle(file), read_new_grid(rows)).file
  after = read_crossword(output)
  kept = Set.of(after.grid.numbering.entries.map((label, _) => after.grid.word(label)))
  var pairs = List<(List<Label>, List<Label>, Size?)>()
  pairs.push(
    (before.heading[0].references, after.heading[0].references, after.heading[0].lost_after)
  )

  old_clue = before.clues[0]
  needed = if old_clue.see is none {
    old_clue.entries
  } else {
    old_clue.entries + named_by(old_clue)
  }

  carried = after.clues.filter(clue => not clue.printed.wording.is_empty())
  if not old_clue.printed.wording.is_empty() {
    expect carried.size
      == if words_at(needed, before.grid, kept).size == needed.size { 1 } else { 0 }
  }

  for clue in carried {
    if old_clue.see is not none { expect clue.see is not none }
    pairs.push((old_clue.entries, clue.entries, none))
    pairs.push((named_by(old_clue), named_by(clue), clue.lost_after))
  }

  for (old_labels, new_labels, lost_after) in pairs {
    found = new_labels.map(label => words_at([label], after.grid, kept).join(""))
    expect (file, output, found) == (file, output, words_at(old_labels, before.grid, kept))
    if new_labels.size < old_labels.size {
      expect lost_after is not none and not proofread(after).is_empty()
    }
  }
}

test "however a line is written, it names the same words after regridding" (seed: u64) {
  var rng = random.new(seed)
  for _ in 0..200 {
    note = phrase(edit rng)
    lists = any_of(["Across:\n@\nDown:", "Across:\nDown:\n@"], edit rng)
    clue = clue_line(edit rng)
    expect_same_words(
      "Note: We see {note}\nGrid:\n{old_rows}\n{lists.replace("@", clue)}",
      new_rows(edit rng),
    )
  }
}

test "a linked answer's numbers among others name the same words after regridding" (seed: u64) {
  var rng = random.new(seed)
  for _ in 0..200 {
    head = any_of(["1/2", "2/1", "1/1a", "2/1a", "1/5", "1/2/3"], edit rng)
    parts = head.trim_suffix("a").split('/').map(number => number + any_of(directions, edit rng))
    var note = phrase(edit rng)
    note.add(any_of(joints, edit rng) + parts.join("/"))
    note.add(any_of(joints, edit rng))
    note.add(phrase(edit rng))
    expect_same_words(
      puzzle_file(old_rows, down: ["{head} Phrase"], heading: ["Note: We see {note}"]),
      new_rows(edit rng),
    )
  }
}

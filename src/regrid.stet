// Fits a puzzle's file to a changed grid.
import ./clue { Clue, links_among }
import ./crossword { Crossword, Section, lines_of, read_crossword, tidied }
import ./grid { Grid, Line, read_grid, unfilled }
import ./heading { HeadingLine }
import ./layout { Direction }
import ./matching { Kept, kept_entries }
import ./notices { Notice, doubts_in_clue, doubts_in_heading }
import ./numbering { Label }
import ./parts { parts_of }
import ./renumber { Change }
import ./tokens { tokenize }

// The puzzle before the change, and the tidied lines that it was read from.
pub type OldPuzzle { crossword: Crossword, lines: List<Text> }

pub type UnusableLine = unreadable(line: Int) | no_such_entry(line: Int, label: Label)

pub UnusableLine is Shown {
  fn text(self) -> Text {
    match self {
      :unreadable(line) => "line {line}: this can't be read as a clue"
      :no_such_entry(line, label) => "line {line}: the grid has no {label}"
    }
  }
}

fn UnusableLine.line(self) -> Int {
  match self {
    :unreadable(line) | :no_such_entry(line, _) => line
  }
}

// The puzzle needn't pass, but it has to say which words each clue is for.
pub fn read_old_puzzle(contents: Str) -> OldPuzzle {
  crossword = read_crossword(contents)
  var unusable = crossword.unreadable.map(bad => UnusableLine.unreadable(bad.line))
  for clue in crossword.clues {
    for label in clue.entries {
      if not crossword.grid.numbering.entries.has(label) {
        unusable.push(:no_such_entry(clue.line, label))
      }
    }
  }

  if unusable.min_by(bad => bad.line()) is some(first) { fail first }
  OldPuzzle { crossword, lines: lines_of(contents).map(line => tidied(line)) }
}

fn OldPuzzle.line(self, number: Int) -> Str { @lines[number - 1] }

// The grid after the change, and its rows as they were written.
pub type NewGrid { grid: Grid, rows: List<Text> }

pub fn read_new_grid(contents: Str) -> NewGrid {
  as_written = lines_of(contents)
  texts = as_written.map(line => tidied(line))
  var lines = List<Line>()
  for index, text in texts {
    if not text.is_empty() { lines.push(Line { number: index + 1, text }) }
  }

  NewGrid { grid: read_grid(lines), rows: lines.map(line => "{as_written[line.number - 1]}") }
}

pub data Regridded { file: Text, notices: List<Notice> }

// A line of the new file, and the entry that it's listed under.
data Listed { label: Label, text: Text }

pub fn regrid(puzzle: OldPuzzle, new_grid: NewGrid) -> Regridded {
  Crossword { heading, grid, clues, .. } = puzzle.crossword
  kept = kept_entries(grid, new_grid.grid)
  old_links = links_among(clues)
  new_links = old_links.carried_over(kept)
  change = Change {
    before: grid.numbering,
    after: new_grid.grid.numbering,
    kept,
    old_links,
    new_links,
  }

  dropped = dropped_lines(clues, change.kept)
  var draft = Draft {}
  {
    for line in heading { draft.carry_heading(line, puzzle.line(line.line), change) }
    for index, clue in clues {
      if dropped.has(index) {
        draft.notices.push(:dropped(clue.line, clue.label()))
      } else {
        draft.carry_clue(clue, puzzle.line(clue.line), change)
      }
    }
  } catch _ {
    panic("these lines have all been read before")
  }

  states_lengths = clues.any(clue => clue.length is not none)
  for label, _ in change.after.entries {
    if draft.covered.has(label) { continue }
    draft.listed.push(unclued_line(label, new_grid.grid, states_lengths))
  }

  draft.listed.sort_by_int(line => line.label.number)
  draft.notices.sort_by(notice => notice.sort_key())
  Regridded { file: file_of(draft.heading, new_grid.rows, draft.listed), notices: draft.notices }
}

// What has been carried over so far.
type Draft {
  heading: List<Text> = [],
  listed: List<Listed> = [],
  covered: Set<Label> = Set(),
  notices: List<Notice> = [],
}

fn Draft.carry_heading(edit self, heading: HeadingLine, text: Str, change: Change) {
  (key, some(value)) = text.cut(':') else panic("a heading line has a key")
  @heading.push(if heading.field.is_prose { "{key}:{change.renumber_note(value)}" } else { text })
  for number in doubts_in_heading(value, heading.field, change) {
    @notices.push(:check_by_eye(heading.line, number))
  }
}

fn Draft.carry_clue(edit self, clue: Clue, text: Str, change: Change) {
  tokens = tokenize(text)
  parts = parts_of(tokens, clue.label().direction)
  @listed.push(Listed { label: change.kept[clue.label()], text: change.renumber_clue(parts) })
  for label in clue.entries { @covered.add(change.kept[label]) }
  for number in doubts_in_clue(parts, change) { @notices.push(:check_by_eye(clue.line, number)) }
}

// Returns their positions among the clues.
fn dropped_lines(clues: [Clue], kept: Kept) -> Set<Int> {
  // A real clue is dropped just when one of its own entries is lost.
  claim every index, clue in clues {
    if clue.see is none {
      result.has(index) == any label in clue.entries { not kept.has(label) }
    }
  }

  var pending = List<Int>(), see_lines_to = Map<Label, List<Int>>()
  for index, clue in clues {
    invariant are_see_lines(see_lines_to, clues)
    invariant every at, other in clues {
      if other.see is none {
        pending.has(at) == (at < index and needs_a_lost_entry(other, kept))
      }
    }

    if clue.see is some(target) { see_lines_to.get_or_insert(target, []).push(index) }
    if needs_a_lost_entry(clue, kept) { pending.push(index) }
  }

  // A dropped line takes the "See" lines that lead to it.
  var dropped = Set<Int>()
  while pending.pop() is some(index) {
    invariant are_see_lines(see_lines_to, clues)
    invariant every at, clue in clues {
      if clue.see is none {
        (pending.has(at) or dropped.has(at)) == needs_a_lost_entry(clue, kept)
      }
    }

    dropped.add(index)
    if see_lines_to.swap_remove(clues[index].label()) is some(see_lines) { pending += see_lines }
  }

  dropped
}

spec fn are_see_lines(positions: Map<Label, List<Int>>, clues: [Clue]) -> Bool {
  every _, group in positions {
    every at in group { 0 <= at < clues.size and clues[at].see is not none }
  }
}

fn needs_a_lost_entry(clue: Clue, kept: Kept) -> Bool {
  if clue.entries.any(label => not kept.has(label)) { return true }
  target = clue.see else return false
  not kept.has(target) or clue.references.any(label => not kept.has(label))
}

fn unclued_line(label: Label, grid: Grid, states_lengths: Bool) -> Listed {
  letters = grid.word(label)
  var text = "{label.number}"
  if states_lengths { text.add(" ({letters.char_count()})") }
  if not letters.char_list().has(unfilled) { text.add(" = {letters}") }
  Listed { label, text }
}

fn file_of(heading: [Text], rows: [Text], listed: [Listed]) -> Text {
  top = if heading.is_empty() { "" } else { heading.join("\n") + "\n\n" }
  sections = [
    section(:grid, rows),
    section(:across, list_of(:across, listed)),
    section(:down, list_of(:down, listed)),
  ]

  top + sections.join("\n")
}

fn list_of(direction: Direction, listed: [Listed]) -> List<Text> {
  listed.filter(line => line.label.direction == direction).map(line => line.text)
}

fn section(name: Section, lines: [Text]) -> Text {
  var text = "{name.name_line}\n"
  for line in lines { text.add("{line}\n") }
  text
}

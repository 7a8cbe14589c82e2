// Checks the clues against the grid.
import ./answers { answer_fault, given_away_by, given_away_reference, gives_away_answer }
import ./clue { Clue }
import ./corrections { ClueFault, Correction, GridFault }
import ./crossword { Crossword }
import ./grid { Grid, unfilled }
import ./heading { HeadingLine }
import ./layout { Direction }
import ./numbering { Entry, Label }

type Entries = Map<Label, Entry>

// A crossword passes if this returns nothing.
pub fn proofread(crossword: Crossword) -> List<Correction> {
  spec entries = crossword.grid.numbering.entries
  claim if result.is_empty() {
    every label, _ in entries { is_covered(label, crossword.clues) }
  }

  claim if result.is_empty() {
    every clue in crossword.clues { fits(clue, entries) }
  }

  claim if result.is_empty() {
    every clue in crossword.clues { leads_to_a_clue(clue, crossword.clues) }
  }

  claim if result.is_empty() {
    every line in crossword.heading { is_in_grid(line.references, entries) }
  }

  grid = crossword.grid
  clues = crossword.clues
  var corrections = grid_faults(grid).map(fault => Correction.in_grid(fault))
  corrections += crossword.heading.flat_map(line => faults_in_heading(line, grid, clues))
  corrections += crossword.unreadable.map(bad => Correction.unreadable(bad.line, bad.reason))
  corrections += misplaced_clues(clues)
  corrections += faulty_clues(grid, clues)
  corrections += faulty_see_lines(clues)
  corrections += missing_lengths(clues)
  corrections += missing_clues(grid, clues)
  corrections.sorted_by(correction => correction.sort_key())
}

spec fn is_covered(label: Label, clues: [Clue]) -> Bool {
  any clue in clues { clue.entries.has(label) }
}

spec fn fits(clue: Clue, entries: Entries) -> Bool {
  is_in_grid(clue.entries, entries)
    and has_right_length(clue, entries)
    and is_in_grid(clue.references, entries)
}

// The stated words add up to the squares of all of the clue's entries.
spec fn has_right_length(clue: Clue, entries: Entries) -> Bool {
  length = clue.length else return true
  length.words.sum() == clue.entries.sum(label => entries.get(label)?.length else 0)
}

// A "See" line sends the solver to a real clue, which links this entry or names it in its wording.
spec fn leads_to_a_clue(clue: Clue, clues: [Clue]) -> Bool {
  target = clue.see else return true
  any other in clues {
    other.entries[0] == target
      and other.see is none
      and (other.entries.has(clue.entries[0]) or other.references.has(clue.entries[0]))
  }
}

spec fn is_in_grid(labels: [Label], entries: Entries) -> Bool {
  every label in labels { entries.has(label) }
}

fn correction_to(clue: Clue, fault: ClueFault) -> Correction {
  :in_clue(clue.line, clue.label(), fault)
}

fn grid_faults(grid: Grid) -> List<GridFault> {
  layout = grid.numbering.layout
  var faults = List<GridFault>()
  if grid.numbering.entries.is_empty() { faults.push(:no_entries) }
  for at, letter in grid.letters {
    if letter == unfilled { faults.push(:unfilled_square(at)) }
    is_in_an_entry = Direction.all.any(direction => {
      layout.joins_next(at, direction) or layout.joins_next(at.moved(direction, -1), direction)
    })

    if not is_in_an_entry { faults.push(:lone_square(at)) }
  }

  faults
}

fn faults_in_heading(line: HeadingLine, grid: Grid, clues: [Clue]) -> List<Correction> {
  var corrections = line.references
    .filter(label => not grid.numbering.entries.has(label))
    .map(label => Correction.in_heading(line.line, :dangling_reference(label)))
  if given_away_by(line, grid, clues) is some(label) {
    corrections.push(:in_heading(line.line, :gives_away_answer(label)))
  }

  corrections
}

fn missing_clues(grid: Grid, clues: [Clue]) -> List<Correction> {
  claim result.is_empty() == every label, _ in grid.numbering.entries { is_covered(label, clues) }

  covered = Set.of(clues.flat_map(clue => clue.entries))
  grid.numbering.entries.filter_map((label, entry) => {
    if covered.has(label) { none } else { Correction.no_clue(label, grid.word(label), entry.start) }
  })
}

// An entry is listed once, in order, and is part of one answer. A "See" line isn't an answer.
fn misplaced_clues(clues: [Clue]) -> List<Correction> {
  var corrections = List<Correction>()
  var listed_on = Map<Label, Int>()
  var answered_on = Map<Label, Int>()
  for index, clue in clues {
    label = clue.label()
    if index > 0 {
      previous = clues[index - 1].label()
      if previous.direction == label.direction and previous.number > label.number {
        corrections.push(correction_to(clue, :out_of_order(previous)))
      }
    }

    if listed_on.get(label) is some(other_line) {
      corrections.push(correction_to(clue, :clued_twice(label, other_line)))
      continue
    }

    listed_on[label] = clue.line
    if clue.see is not none { continue }
    for part in clue.entries {
      if answered_on.get(part) is some(other_line) {
        corrections.push(correction_to(clue, :clued_twice(part, other_line)))
      } else {
        answered_on[part] = clue.line
      }
    }
  }

  corrections
}

fn faulty_clues(grid: Grid, clues: [Clue]) -> List<Correction> {
  claim if result.is_empty() {
    every clue in clues { fits(clue, grid.numbering.entries) }
  }

  var corrections = List<Correction>()
  for clue in clues {
    corrections += faults_in(clue, grid).map(fault => correction_to(clue, fault))
  }

  corrections
}

fn faults_in(clue: Clue, grid: Grid) -> List<ClueFault> {
  claim if result.is_empty() { fits(clue, grid.numbering.entries) }

  entries = grid.numbering.entries
  var faults = clue.entries
    .filter(label => not entries.has(label))
    .map(label => ClueFault.no_such_entry(label))
  if faults.is_empty() and length_fault(clue, entries) is some(fault) { faults.push(fault) }
  if clue.printed.wording.is_empty() { faults.push(:no_wording) }
  faults += clue.references
    .filter(label => not entries.has(label))
    .map(label => ClueFault.dangling_reference(label))

  // "See 1,5" spells out the linked answer, so it may name the entry that it's listed under.
  if clue.see is none and clue.references.has(clue.label()) { faults.push(:self_reference) }
  if answer_fault(clue, grid) is some(fault) { faults.push(fault) }
  if gives_away_answer(clue, grid) { faults.push(:gives_away_answer) }
  if given_away_reference(clue, grid) is some(label) { faults.push(:gives_away_reference(label)) }
  faults
}

fn length_fault(clue: Clue, entries: Entries) -> ClueFault? {
  require clue.entries.all(label => entries.has(label))
  claim (result is none) == has_right_length(clue, entries)

  length = try clue.length
  stated = length.words.sum(letters => Int(letters))
  parts = clue.entries.map(label => entries[label].length)
  if stated == parts.sum() { none } else { :wrong_length(stated, parts) }
}

// A puzzle may state no lengths at all, as American ones do.
fn missing_lengths(clues: [Clue]) -> List<Correction> {
  if clues.all(clue => clue.length is none) { return [] }
  clues.filter_map(clue => {
    if clue.length is none and clue.see is none { correction_to(clue, :no_length) } else { none }
  })
}

fn faulty_see_lines(clues: [Clue]) -> List<Correction> {
  claim if result.is_empty() {
    every clue in clues { leads_to_a_clue(clue, clues) }
  }

  // An entry that's listed twice is reported elsewhere, so either clue will do.
  var positions = Map<Label, Int>()
  for index, clue in clues {
    invariant every label, at in positions {
      0 <= at < clues.size and clues[at].entries[0] == label and clues[at].see is none
    }

    if clue.see is none { positions[clue.label()] = index }
  }

  var corrections = List<Correction>()
  for index, clue in clues {
    invariant if corrections.is_empty() {
      every done in clues[..index] { leads_to_a_clue(done, clues) }
    }

    target = clue.see else continue
    at = positions.get(target) else {
      corrections.push(correction_to(clue, :see_leads_nowhere(target)))
      continue
    }

    if see_fault(clue, clues[at]) is some(fault) { corrections.push(correction_to(clue, fault)) }
  }

  corrections
}

// American puzzles link entries in the wording, as in "With 5-Down, a late visitor". The length in
// such a clue is that of its own entry, so the "See" line has to state the other.
fn see_fault(see_line: Clue, target: Clue) -> ClueFault? {
  if target.entries.has(see_line.label()) { return none }
  if not target.references.has(see_line.label()) { return :see_leads_nowhere(target.label()) }
  if target.length is not none and see_line.length is none { :no_length } else { none }
}

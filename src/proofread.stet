// Checks the clues against the grid.
import ./answers {
  Answers, answer_fault, answers_in, given_away_by, given_away_entry, gives_away_answer,
}
import ./clue { Clue }
import ./corrections { ClueFault, Correction, GridFault }
import ./crossword { Crossword }
import ./grid { Grid, unfilled }
import ./heading { HeadingLine }
import ./layout { Direction }
import ./numbering { Label }
import ./rules {
  Entries, an_entry_has_one_clue, has_length_it_needs, has_right_length, is_answered, is_covered,
  is_in_grid, is_listed, is_sound, is_sound_clue, is_sound_grid, is_sound_heading, is_well_placed,
  leads_to_a_clue, leads_to_its_own_clue, no_see_line_leads_astray, states_all_lengths_or_none,
}

// A crossword passes if this returns nothing.
pub fn proofread(crossword: Crossword) -> List<Correction> {
  // Every rule in `is_sound` is enforced, and nothing is refused for any other reason.
  claim result.is_empty() == is_sound(crossword)

  // This follows from those rules, but none of them says it.
  claim if result.is_empty() {
    every clue in crossword.clues { leads_to_its_own_clue(clue, crossword.clues) }
  }

  grid = crossword.grid
  clues = crossword.clues
  var corrections = grid_faults(grid).map(fault => Correction.in_grid(fault))
  corrections += crossword.heading.flat_map(line => faults_in_heading(line, grid, clues))
  corrections += crossword.unreadable.map(bad => Correction.unreadable(bad.line, bad.reason))
  corrections += misplaced_clues(clues)
  corrections += faulty_clues(grid, clues)
  corrections += faulty_see_lines(clues)
  corrections += missing_lengths(clues)
  corrections += missing_clues(grid, clues)
  prove if corrections.is_empty() {
    every clue in clues { leads_to_its_own_clue(clue, clues) }
  } by {
    no_see_line_leads_astray(clues)
  }

  corrections.sorted_by(correction => correction.sort_key())
}

fn correction_to(clue: Clue, fault: ClueFault) -> Correction {
  :in_clue(clue.line, clue.label(), fault)
}

fn grid_faults(grid: Grid) -> List<GridFault> {
  claim result.is_empty() == is_sound_grid(grid)

  layout = grid.numbering.layout
  var faults = List<GridFault>()
  if grid.numbering.entries.is_empty() { faults.push(:no_entries) }
  for at, letter in grid.letters {
    if letter == unfilled { faults.push(:unfilled_square(at)) }
    is_in_an_entry = Direction.all.any(direction => {
      layout.joins_next(at, direction) or layout.joins_next(at.moved(direction, -1), direction)
    })

    if not is_in_an_entry { faults.push(:lone_square(at)) }
  }

  faults
}

type BrokenReference = dangling(Label) | lost

// Returns them in the order of their line.
fn broken_references(
  references: [Label],
  lost_after: Size?,
  entries: Entries,
) -> List<BrokenReference> {
  claim result.is_empty() == (is_in_grid(references, entries) and lost_after is none)

  var broken =
    references.filter(label => not entries.has(label)).map(label => BrokenReference.dangling(label))
  if lost_after is some(count) {
    broken.insert(references[..count].count(label => not entries.has(label)), :lost)
  }

  broken
}

fn faults_in_heading(line: HeadingLine, grid: Grid, clues: [Clue]) -> List<Correction> {
  claim result.is_empty() == is_sound_heading(line, grid, clues)

  broken = broken_references(line.references, line.lost_after, grid.numbering.entries)
  var corrections = broken.map(reference => match reference {
    :dangling(label) => Correction.in_heading(line.line, :dangling_reference(label))
    :lost => Correction.in_heading(line.line, :lost_reference)
  })

  if given_away_by(line, grid, clues) is some(label) {
    corrections.push(:in_heading(line.line, :gives_away_answer(label)))
  }

  corrections
}

fn missing_clues(grid: Grid, clues: [Clue]) -> List<Correction> {
  claim result.is_empty() == every label, _ in grid.numbering.entries { is_covered(label, clues) }

  covered = Set.of(clues.flat_map(clue => clue.entries))
  grid.numbering.entries.filter_map((label, entry) => {
    if covered.has(label) { none } else { Correction.no_clue(label, grid.word(label), entry.start) }
  })
}

// An entry is listed once, in order, and is part of one answer. A "See" line isn't an answer.
fn misplaced_clues(clues: [Clue]) -> List<Correction> {
  claim result.is_empty() == is_well_placed(clues)

  var corrections = List<Correction>()
  var listed_on = Map<Label, Int>()
  var answered_on = Map<Label, Int>()
  for index, clue in clues {
    invariant corrections.is_empty() == is_well_placed(clues[..index])
    invariant if corrections.is_empty() {
      every label: Label {
        listed_on.has(label) == is_listed(label, clues[..index])
          and answered_on.has(label) == is_answered(label, clues[..index])
      }
    }

    label = clue.label()
    if index > 0 {
      previous = clues[index - 1].label()
      if previous.direction == label.direction and previous.number > label.number {
        corrections.push(correction_to(clue, :out_of_order(previous)))
      }
    }

    if listed_on.get(label) is some(other_line) {
      corrections.push(correction_to(clue, :clued_twice(label, other_line)))
      continue
    }

    listed_on[label] = clue.line
    if clue.see is not none { continue }
    corrections += record_answer(clue, edit answered_on)
  }

  corrections
}

// Returns a correction for each of the clue's entries that's already part of an answer.
fn record_answer(clue: Clue, edit answered_on: Map<Label, Int>) -> List<Correction> {
  spec parts = clue.entries
  claim every label: Label {
    answered_on.has(label) == ((old answered_on).has(label) or parts.has(label))
  }

  claim result.is_empty() == every at in 0..parts.size {
    not parts[..at].has(parts[at]) and not (old answered_on).has(parts[at])
  }

  var corrections = List<Correction>()
  for part in clue.entries {
    if answered_on.get(part) is some(other_line) {
      corrections.push(correction_to(clue, :clued_twice(part, other_line)))
    } else {
      answered_on[part] = clue.line
    }
  }

  corrections
}

fn faulty_clues(grid: Grid, clues: [Clue]) -> List<Correction> {
  claim result.is_empty()
    == every clue in clues { is_sound_clue(clue, grid, answers_in(grid, clues)) }

  answers = answers_in(grid, clues)
  var corrections = List<Correction>()
  for clue in clues {
    corrections += faults_in(clue, grid, answers).map(fault => correction_to(clue, fault))
  }

  corrections
}

fn faults_in(clue: Clue, grid: Grid, answers: Answers) -> List<ClueFault> {
  claim result.is_empty() == is_sound_clue(clue, grid, answers)

  entries = grid.numbering.entries
  var faults = clue.entries
    .filter(label => not entries.has(label))
    .map(label => ClueFault.no_such_entry(label))
  if faults.is_empty() and length_fault(clue, entries) is some(fault) { faults.push(fault) }
  if clue.printed.wording.is_empty() { faults.push(:no_wording) }
  broken = broken_references(clue.references, clue.lost_after, entries)
  faults += broken.map(reference => match reference {
    :dangling(label) => ClueFault.dangling_reference(label)
    :lost => ClueFault.lost_reference
  })

  // "See 1,5" spells out the linked answer, so it may name the entry that it's listed under.
  if clue.see is none and clue.references.has(clue.label()) { faults.push(:self_reference) }
  if answer_fault(clue, grid) is some(fault) { faults.push(fault) }
  if gives_away_answer(clue, grid, answers) { faults.push(:gives_away_answer) }
  if given_away_entry(clue, grid, answers) is some(label) { faults.push(:gives_away_entry(label)) }
  faults
}

fn length_fault(clue: Clue, entries: Entries) -> ClueFault? {
  require clue.entries.all(label => entries.has(label))
  claim (result is none) == has_right_length(clue, entries)

  length = try clue.length
  stated = length.words.sum(letters => Int(letters))
  parts = clue.entries.map(label => entries[label].length)
  if stated == parts.sum() { none } else { :wrong_length(stated, parts) }
}

// A puzzle may state no lengths at all, as American ones do.
fn missing_lengths(clues: [Clue]) -> List<Correction> {
  claim result.is_empty() == states_all_lengths_or_none(clues)

  if clues.all(clue => clue.length is none) { return [] }
  clues.filter_map(clue => {
    if clue.length is none and clue.see is none { correction_to(clue, :no_length) } else { none }
  })
}

fn faulty_see_lines(clues: [Clue]) -> List<Correction> {
  claim if result.is_empty() {
    every clue in clues { leads_to_a_clue(clue, clues) }
  }

  claim if is_well_placed(clues) {
    result.is_empty() == every clue in clues {
      leads_to_a_clue(clue, clues) and has_length_it_needs(clue, clues)
    }
  }

  // An entry that's listed twice is reported elsewhere, so either clue will do.
  var positions = Map<Label, Int>()
  for index, clue in clues {
    invariant every label, at in positions {
      0 <= at < clues.size and clues[at].entries[0] == label and clues[at].see is none
    }

    invariant every done in clues[..index] {
      done.see is not none or positions.has(done.entries[0])
    }

    if clue.see is none { positions[clue.label()] = index }
  }

  answered = answered_entries(clues)
  var corrections = List<Correction>()
  for index, clue in clues {
    invariant if corrections.is_empty() {
      every done in clues[..index] { leads_to_a_clue(done, clues) }
    }

    invariant if is_well_placed(clues) {
      corrections.is_empty() == every done in clues[..index] {
        leads_to_a_clue(done, clues) and has_length_it_needs(done, clues)
      }
    }

    target = clue.see else continue
    at = positions.get(target) else {
      corrections.push(correction_to(clue, :see_leads_nowhere(target)))
      continue
    }

    // No other clue is listed under the target, so this is the only one to check.
    prove if is_well_placed(clues) {
      every other in clues {
        if other.entries[0] == target { identical(other, clues[at]) }
      }
    } by {
      an_entry_has_one_clue(clues)
    }

    if see_fault(clue, clues[at], answered) is some(fault) {
      // A sound "See" line is never reported.
      prove if is_well_placed(clues) {
        not (leads_to_a_clue(clue, clues) and has_length_it_needs(clue, clues))
      }

      corrections.push(correction_to(clue, fault))
    }
  }

  corrections
}

fn answered_entries(clues: [Clue]) -> Set<Label> {
  claim every label: Label { result.has(label) == is_answered(label, clues) }

  Set.of(clues.filter(clue => clue.see is none).flat_map(clue => clue.entries))
}

// American puzzles link entries in the wording, as in "With 5-Down, a late visitor". The length in
// such a clue is that of its own entry, so the "See" line has to state the other.
fn see_fault(see_line: Clue, target: Clue, answered: Set<Label>) -> ClueFault? {
  claim (result is none) == every part in see_line.entries {
    target.entries.has(part)
      or (target.references.has(part)
        and not answered.has(part)
        and (target.length is none or see_line.length is not none))
  }

  unlinked = see_line.entries.filter(part => not target.entries.has(part))
  if unlinked.is_empty() { return none }
  if unlinked.any(part => not target.references.has(part)) {
    return :see_leads_nowhere(target.label())
  }

  if unlinked.any(part => answered.has(part)) { return :see_leads_astray(target.label()) }
  if target.length is not none and see_line.length is none { :no_length } else { none }
}

// What it means for a crossword to be sound. The proofreader's claims are stated in these terms.
import ./answers { Answers, answer_fault, answers_in, given_away_by, is_withheld }
import ./clue { Clue }
import ./crossword { Crossword }
import ./grid { Grid }
import ./heading { HeadingLine }
import ./layout { Layout, Position }
import ./numbering { Entry, Label }

pub type Entries = Map<Label, Entry>

pub spec fn is_sound(crossword: Crossword) -> Bool {
  grid = crossword.grid
  clues = crossword.clues
  crossword.unreadable.is_empty()
    and is_sound_grid(grid)
    and (every line in crossword.heading { is_sound_heading(line, grid, clues) })
    and (every label, _ in grid.numbering.entries { is_covered(label, clues) })
    and (every clue in clues { is_sound_clue(clue, grid, answers_in(grid, clues)) })
    and (every clue in clues { leads_to_a_clue(clue, clues) })
    and (every clue in clues { has_length_it_needs(clue, clues) })
    and is_well_placed(clues)
    and states_all_lengths_or_none(clues)
}

// There's an entry, and every white square is filled and is open to a neighbor.
pub spec fn is_sound_grid(grid: Grid) -> Bool {
  not grid.numbering.entries.is_empty()
    and every at, letter in grid.letters { letter != '?' and is_joined(grid.numbering.layout, at) }
}

spec fn is_joined(layout: Layout, at: Position) -> Bool {
  layout.is_open(at, :across, -1)
    or layout.is_open(at, :across, 0)
    or layout.is_open(at, :down, -1)
    or layout.is_open(at, :down, 0)
}

pub spec fn is_sound_heading(line: HeadingLine, grid: Grid, clues: [Clue]) -> Bool {
  is_in_grid(line.references, grid.numbering.entries)
    and line.lost_after is none
    and given_away_by(line, grid, clues) is none
}

pub spec fn is_sound_clue(clue: Clue, grid: Grid, answers: Answers) -> Bool {
  fits(clue, grid.numbering.entries)
    and clue.lost_after is none
    and not clue.printed.wording.is_empty()
    and (clue.see is not none or not clue.references.has(clue.entries[0]))
    and answer_fault(clue, grid) is none
    and not is_withheld(clue, grid, answers)
}

// Each list rises, no entry is listed twice, and no entry is in two answers or twice in one.
pub spec fn is_well_placed(clues: [Clue]) -> Bool {
  every at in 0..clues.size { is_well_placed_after(clues[at], clues[..at]) }
}

pub proof fn an_entry_has_one_clue(clues: [Clue]) {
  require is_well_placed(clues)
  claim every a in clues {
    every b in clues {
      if a.entries[0] == b.entries[0] { identical(a, b) }
    }
  }

  claim every a in clues {
    every b in clues {
      every part in a.entries {
        if a.see is none and b.see is none and b.entries.has(part) { a.entries[0] == b.entries[0] }
      }
    }
  }
}

spec fn is_well_placed_after(clue: Clue, earlier: [Clue]) -> Bool {
  label = clue.entries[0]
  is_in_order = earlier.size == 0
    or earlier[earlier.size - 1].entries[0].direction != label.direction
    or earlier[earlier.size - 1].entries[0].number <= label.number
  is_in_order
    and not is_listed(label, earlier)
    and (clue.see is not none or is_new_answer(clue.entries, earlier))
}

pub spec fn is_listed(label: Label, clues: [Clue]) -> Bool {
  any clue in clues { clue.entries[0] == label }
}

spec fn is_new_answer(parts: [Label], earlier: [Clue]) -> Bool {
  every at in 0..parts.size {
    not parts[..at].has(parts[at]) and not is_answered(parts[at], earlier)
  }
}

pub spec fn is_answered(label: Label, clues: [Clue]) -> Bool {
  any clue in clues { clue.see is none and clue.entries.has(label) }
}

pub spec fn states_all_lengths_or_none(clues: [Clue]) -> Bool {
  (every clue in clues { clue.length is none })
    or every clue in clues { clue.length is not none or clue.see is not none }
}

// A "See" line states its own length if it leads to a clue whose length leaves its entry out.
pub spec fn has_length_it_needs(clue: Clue, clues: [Clue]) -> Bool {
  target = clue.see else return true
  clue.length is not none or every other in clues {
    if other.entries[0] == target and other.see is none {
      other.length is none or every part in clue.entries { other.entries.has(part) }
    }
  }
}

pub spec fn is_covered(label: Label, clues: [Clue]) -> Bool {
  any clue in clues { clue.entries.has(label) }
}

pub spec fn fits(clue: Clue, entries: Entries) -> Bool {
  is_in_grid(clue.entries, entries)
    and has_right_length(clue, entries)
    and is_in_grid(clue.references, entries)
}

// The stated words add up to the squares of all of the clue's entries.
pub spec fn has_right_length(clue: Clue, entries: Entries) -> Bool {
  length = clue.length else return true
  length.words.sum() == clue.entries.sum(label => entries.get(label)?.length else 0)
}

// A "See" line sends the solver to a real clue, which links each of the line's entries. It may
// just name one in its wording, if no real clue is for that entry.
pub spec fn leads_to_a_clue(clue: Clue, clues: [Clue]) -> Bool {
  target = clue.see else return true
  any other in clues {
    other.entries[0] == target
      and other.see is none
      and every part in clue.entries { includes(other, part, clues) }
  }
}

spec fn includes(clue: Clue, label: Label, clues: [Clue]) -> Bool {
  clue.entries.has(label) or (clue.references.has(label) and not is_answered(label, clues))
}

// If a real clue is for a "See" line's entry, that's the one that the solver is sent to.
pub spec fn leads_to_its_own_clue(clue: Clue, clues: [Clue]) -> Bool {
  target = clue.see else return true
  every other in clues {
    every part in clue.entries {
      if other.see is none and other.entries.has(part) { other.entries[0] == target }
    }
  }
}

pub proof fn no_see_line_leads_astray(clues: [Clue]) {
  require is_well_placed(clues) and every clue in clues { leads_to_a_clue(clue, clues) }
  claim every clue in clues { leads_to_its_own_clue(clue, clues) }

  an_entry_has_one_clue(clues)
}

pub spec fn is_in_grid(labels: [Label], entries: Entries) -> Bool {
  every label in labels { entries.has(label) }
}

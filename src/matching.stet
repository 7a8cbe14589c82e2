// Works out which of a grid's entries are still there after a change to it.
import ./grid { Grid, unfilled }
import ./layout { Direction, Position }
import ./numbering { Label, Numbering }

// The new label of each old entry that's kept. Any other is lost.
pub type Kept = Map<Label, Label>

// The contents of some of a grid's entries.
type Words = Map<Label, Text>

pub fn kept_entries(before: Grid, after: Grid) -> Kept {
  // No entry is taken for one with other letters, and no two are taken for the same one.
  claim every from, to in result {
    before.numbering.entries.has(from)
      and after.numbering.entries.has(to)
      and before.word(from) == after.word(to)
  }

  claim is_one_to_one(result)

  // An entry that the change didn't touch is kept where it is.
  claim every from, entry in before.numbering.entries {
    every to, new_entry in after.numbering.entries {
      if from.direction == to.direction
          and entry == new_entry
          and before.word(from) == after.word(to) {
        result.get(from) == to
      }
    }
  }

  old_words = words_of(before)
  new_words = words_of(after)
  var kept = same_starts(before.numbering, after.numbering)
  kept.retain((from, to) => old_words[from] == new_words[to])
  add_moved(edit kept, old_words, new_words)
  kept
}

spec fn is_one_to_one(kept: Kept) -> Bool {
  every one, to in kept {
    every other, other_to in kept {
      if to == other_to { one == other }
    }
  }
}

spec fn keeps_words(kept: Kept, old_words: Words, new_words: Words) -> Bool {
  every from, to in kept {
    old_words.has(from) and old_words.get(from) == new_words.get(to)
  }
}

fn words_of(grid: Grid) -> Words {
  claim every label, word in result {
    grid.numbering.entries.has(label) and word == grid.word(label)
  }

  claim every label, _ in grid.numbering.entries { result.has(label) }

  var words: Words = Map()
  for label, _ in grid.numbering.entries { words[label] = grid.word(label) }
  words
}

// Pairs the entries that start in the same square and run the same way.
fn same_starts(before: Numbering, after: Numbering) -> Kept {
  claim is_one_to_one(result)

  claim every from, entry in before.entries {
    every to, new_entry in after.entries {
      if from.direction == to.direction and entry.start == new_entry.start {
        result.get(from) == to
      }
    }
  }

  var new_labels = Map<(Position, Direction), Label>(), pairs: Kept = Map()
  for label, entry in after.entries {
    invariant every place, to in new_labels {
      after.entries.has(to) and place == (after.entries[to].start, to.direction)
    }

    invariant every to, done in after.entries {
      _rest.has(to) or new_labels.has((done.start, to.direction))
    }

    new_labels[(entry.start, label.direction)] = label
  }

  prove every to, entry in after.entries { new_labels.get((entry.start, to.direction)) == to }
  for label, entry in before.entries {
    invariant every from, done in before.entries {
      if not _rest.has(from) and new_labels.get((done.start, from.direction)) is some(to) {
        pairs.get(from) == to
      }
    }

    invariant every from, to in pairs {
      before.entries.has(from)
        and after.entries.has(to)
        and from.direction == to.direction
        and before.entries[from].start == after.entries[to].start
    }

    if new_labels.get((entry.start, label.direction)) is some(new_label) {
      pairs[label] = new_label
    }
  }

  pairs
}

fn add_moved(edit kept: Kept, old_words: Words, new_words: Words) {
  proved require is_one_to_one(kept) and keeps_words(kept, old_words, new_words)
  claim is_one_to_one(kept) and keeps_words(kept, old_words, new_words)
  claim every from, to in old kept { kept.get(from) == to }

  old_holders = sole_holders(old_words, Set.of(kept.keys()))
  new_holders = sole_holders(new_words, Set.of(kept.values()))
  for word, holder in old_holders {
    invariant is_one_to_one(kept) and keeps_words(kept, old_words, new_words)
    invariant every _, to in kept { (old kept).values().has(to) or not _rest.has(new_words[to]) }

    if holder is some(label) and new_holders.get(word) is some(some(new_label)) {
      kept[label] = new_label
    }
  }
}

// For each left-over word with no unfilled square, returns its entry, or none if several have it.
fn sole_holders(words: Words, taken: Set<Label>) -> Map<Text, Label?> {
  claim every word, holder in result {
    if holder is some(label) { words.get(label) == word and not taken.has(label) }
  }

  var holders = Map<Text, Label?>()
  for label, word in words {
    if taken.has(label) or word.char_list().has(unfilled) { continue }
    holders[word] = if holders.has(word) { none } else { label }
  }

  holders
}

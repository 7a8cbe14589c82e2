// Works out which of a grid's entries are still there after a change to it.
import ./grid { Grid, unfilled }
import ./numbering { Label }

// The new label of each old entry that's kept. Any other is lost.
pub type Kept = Map<Label, Label>

// The contents of some of a grid's entries.
type Words = Map<Label, Text>

pub fn kept_entries(before: Grid, after: Grid) -> Kept {
  var old_words = words_of(before), new_words = words_of(after), kept: Kept = Map()
  new_places = Map.of_pairs(
    after.numbering.entries.map((label, entry) => ((entry.start, label.direction), label))
  )
  for label, entry in before.numbering.entries {
    if new_places.get((entry.start, label.direction)) is some(new_label)
        and old_words[label] == new_words[new_label] {
      kept[label] = new_label
    }
  }

  taken = Set.of(kept.values())
  old_words.retain((label, _) => not kept.has(label))
  new_words.retain((label, _) => not taken.has(label))
  new_holders = sole_holders(new_words)
  for word, holder in sole_holders(old_words) {
    if holder is some(label) and new_holders.get(word) is some(some(new_label)) {
      kept[label] = new_label
    }
  }

  kept
}

fn words_of(grid: Grid) -> Words {
  var words: Words = Map()
  for label, _ in grid.numbering.entries { words[label] = grid.word(label) }
  words
}

// For each word with no unfilled square, returns its entry, or none if several have it.
fn sole_holders(words: Words) -> Map<Text, Label?> {
  var holders = Map<Text, Label?>()
  for label, word in words {
    if word.char_list().has(unfilled) { continue }
    holders[word] = if holders.has(word) { none } else { label }
  }

  holders
}

// Finds a puzzle's answers by their letters, so that a clue needn't be compared with each of them.
import ./numbering { Label }

// Stands for some letters that an answer begins with.
pub data Prefix { id: Int }

pub const no_letters = Prefix { id: 0 }

// This is a trie. A prefix has a label if it's a whole answer.
pub type Lexicon { longer: Map<(Prefix, Char), Prefix>, labels: Map<Prefix, Label> }

pub fn Lexicon.new() -> Lexicon { Lexicon { longer: Map(), labels: Map() } }

// An answer that's added more than once keeps its lowest label.
pub fn Lexicon.add(edit self, answer: Str, label: Label) {
  var prefix = no_letters
  for letter in answer.chars {
    unused = Prefix { id: @longer.size + 1 }
    prefix = @longer.get_or_insert((prefix, letter), unused)
  }

  edit lowest = @labels.get_or_insert(prefix, label)
  if label.sort_key() < lowest.sort_key() { lowest = label }
}

// Returns none if no answer goes on with that letter.
pub fn Lexicon.after(self, prefix: Prefix, letter: Char) -> Prefix? {
  @longer.get((prefix, letter))
}

pub fn Lexicon.label_of(self, prefix: Prefix) -> Label? { @labels.get(prefix) }

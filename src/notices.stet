// What `regrid` tells the editor about the lines of the old file.
import ./layout { Direction }
import ./heading { Field }
import ./mentions { Mention }
import ./numbering { Label }
import ./parts { Parts }
import ./passage { Passage }
import ./renumber { Change }
import ./tokens { Token, tokenize, with_thousands_joined }

pub type Notice = dropped(line: Int, label: Label) | check_by_eye(line: Int, number: Int)

pub Notice is Shown {
  fn text(self) -> Text {
    match self {
      :dropped(line, label) => "line {line}: dropped the clue for {label}"
      :check_by_eye(line, number) => "line {line}: check {number} by eye"
    }
  }
}

pub fn Notice.sort_key(self) -> (Int, Int) {
  match self {
    :dropped(line, label) => (line, label.number)
    :check_by_eye(line, number) => (line, number)
  }
}

pub fn doubts_in_clue(parts: Parts, change: Change) -> List<Int> {
  doubts_in(parts.wording, Passage(parts.wording, :wording).mentions(), change)
}

// The text is what follows the field's key.
pub fn doubts_in_heading(text: Str, field: Field, change: Change) -> List<Int> {
  tokens = tokenize(text)
  match field {
    :title => doubts_in(with_thousands_joined(tokens), [], change)
    :setter => List()
    :note => doubts_in(tokens, Passage(tokens, :note).mentions(), change)
  }
}

// Returns the numbers that aren't read as references, but would now be wrong if they were meant so.
fn doubts_in(tokens: [Token], mentions: [Mention], change: Change) -> List<Int> {
  read_at = Set.of(mentions.map(mention => mention.at))
  var doubts = Set<Int>()
  for at, token in tokens {
    if token.kind != :number or read_at.has(at) { continue }
    if token.text.to_int() is some(number) and is_disturbed(number, change) { doubts.add(number) }
  }

  doubts.keys()
}

// Whether an old entry with this number was lost, renumbered or turned.
fn is_disturbed(number: Int, change: Change) -> Bool {
  Direction.all.any(direction => {
    label = Label { number, direction }
    change.before.entries.has(label) and change.kept.get(label) != label
  })
}

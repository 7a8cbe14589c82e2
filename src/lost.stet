// The mark that stands for a reference to an entry that's gone.
import ./references { Reference }
import ./tokens { Token, is_mark }

pub const lost_mark: Str = "[lost]"

pub spec fn says_lost(tokens: [Token]) -> Bool {
  any at in 0..tokens.size - 2 {
    is_mark(tokens[at], "[")
      and tokens[at + 1].kind == :word
      and tokens[at + 1].text == "lost"
      and is_mark(tokens[at + 2], "]")
      and not (tokens[at + 1].follows_space or tokens[at + 2].follows_space)
  }
}

// If the tokens say [lost], returns how many of their references come before that.
pub fn count_before_lost(references: [Reference], tokens: [Token]) -> Size? {
  lost = try find_lost(tokens)
  references.count(reference => reference.at < lost)
}

// Returns the position of the first [lost] that no backslash hides.
fn find_lost(tokens: [Token]) -> Int? {
  claim (result is not none) == says_lost(tokens)

  for at in 0..tokens.size {
    [open, word, close, ..] = tokens[at..] else break
    if open.kind != :mark or word.kind != :word or close.kind != :mark { continue }
    if word.follows_space or close.follows_space { continue }
    if open.text == "[" and word.text == "lost" and close.text == "]" { return at }
  }

  none
}

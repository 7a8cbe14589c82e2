// Reads the length that a clue states, such as (5), (3,4), (3-4) or (7, two words).
import ./tokens { Token }

// `has_note` means that a note such as "two words" stands in for the places where the words break.
pub data StatedLength { words: List<u32>, has_note: Bool = false }

// Where a stated length is among a clue's tokens, with its parentheses.
pub data FoundLength { start: Int, end: Int, length: StatedLength }

pub type NumberTooLarge {}

pub fn number_in(token: Token) -> u32 {
  claim if succeeds { parsed_int(token.text) == Int(result) }

  u32.of(token.text.to_int() else fail NumberTooLarge {}) else fail NumberTooLarge {}
}

pub fn last_length_in(tokens: [Token]) -> FoundLength? {
  claim if succeeds and result is some(found) { 0 <= found.start < found.end <= tokens.size }

  var close: Int? = none
  for at, token in reverse tokens {
    if token.is_one_of([")"]) {
      close = at
    } else if token.is_one_of(["("]) and close.take() is some(end) {
      if read_length(tokens[at + 1..end]) is some(length) {
        return FoundLength { start: at, end: end + 1, length }
      }
    }
  }

  none
}

fn read_length(inside: [Token]) -> StatedLength? {
  note_start = try start_of_note(inside)
  var words = List<u32>(), follows_apostrophe = false
  for token in inside[..note_start] {
    if token.kind == :number {
      letters = number_in(token)
      if letters == 0 or is_year(letters) { return none }

      // The two sides of (1'5) are one word.
      before = if follows_apostrophe { try words.pop() } else { 0 }
      words.push(before.checked_add(letters) else fail NumberTooLarge {})
    } else if words.is_empty() or not token.is_one_of([",", ";", "-", "–", ".", "'", "’"]) {
      return none
    }

    follows_apostrophe = token.is_one_of(["'", "’"])
  }

  if words.is_empty() { none } else { StatedLength { words, has_note: note_start < inside.size } }
}

// Returns the size if there's no note, and none if there are words that aren't about a length.
fn start_of_note(inside: [Token]) -> Int? {
  first_word = inside.find_where(token => token.kind == :word) else return inside.size
  if not inside.any(token => token.is_one_of(["words", "wds", "hyphenated", "letters"])) {
    return none
  }

  // The 2 of "2 words" belongs to the note.
  if inside[first_word].is_one_of(["words", "wds"]) and first_word > 0 {
    first_word - 1
  } else {
    first_word
  }
}

// A puzzle that states no lengths may well have a clue such as "Beatles film (1965)".
fn is_year(number: u32) -> Bool { 1500 <= number <= 2099 }

// Reads the length that a clue states, such as (5), (3,4), (3-4) or (7, two words).
import ./tokens { Token }

// `has_note` means that there's a note such as "two words" after the numbers, and `word_count` is
// how many words that note says there are.
pub data StatedLength { words: List<u32>, has_note: Bool = false, word_count: Int? = none }

// In (7, two words), the note stands in for the places where the words break.
pub fn StatedLength.is_only_a_total(self) -> Bool { @has_note and @words.size == 1 }

// Where a stated length is among a clue's tokens, with its brackets.
pub data FoundLength { start: Int, end: Int, length: StatedLength }

pub type NumberTooLarge {}

pub fn number_in(token: Token) -> u32 {
  claim if succeeds { parsed_int(token.text) == Int(result) }

  u32.of(token.text.to_int() else fail NumberTooLarge {}) else fail NumberTooLarge {}
}

// Square brackets may hold a footnote's number, so they only count if there's no other length.
pub fn last_length_in(tokens: [Token]) -> FoundLength? {
  claim if succeeds and result is some(found) { 0 <= found.start < found.end <= tokens.size }

  last_length_between("(", ")", tokens) else last_length_between("[", "]", tokens)
}

fn last_length_between(opener: Str, closer: Str, tokens: [Token]) -> FoundLength? {
  claim if succeeds and result is some(found) { 0 <= found.start < found.end <= tokens.size }

  var close: Int? = none
  for at, token in reverse tokens {
    if token.is_one_of([closer]) {
      close = at
    } else if token.is_one_of([opener]) and close.take() is some(end) {
      if read_length(tokens[at + 1..end]) is some(length) {
        return FoundLength { start: at, end: end + 1, length }
      }
    }
  }

  none
}

fn read_length(inside: [Token]) -> StatedLength? {
  note_start = try start_of_note(inside)
  var words = List<u32>(), follows_apostrophe = false
  for token in inside[..note_start] {
    if token.kind == :number {
      letters = number_in(token)
      if letters == 0 or is_year(letters) { return none }

      // The two sides of (1'5) are one word.
      before = if follows_apostrophe { try words.pop() } else { 0 }
      words.push(before.checked_add(letters) else fail NumberTooLarge {})
    } else if words.is_empty()
        or not (token.is_dash() or token.is_one_of([",", ";", ".", "'", "’"])) {
      return none
    }

    follows_apostrophe = token.is_one_of(["'", "’"])
  }

  if words.is_empty() { return none }
  note = inside[note_start..]
  StatedLength { words, has_note: not note.is_empty(), word_count: read_word_count(note) }
}

// Reads the count in "two words", "3 Latin wds." or "two five-letter words".
fn read_word_count(note: [Token]) -> Int? {
  tokens = note.filter(token => not token.is_dash())
  var count: Int? = none
  for at, token in tokens {
    if token.is_one_of(["words", "wds"]) and count is not none { return count }
    if token.is_one_of([",", ";", ":"]) { count = none }
    is_about_something_else =
      tokens.get(at + 1) is some(next) and next.is_one_of(["letter", "letters", "across", "down"])
    if not is_about_something_else { count = count_in(token) else count }
  }

  none
}

fn count_in(token: Token) -> Int? {
  // A count that's too large to hold is just as wrong as the largest one, for any answer.
  if token.kind == :number { return token.text.to_int() else Int.max_value() }
  counts.find_where(count => token.is_one_of([count])).map(at => at + 2)
}

// Returns the size if there's no note, and none if there are words that aren't about a length.
fn start_of_note(inside: [Token]) -> Int? {
  first_word = inside.find_where(token => token.kind == :word) else return inside.size
  if not inside.any(token => token.is_one_of(["words", "wds", "hyphenated", "letters"])) {
    return none
  }

  min(first_word, start_of_count(inside) else first_word)
}

// Finds the 2 of "2 words" or "2 hyphenated words", which belongs to the note.
fn start_of_count(inside: [Token]) -> Int? {
  noun = try inside.find_where(token => token.is_one_of(["words", "wds"]))
  for at, token in reverse inside[..noun] {
    if token.kind == :number { return at }

    // The 7 of (7 two words) or (7, hyphenated words) is the length.
    if token.is_one_of(counts) or token.is_one_of(["letters"]) { return none }
    if token.kind != :word and not token.is_dash() { return none }
  }

  none
}

const counts = ["two", "three", "four", "five", "six", "seven", "eight", "nine", "ten"]

// A puzzle that states no lengths may well have a clue such as "Beatles film (1965)".
fn is_year(number: u32) -> Bool { 1500 <= number <= 2099 }

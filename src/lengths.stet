// Reads the length that a clue states, such as (5), (3,4), (3-4) or (7, two words).
import ./tokens { NumberTooLarge, Token, number_in }
import ./word_counts { says_one_word, start_of_first_count, word_count_in }

// `has_note` means that there's a note such as "two words" after the numbers, and `word_count` is
// how many words that note says there are.
pub data StatedLength { words: List<u32>, has_note: Bool = false, word_count: Int? = none }

// In (7, two words), the note stands in for the places where the words break.
pub fn StatedLength.is_only_a_total(self) -> Bool { @has_note and @words.size == 1 }

// Where a stated length is among a clue's tokens, with its brackets.
pub data FoundLength { start: Int, end: Int, length: StatedLength }

// Square brackets may hold a footnote's number, so they only count if there's no other length.
pub fn last_length_in(tokens: [Token]) -> FoundLength? {
  claim if succeeds and result is some(found) { 0 <= found.start < found.end <= tokens.size }

  last_length_between("(", ")", tokens) else last_length_between("[", "]", tokens)
}

fn last_length_between(opener: Str, closer: Str, tokens: [Token]) -> FoundLength? {
  claim if succeeds and result is some(found) { 0 <= found.start < found.end <= tokens.size }

  var close: Int? = none
  for at, token in reverse tokens {
    if token.is_one_of([closer]) {
      close = at
    } else if token.is_one_of([opener]) and close.take() is some(end) {
      if read_length(tokens[at + 1..end]) is some(length) {
        return FoundLength { start: at, end: end + 1, length }
      }
    }
  }

  none
}

// The brackets hold the sizes of the answer's words, and then perhaps a note.
fn read_length(inside: [Token]) -> StatedLength? {
  note_start = start_of_note(inside)
  has_note = note_start < inside.size
  if note_start == 0 or (has_note and not is_about_length(inside, note_start)) { return none }
  words = try read_sizes(inside[..note_start])
  StatedLength { words, has_note, word_count: word_count_in(inside, note_start) }
}

// The sizes end at the first word, or sooner if there's a count in digits, as in (7, 2 words).
fn start_of_note(inside: [Token]) -> Int {
  first_word = inside.find_where(token => token.kind == :word) else return inside.size
  if first_word == 0 { return 0 }
  min(first_word, start_of_first_count(inside) else first_word)
}

// Tells a length's note from the words in (5 down) or (5, abbr.).
fn is_about_length(inside: [Token], note_start: Int) -> Bool {
  says_one_word(inside, note_start)
    or inside[note_start..].any(token => token.is_one_of(["words", "wds", "hyphenated", "letters"]))
}

fn read_sizes(tokens: [Token]) -> List<u32>? {
  var sizes = List<u32>(), follows_apostrophe = false
  for token in tokens {
    if token.kind == :number {
      letters = number_in(token)
      if letters == 0 or is_year(letters) { return none }

      // The two sides of (1'5) are one word.
      before = if follows_apostrophe { try sizes.pop() } else { 0 }
      sizes.push(before.checked_add(letters) else fail NumberTooLarge {})
    } else if sizes.is_empty()
        or not (token.is_dash() or token.is_one_of([",", ";", ".", "'", "’"])) {
      return none
    }

    follows_apostrophe = token.is_one_of(["'", "’"])
  }

  sizes
}

// A puzzle that states no lengths may well have a clue such as "Beatles film (1965)".
fn is_year(number: u32) -> Bool { 1500 <= number <= 2099 }

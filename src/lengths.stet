// Reads the length that a clue states, such as (5), (3,4), (3-4) or (7, two words).
import ./tokens { Token }

// `has_note` means that there's a note such as "two words" after the numbers, and `word_count` is
// how many words that note says there are.
pub data StatedLength { words: List<u32>, has_note: Bool = false, word_count: Int? = none }

// In (7, two words), the note stands in for the places where the words break.
pub fn StatedLength.is_only_a_total(self) -> Bool { @has_note and @words.size == 1 }

// Where a stated length is among a clue's tokens, with its brackets.
pub data FoundLength { start: Int, end: Int, length: StatedLength }

pub type NumberTooLarge {}

pub fn number_in(token: Token) -> u32 {
  claim if succeeds { parsed_int(token.text) == Int(result) }

  u32.of(token.text.to_int() else fail NumberTooLarge {}) else fail NumberTooLarge {}
}

// Square brackets may hold a footnote's number, so they only count if there's no other length.
pub fn last_length_in(tokens: [Token]) -> FoundLength? {
  claim if succeeds and result is some(found) { 0 <= found.start < found.end <= tokens.size }

  last_length_between("(", ")", tokens) else last_length_between("[", "]", tokens)
}

fn last_length_between(opener: Str, closer: Str, tokens: [Token]) -> FoundLength? {
  claim if succeeds and result is some(found) { 0 <= found.start < found.end <= tokens.size }

  var close: Int? = none
  for at, token in reverse tokens {
    if token.is_one_of([closer]) {
      close = at
    } else if token.is_one_of([opener]) and close.take() is some(end) {
      if read_length(tokens[at + 1..end]) is some(length) {
        return FoundLength { start: at, end: end + 1, length }
      }
    }
  }

  none
}

fn read_length(inside: [Token]) -> StatedLength? {
  note_start = try start_of_note(inside)
  var words = List<u32>(), follows_apostrophe = false
  for token in inside[..note_start] {
    if token.kind == :number {
      letters = number_in(token)
      if letters == 0 or is_year(letters) { return none }

      // The two sides of (1'5) are one word.
      before = if follows_apostrophe { try words.pop() } else { 0 }
      words.push(before.checked_add(letters) else fail NumberTooLarge {})
    } else if words.is_empty()
        or not (token.is_dash() or token.is_one_of([",", ";", ".", "'", "’"])) {
      return none
    }

    follows_apostrophe = token.is_one_of(["'", "’"])
  }

  if words.is_empty() { return none }
  word_count: Int? = if find_one_word(inside) is some(at) {
    read_word_count(inside[note_start..at]) else 1
  } else {
    read_word_count(inside[note_start..])
  }

  StatedLength { words, has_note: note_start < inside.size, word_count }
}

// Finds a "one word" or "1 word" that follows a comma.
fn find_one_word(inside: [Token]) -> Int? {
  for at in 1..inside.size {
    [comma, count, noun, ..] = inside[at - 1..] else break
    if comma.is_one_of([","]) and is_one(count) and noun.is_one_of(["word"]) { return at }
  }

  none
}

fn is_one(token: Token) -> Bool { token.is_one_of(["one"]) or count_in(token) == 1 }

// Reads the count in "two words", "3 Latin wds." or "two five-letter words".
fn read_word_count(note: [Token]) -> Int? {
  tokens = note.filter(token => not token.is_dash())
  var count: Int? = none
  for at, token in tokens {
    if token.is_one_of(["words", "wds"]) and count is not none { return count }
    if token.is_one_of([",", ";", ":"]) { count = none }
    is_about_something_else = tokens.get(at + 1) is some(next) and next.is_one_of(other_nouns)
    if not is_about_something_else { count = count_in(token) else count }
  }

  none
}

fn count_in(token: Token) -> Int? {
  // A count that's too large to hold is just as wrong as the largest one, for any answer.
  if token.kind == :number { return token.text.to_int() else Int.max_value() }
  counts.find_where(count => token.is_one_of([count])).map(at => at + 2)
}

// Returns the size if there's no note, and none if there are words that aren't about a length.
fn start_of_note(inside: [Token]) -> Int? {
  first_word = inside.find_where(token => token.kind == :word) else return inside.size
  if find_one_word(inside) is some(at) and at <= first_word { return at }
  if not inside.any(token => token.is_one_of(["words", "wds", "hyphenated", "letters"])) {
    return none
  }

  min(first_word, start_of_first_count(inside) else first_word)
}

fn start_of_first_count(inside: [Token]) -> Int? {
  plural = inside.find_where(token => token.is_one_of(["words", "wds"]))
  start_of_singular_count(inside[..plural else inside.size]) else start_of_count(inside, try plural)
}

// Finds the 1 of "1 hyphenated word" or the 2 of "2-word phrase". The 7 of (7 hyphenated word) is
// the length.
fn start_of_singular_count(inside: [Token]) -> Int? {
  noun = try inside.find_where(token => token.is_one_of(singular_nouns))
  start = try start_of_count(inside, noun)
  is_count = is_one(inside[start]) or inside[start + 1..noun].all(token => token.is_dash())
  if is_count { start } else { none }
}

// Goes back from the noun to the first number that's about the words, and so belongs to the note.
// That's the 2 of "2 words", "2 Fr. words", "2 5-letter words" and "2 or 3 words".
fn start_of_count(inside: [Token], noun: Int) -> Int? {
  is_singular = inside[noun].is_one_of(singular_nouns)
  var start: Int? = none, is_count = false, is_beside_noun = true
  for at, token in reverse inside[..noun] {
    if token.is_one_of([";", ":"]) { break }
    if token.is_one_of([",", "letters"]) { is_beside_noun = false }
    if count_in(token) is none and not (is_singular and is_one(token)) { continue }

    // The 7 of (7, hyphenated words) or (7 - five-letter words) is the length.
    next = inside[at + 1]
    is_nearest = start is none and is_beside_noun
    if next.is_one_of([",", "."]) { break }
    if next.is_dash() and next.follows_space and not is_nearest { break }

    // Both numbers of "2-3" or "four and six" are about the same thing.
    if not starts_a_pair(inside[at..]) { is_count = not describes_words(inside[at..noun + 1]) }

    // Further back, a count has to stand apart from the length, as in (7, 2 short, common words).
    stands_apart = at > 0 and token.follows_space and inside[at - 1].is_one_of([",", ";"])
    if is_beside_noun or (is_count and stands_apart) { start = at }
    if not is_count { continue }

    // The 7 of (7 two words) is the length, but another count may come before an "or".
    if at == 0 or not (inside[at - 1].is_one_of(conjunctions) or inside[at - 1].is_dash()) { break }

    is_beside_noun = false
  }

  start
}

fn starts_a_pair(tokens: [Token]) -> Bool {
  [_, link, other, ..] = tokens else return false
  if link.is_dash() { return other.kind == :number and not other.follows_space }
  link.is_one_of(conjunctions) and (count_in(other) is not none or is_one(other))
}

// Given a phrase from a number to its noun, tells "5-letter words", "4- and 6-letter words" and
// "1960s words" from a count.
fn describes_words(phrase: [Token]) -> Bool {
  [_, next, _, ..] = phrase else return false
  if next.is_one_of(other_nouns) or next.is_one_of(["syllable"]) { return true }
  not next.follows_space and (next.kind == :word or (next.is_dash() and phrase.size > 3))
}

const conjunctions = ["and", "or", "to", "&", "/"]
const singular_nouns = ["word", "wd"]

// A number before one of these doesn't count words.
const other_nouns = ["letter", "letters", "across", "down"]

const counts = ["two", "three", "four", "five", "six", "seven", "eight", "nine", "ten"]

// A puzzle that states no lengths may well have a clue such as "Beatles film (1965)".
fn is_year(number: u32) -> Bool { 1500 <= number <= 2099 }

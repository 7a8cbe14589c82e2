// Recognizes a number that only begins something longer.
import ./mentions { has_hanging_hyphen, is_hyphen, suffix_of }
import ./tokens { Token }

pub type Compound =
  | quantity      // 2-1, 2.5, 10:30, 1,000 or 50%
  | abbreviation  // 3a.m. or 79A.D., whose letter only looks like a direction
  | word          // 3-D, 18-wheelers or 747's

// Returns what the number at this position begins.
pub fn compound_at(tokens: [Token], at: Int) -> Compound? {
  next = try tokens.get(at + 1)
  if next.follows_space { return none }
  if starts_a_quantity(tokens, at) { return :quantity }
  if starts_an_abbreviation(tokens, at) { return :abbreviation }
  if starts_a_word(tokens, at) { :word } else { none }
}

fn starts_a_quantity(tokens: [Token], at: Int) -> Bool {
  mark = tokens[at + 1]
  if mark.is_one_of(["%"]) { return true }
  rest = tokens.get(at + 2) else return false
  if rest.kind != :number or rest.follows_space { return false }
  is_thousands = mark.is_one_of([","]) and rest.text.size == 3 and rest.text.starts_with("0")
  is_thousands or is_hyphen(mark) or mark.is_one_of([".", ":"])
}

fn starts_an_abbreviation(tokens: [Token], at: Int) -> Bool {
  tokens[at + 1].is_one_of(["a", "d"])
    and mark_before_letter(tokens, at + 1) is some(mark)
    and mark.is_one_of(["."])
}

fn starts_a_word(tokens: [Token], at: Int) -> Bool {
  mark = mark_before_letter(tokens, at) else return false
  (mark.is_dash() or mark.is_one_of(["'", "’"]))
    and suffix_of(tokens, at) is none
    and not has_hanging_hyphen(tokens, at)
}

// Returns the token that joins this one to a word, with no space on either side.
fn mark_before_letter(tokens: [Token], at: Int) -> read Token? {
  [_, mark, word, ..] = tokens[at..] else return none
  if mark.follows_space or word.follows_space or word.kind != :word { none } else { mark }
}

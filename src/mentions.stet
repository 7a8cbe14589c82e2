// Reads the places where a clue names entries.
import ./layout { Direction }
import ./lengths { number_in }
import ./numbering { Label }
import ./tokens { Token }

// An entry as the setter named it, which may leave out the direction.
pub data Mention { number: Int, direction: Direction? }

// The numbers at the start of a clue, which take up its first `size` tokens. A linked answer has
// later parts.
pub data Head { first: Label, later_parts: List<Mention>, size: Int }

// A direction that follows a number, and the position of the token after it.
data Suffix { direction: Direction, end: Int }

// Reads "1", "1.", "1,5", "1/5d" or "1 across & 5 down". The first part is in the clue's own list.
pub fn read_head(tokens: [Token], list: Direction) -> Head? {
  if tokens.first()?.kind != :number { return none }
  first = Label { number: number_in(tokens[0]), direction: list }
  var at = 1
  if suffix_of(tokens, 0) is some(suffix)
      and suffix.direction == list
      and is_part_of_head(tokens, suffix) {
    at = suffix.end
  }

  var later_parts = List<Mention>()
  while has_another_part(tokens, at) {
    var part = Mention { number: number_in(tokens[at + 1]), direction: none }
    at += 2

    // A clue's wording begins with a capital, so a small "down" here is a direction.
    if suffix_of(tokens, at - 1) is some(suffix)
        and (is_part_of_head(tokens, suffix) or is_lower_case(tokens[suffix.end - 1])) {
      part.direction = suffix.direction
      at = suffix.end
    }

    later_parts.push(part)
  }

  if tokens.get(at) is some(next) and not next.follows_space {
    if not next.is_one_of([".", ":", ")"]) { return none }
    at += 1
  }

  Head { first, later_parts, size: at }
}

fn has_another_part(tokens: [Token], at: Int) -> Bool {
  tokens.get(at + 1)?.kind == :number and tokens[at].is_one_of([",", "/", "&"])
}

// Tells the direction in "1 Down, 5" or "5-Down" from the wording in "1 Down payment".
fn is_part_of_head(tokens: [Token], suffix: Suffix) -> Bool {
  not tokens[suffix.end - 1].follows_space
    or has_another_part(tokens, suffix.end)
    or (tokens.get(suffix.end) is some(next) and next.is_one_of([":"]))
}

fn is_lower_case(token: Token) -> Bool { token.text == token.text.lower_ascii() }

// Reads the direction in "5 down", "5-Down", "5dn" or "5d", given the position of the number.
fn suffix_of(tokens: [Token], number_at: Int) -> Suffix? {
  next = try tokens.get(number_at + 1)
  at = if next.is_one_of(["-"]) and not next.follows_space { number_at + 2 } else { number_at + 1 }
  word = try tokens.get(at)
  may_be_initial = at == number_at + 1 and not word.follows_space
  if word.is_one_of(["across", "ac"]) or (may_be_initial and word.is_one_of(["a"])) {
    Suffix { direction: :across, end: at + 1 }
  } else if word.is_one_of(["down", "dn"]) or (may_be_initial and word.is_one_of(["d"])) {
    Suffix { direction: :down, end: at + 1 }
  } else {
    none
  }
}

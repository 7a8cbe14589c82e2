// Reads a clue's own numbers.
import ./layout { Direction }
import ./mentions { Mention, Suffix, joint_at, suffix_of }
import ./numbering { Label, Numbering }
import ./tokens { Token, number_in }

// The numbers at the start of a clue, which take up its first `size` tokens. A linked answer has
// later parts.
pub data Head { first: Label, later_parts: List<Mention>, size: Int }

pub fn Head.entries(self, list: Direction, numbering: Numbering) -> List<Label> {
  var entries: List<Label> = [@first]
  for part in @later_parts { entries.push(part.resolve(list, numbering)) }
  entries
}

// Reads "1", "1.", "1,5", "1/5d" or "1 across & 5 down". The first part is in the clue's own list.
pub fn read_head(tokens: [Token], list: Direction) -> Head? {
  claim if succeeds and result is some(head) { 0 < head.size <= tokens.size }

  if tokens.first()?.kind != :number { return none }
  first = Label { number: number_in(tokens[0]), direction: list }
  var at = 1
  if suffix_of(tokens, 0) is some(suffix)
      and suffix.direction == list
      and is_part_of_head(tokens, suffix) {
    at = suffix.end
  }

  var later_parts = List<Mention>()
  while joint_at(tokens, at) is not none {
    var part = Mention { at: at + 1, number: number_in(tokens[at + 1]), direction: none }
    at += 2

    // A clue's wording begins with a capital, so a small "down" here is a direction.
    if suffix_of(tokens, at - 1) is some(suffix)
        and (is_part_of_head(tokens, suffix) or is_lower_case(tokens[suffix.end - 1])) {
      part.direction = suffix.direction
      at = suffix.end
    }

    later_parts.push(part)
  }

  if tokens.get(at) is some(next) and not next.follows_space {
    if not next.is_one_of([".", ":", ")"]) { return none }
    at += 1
  }

  Head { first, later_parts, size: at }
}

// Tells the direction in "1 Down, 5" or "5-Down" from the wording in "1 Down payment".
fn is_part_of_head(tokens: [Token], suffix: Suffix) -> Bool {
  not tokens[suffix.end - 1].follows_space
    or joint_at(tokens, suffix.end) is not none
    or (tokens.get(suffix.end) is some(next) and next.is_one_of([":"]))
}

fn is_lower_case(token: Token) -> Bool { token.text == token.text.lower_ascii() }

// Reads one number that may name an entry: its direction, and what it's joined to.
import ./layout { Direction }
import ./numbering { Label, Numbering }
import ./tokens { Token, is_mark }

// An entry as the setter named it, which may leave out the direction. `at` is the position of its
// number among the tokens that were read.
pub data Mention { at: Int, number: Int, direction: Direction? }

// A bare number means the entry in the clue's own list, unless only the other list has one.
pub fn Mention.resolve(self, list: Direction, numbering: Numbering) -> Label {
  claim result.number == @number
  claim if @direction is some(stated) { result.direction == stated }

  // A bare number is only missing from the grid if neither list has it.
  claim if @direction is none {
    every direction: Direction {
      if numbering.entries.has(Label { number: @number, direction }) {
        numbering.entries.has(result)
      }
    }
  }

  if @direction is some(direction) { return Label { number: @number, direction } }
  own = Label { number: @number, direction: list }
  other = Label { number: @number, direction: if list == :across { :down } else { :across } }
  if numbering.entries.has(other) and not numbering.entries.has(own) { other } else { own }
}

// In "1/2 and 3 down", the list's direction is the 2's own, as in "1/2 down", but not the 1's.
pub fn Mention.has_own_direction(self, tokens: [Token]) -> Bool {
  @direction is not none and joint_at(tokens, @at + 1) != :tight
}

pub fn Mention.is_joined_to(self, next: Mention, tokens: [Token]) -> Bool {
  joint_at(tokens, next.at - 1) == :tight and end_with_hyphen(tokens, @at) == next.at - 1
}

// How firmly a mark ties one number to the next. Each does all that a weaker one does.
pub type Joint =
  // "1, 2" or "1 & 2" only links a clue's own numbers, since wording may say "In 1966, 7 down".
  | loose
  // "1&2" or "1 /2" is enough to make the 1 a reference, if the 2 has a direction.
  | close
  // Only "1/2" or "1,2", with no spaces, can name a linked answer.
  | tight

// Returns none unless there's a comma, a / or an & here, and a number after it.
pub fn joint_at(tokens: [Token], at: Int) -> Joint? {
  next = try tokens.get(at + 1)
  mark = tokens[at]
  if next.kind != :number or not mark.is_one_of([",", "/", "&"]) { return none }
  if next.follows_space { return :loose }
  if mark.follows_space or mark.is_one_of(["&"]) { :close } else { :tight }
}

// Without one, nothing here can name a linked answer.
pub fn has_tight_joint(tokens: [Token]) -> Bool {
  any at in 0..tokens.size { joint_at(tokens, at) == :tight }
}

// The direction that's stated for the number at this position, as in "5 down", "5-Down", "5dn" or
// "5D" but not "5a.m.", where the number comes first or follows a space or a parenthesis. The
// reader knows more forms than these.
pub spec fn stated_direction(tokens: [Token], at: Int) -> Direction? {
  if not (0 <= at < tokens.size - 1) { return none }
  number = tokens[at]
  next = tokens[at + 1]
  if number.kind != :number or number.text.starts_with("0") { return none }
  if not (at == 0 or number.follows_space or is_mark(tokens[at - 1], "(")) { return none }
  if (number.text == "2" or number.text == "3") and next.text == "D" { return none }

  if not next.follows_space {
    if next.is_one_of(["a", "d"]) and has_stop_and_letter(tokens, at + 2) { return none }
    if next.is_one_of(["a"]) { return :across }
    if next.is_one_of(["d"]) { return :down }
    if is_mark(next, "-") and at + 2 < tokens.size { return direction_named(tokens[at + 2]) }
  }

  direction_named(next)
}

spec fn has_stop_and_letter(tokens: [Token], at: Int) -> Bool {
  0 <= at < tokens.size - 1
    and tokens[at].is_one_of(["."])
    and tokens[at + 1].kind == :word
    and not (tokens[at].follows_space or tokens[at + 1].follows_space)
}

spec fn direction_named(word: Token) -> Direction? {
  if word.is_one_of(["across", "ac"]) {
    :across
  } else if word.is_one_of(["down", "dn"]) {
    :down
  } else {
    none
  }
}

// Whether this is the number at that position, with any direction that's stated for it.
pub spec fn Mention.is_at(self, tokens: [Token], at: Int) -> Bool {
  @at == at
    and parsed_int(tokens[at].text) == @number
    and (stated_direction(tokens, at) is none or stated_direction(tokens, at) == @direction)
}

pub fn is_hyphen(token: Token) -> Bool { not token.follows_space and token.is_dash() }

// Returns the position that follows this number, and its direction if it has one.
pub fn end_of_mention(tokens: [Token], at: Int) -> Int { suffix_of(tokens, at)?.end else (at + 1) }

// Like `end_of_mention`, but it also passes a hyphen that stands for a direction.
pub fn end_with_hyphen(tokens: [Token], at: Int) -> Int {
  if has_hanging_hyphen(tokens, at) { at + 2 } else { end_of_mention(tokens, at) }
}

// Whether this number's hyphen stands for a direction, as in "1- and 5-Down". In "see 5-letter
// words" or "see 5--a pet", it belongs to the wording.
pub fn has_hanging_hyphen(tokens: [Token], at: Int) -> Bool {
  if not (tokens.get(at + 1) is some(mark) and is_hyphen(mark)) { return false }
  next = tokens.get(at + 2) else return true
  match next.kind {
    :word => next.is_one_of(["and", "or", "to", "through"])
    :number => next.follows_space
    :mark => not is_hyphen(next)
    :literal => false
  }
}

// A direction that follows a number, and the position of the token after it.
pub data Suffix { direction: Direction, end: Int }

// Reads the direction in "5 down", "5-Down", "5dn" or "5d", given the position of the number.
pub fn suffix_of(tokens: [Token], number_at: Int) -> Suffix? {
  require number_at >= 0
  claim if stated_direction(tokens, number_at) is some(stated) { result?.direction == stated }
  claim if result is some(suffix) {
    number_at + 2 <= suffix.end <= tokens.size
      and every at in number_at + 1..suffix.end { tokens[at].kind != :number }
  }

  has_hyphen = is_hyphen(try tokens.get(number_at + 1))
  at = if has_hyphen { number_at + 2 } else { number_at + 1 }
  word = try tokens.get(at)
  may_be_initial = not has_hyphen and not word.follows_space
  if word.is_one_of(["across", "across's", "across’s", "ac", "ac's", "ac’s"])
      or (may_be_initial and word.is_one_of(["a", "a's", "a’s"]))
      or (has_hyphen and word.is_one_of(["acrosses"])) {
    Suffix { direction: :across, end: at + 1 }
  } else if word.is_one_of(["down", "down's", "down’s", "dn", "dn's", "dn’s"])
      or (may_be_initial and word.is_one_of(["d", "d's", "d’s"]))
      or (has_hyphen and word.is_one_of(["downs"])) {
    Suffix { direction: :down, end: at + 1 }
  } else {
    none
  }
}

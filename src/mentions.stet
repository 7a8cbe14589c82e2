// Reads the places where a clue names entries.
import ./layout { Direction }
import ./numbering { Label, Numbering }
import ./references { Reference }
import ./tokens { Token, number_in }

// An entry as the setter named it, which may leave out the direction. `at` is the position of its
// number among the tokens that were read.
pub data Mention { at: Int, number: Int, direction: Direction? }

// A bare number means the entry in the clue's own list, unless only the other list has one.
pub fn Mention.resolve(self, list: Direction, numbering: Numbering) -> Label {
  claim result.number == @number
  claim if @direction is some(stated) { result.direction == stated }

  // A bare number is only missing from the grid if neither list has it.
  claim if @direction is none {
    every direction: Direction {
      if numbering.entries.has(Label { number: @number, direction }) {
        numbering.entries.has(result)
      }
    }
  }

  if @direction is some(direction) { return Label { number: @number, direction } }
  own = Label { number: @number, direction: list }
  other = Label { number: @number, direction: if list == :across { :down } else { :across } }
  if numbering.entries.has(other) and not numbering.entries.has(own) { other } else { own }
}

// In "1/2 and 3 down", the list's direction is the 2's own, as in "1/2 down", but not the 1's.
pub fn Mention.has_own_direction(self, tokens: [Token]) -> Bool {
  @direction is not none and not is_joint(tokens, @at + 1)
}

pub fn Mention.is_joined_to(self, next: Mention, tokens: [Token]) -> Bool {
  is_joint(tokens, next.at - 1) and end_with_hyphen(tokens, @at) == next.at - 1
}

// Whether there's a / or a comma here that leads into a number, with no space on either side.
fn is_joint(tokens: [Token], at: Int) -> Bool {
  tokens.get(at + 1) is some(Token { kind: :number, follows_space: false, .. })
    and tokens[at].is_one_of([",", "/"])
    and not tokens[at].follows_space
}

// The numbers at the start of a clue, which take up its first `size` tokens. A linked answer has
// later parts.
pub data Head { first: Label, later_parts: List<Mention>, size: Int }

pub fn Head.entries(self, list: Direction, numbering: Numbering) -> List<Label> {
  var entries: List<Label> = [@first]
  for part in @later_parts { entries.push(part.resolve(list, numbering)) }
  entries
}

// A direction that follows a number, and the position of the token after it.
data Suffix { direction: Direction, end: Int }

// Reads "1", "1.", "1,5", "1/5d" or "1 across & 5 down". The first part is in the clue's own list.
pub fn read_head(tokens: [Token], list: Direction) -> Head? {
  claim if succeeds and result is some(head) { 0 < head.size <= tokens.size }

  if tokens.first()?.kind != :number { return none }
  first = Label { number: number_in(tokens[0]), direction: list }
  var at = 1
  if suffix_of(tokens, 0) is some(suffix)
      and suffix.direction == list
      and is_part_of_head(tokens, suffix) {
    at = suffix.end
  }

  var later_parts = List<Mention>()
  while has_another_part(tokens, at) {
    var part = Mention { at: at + 1, number: number_in(tokens[at + 1]), direction: none }
    at += 2

    // A clue's wording begins with a capital, so a small "down" here is a direction.
    if suffix_of(tokens, at - 1) is some(suffix)
        and (is_part_of_head(tokens, suffix) or is_lower_case(tokens[suffix.end - 1])) {
      part.direction = suffix.direction
      at = suffix.end
    }

    later_parts.push(part)
  }

  if tokens.get(at) is some(next) and not next.follows_space {
    if not next.is_one_of([".", ":", ")"]) { return none }
    at += 1
  }

  Head { first, later_parts, size: at }
}

fn has_another_part(tokens: [Token], at: Int) -> Bool {
  tokens.get(at + 1)?.kind == :number and tokens[at].is_one_of([",", "/", "&"])
}

// Tells the direction in "1 Down, 5" or "5-Down" from the wording in "1 Down payment".
fn is_part_of_head(tokens: [Token], suffix: Suffix) -> Bool {
  not tokens[suffix.end - 1].follows_space
    or has_another_part(tokens, suffix.end)
    or (tokens.get(suffix.end) is some(next) and next.is_one_of([":"]))
}

fn is_lower_case(token: Token) -> Bool { token.text == token.text.lower_ascii() }

// The direction that's stated for the number at this position, as in "5 down", "5-Down", "5dn" or
// "5D" but not "5a.m.", where the number comes first or follows a space or a parenthesis. The
// reader knows more forms than these.
pub spec fn stated_direction(tokens: [Token], at: Int) -> Direction? {
  if not (0 <= at < tokens.size - 1) { return none }
  number = tokens[at]
  next = tokens[at + 1]
  if number.kind != :number or number.text.starts_with("0") { return none }
  if not (at == 0 or number.follows_space or is_mark(tokens[at - 1], "(")) { return none }
  if (number.text == "2" or number.text == "3") and next.text == "D" { return none }

  if not next.follows_space {
    if next.is_one_of(["a", "d"]) and has_stop_and_letter(tokens, at + 2) { return none }
    if next.is_one_of(["a"]) { return :across }
    if next.is_one_of(["d"]) { return :down }
    if is_mark(next, "-") and at + 2 < tokens.size { return direction_named(tokens[at + 2]) }
  }

  direction_named(next)
}

spec fn has_stop_and_letter(tokens: [Token], at: Int) -> Bool {
  0 <= at < tokens.size - 1
    and tokens[at].is_one_of(["."])
    and tokens[at + 1].kind == :word
    and not (tokens[at].follows_space or tokens[at + 1].follows_space)
}

spec fn is_mark(token: Token, mark: Str) -> Bool { token.kind == :mark and token.text == mark }

spec fn direction_named(word: Token) -> Direction? {
  if word.is_one_of(["across", "ac"]) {
    :across
  } else if word.is_one_of(["down", "dn"]) {
    :down
  } else {
    none
  }
}

// Whether this is the number at that position, with any direction that's stated for it.
spec fn Mention.is_at(self, tokens: [Token], at: Int) -> Bool {
  @at == at
    and parsed_int(tokens[at].text) == @number
    and (stated_direction(tokens, at) is none or stated_direction(tokens, at) == @direction)
}

pub spec fn has_every_number(mentions: [Mention], wording: [Token]) -> Bool {
  every at in 0..wording.size {
    if wording[at].kind == :number {
      any mention in mentions { mention.is_at(wording, at) }
    }
  }
}

// If the wording is no more than "See" and some entries, as in "See 1,5", "See clue 1" or
// "(See 1- and 5-Down)", returns each of them. Otherwise it returns nothing, as it does for a
// riddle such as "See 2?".
pub fn read_see(wording: [Token]) -> List<Mention> {
  claim if succeeds and not result.is_empty() { has_every_number(result, wording) }

  see = wording.find_where(token => token.kind != :mark) else return []
  if not wording[see].is_one_of(["see"]) { return [] }
  var numbers_at = List<Int>(), end = see + 1, is_list = false
  while end < wording.size {
    invariant every at in 0..end {
      if wording[at].kind == :number { numbers_at.has(at) }
    }

    token = wording[end]
    if token.kind == :number and not starts_a_quantity(wording, end) {
      numbers_at.push(end)
      end = end_of_mention(wording, end)
    } else if token.is_one_of(["and", "or"]) {
      is_list = true
      end += 1
    } else if end == see + 1 and token.is_one_of(["clue", "clues"]) {
      end += 1
    } else if token.kind == :mark and not token.is_one_of(["?", "!"]) {
      end += 1
    } else {
      return []
    }
  }

  // The 1 of "See 1 and 5 down" is down too, but that of the linked "See 1,5 down" needn't be.
  last = numbers_at.last() else return []
  shared_direction = if is_list { suffix_of(wording, last)?.direction } else { none }
  numbers_at.map(at => Mention {
    at,
    number: number_in(wording[at]),
    direction: suffix_of(wording, at)?.direction else shared_direction,
  })
}

// Finds "5 down", "5d", "see 5", and each entry of "1,5 down", "1 and 5 down", "see 1, 5" or
// "1-, 5- or 7-Down".
pub fn references_in(wording: [Token]) -> List<Mention> {
  claim if succeeds {
    every at in 0..wording.size {
      if stated_direction(wording, at) is not none {
        any mention in result { mention.is_at(wording, at) }
      }
    }
  }

  var references = List<Mention>(), reader = ReferenceReader(wording)
  for at in reverse 0..wording.size {
    invariant every done in at..wording.size {
      if stated_direction(wording, done) is not none {
        any mention in references { mention.is_at(wording, done) }
      }
    }

    if reader.read(wording, at) is some(mention) { references.push(mention) }
  }

  references.reversed()
}

// A list's direction comes at its end, so this reads backward, and carries the direction for as
// long as the list goes on. It takes a hyphen or a conjunction to make one, and not just a comma.
pub type ReferenceReader { after_see: Set<Int>, carried: Direction? = none, is_list: Bool = false }

pub fn ReferenceReader.new(wording: [Token]) -> ReferenceReader {
  ReferenceReader { after_see: numbers_after_see(wording) }
}

// Call this for each of the wording's positions, from the last to the first.
pub fn ReferenceReader.read(edit self, wording: [Token], at: Int) -> Mention? {
  claim if succeeds and stated_direction(wording, at) is not none {
    result is some(mention) and mention.is_at(wording, at)
  }

  token = wording[at]
  if not may_be_reference(wording, at) {
    if token.is_one_of(["and", "or", "&"]) or is_hyphen(token) {
      @is_list = true
    } else if not token.is_one_of([",", "/"]) {
      @carried = none
    }

    none
  } else if suffix_of(wording, at) is some(suffix)
      and (@after_see.has(at) or not is_2d_or_3d(wording, at)) {
    @carry(suffix.direction)
    Mention { at, number: number_in(token), direction: suffix.direction }
  } else if @carried is not none and @is_list {
    Mention { at, number: number_in(token), direction: @carried }
  } else if (@carried is not none and is_linked_to_next(wording, at)) or @after_see.has(at) {
    Mention { at, number: number_in(token), direction: none }
  } else {
    @carried = none
    none
  }
}

// Goes on as if the number that was just read stated this direction.
pub fn ReferenceReader.carry(edit self, direction: Direction) {
  @carried = direction
  @is_list = false
}

// Leaves out the likes of "B12 down", "£5 down", "2-1 down", "B-52 down" and "1,000 down". A number
// after any other mark may be a reference, since a missed one would go to print.
pub fn may_be_reference(wording: [Token], at: Int) -> Bool {
  claim if stated_direction(wording, at) is not none { result }

  token = wording[at]
  if token.kind != :number or token.text.starts_with("0") { return false }
  if starts_a_quantity(wording, at) { return false }
  if at == 0 or token.follows_space { return true }
  before = wording[at - 1]
  if before.kind == :word or before.is_one_of(["£", "$", "€", "¥"]) { return false }
  if at == 1 or before.follows_space { return true }
  stem = wording[at - 2]
  match stem.kind {
    :number => not is_hyphen(before) and not before.is_one_of([".", ":"])
    :word => {
      // The A of "12A-15A" belongs to the number before it.
      follows_number = at > 2 and wording[at - 3].kind == :number
      not is_hyphen(before) or stem.text != stem.text.upper_ascii() or follows_number
    }
    :mark | :literal => true
  }
}

// Whether this is the first number of something like "2-1", "2.5", "10:30", "3a.m.", "1,000" or
// "50%".
fn starts_a_quantity(wording: [Token], at: Int) -> Bool {
  if has_abbreviation(wording, at) { return true }
  mark = wording.get(at + 1) else return false
  if mark.follows_space { return false }
  if mark.is_one_of(["%"]) { return true }
  rest = wording.get(at + 2) else return false
  if rest.kind != :number or rest.follows_space { return false }
  is_thousands = mark.is_one_of([","]) and rest.text.size == 3 and rest.text.starts_with("0")
  is_thousands or is_hyphen(mark) or mark.is_one_of([".", ":"])
}

// Whether the letter after this number only looks like a direction, as in "3a.m." or "79A.D.".
fn has_abbreviation(wording: [Token], at: Int) -> Bool {
  letter = wording.get(at + 1) else return false
  not letter.follows_space
    and letter.is_one_of(["a", "d"])
    and mark_before_letter(wording, at + 1) is some(mark)
    and mark.is_one_of(["."])
}

// These two are everyday words, unlike "12D" and "3A".
fn is_2d_or_3d(wording: [Token], at: Int) -> Bool {
  wording[at].text is "2" | "3" and wording[at + 1].text == "D"
}

fn is_linked_to_next(wording: [Token], at: Int) -> Bool {
  has_another_part(wording, at + 1) and not wording[at + 2].follows_space
}

// Returns the positions of the numbers in "see 5" or "see 1, 5 and 7". They have to end their
// phrase, unlike those in "See 5 or 6 ships" or "see 3-D films".
fn numbers_after_see(wording: [Token]) -> Set<Int> {
  var found = Set<Int>()
  for start, token in wording {
    if not token.is_one_of(["see"]) { continue }
    var pending = List<Int>(), at = start + 1
    while wording.get(at)?.kind == :number and not starts_a_word(wording, at) {
      pending.push(at)
      at = end_of_mention(wording, at)
      if wording.get(at)?.kind is none | some(:mark) { found.extend(replace(edit pending, [])) }
      if wording.get(at) is some(mark) and mark.is_one_of([",", "/", "&"]) { at += 1 }
      if wording.get(at) is some(word) and word.is_one_of(["and", "or"]) { at += 1 }
    }
  }

  found
}

// Whether this is the number of something like "3-D", "18-wheelers", "747's" or "3a.m.".
fn starts_a_word(wording: [Token], at: Int) -> Bool {
  if has_abbreviation(wording, at) { return true }
  mark = mark_before_letter(wording, at) else return false
  (mark.is_dash() or mark.is_one_of(["'", "’"]))
    and suffix_of(wording, at) is none
    and not has_hanging_hyphen(wording, at)
}

// Returns the token that joins this one to a word, with no space on either side.
fn mark_before_letter(tokens: [Token], at: Int) -> read Token? {
  [_, mark, word, ..] = tokens[at..] else return none
  if mark.follows_space or word.follows_space or word.kind != :word { none } else { mark }
}

fn is_hyphen(token: Token) -> Bool { not token.follows_space and token.is_dash() }

// Returns the position that follows this number, and its direction if it has one.
pub fn end_of_mention(tokens: [Token], at: Int) -> Int { suffix_of(tokens, at)?.end else (at + 1) }

// Like `end_of_mention`, but it also passes a hyphen that stands for a direction.
pub fn end_with_hyphen(tokens: [Token], at: Int) -> Int {
  if has_hanging_hyphen(tokens, at) { at + 2 } else { end_of_mention(tokens, at) }
}

// Whether this number's hyphen stands for a direction, as in "1- and 5-Down". In "see 5-letter
// words" or "see 5--a pet", it belongs to the wording.
fn has_hanging_hyphen(tokens: [Token], at: Int) -> Bool {
  if not (tokens.get(at + 1) is some(mark) and is_hyphen(mark)) { return false }
  next = tokens.get(at + 2) else return true
  match next.kind {
    :word => next.is_one_of(["and", "or", "to", "through"])
    :number => next.follows_space
    :mark => not is_hyphen(next)
    :literal => false
  }
}

// Reads the direction in "5 down", "5-Down", "5dn" or "5d", given the position of the number.
fn suffix_of(tokens: [Token], number_at: Int) -> Suffix? {
  require number_at >= 0
  claim if stated_direction(tokens, number_at) is some(stated) { result?.direction == stated }
  claim if result is some(suffix) {
    number_at + 2 <= suffix.end <= tokens.size
      and every at in number_at + 1..suffix.end { tokens[at].kind != :number }
  }

  has_hyphen = is_hyphen(try tokens.get(number_at + 1))
  at = if has_hyphen { number_at + 2 } else { number_at + 1 }
  word = try tokens.get(at)
  may_be_initial = not has_hyphen and not word.follows_space
  if word.is_one_of(["across", "across's", "across’s", "ac", "ac's", "ac’s"])
      or (may_be_initial and word.is_one_of(["a", "a's", "a’s"]))
      or (has_hyphen and word.is_one_of(["acrosses"])) {
    Suffix { direction: :across, end: at + 1 }
  } else if word.is_one_of(["down", "down's", "down’s", "dn", "dn's", "dn’s"])
      or (may_be_initial and word.is_one_of(["d", "d's", "d’s"]))
      or (has_hyphen and word.is_one_of(["downs"])) {
    Suffix { direction: :down, end: at + 1 }
  } else {
    none
  }
}

// What `regrid` writes in place of a reference to an entry that's gone.
pub const lost_mark: Str = "[lost]"

pub spec fn says_lost(tokens: [Token]) -> Bool {
  any at in 0..tokens.size - 2 {
    is_mark(tokens[at], "[")
      and tokens[at + 1].kind == :word
      and tokens[at + 1].text == "lost"
      and is_mark(tokens[at + 2], "]")
      and not (tokens[at + 1].follows_space or tokens[at + 2].follows_space)
  }
}

// If the tokens say [lost], returns how many of their references come before that.
pub fn count_before_lost(references: [Reference], tokens: [Token]) -> Size? {
  lost = try find_lost(tokens)
  references.count(reference => reference.at < lost)
}

// Returns the position of the first [lost] that no backslash hides.
fn find_lost(tokens: [Token]) -> Int? {
  claim (result is not none) == says_lost(tokens)

  for at in 0..tokens.size {
    [open, word, close, ..] = tokens[at..] else break
    if open.kind != :mark or word.kind != :word or close.kind != :mark { continue }
    if word.follows_space or close.follows_space { continue }
    if open.text == "[" and word.text == "lost" and close.text == "]" { return at }
  }

  none
}

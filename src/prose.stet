// Finds the entries that a real clue's wording or a note refers to.
import ./compounds { compound_at }
import ./layout { Direction }
import ./mentions { Mention, end_of_mention, is_hyphen, joint_at, stated_direction, suffix_of }
import ./tokens { Token, number_in }

// Finds "5 down", "5d", "see 5", and each entry of "1,5 down", "1 and 5 down", "see 1, 5" or
// "1-, 5- or 7-Down".
pub fn read_prose(wording: [Token]) -> List<Mention> {
  claim if succeeds {
    every at in 0..wording.size {
      if stated_direction(wording, at) is not none {
        any mention in result { mention.is_at(wording, at) }
      }
    }
  }

  var references = List<Mention>(), reader = ProseReader(wording)
  for at in reverse 0..wording.size {
    invariant every done in at..wording.size {
      if stated_direction(wording, done) is not none {
        any mention in references { mention.is_at(wording, done) }
      }
    }

    if reader.read(wording, at) is some(mention) { references.push(mention) }
  }

  references.reversed()
}

// A list's direction comes at its end, so this reads backward, and carries the direction for as
// long as the list goes on. It takes a hyphen or a conjunction to make one, and not just a comma.
pub type ProseReader { after_see: Set<Int>, carried: Direction? = none, is_list: Bool = false }

pub fn ProseReader.new(wording: [Token]) -> ProseReader {
  ProseReader { after_see: numbers_after_see(wording) }
}

// Call this for each of the wording's positions, from the last to the first.
pub fn ProseReader.read(edit self, wording: [Token], at: Int) -> Mention? {
  claim if succeeds and stated_direction(wording, at) is not none {
    result is some(mention) and mention.is_at(wording, at)
  }

  token = wording[at]
  if not may_be_reference(wording, at) {
    if token.is_one_of(["and", "or", "&"]) or is_hyphen(token) {
      @is_list = true
    } else if not token.is_one_of([",", "/"]) {
      @carried = none
    }

    none
  } else if suffix_of(wording, at) is some(suffix)
      and (@after_see.has(at) or not is_2d_or_3d(wording, at)) {
    @carry(suffix.direction)
    Mention { at, number: number_in(token), direction: suffix.direction }
  } else if @carried is not none and @is_list {
    Mention { at, number: number_in(token), direction: @carried }
  } else if (@carried is not none and joint_at(wording, at + 1) is some(:close | :tight))
      or @after_see.has(at) {
    Mention { at, number: number_in(token), direction: none }
  } else {
    @carried = none
    none
  }
}

// Goes on as if the number that was just read stated this direction.
pub fn ProseReader.carry(edit self, direction: Direction) {
  @carried = direction
  @is_list = false
}

// Leaves out the likes of "B12 down", "£5 down", "2-1 down", "B-52 down" and "1,000 down". A number
// after any other mark may be a reference, since a missed one would go to print.
pub fn may_be_reference(wording: [Token], at: Int) -> Bool {
  claim if stated_direction(wording, at) is not none { result }

  token = wording[at]
  if token.kind != :number or token.text.starts_with("0") { return false }
  if compound_at(wording, at) is some(:quantity | :abbreviation) { return false }
  if at == 0 or token.follows_space { return true }
  before = wording[at - 1]
  if before.kind == :word or before.is_one_of(["£", "$", "€", "¥"]) { return false }
  if at == 1 or before.follows_space { return true }
  stem = wording[at - 2]
  match stem.kind {
    :number => not is_hyphen(before) and not before.is_one_of([".", ":"])
    :word => {
      // The A of "12A-15A" belongs to the number before it.
      follows_number = at > 2 and wording[at - 3].kind == :number
      not is_hyphen(before) or stem.text != stem.text.upper_ascii() or follows_number
    }
    :mark | :literal => true
  }
}

// These two are everyday words, unlike "12D" and "3A".
fn is_2d_or_3d(wording: [Token], at: Int) -> Bool {
  wording[at].text is "2" | "3" and wording[at + 1].text == "D"
}

// Returns the positions of the numbers in "see 5" or "see 1, 5 and 7". They have to end their
// phrase, unlike those in "See 5 or 6 ships" or "see 3-D films".
fn numbers_after_see(wording: [Token]) -> Set<Int> {
  var found = Set<Int>()
  for start, token in wording {
    if not token.is_one_of(["see"]) { continue }
    var pending = List<Int>(), at = start + 1
    while wording.get(at)?.kind == :number {
      if compound_at(wording, at) is some(:word | :abbreviation) { break }
      pending.push(at)
      at = end_of_mention(wording, at)
      if wording.get(at)?.kind is none | some(:mark) { found.extend(replace(edit pending, [])) }
      if wording.get(at) is some(mark) and mark.is_one_of([",", "/", "&"]) { at += 1 }
      if wording.get(at) is some(word) and word.is_one_of(["and", "or"]) { at += 1 }
    }
  }

  found
}

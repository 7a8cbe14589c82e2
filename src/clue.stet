// Reads one line of a list of clues, such as "1,5 Sentry after dark (5,5) = NIGHT GUARD".
import ./grid { Line, is_letter_or_digit }
import ./layout { Direction }
import ./lengths { NumberTooLarge, StatedLength, last_length_in }
import ./links { Links }
import ./mentions {
  Head, find_lost, read_head, read_see, references_in, says_lost, stated_direction,
}
import ./numbering { Label, Numbering }
import ./tokens { Token, printed, tokenize }

// What the solver sees of a clue. Each part begins with any space that the setter left before it.
pub data Printed { numbers: Text, wording: Text, length: Text }

pub fn Printed.line(self) -> Text { "{@numbers}{@wording}{@length}" }

pub data Clue {
  line: Int,
  entries: List<Label>,  // The one that it's listed under, and then the rest of a linked answer.
  see: Label?,  // Where it sends the solver, if it says only "See 1".
  references: List<Label>,  // Any other entries that it names, such as the 5 of "See 1,5".
  lost_after: Size?,  // If the line says [lost], how many of its references come before that.
  words: List<Text>,  // What could spell out an answer, so not "See 1" or what follows a backslash.
  length: StatedLength?,
  printed: Printed,
  answer: Text?,
} where entries.size > 0

pub fn Clue.label(self) -> Label { @entries[0] }

pub fn links_among(clues: [Clue]) -> Links {
  var links = Links()
  for clue in clues {
    if clue.see is none and clue.entries.size > 1 { links.add(clue.entries) }
  }

  links
}

pub type Unreadable = no_number | number_too_large

pub fn read_clue(line: Line, list: Direction, numbering: Numbering, links: Links) -> Clue {
  clue_from(tokenize(line.text), line.number, list, numbering, links) catch NumberTooLarge(_) {
    fail Unreadable.number_too_large
  }
}

// A line's tokens are its head, its wording, its length and its answer, in that order.
pub data Split {
  head: Head,
  wording_end: Int,
  length_end: Int,
  answer_start: Int,
  length: StatedLength?,
}

// Whatever follows an = or the length is taken for the answer, so that a slip in writing an answer
// doesn't put it in front of the solver.
pub fn split_line(tokens: [Token], list: Direction) -> Split {
  claim if succeeds {
    0
      < result.head.size
      <= result.wording_end
      <= result.length_end
      <= result.answer_start
      <= tokens.size
  }

  // No letter or digit that follows an = or the length is printed.
  claim if succeeds {
    every sign in 0..result.answer_start {
      if tokens[sign].is_one_of(["="]) { not has_letters(tokens[sign..result.answer_start]) }
    }
  }

  claim if succeeds {
    not has_letters(tokens[result.length_end..result.answer_start])
  }

  // Nothing is left out unless it has a letter or a digit.
  claim if succeeds {
    result.answer_start == tokens.size or has_letters(tokens[result.answer_start..])
  }

  split_before_sign(tokens[..answer_sign_in(tokens) else tokens.size], list)
}

fn split_before_sign(tokens: [Token], list: Direction) -> Split {
  head = read_head(tokens, list) else fail Unreadable.no_number
  end = tokens.size
  found = last_length_in(tokens[head.size..])
    else return Split { head, wording_end: end, length_end: end, answer_start: end, length: none }
  wording_end = head.size + found.start
  length_end = head.size + found.end

  // Punctuation after the length, such as a star that marks a themed clue, stays with the clue.
  answer_start = if has_letters(tokens[length_end..]) { length_end } else { end }
  Split { head, wording_end, length_end, answer_start, length: found.length }
}

fn clue_from(
  tokens: [Token],
  line: Int,
  list: Direction,
  numbering: Numbering,
  links: Links,
) -> Clue {
  // The printed clue is all of the line that comes before its answer.
  claim if succeeds and split_line(tokens, list) returns split {
    result.printed.line() == printed(tokens[..split.answer_start])
  }

  // No reference is dropped from what's printed, and nor is any number of a "See" line.
  claim if succeeds and split_line(tokens, list) returns split {
    keeps_references(result, tokens[split.head.size..split.wording_end])
      and keeps_references(result, tokens[split.wording_end..split.answer_start])
      and (result.see is none or keeps_numbers(result, tokens[split.head.size..split.wording_end]))
  }

  claim if succeeds { (result.lost_after is not none) == says_lost(tokens) }

  split = split_line(tokens, list)
  answer = tokens[split.answer_start..]
  clue = clue_before_answer(tokens[..split.answer_start], split, line, list, numbering, links)

  // A [lost] that's only in the answer comes after every reference.
  lost_after: Size? = if find_lost(tokens) is none {
    none
  } else {
    clue.lost_after else clue.references.size
  }

  Clue {
    ..clue,
    lost_after,
    answer: if answer.is_empty() { none } else { printed(answer).trim().trim_prefix("=").trim() },
  }
}

spec fn keeps_references(clue: Clue, tokens: [Token]) -> Bool {
  every at in 0..tokens.size {
    if stated_direction(tokens, at) is not none { keeps(clue, tokens, at) }
  }
}

spec fn keeps_numbers(clue: Clue, tokens: [Token]) -> Bool {
  every at in 0..tokens.size {
    if tokens[at].kind == :number { keeps(clue, tokens, at) }
  }
}

spec fn keeps(clue: Clue, tokens: [Token], at: Int) -> Bool {
  (clue.see is some(target) and is_label_at(target, tokens, at))
    or any label in clue.references { is_label_at(label, tokens, at) }
}

spec fn is_label_at(label: Label, tokens: [Token], at: Int) -> Bool {
  parsed_int(tokens[at].text) == label.number
    and (stated_direction(tokens, at) is none or stated_direction(tokens, at) == label.direction)
}

// The answer's tokens aren't passed in, so nothing that's printed can come from them.
fn clue_before_answer(
  tokens: [Token],
  split: Split,
  line: Int,
  list: Direction,
  numbering: Numbering,
  links: Links,
) -> Clue {
  require 0 < split.head.size <= split.wording_end <= tokens.size
  claim if succeeds { result.printed.line() == printed(tokens) }
  claim if succeeds {
    keeps_references(result, tokens[split.head.size..split.wording_end])
      and keeps_references(result, tokens[split.wording_end..])
      and (result.see is none or keeps_numbers(result, tokens[split.head.size..split.wording_end]))
  }

  head = split.head
  var entries: List<Label> = [head.first]
  for part in head.later_parts { entries.push(part.resolve(list, numbering)) }
  wording = tokens[head.size..split.wording_end]
  see = read_see(wording)

  // A note in the length, as in (7, two words), is printed, so it's checked like the wording.
  length = tokens[split.wording_end..]
  note = length[(length.find_where(token => token.kind == :word) else length.size)..]
  prose = if see.is_empty() { wording + note } else { copy note }
  words = prose.filter(token => token.kind is :word | :number)

  in_wording = if see.is_empty() { references_in(wording) } else { copy see }
  in_length = references_in(length)
  named = links.resolve(in_wording, wording, list, numbering)

  // A "See" line's first number is where it leads.
  first_reference = if see.is_empty() { 0 } else { 1 }
  lost_after: Size? = find_lost(tokens).map(lost => {
    in_wording[first_reference..].count(mention => head.size + mention.at < lost)
      + in_length.count(mention => split.wording_end + mention.at < lost)
  })

  Clue {
    line,
    entries,
    see: if see.is_empty() { none } else { named[0] },
    references: named[first_reference..] + links.resolve(in_length, length, list, numbering),
    lost_after,
    words: words.map(token => token.text),
    length: split.length,
    printed: Printed {
      numbers: printed(tokens[..head.size]),
      wording: printed(wording),
      length: printed(length),
    },
    answer: none,
  }
}

// Two lines that differ only in the answer after an = are the same clue in every other way,
// except that the answer may be what says [lost].
pub proof fn clue_ignores_its_answer(
  a: [Token],
  b: [Token],
  sign: Size,
  line: Int,
  list: Direction,
  numbering: Numbering,
  links: Links,
) {
  require sign < a.size and sign < b.size and a[..sign + 1] == b[..sign + 1]
  require a[sign].is_one_of(["="]) and has_letters(a[sign..]) and has_letters(b[sign..])

  claim if clue_from(a, line, list, numbering, links) returns one
      and clue_from(b, line, list, numbering, links) returns other {
    one == Clue { ..other, answer: one.answer, lost_after: one.lost_after }
  }

  same_answer_sign(a, b, sign)
  spec end = answer_sign_in(a) else 0
  prove if split_line(a, list) returns one and split_line(b, list) returns other {
    one == other and one.answer_start <= end and a[..one.answer_start] == b[..one.answer_start]
  }
}

proof fn same_answer_sign(a: [Token], b: [Token], sign: Size) {
  require sign < a.size and sign < b.size and a[..sign + 1] == b[..sign + 1]
  require a[sign].is_one_of(["="]) and has_letters(a[sign..]) and has_letters(b[sign..])
  claim answer_sign_in(a) is some(at) and at <= sign and answer_sign_in(b) == at
}

// An = with no letters after it, as in "2 + 2 = ?", is part of the clue.
fn answer_sign_in(tokens: [Token]) -> Int? {
  at = try tokens.find_where(token => token.is_one_of(["="]))
  if has_letters(tokens[at..]) { at } else { none }
}

fn has_letters(tokens: [Token]) -> Bool {
  tokens.any(token => token.text.char_list().any(char => is_letter_or_digit(char)))
}

// Reads one line of a list of clues, such as "1,5 Sentry after dark (5,5) = NIGHT GUARD".
import ./grid { Line, is_letter_or_digit }
import ./layout { Direction }
import ./lengths { NumberTooLarge, StatedLength, last_length_in }
import ./mentions { read_head, read_see, references_in }
import ./numbering { Label, Numbering }
import ./tokens { Token, printed, tokenize }

// What the solver sees of a clue. Each part begins with any space that the setter left before it.
pub data Printed { numbers: Text, wording: Text, length: Text }

pub fn Printed.line(self) -> Text { "{@numbers}{@wording}{@length}" }

pub data Clue {
  line: Int,
  entries: List<Label>,  // The one that it's listed under, and then the rest of a linked answer.
  see: Label?,  // Where it sends the solver, if it says only "See 1".
  references: List<Label>,  // The entries that any other wording names.
  words: List<Text>,  // The wording, without punctuation or anything that follows a backslash.
  length: StatedLength?,
  printed: Printed,
  answer: Text?,
} where entries.size > 0

pub fn Clue.label(self) -> Label { @entries[0] }

pub type Unreadable = no_number | number_too_large

pub fn read_clue(line: Line, list: Direction, numbering: Numbering) -> Clue {
  clue_from(tokenize(line.text), line.number, list, numbering) catch NumberTooLarge(_) {
    fail Unreadable.number_too_large
  }
}

// Whatever follows an = or the length is taken for the answer, so that a slip in writing an answer
// doesn't put it in front of the solver.
fn clue_from(tokens: [Token], line: Int, list: Direction, numbering: Numbering) -> Clue {
  head = read_head(tokens, list) else fail Unreadable.no_number
  rest = tokens[head.size..]
  equals = answer_sign_in(rest) else rest.size
  found = last_length_in(rest[..equals])
  wording_end = found?.start else equals
  length_end = found?.end else equals

  // Punctuation after the length, such as a star that marks a themed clue, stays with the clue.
  answer_start = if has_letters(rest[length_end..equals]) { length_end } else { equals }
  answer = rest[answer_start..]

  var entries: List<Label> = [head.first]
  for part in head.later_parts { entries.push(part.resolve(list, numbering)) }
  wording = rest[..wording_end]
  see = if head.later_parts.is_empty() { read_see(wording) } else { none }
  references = if see is none { references_in(wording) } else { List() }
  Clue {
    line,
    entries,
    see: see.map(mention => mention.resolve(list, numbering)),
    references: references.map(mention => mention.resolve(list, numbering)),
    words: wording.filter(token => token.kind is :word | :number).map(token => token.text),
    length: found?.length,
    printed: Printed {
      numbers: printed(tokens[..head.size]),
      wording: printed(wording),
      length: printed(rest[wording_end..answer_start]),
    },
    answer: if answer.is_empty() { none } else { printed(answer).trim().trim_prefix("=").trim() },
  }
}

// An = with no letters after it, as in "2 + 2 = ?", is part of the clue.
fn answer_sign_in(tokens: [Token]) -> Int? {
  at = try tokens.find_where(token => token.is_one_of(["="]))
  if has_letters(tokens[at..]) { at } else { none }
}

fn has_letters(tokens: [Token]) -> Bool {
  tokens.any(token => token.text.char_list().any(char => is_letter_or_digit(char)))
}

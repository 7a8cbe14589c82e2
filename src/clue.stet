// Reads one line of a list of clues, such as "1,5 Sentry after dark (5,5) = NIGHT GUARD".
import ./grid { Line, is_letter_or_digit }
import ./layout { Direction }
import ./lengths { NumberTooLarge, StatedLength, last_length_in }
import ./mentions { Mention, read_head }
import ./numbering { Label }
import ./tokens { Token, printed, tokenize }

// What the solver sees of a clue, with each part as the setter wrote it.
pub data Printed { numbers: Text, wording: Text, length: Text }

pub data Clue {
  line: Int,
  first: Label,
  later_parts: List<Mention>,
  length: StatedLength?,
  printed: Printed,
  answer: Text?,
}

pub type Unreadable = no_number | number_too_large

pub fn read_clue(line: Line, list: Direction) -> Clue {
  clue_from(tokenize(line.text), line.number, list) catch NumberTooLarge(_) {
    fail Unreadable.number_too_large
  }
}

// Whatever follows an = or the length is taken for the answer, so that a slip in writing an answer
// doesn't put it in front of the solver.
fn clue_from(tokens: [Token], line: Int, list: Direction) -> Clue {
  head = read_head(tokens, list) else fail Unreadable.no_number
  rest = tokens[head.size..]
  equals = rest.find_where(token => token.is_one_of(["="])) else rest.size
  found = last_length_in(rest[..equals])
  wording_end = found?.start else equals
  length_end = found?.end else equals

  // Punctuation after the length, such as a star that marks a themed clue, stays with the clue.
  answer_start = if has_letters(rest[length_end..equals]) { length_end } else { equals }
  answer = rest[answer_start..]
  Clue {
    line,
    first: head.first,
    later_parts: head.later_parts,
    length: found?.length,
    printed: Printed {
      numbers: printed(tokens[..head.size]),
      wording: printed(rest[..wording_end]),
      length: printed(rest[wording_end..answer_start]),
    },
    answer: if has_letters(answer) { printed(answer).trim_prefix("=").trim() } else { none },
  }
}

fn has_letters(tokens: [Token]) -> Bool {
  tokens.any(token => token.text.char_list().any(char => is_letter_or_digit(char)))
}

// Takes a clue's line apart.
import ./grid { is_letter_or_digit }
import ./head { Head, read_head }
import ./layout { Direction }
import ./lengths { StatedLength, last_length_in }
import ./tokens { Token }

// A line's tokens are its numbers, its wording, its length and its answer, in that order.
pub data Parts {
  numbers: [Token],
  wording: [Token],
  length: [Token],  // This includes any punctuation that follows it.
  answer: [Token],  // This includes any = before it.
  head: Head,       // What the numbers say.
  stated_length: StatedLength?,
}

pub type Unreadable = no_number | number_too_large

pub fn parts_of(tokens: [Token], list: Direction) -> Parts {
  claim if succeeds and split_line(tokens, list) returns split {
    result.numbers == tokens[..split.head.size]
      and result.wording == tokens[split.head.size..split.wording_end]
      and result.length == tokens[split.wording_end..split.answer_start]
      and result.answer == tokens[split.answer_start..]
  }

  Split { head, wording_end, answer_start, length, .. } = split_line(tokens, list)
  Parts {
    numbers: tokens[..head.size],
    wording: tokens[head.size..wording_end],
    length: tokens[wording_end..answer_start],
    answer: tokens[answer_start..],
    head,
    stated_length: length,
  }
}

// Where the parts are among the line's tokens.
data Split {
  head: Head,
  wording_end: Int,
  length_end: Int,
  answer_start: Int,
  length: StatedLength?,
}

// Whatever follows an = or the length is taken for the answer, so that a slip in writing an answer
// doesn't put it in front of the solver.
fn split_line(tokens: [Token], list: Direction) -> Split {
  claim if succeeds {
    0
      < result.head.size
      <= result.wording_end
      <= result.length_end
      <= result.answer_start
      <= tokens.size
  }

  // No letter or digit that follows an = or the length is printed.
  claim if succeeds {
    every sign in 0..result.answer_start {
      if tokens[sign].is_one_of(["="]) { not has_letters(tokens[sign..result.answer_start]) }
    }
  }

  claim if succeeds {
    not has_letters(tokens[result.length_end..result.answer_start])
  }

  // Nothing is left out unless it has a letter or a digit.
  claim if succeeds {
    result.answer_start == tokens.size or has_letters(tokens[result.answer_start..])
  }

  split_before_sign(tokens[..answer_sign_in(tokens) else tokens.size], list)
}

fn split_before_sign(tokens: [Token], list: Direction) -> Split {
  head = read_head(tokens, list) else fail Unreadable.no_number
  end = tokens.size
  found = last_length_in(tokens[head.size..])
    else return Split { head, wording_end: end, length_end: end, answer_start: end, length: none }
  wording_end = head.size + found.start
  length_end = head.size + found.end

  // Punctuation after the length, such as a star that marks a themed clue, stays with the clue.
  answer_start = if has_letters(tokens[length_end..]) { length_end } else { end }
  Split { head, wording_end, length_end, answer_start, length: found.length }
}

// Two lines that differ only in the answer after an = have the same parts apart from that.
pub proof fn parts_ignore_the_answer(a: [Token], b: [Token], sign: Size, list: Direction) {
  require sign < a.size and sign < b.size and a[..sign + 1] == b[..sign + 1]
  require a[sign].is_one_of(["="]) and has_letters(a[sign..]) and has_letters(b[sign..])
  claim if parts_of(a, list) returns one and parts_of(b, list) returns other {
    one == Parts { ..other, answer: one.answer }
  }

  same_answer_sign(a, b, sign)
  spec end = answer_sign_in(a) else 0
  prove if split_line(a, list) returns one and split_line(b, list) returns other {
    one == other and one.answer_start <= end and a[..one.answer_start] == b[..one.answer_start]
  }
}

proof fn same_answer_sign(a: [Token], b: [Token], sign: Size) {
  require sign < a.size and sign < b.size and a[..sign + 1] == b[..sign + 1]
  require a[sign].is_one_of(["="]) and has_letters(a[sign..]) and has_letters(b[sign..])
  claim answer_sign_in(a) is some(at) and at <= sign and answer_sign_in(b) == at
}

// An = with no letters after it, as in "2 + 2 = ?", is part of the clue.
fn answer_sign_in(tokens: [Token]) -> Int? {
  at = try tokens.find_where(token => token.is_one_of(["="]))
  if has_letters(tokens[at..]) { at } else { none }
}

pub fn has_letters(tokens: [Token]) -> Bool {
  tokens.any(token => token.text.char_list().any(char => is_letter_or_digit(char)))
}

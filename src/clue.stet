// Reads one line of a list of clues, such as "1,5 Sentry after dark (5,5) = NIGHT GUARD".
import ./grid { Line }
import ./layout { Direction }
import ./lengths { StatedLength }
import ./links { Links }
import ./lost { count_before_lost, says_lost }
import ./mentions { stated_direction }
import ./numbering { Label, Numbering }
import ./parts { Parts, Unreadable, has_letters, parts_ignore_the_answer, parts_of }
import ./passage { Passage }
import ./references { Reference, has_references }
import ./tokens { NumberTooLarge, Token, printed, tokenize, words_and_numbers }

// What the solver sees of a clue. Each part begins with any space that the setter left before it.
pub data Printed { numbers: Text, wording: Text, length: Text }

pub fn Printed.line(self) -> Text { "{@numbers}{@wording}{@length}" }

pub data Clue {
  line: Int,
  entries: List<Label>,  // The one that it's listed under, and then the rest of a linked answer.
  see: Label?,  // Where it sends the solver, if it says only "See 1".
  references: List<Label>,  // Any other entries that it names, such as the 5 of "See 1,5".
  lost_after: Size?,  // If the line says [lost], how many of its references come before that.
  words: List<Text>,  // What could spell out an answer, so not "See 1" or what follows a backslash.
  length: StatedLength?,
  printed: Printed,
  answer: Text?,
} where entries.size > 0

pub fn Clue.label(self) -> Label { @entries[0] }

pub fn links_among(clues: [Clue]) -> Links {
  var links = Links()
  for clue in clues {
    if clue.see is none and clue.entries.size > 1 { links.add(clue.entries) }
  }

  links
}

// A clue whose numbers have each been read alone, and what `follow_links` needs to know of them.
// In a "See" line, the first of the references is where it leads.
pub data Reading { clue: Clue, references: List<Reference> }

pub fn read_clue(line: Line, list: Direction, numbering: Numbering) -> Reading {
  clue_from(tokenize(line.text), line.number, list, numbering) catch NumberTooLarge(_) {
    fail Unreadable.number_too_large
  }
}

// Lets joined numbers, such as "1/2-Down", name a linked answer. The references are the clue's own.
pub fn Clue.follow_links(edit self, references: [Reference], links: Links) {
  claim self == Clue { ..old self, see: @see, references: @references }

  (see, others) = see_and_others(links.resolve(references), is_see_line: @see is not none)
  @see = see
  @references = others
}

fn see_and_others(take named: List<Label>, is_see_line: Bool) -> (Label?, List<Label>) {
  claim (result.0 is not none) == is_see_line
  claim every label in old named { result.0 == label or result.1.has(label) }

  if is_see_line { (named[0], copy named[1..]) } else { (none, named) }
}

fn clue_from(tokens: [Token], line: Int, list: Direction, numbering: Numbering) -> Reading {
  // The printed clue is all of the line that comes before its answer.
  claim if succeeds and parts_of(tokens, list) returns parts {
    result.clue.printed.line() == printed(tokens[..tokens.size - parts.answer.size])
  }

  claim if succeeds and parts_of(tokens, list) returns parts {
    drops_no_reference(result.clue, parts)
  }

  claim if succeeds { (result.clue.lost_after is not none) == says_lost(tokens) }

  parts = parts_of(tokens, list)
  wording = Passage(parts.wording, :wording)
  is_see_line = wording.form is :see_line(_)
  references = references_in_line(parts, wording, list, numbering)
  (see, others) = see_and_others(references.map(reference => reference.alone), is_see_line)
  clue = Clue {
    line,
    entries: parts.head.entries(list, numbering),
    see,
    lost_after: count_before_lost(references.last_items(others.size), tokens),
    references: others,
    words: searched_words(parts, is_see_line),
    printed: printed_parts(parts),
    answer: written_answer(parts.answer),
    length: parts.stated_length,
  }

  Reading { clue, references }
}

fn references_in_line(
  parts: Parts,
  wording: Passage,
  list: Direction,
  numbering: Numbering,
) -> List<Reference> {
  claim if succeeds {
    has_references(result, wording.tokens, is_see_line: wording.form is :see_line(_))
      and has_references(result, parts.length, is_see_line: false)
  }

  in_wording = wording.references(list, numbering)
  in_length = Passage(parts.length, :note).references(list, numbering)
  shifted(in_wording, parts.numbers.size)
    + shifted(in_length, parts.numbers.size + parts.wording.size)
}

// Counts their positions from the start of the line, and not of their own part.
fn shifted(references: [Reference], part_start: Int) -> List<Reference> {
  references.map(reference => Reference { ..reference, at: part_start + reference.at })
}

// A note in the length, as in (7, two words), is printed, so it's checked like the wording.
fn searched_words(parts: Parts, is_see_line: Bool) -> List<Text> {
  var words = if is_see_line { List<Text>() } else { words_and_numbers(parts.wording) }
  if parts.length.find_where(token => token.kind == :word) is some(note_start) {
    words += words_and_numbers(parts.length[note_start..])
  }

  words
}

fn printed_parts(parts: Parts) -> Printed {
  Printed {
    numbers: printed(parts.numbers),
    wording: printed(parts.wording),
    length: printed(parts.length),
  }
}

fn written_answer(tokens: [Token]) -> Text? {
  if tokens.is_empty() { none } else { printed(tokens).trim().trim_prefix("=").trim() }
}

pub proof fn links_drop_no_reference(
  tokens: [Token],
  line: Int,
  list: Direction,
  numbering: Numbering,
  links: Links,
) {
  claim if linked_clue_from(tokens, line, list, numbering, links) returns clue
      and parts_of(tokens, list) returns parts {
    drops_no_reference(clue, parts)
  }
}

// Both steps together, for the proofs.
fn linked_clue_from(
  tokens: [Token],
  line: Int,
  list: Direction,
  numbering: Numbering,
  links: Links,
) -> Clue {
  var reading = clue_from(tokens, line, list, numbering)
  reading.clue.follow_links(reading.references, links)
  reading.clue
}

// No reference is dropped from what's printed, and nor is any number of a "See" line.
spec fn drops_no_reference(clue: Clue, parts: Parts) -> Bool {
  keeps_references(clue, parts.wording)
    and keeps_references(clue, parts.length)
    and (clue.see is none or keeps_numbers(clue, parts.wording))
}

spec fn keeps_references(clue: Clue, tokens: [Token]) -> Bool {
  every at in 0..tokens.size {
    if stated_direction(tokens, at) is not none { keeps(clue, tokens, at) }
  }
}

spec fn keeps_numbers(clue: Clue, tokens: [Token]) -> Bool {
  every at in 0..tokens.size {
    if tokens[at].kind == :number { keeps(clue, tokens, at) }
  }
}

spec fn keeps(clue: Clue, tokens: [Token], at: Int) -> Bool {
  (clue.see is some(target) and is_label_at(target, tokens, at))
    or any label in clue.references { is_label_at(label, tokens, at) }
}

spec fn is_label_at(label: Label, tokens: [Token], at: Int) -> Bool {
  parsed_int(tokens[at].text) == label.number
    and (stated_direction(tokens, at) is none or stated_direction(tokens, at) == label.direction)
}

// Two lines that differ only in the answer after an = are the same clue in every other way,
// except that the answer may be what says [lost].
pub proof fn clue_ignores_its_answer(
  a: [Token],
  b: [Token],
  sign: Size,
  line: Int,
  list: Direction,
  numbering: Numbering,
  links: Links,
) {
  require sign < a.size and sign < b.size and a[..sign + 1] == b[..sign + 1]
  require a[sign].is_one_of(["="]) and has_letters(a[sign..]) and has_letters(b[sign..])

  claim if linked_clue_from(a, line, list, numbering, links) returns one
      and linked_clue_from(b, line, list, numbering, links) returns other {
    one == Clue { ..other, answer: one.answer, lost_after: one.lost_after }
  }

  parts_ignore_the_answer(a, b, sign, list)
}

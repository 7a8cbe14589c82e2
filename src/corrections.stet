// What can be wrong with a crossword, and how it's put to the editor.
import ./layout { Position }
import ./numbering { Label }
import ./parts { Unreadable }

pub type Correction =
  | in_grid(GridFault)
  | in_heading(line: Int, fault: HeadingFault)
  | unreadable(line: Int, reason: Unreadable)
  | in_clue(line: Int, label: Label, fault: ClueFault)
  | no_clue(label: Label, word: Text, start: Position)

pub type GridFault = no_entries | unfilled_square(Position) | lone_square(Position)

pub type HeadingFault = dangling_reference(Label) | lost_reference | gives_away_answer(Label)

pub type ClueFault =
  | no_such_entry(Label)
  | out_of_order(previous: Label)
  | clued_twice(label: Label, other_line: Int)
  | no_wording
  | no_length
  | wrong_length(stated: Int, parts: List<Int>)
  | dangling_reference(Label)
  | lost_reference
  | self_reference
  | see_leads_nowhere(Label)
  | see_leads_astray(Label)
  | wrong_answer(written: Text, in_grid: Text)
  | wrong_word_breaks(written: Text, sizes: List<Int>)
  | gives_away_answer
  | gives_away_entry(Label)

pub fn corrections_page(corrections: [Correction]) -> Text {
  if corrections.is_empty() { return "No corrections.\n" }
  var page = ""
  for correction in corrections { page.add("{correction.message()}\n") }
  page + "{corrections.size.with_noun("correction", "corrections")}.\n"
}

// Puts the grid's faults first, then each line's in the order of the file, and missing clues last.
pub fn Correction.sort_key(self) -> (Int, Int) {
  match self {
    :in_grid(_) => (0, 0)
    :in_heading(line, _) | :unreadable(line, _) | :in_clue(line, _, _) => (1, line)
    :no_clue(_, _, _) => (2, 0)
  }
}

fn Correction.message(self) -> Text {
  match self {
    :in_grid(:no_entries) => "grid: there are no entries"
    :in_grid(:unfilled_square(at)) => "grid: {place(at)} has no letter"
    :in_grid(:lone_square(at)) => "grid: {place(at)} isn't part of any entry"
    :in_heading(line, :dangling_reference(label)) =>
      "line {line}: the note refers to {label}, which isn't in the grid"
    :in_heading(line, :lost_reference) => "line {line}: the note refers to an entry that was lost"
    :in_heading(line, :gives_away_answer(label)) =>
      "line {line}: this spells out the answer to {label}, so the blank puzzle withholds it"
    :unreadable(line, :no_number) =>
      "line {line}: expected a clue that begins with its number, as in \"1 \" or \"1,5 \""
    :unreadable(line, :number_too_large) =>
      "line {line}: this clue has a number that's too large to read"
    :in_clue(line, label, fault) => "line {line}, {label}: {fault.message()}"
    :no_clue(label, word, start) =>
      "{label}: there's no clue for {word}, which starts at {place(start)}"
  }
}

fn ClueFault.message(self) -> Text {
  match self {
    :no_such_entry(label) => "the grid has no {label}"
    :out_of_order(previous) => "this is listed after {previous}"
    :clued_twice(label, other_line) => "line {other_line} already covers {label}"
    :no_wording => "the clue has no wording"
    :no_length => "the clue states no length, though others do"
    :wrong_length(stated, parts) =>
      "the clue says {stated.with_noun("letter", "letters")}, but the grid has {sum_of(parts)}"
    :dangling_reference(label) => "the clue refers to {label}, which isn't in the grid"
    :lost_reference => "the clue refers to an entry that was lost"
    :self_reference => "the clue refers to itself"
    :see_leads_nowhere(label) => "the clue says to see {label}, where no clue includes this entry"
    :see_leads_astray(label) =>
      "the clue says to see {label}, but this entry has its clue elsewhere"
    :wrong_answer(written, in_grid) =>
      "the answer is given as \"{written}\", but the grid has {in_grid}"
    :wrong_word_breaks(written, sizes) => "the words of \"{written}\" are ({sizes.map(size => "{size}").join(",")}), which isn't what the clue says"
    :gives_away_answer => "the clue spells out its own answer, so the blank puzzle withholds it"
    :gives_away_entry(label) =>
      "the clue spells out the answer to {label}, so the blank puzzle withholds it"
  }
}

fn sum_of(parts: [Int]) -> Text {
  if parts.size == 1 { return "{parts[0]}" }
  "{parts.map(part => "{part}").join(" + ")} = {parts.sum()}"
}

fn place(at: Position) -> Text { "row {at.row + 1}, column {at.column + 1}" }

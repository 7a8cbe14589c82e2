// Compares what the setter wrote with the letters in the grid.
import unicode
import ./clue { Clue }
import ./corrections { ClueFault }
import ./grid { Grid, is_letter_or_digit, unfilled }
import ./heading { HeadingLine }
import ./numbering { Label }
import ./tokens { tokenize }

// Checks the answer that's written after a clue, if there is one.
pub fn answer_fault(clue: Clue, grid: Grid) -> ClueFault? {
  written = try clue.answer
  in_grid = try grid_answer(clue.entries, grid)
  if not spells(letters_of(written), in_grid.char_list()) { return :wrong_answer(written, in_grid) }

  // An answer may be written as one word whatever its length says, and a wrong total is reported
  // elsewhere.
  length = try clue.length
  stated = length.words.map(letters => Int(letters))
  sizes = word_sizes(written)
  if length.is_only_a_total() or sizes.size == 1 or sizes == stated or sizes.sum() != stated.sum() {
    return none
  }

  :wrong_word_breaks(written, sizes)
}

// Whether the wording has the clue's whole answer as a word, or as several in a row. An answer
// that's hidden inside other words is a fair cryptic clue.
pub fn gives_away_answer(clue: Clue, grid: Grid) -> Bool {
  spells_out_answer(clue.words.map(word => letters_of(word)), clue, grid)
}

// Returns an entry that the clue refers to, and whose answer it has in capitals. In small letters,
// that would be the "Down" of "With 5-Down" whenever the answer is DOWN.
pub fn given_away_reference(clue: Clue, grid: Grid) -> Label? {
  if clue.references.is_empty() { return none }
  runs = runs_of_capitals(clue.words).map(run => run.map(word => letters_of(word)))
  clue.references.filter(label => runs.any(run => spells_out_entries(run, [label], grid))).first()
}

pub fn is_withheld(clue: Clue, grid: Grid) -> Bool {
  gives_away_answer(clue, grid) or given_away_reference(clue, grid) is not none
}

// Returns an entry whose answer this line spells out. Any sentence is likely to share a short word
// with a full grid, so that only counts if the line also has the entry's number, or if a note puts
// the word in capitals.
pub fn given_away_by(line: HeadingLine, grid: Grid, clues: [Clue]) -> Label? {
  numbers = Set.of(line.words.filter_map(word => word.to_int()))
  if answer_among(line.words, grid, clues, label => numbers.has(label.number)) is some(label) {
    return label
  }

  if not line.is_prose { return none }
  runs_of_capitals(line.words).filter_map(run => answer_among(run, grid, clues, _ => true)).first()
}

// Looks in the text for the answer to each wanted entry, alone and as a part of a linked answer.
fn answer_among(text: [Text], grid: Grid, clues: [Clue], is_wanted: fn(Label) -> Bool) -> Label? {
  words = text.map(word => letters_of(word))
  for clue in clues {
    if clue.entries.any(label => is_wanted(label)) and spells_out_answer(words, clue, grid) {
      return clue.label()
    }
  }

  for label, _ in grid.numbering.entries {
    if is_wanted(label) and spells_out_entries(words, [label], grid) { return label }
  }

  none
}

// A run needs two letters to be an answer, which leaves out "A" and "I".
fn runs_of_capitals(words: [Text]) -> List<List<Text>> {
  words
    .split_where(word => unicode.upper(word) != word or unicode.lower(word) == word)
    .filter(run => run.sum(word => word.char_count()) >= 2)
    .map(run => copy run)
}

fn spells_out_answer(words: [List<Char>], clue: Clue, grid: Grid) -> Bool {
  spells_out_entries(words, clue.entries, grid)
    or (clue.answer is some(written) and is_spelled_out(letters_of(written), words))
}

fn spells_out_entries(words: [List<Char>], entries: [Label], grid: Grid) -> Bool {
  grid_answer(entries, grid) is some(in_grid) and is_spelled_out(in_grid.char_list(), words)
}

fn is_spelled_out(answer: [Char], words: [List<Char>]) -> Bool {
  for first in 0..words.size {
    var matched = 0
    for word in words[first..] {
      end = matched + word.size
      if end > answer.size or not spells(word, answer[matched..end]) { break }
      if end == answer.size { return true }
      matched = end
    }
  }

  false
}

// Returns none if an entry or a letter is missing, which has its own correction.
fn grid_answer(entries: [Label], grid: Grid) -> Text? {
  if not entries.all(label => grid.numbering.entries.has(label)) { return none }
  answer = entries.map(label => grid.word(label)).join("")
  if answer.char_list().has(unfilled) { none } else { answer }
}

fn letters_of(text: Str) -> List<Char> {
  text.char_list().filter(char => is_letter_or_digit(char)).map(char => unicode.upper_char(char))
}

fn word_sizes(answer: Str) -> List<Int> {
  var sizes: List<Int> = [0]
  for token in tokenize(answer) {
    if token.follows_space or token.is_dash() or token.is_one_of([","]) { sizes.push(0) }
    sizes[sizes.size - 1] += letters_of(token.text).size
  }

  sizes.filter(size => size > 0)
}

// A grid may leave off an accent, so CAFÉ spells CAFE. It doesn't work the other way around.
fn spells(written: [Char], in_grid: [Char]) -> Bool {
  if written.size != in_grid.size { return false }
  for at, letter in written {
    if letter != in_grid[at] and unicode.nfd("{letter}").char_list()[0] != in_grid[at] {
      return false
    }
  }

  true
}

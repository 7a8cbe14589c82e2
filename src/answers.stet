// Compares what the setter wrote with the letters in the grid.
import unicode
import ./clue { Clue }
import ./corrections { ClueFault }
import ./grid { Grid, is_letter_or_digit, unfilled }

// Checks the answer that's written after a clue, if there is one.
pub fn answer_fault(clue: Clue, grid: Grid) -> ClueFault? {
  written = try clue.answer
  in_grid = try grid_answer(clue, grid)
  if not spells(letters_of(written), in_grid.char_list()) { return :wrong_answer(written, in_grid) }

  // An answer may be written as one word whatever its length says, and a wrong total is reported
  // elsewhere.
  length = try clue.length
  stated = length.words.map(letters => Int(letters))
  sizes = word_sizes(written)
  if length.has_note or sizes.size == 1 or sizes == stated or sizes.sum() != stated.sum() {
    return none
  }

  :wrong_word_breaks(written, sizes)
}

// Whether the wording has the clue's whole answer as a word, or as several in a row. An answer
// that's hidden inside other words is a fair cryptic clue.
pub fn gives_away_answer(clue: Clue, grid: Grid) -> Bool {
  words = clue.words.map(word => letters_of(word))
  (grid_answer(clue, grid) is some(in_grid) and is_spelled_out(in_grid.char_list(), words))
    or (clue.answer is some(written) and is_spelled_out(letters_of(written), words))
}

fn is_spelled_out(answer: [Char], words: [List<Char>]) -> Bool {
  for first in 0..words.size {
    var matched = 0
    for word in words[first..] {
      end = matched + word.size
      if end > answer.size or not spells(word, answer[matched..end]) { break }
      if end == answer.size { return true }
      matched = end
    }
  }

  false
}

// Returns none if an entry or a letter is missing, which has its own correction.
fn grid_answer(clue: Clue, grid: Grid) -> Text? {
  if not clue.entries.all(label => grid.numbering.entries.has(label)) { return none }
  answer = clue.entries.map(label => grid.word(label)).join("")
  if answer.char_list().has(unfilled) { none } else { answer }
}

fn letters_of(text: Str) -> List<Char> {
  text.char_list().filter(char => is_letter_or_digit(char)).map(char => unicode.upper_char(char))
}

fn word_sizes(answer: Str) -> List<Int> {
  unicode
    .split_where(answer, char => char is ' ' | ',' | '-' | '–')
    .map(word => letters_of(word).size)
    .filter(size => size > 0)
}

// A grid may leave off an accent, so CAFÉ spells CAFE. It doesn't work the other way around.
fn spells(written: [Char], in_grid: [Char]) -> Bool {
  if written.size != in_grid.size { return false }
  for at, letter in written {
    if letter != in_grid[at] and unicode.nfd("{letter}").char_list()[0] != in_grid[at] {
      return false
    }
  }

  true
}

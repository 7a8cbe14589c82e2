// Compares what the setter wrote with the letters in the grid.
import unicode
import ./clue { Clue }
import ./corrections { ClueFault }
import ./grid { Grid, is_letter_or_digit, unfilled }
import ./heading { HeadingLine }
import ./numbering { Label }
import ./tokens { tokenize }

// Checks the answer that's written after a clue, if there is one.
pub fn answer_fault(clue: Clue, grid: Grid) -> ClueFault? {
  written = try clue.answer
  in_grid = try grid_answer(clue.entries, grid)
  if not spells(letters_of(written), in_grid.char_list()) { return :wrong_answer(written, in_grid) }

  // An answer may be written as one word whatever its length says, and a wrong total is reported
  // elsewhere.
  length = try clue.length
  stated = length.words.map(letters => Int(letters))
  sizes = word_sizes(written)
  if length.is_only_a_total() or sizes.size == 1 or sizes == stated or sizes.sum() != stated.sum() {
    return none
  }

  :wrong_word_breaks(written, sizes)
}

// A word or a number of a clue or a heading. Its stem is what comes before any final 's.
data Word { letters: List<Char>, stem_size: Size, has_small_letters: Bool }

// How an answer has to be written, to count as given away.
type Case = any_case | capitals

fn words_of(texts: [Text]) -> List<Word> {
  texts.map(text => {
    ending = ["'s", "'S", "’s", "’S"].first_where(ending => text.ends_with(ending)) else ""
    stem = text.trim_suffix(ending)
    Word {
      letters: letters_of(text),
      stem_size: letters_of(stem).size,
      has_small_letters: unicode.upper(stem) != stem,
    }
  })
}

// Whether the wording has the clue's whole answer as a word, or as several in a row. An answer
// that's hidden inside other words is a fair cryptic clue.
pub fn gives_away_answer(clue: Clue, grid: Grid) -> Bool {
  spells_out_answer(words_of(clue.words), clue, grid, :any_case)
}

// For each entry that's part of a linked answer, all of that answer's entries.
pub type Links = Map<Label, Frozen<List<Label>>>

pub fn links_in(clues: [Clue]) -> Links {
  var links = Links()
  for clue in clues {
    if clue.see is not none or clue.entries.size == 1 { continue }
    parts = Frozen.of(clue.entries)
    for part in clue.entries { links[part] = parts }
  }

  links
}

// Returns an entry that the clue links or refers to, and whose answer it has in capitals. In small
// letters, that would be the "Down" of "With 5-Down" whenever the answer is DOWN.
pub fn given_away_entry(clue: Clue, grid: Grid, links: Links) -> Label? {
  words = words_of(clue.words)
  for label in clue.references {
    if spells_out_entries(words, [label], grid, :capitals)
        or (links.get(label) is some(parts) and spells_out_entries(words, parts, grid, :capitals)) {
      return label
    }
  }

  // The whole of the clue's own answer has a correction of its own.
  if clue.entries.size == 1 or gives_away_answer(clue, grid) { return none }
  clue.entries.filter(part => spells_out_entries(words, [part], grid, :capitals)).first()
}

pub fn is_withheld(clue: Clue, grid: Grid, links: Links) -> Bool {
  gives_away_answer(clue, grid) or given_away_entry(clue, grid, links) is not none
}

// Returns an entry whose answer this line spells out. Any sentence is likely to share a short word
// with a full grid, so that only counts if the line also has the entry's number, or if a note puts
// the word in capitals.
pub fn given_away_by(line: HeadingLine, grid: Grid, clues: [Clue]) -> Label? {
  words = words_of(line.words)
  numbers = Set.of(line.words.filter_map(word => word.to_int()))
  if answer_among(words, grid, clues, :any_case, label => numbers.has(label.number))
      is some(label) {
    return label
  }

  if line.is_prose { answer_among(words, grid, clues, :capitals, _ => true) } else { none }
}

// Looks for the answer to each wanted entry, alone and as a part of a linked answer.
fn answer_among(
  words: [Word],
  grid: Grid,
  clues: [Clue],
  case: Case,
  is_wanted: fn(Label) -> Bool,
) -> Label? {
  for clue in clues {
    if clue.entries.any(label => is_wanted(label)) and spells_out_answer(words, clue, grid, case) {
      return clue.label()
    }
  }

  for label, _ in grid.numbering.entries {
    if is_wanted(label) and spells_out_entries(words, [label], grid, case) { return label }
  }

  none
}

fn spells_out_answer(words: [Word], clue: Clue, grid: Grid, case: Case) -> Bool {
  spells_out_entries(words, clue.entries, grid, case)
    or (clue.answer is some(written) and is_spelled_out(letters_of(written), words, case))
}

fn spells_out_entries(words: [Word], entries: [Label], grid: Grid, case: Case) -> Bool {
  grid_answer(entries, grid) is some(in_grid) and is_spelled_out(in_grid.char_list(), words, case)
}

fn is_spelled_out(answer: [Char], words: [Word], case: Case) -> Bool {
  // It takes two squares to make an answer, which leaves out "A" and "I", and 12 has no capitals.
  if case == :capitals and (answer.size < 2 or not answer.any(char => unicode.is_upper(char))) {
    return false
  }

  for first in 0..words.size {
    var matched = 0
    for word in words[first..] {
      if case == :capitals and word.has_small_letters { break }
      if spells(word.letters[..word.stem_size], answer[matched..]) { return true }
      end = matched + word.letters.size
      if end > answer.size or not spells(word.letters, answer[matched..end]) { break }
      if end == answer.size { return true }
      matched = end
    }
  }

  false
}

// Returns none if an entry or a letter is missing, which has its own correction.
fn grid_answer(entries: [Label], grid: Grid) -> Text? {
  if not entries.all(label => grid.numbering.entries.has(label)) { return none }
  answer = entries.map(label => grid.word(label)).join("")
  if answer.char_list().has(unfilled) { none } else { answer }
}

fn letters_of(text: Str) -> List<Char> {
  text.char_list().filter(char => is_letter_or_digit(char)).map(char => unicode.upper_char(char))
}

fn word_sizes(answer: Str) -> List<Int> {
  var sizes: List<Int> = [0]
  for token in tokenize(answer) {
    if token.follows_space or token.is_dash() or token.is_one_of([","]) { sizes.push(0) }
    sizes[sizes.size - 1] += letters_of(token.text).size
  }

  sizes.filter(size => size > 0)
}

// A grid may leave off an accent, so CAFÉ spells CAFE. It doesn't work the other way around.
fn spells(written: [Char], in_grid: [Char]) -> Bool {
  if written.size != in_grid.size { return false }
  for at, letter in written {
    if letter != in_grid[at] and unicode.nfd("{letter}").char_list()[0] != in_grid[at] {
      return false
    }
  }

  true
}

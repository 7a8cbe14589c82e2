// Compares what the setter wrote with the letters in the grid.
import unicode
import ./clue { Clue }
import ./corrections { ClueFault }
import ./grid { Grid, is_letter_or_digit, unfilled }
import ./heading { HeadingLine }
import ./lexicon { Lexicon, Prefix, no_letters }
import ./numbering { Label }
import ./tokens { possessive_ending, tokenize }

// Checks the answer that's written after a clue, if there is one.
pub fn answer_fault(clue: Clue, grid: Grid) -> ClueFault? {
  written = try clue.answer
  in_grid = try grid_answer(clue.entries, grid)
  if not spells(letters_of(written), in_grid.char_list()) { return :wrong_answer(written, in_grid) }

  // An answer may be written as one word whatever its length says, and a wrong total is reported
  // elsewhere.
  length = try clue.length
  stated = length.words.map(letters => Int(letters))
  sizes = word_sizes(written, hyphens_break: true)
  if sizes.size == 1 or sizes.sum() != stated.sum() { return none }

  // Papers differ on whether a hyphen makes two words.
  fewest_words = word_sizes(written, hyphens_break: false).size
  has_wrong_count = length.word_count is some(count) and not (fewest_words <= count <= sizes.size)
  has_wrong_sizes = not length.is_only_a_total() and sizes != stated
  if has_wrong_count or has_wrong_sizes { :wrong_word_breaks(written, sizes) } else { none }
}

// A word or a number of a clue or a heading. Its stem is what comes before any final 's.
data Word { letters: List<Char>, stem_size: Size, has_small_letters: Bool }

// How an answer has to be written, to count as given away.
type Case = any_case | capitals

fn words_of(texts: [Text]) -> List<Word> {
  texts.map(text => {
    stem = text.trim_suffix(possessive_ending(text))
    Word {
      letters: letters_of(text),
      stem_size: letters_of(stem).size,
      has_small_letters: unicode.upper(stem) != stem,
    }
  })
}

// Whether the wording has the clue's whole answer as a word, or as several in a row. An answer
// that's hidden inside other words is a fair cryptic clue.
pub fn gives_away_answer(clue: Clue, grid: Grid, answers: Answers) -> Bool {
  words = words_of(clue.words)
  spells_out_answer(words, clue, grid, :any_case)
    or (linked_in_wording(clue, answers) is some(entries)
      and spells_out_entries(words, entries, grid, :any_case))
}

// Returns all of the entries that a clue such as "With 5-Down, …" is for, if 5 down's "See" line
// leads back to it. That can't be told from "Pet in 5 down", so no other rule takes it for a link.
fn linked_in_wording(clue: Clue, answers: Answers) -> List<Label>? {
  named = clue.references.filter(label => answers.see_lines.has((label, clue.label())))
  if named.is_empty() { none } else { Set.of(clue.entries + named).keys() }
}

// What each clue is searched for. It's worked out once for a puzzle.
pub type Answers {
  links: Map<Label, Frozen<List<Label>>>,  // For each entry of a linked answer, all of its entries.
  lexicon: Lexicon,  // Every entry and linked answer that can be written in capitals.
  see_lines: Set<(Label, Label)>,  // Each entry that has a "See" line, and where that leads.
}

pub fn answers_in(grid: Grid, clues: [Clue]) -> Answers {
  var answers = Answers { links: Map(), lexicon: Lexicon(), see_lines: Set() }
  for label, _ in grid.numbering.entries { answers.add([label], grid) }
  for clue in clues {
    if clue.see is some(target) {
      for part in clue.entries { answers.see_lines.add((part, target)) }
    } else if clue.entries.size > 1 {
      answers.add(clue.entries, grid)
      parts = Frozen.of(clue.entries)
      for part in clue.entries { answers.links[part] = parts }
    }
  }

  answers
}

fn Answers.add(edit self, entries: [Label], grid: Grid) {
  if grid_answer(entries, grid) is some(answer) and can_be_in_capitals(answer.char_list()) {
    @lexicon.add(answer, entries[0])
  }
}

// Returns an entry that the clue gives away, apart from spelling out the whole of its own answer.
pub fn given_away_entry(clue: Clue, grid: Grid, answers: Answers) -> Label? {
  words = words_of(clue.words)
  found = answers_in_capitals(words, answers.lexicon) + long_parts_among(words, clue, grid)
  if found.is_empty() { return none }

  // An entry that the clue refers to is reported even if the clue has its own answer too.
  for label in clue.references {
    if spells_out_entries(words, [label], grid, :capitals)
        or (answers.links.get(label) is some(parts)
          and spells_out_entries(words, parts, grid, :capitals)) {
      return label
    }
  }

  // The whole of the clue's own answer has a correction of its own.
  if gives_away_answer(clue, grid, answers) { return none }
  own_parts = clue.entries.filter(part => spells_out_entries(words, [part], grid, :capitals))
  own_parts.first() else found.min_by(label => label.sort_key())
}

pub fn is_withheld(clue: Clue, grid: Grid, answers: Answers) -> Bool {
  gives_away_answer(clue, grid, answers) or given_away_entry(clue, grid, answers) is not none
}

// A shorter entry, such as THE, is bound to turn up in small letters.
const long_part_squares = 4

// Returns the long entries of the clue's linked answer that the words spell out.
fn long_parts_among(words: [Word], clue: Clue, grid: Grid) -> List<Label> {
  if clue.entries.size == 1 { return [] }
  clue.entries.filter(part => {
    grid.numbering.entries.get(part) is some(entry)
      and entry.length >= long_part_squares
      and spells_out_entries(words, [part], grid, :any_case)
  })
}

// This is `is_spelled_out` in capitals, for all of the answers at once.
fn answers_in_capitals(words: [Word], lexicon: Lexicon) -> List<Label> {
  var found = Set<Label>()

  // What the latest words spell, from each of them that could begin an answer.
  var prefixes = List<Prefix>()
  for word in words {
    if word.has_small_letters {
      prefixes.clear()
      continue
    }

    prefixes.push(no_letters)
    for at, letter in word.letters {
      plain = without_accent(letter)
      var longer = prefixes.filter_map(prefix => lexicon.after(prefix, letter))
      if plain != letter {
        longer += prefixes.filter_map(prefix => lexicon.after(prefix, plain))
      }

      prefixes = longer
      if at + 1 == word.stem_size or at + 1 == word.letters.size {
        found.extend(prefixes.filter_map(prefix => lexicon.label_of(prefix)))
      }
    }
  }

  found.keys()
}

// Returns an entry whose answer this line spells out. Any sentence is likely to share a short word
// with a full grid, so that only counts if the line also has the entry's number, or if a note puts
// the word in capitals.
pub fn given_away_by(line: HeadingLine, grid: Grid, clues: [Clue]) -> Label? {
  words = words_of(line.words)
  numbers = Set.of(line.words.filter_map(word => word.to_int()))
  if answer_among(words, grid, clues, :any_case, label => numbers.has(label.number))
      is some(label) {
    return label
  }

  if line.field.is_prose { answer_among(words, grid, clues, :capitals, _ => true) } else { none }
}

// Looks for the answer to each wanted entry, alone and as a part of a linked answer.
fn answer_among(
  words: [Word],
  grid: Grid,
  clues: [Clue],
  case: Case,
  is_wanted: fn(Label) -> Bool,
) -> Label? {
  for clue in clues {
    if clue.entries.any(label => is_wanted(label)) and spells_out_answer(words, clue, grid, case) {
      return clue.label()
    }
  }

  for label, _ in grid.numbering.entries {
    if is_wanted(label) and spells_out_entries(words, [label], grid, case) { return label }
  }

  none
}

fn spells_out_answer(words: [Word], clue: Clue, grid: Grid, case: Case) -> Bool {
  spells_out_entries(words, clue.entries, grid, case)
    or (clue.answer is some(written) and is_spelled_out(letters_of(written), words, case))
}

fn spells_out_entries(words: [Word], entries: [Label], grid: Grid, case: Case) -> Bool {
  grid_answer(entries, grid) is some(in_grid) and is_spelled_out(in_grid.char_list(), words, case)
}

fn is_spelled_out(answer: [Char], words: [Word], case: Case) -> Bool {
  if case == :capitals and not can_be_in_capitals(answer) { return false }
  for first in 0..words.size {
    var matched = 0
    for word in words[first..] {
      if case == :capitals and word.has_small_letters { break }
      if spells(word.letters[..word.stem_size], answer[matched..]) { return true }
      end = matched + word.letters.size
      if end > answer.size or not spells(word.letters, answer[matched..end]) { break }
      if end == answer.size { return true }
      matched = end
    }
  }

  false
}

// It takes two squares to make an answer, which leaves out "A" and "I", and 12 has no capitals.
fn can_be_in_capitals(answer: [Char]) -> Bool {
  answer.size >= 2 and answer.any(char => unicode.is_upper(char))
}

// Returns none if an entry or a letter is missing, which has its own correction.
fn grid_answer(entries: [Label], grid: Grid) -> Text? {
  if not entries.all(label => grid.numbering.entries.has(label)) { return none }
  answer = entries.map(label => grid.word(label)).join("")
  if answer.char_list().has(unfilled) { none } else { answer }
}

fn letters_of(text: Str) -> List<Char> {
  text.char_list().filter(char => is_letter_or_digit(char)).map(char => unicode.upper_char(char))
}

fn word_sizes(answer: Str, hyphens_break: Bool) -> List<Int> {
  var sizes: List<Int> = [0]
  for token in tokenize(answer) {
    if token.follows_space or (hyphens_break and token.is_dash()) or token.is_one_of([","]) {
      sizes.push(0)
    }

    sizes[sizes.size - 1] += letters_of(token.text).size
  }

  sizes.filter(size => size > 0)
}

// A grid may leave off an accent, so CAFÉ spells CAFE. It doesn't work the other way around.
fn spells(written: [Char], in_grid: [Char]) -> Bool {
  if written.size != in_grid.size { return false }
  for at, letter in written {
    if letter != in_grid[at] and without_accent(letter) != in_grid[at] { return false }
  }

  true
}

fn without_accent(letter: Char) -> Char {
  if letter is 'A'..='Z' { letter } else { unicode.nfd("{letter}").char_list()[0] }
}

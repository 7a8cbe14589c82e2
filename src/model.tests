// Compares the whole path from a file to its pages with a plain model, on generated crosswords.
import ./corrections { corrections_page }
import ./crossword { read_crossword }
import ./helpers { pick, puzzle_file }
import ./pages { blank_page, solution_page }
import ./proofread { proofread }

table Cell  | marks: Str | ends_across: Bool | ends_down: Bool {
  open      | ""         | false             | false
  also_open | ""         | false             | false
  black     | ""         | true              | true
  bar_right | "|"        | true              | false
  bar_below | "_"        | false             | true
  both_bars | "_|"       | true              | true
}

type Side = Int where 1 <= it <= 5

// The grid is the top left corner of `cells`, which is five squares wide.
data Sample { cells: [Cell; 25], width: Side, height: Side }

// A word is a list of squares, and each square is its index in `cells`.
data Word { squares: List<Int>, is_across: Bool }

// Every square has a different letter, so a letter that's out of place always shows.
fn letters_at(squares: [Int]) -> Text { squares.map(at => "{Char(u8(65 + at))}").join("") }

fn Sample.line(self, index: Int, is_across: Bool) -> List<Int> {
  if is_across {
    List.filled_by(@width, step => index * 5 + step)
  } else {
    List.filled_by(@height, step => step * 5 + index)
  }
}

// Cuts each row and then each column into pieces, and keeps those of two squares or more.
fn Sample.words(self) -> List<Word> {
  var words = List<Word>()
  for is_across in [true, false] {
    for index in 0..(if is_across { @height } else { @width }) {
      words.push(Word { squares: [], is_across })
      for at in @line(index, is_across) {
        cell = @cells[at]
        if cell != :black { words[words.size - 1].squares.push(at) }
        if (if is_across { cell.ends_across } else { cell.ends_down }) {
          words.push(Word { squares: [], is_across })
        }
      }
    }
  }

  words
    .filter(word => word.squares.size >= 2)
    .sorted_by(word => (not word.is_across, word.squares[0]))
}

fn Word.number(self, words: [Word]) -> Int {
  Set.of(words.map(word => word.squares[0]).filter(start => start <= @squares[0])).size
}

fn Word.name(self, words: [Word]) -> Text {
  "{@number(words)} {if @is_across { "across" } else { "down" }}"
}

// Lays out one line for each word, under the two headings.
fn lists(words: [Word], lines: [Text], colon: Str) -> Text {
  across = words.count(word => word.is_across)
  ended = lines.map(line => "{line}\n")
  "Across{colon}\n{ended[..across].join("")}\nDown{colon}\n{ended[across..].join("")}"
}

fn Sample.file(self, clues: [Text]) -> Text {
  rows = List.filled_by(@height, row => {
    @line(row, true)
      .map(at => if @cells[at] == :black { "#" } else { letters_at([at]) + @cells[at].marks })
      .join(" ")
  })

  "Grid:\n{rows.join("\n")}\n{lists(@words(), clues, ":")}"
}

fn sound_clues(words: [Word]) -> List<Text> {
  words.map(
    word => "{word.number(words)} Wording ({word.squares.size}) = {letters_at(word.squares)}"
  )
}

// Leaves out the faults of the grid itself, since a generated one often has a lone square.
fn clue_corrections(file: Str) -> List<Text> {
  corrections = proofread(read_crossword(file)).filter(correction => correction is not :in_grid(_))
  corrections.map(correction => corrections_page([correction]).lines()[0])
}

test "the entries, numbers and letters match the model's" (sample: Sample) {
  words = sample.words()
  file = sample.file(sound_clues(words))
  expect clue_corrections(file).is_empty()

  crossword = read_crossword(file)
  answers = words.map(word => "{word.number(words)} {letters_at(word.squares)}")
  (solved, _) = solution_page(crossword).trim_prefix("Solution\n\n").cut_text("\nAcross\n")
  expect solution_page(crossword) == "Solution\n\n{solved}\n{lists(words, answers, "")}"

  white = List
    .filled_by(sample.height, row => sample.line(row, true))
    .flat_map(row => row)
    .filter(at => sample.cells[at] != :black)
  expect solved.char_list().filter(char => char is 'A'..='Z') == letters_at(white).char_list()

  // The blank puzzle is the solution's grid with its letters rubbed out.
  rubbed_out =
    solved.char_list().map(char => if char is 'A'..='Z' { " " } else { "{char}" }).join("")
  clues = words.map(word => "{word.number(words)} Wording ({word.squares.size})")
  expect blank_page(crossword) == "{rubbed_out}\n{lists(words, clues, "")}"
}

test "any two entries can be linked, but only with their total length" (
  sample: Sample,
  picks: (u8, u8),
  error: i8,
) {
  words = sample.words()
  if words.size < 2 { return }
  first = Int(picks.0) % words.size
  second = (first + 1 + Int(picks.1) % (words.size - 1)) % words.size
  total = words[first].squares.size + words[second].squares.size
  stated = max(total + error % 3, 2)

  var clues = sound_clues(words)
  clues[first] = "{words[first].number(words)},{words[second].name(words)} Wording (1,{stated - 1})"
  clues[second] = "{words[second].number(words)} See {words[first].name(words)}"
  corrections = clue_corrections(sample.file(clues))
  expect corrections.size == if stated == total { 0 } else { 1 }
  expect corrections.all(
    line => line.contains("{words[first].name(words)}: the clue says {stated} letters")
  )
}

// Ways to refer to an entry, with # for its number, @ for its direction and ^ for the initial.
const reference_forms = ["# @", "#-@", "#^", "(see # @)", "*#–@'s", "anti-# @"]

fn reference(number: Int, is_across: Bool, form: u8) -> Text {
  direction = if is_across { "across" } else { "down" }
  pick(reference_forms, form)
    .replace("#", "{number}")
    .replace("@", direction)
    .replace("^", direction[..1])
}

// How one clue of a sound puzzle is written. Each `u8` picks an entry or a form.
data Style {
  references: List<(u8, u8)>,
  links_next: Bool,
  see_line: u8,
  length: u8,
  has_answer: Bool,
}

test "a sound puzzle passes, with links and references between its entries" (
  sample: Sample,
  styles: [Style; 6],
  states_lengths: Bool,
) {
  words = sample.words()
  var clues = List<Text>()
  while clues.size < words.size {
    at = clues.size
    style = styles[at % styles.size]
    parts = words[at..].first_items(if style.links_next { 2 } else { 1 })
    others = words[..at] + words[at + 1..]
    number = parts[0].number(words)

    var clue = "{number}"
    for part in parts[1..] { clue.add(",{part.name(words)}") }
    clue.add(" Wording")
    for (choice, form) in style.references {
      if others.is_empty() { break }
      other = others[Int(choice) % others.size]
      clue.add(" like {reference(other.number(words), other.is_across, form)}")
    }

    total = parts.sum(part => part.squares.size)
    lengths = [" ({total})", " (1,{total - 1})", " ({total - 1}-1)", " ({total}, two words)"]
    if states_lengths { clue.add(lengths[Int(style.length) % lengths.size]) }
    if style.has_answer {
      clue.add(" = {letters_at(parts.flat_map(part => part.squares))}")
    }

    clues.push(clue)

    for part in parts[1..] {
      see = "{part.number(words)} See {parts[0].name(words)}"
      clues.push(pick(["", see, "{see}, {part.name(words)}"], style.see_line))
    }
  }

  expect clue_corrections(sample.file(clues)) == []
}

// Ways to say no more than where to look, with @ for the first entry and # for another.
const see_forms = [
  "See @",
  "SEE @.",
  "See @*",
  "*See @",
  "(See @)",
  "See: @…",
  "See @,",
  "See @\u{200b}",
  "See @/#",
  "See @ and #",
  "See @ or #",
  "See @, and #.",
  "See @ #",
  "See @; #",
]

test "however a See line is written, it passes just when it leads to its entries' clue" (
  sample: Sample,
  form: u8,
  opening: u8,
  is_for_two: Bool,
  linked: (Bool, Bool),
) {
  words = sample.words()
  [target, first, second, ..] = words else return
  parts = if is_for_two { words[1..3] } else { words[1..2] }
  are_linked = [linked.0, linked.1]

  var clues = words.map(word => "{word.number(words)} Wording")
  clues[0] = "{target.number(words)}"
  for at, part in parts {
    if are_linked[at] { clues[0].add(",{part.name(words)}") }
    clues[at + 1] = ""
  }

  clues[0].add(" Wording")
  numbers = "{first.number(words)}{if is_for_two { ",{second.name(words)}:" } else { "" }}"
  see = pick(see_forms, form)
    .replace("See", pick(["See", "See clue", "see Clues"], opening))
    .replace("@", target.name(words))
    .replace("#", first.name(words))
  clues[1] = "{numbers} {see}"
  expect clue_corrections(sample.file(clues)).is_empty() == not are_linked[..parts.size].has(false)
}

type Place = in_wording | in_length | in_see_line | in_note
type SmallNumber = Int where 1 <= it <= 12

test "wherever a reference is printed, it passes just when its entry exists" (
  sample: Sample,
  number: SmallNumber,
  is_across: Bool,
  form: u8,
  place: Place,
) {
  words = sample.words()
  [first, second, ..] = words else return
  name = "{number} {if is_across { "across" } else { "down" }}"
  if name == first.name(words) { return }  // A clue may not refer to itself.

  // The first two entries are linked, and the reference goes in just one of the four places.
  mention = reference(number, is_across, form)
  var clues = sound_clues(words)
  wording = if place == :in_wording { "Like {mention}" } else { "Wording" }
  note = if place == :in_length {
    ", two words, like {mention.trim_prefix("(").trim_suffix(")")}"
  } else {
    ""
  }

  total = first.squares.size + second.squares.size
  clues[0] = "{first.number(words)},{second.name(words)} {wording} ({total}{note})"
  clues[1] = "{second.number(words)} See {first.name(words)}"
  if place == :in_see_line { clues[1].add(", {name}") }
  heading = if place == :in_note { "Note: Start with {mention}\n" } else { "" }

  corrections = clue_corrections(heading + sample.file(clues))
  expect corrections.size == if words.any(word => word.name(words) == name) { 0 } else { 1 }
  expect corrections.all(line => line.ends_with(" refers to {name}, which isn't in the grid"))
}

type Slip = left_out | wrong_length | wrong_answer | wrong_reference

test "one slip gives one correction, for the right entry" (sample: Sample, choice: u8, slip: Slip) {
  words = sample.words()
  if words.is_empty() { return }
  at = Int(choice) % words.size
  word = words[at]
  number = word.number(words)
  size = word.squares.size

  var clues = sound_clues(words)
  clues[at] = match slip {
    :left_out => ""
    :wrong_length => "{number} Wording ({size + 1})"
    :wrong_answer => "{number} Wording ({size}) = {letters_at(word.squares.reversed())}"
    :wrong_reference => "{number} Like 26 down ({size})"
  }

  [correction] = clue_corrections(sample.file(clues)) else panic("expected one correction")
  expect correction.contains("{word.name(words)}: ")
}

test "a note that gives any entry away is caught, whether or not it has a clue" (
  sample: Sample,
  choice: u8,
  has_clues: Bool,
  is_numbered: Bool,
) {
  words = sample.words()
  if words.is_empty() { return }
  word = words[Int(choice) % words.size]
  letters = letters_at(word.squares)
  note = if is_numbered { "{word.name(words)}: {letters.lower_ascii()}" } else { "Try {letters}" }
  file = sample.file(if has_clues { sound_clues(words) } else { words.map(_ => "") })
  expect clue_corrections("Note: {note}\n{file}")[0]
    == "line 1: this spells out the answer to {word.name(words)}, so the blank puzzle withholds it"
  expect blank_page(read_crossword("Note: {note}\n{file}"))
    == "[withheld]\n\n{blank_page(read_crossword(file))}"
}

type Speaker = a_note | another_clue | its_own_clue

test "a line that names part of a linked answer can't print that part, or the whole, in capitals" (
  sample: Sample,
  names_second: Bool,
  is_whole: Bool,
  speaker: Speaker,
) {
  words = sample.words()
  [first, second, other, ..] = words else return
  named = if names_second { second } else { first }
  letters = letters_at(if is_whole { first.squares + second.squares } else { named.squares })

  var clues = words.map(word => "{word.number(words)} Wording"), heading = ""
  clues[0] = "{first.number(words)},{second.name(words)} Wording"
  clues[1] = ""
  match speaker {
    :a_note => heading = "Note: Like {named.name(words)}, {letters}\n"
    :another_clue => clues[2] = "{other.number(words)} Like {named.name(words)}, {letters}"
    :its_own_clue => clues[0].add(", {letters}")
  }

  file = heading + sample.file(clues)
  expect clue_corrections(file).size == 1
  expect not blank_page(read_crossword(file)).contains(letters)
}

const blocked: Str = embed "../examples/blocked.txt"

const fragments = [
  "1",
  "2",
  "0",
  "4294967295",
  " ",
  "\n",
  "(",
  ")",
  ",",
  "-",
  "'",
  "=",
  `\`,
  "See ",
  " down",
  "d",
  " words",
  "#",
  "|",
  "_",
  "?",
  "é",
  "語",
]

test "a damaged file is proofread or refused" (edits: List<(u16, u8?)>) {
  var pieces = blocked.char_list().map(char => "{char}")
  for (position, choice) in edits {
    pieces[Int(position) % pieces.size] = if choice is some(n) {
      fragments[Int(n) % fragments.size]
    } else {
      ""
    }
  }

  crossword = read_crossword(pieces.join("")) catch _ { return }
  expect corrections_page(proofread(crossword)).ends_with(".\n")
  expect blank_page(crossword).contains("┛\n")
  expect solution_page(crossword).contains("┛\n")
}

test "any clue at all is proofread" (choices: List<u8>) {
  line = choices.map(n => fragments[Int(n) % fragments.size]).join("")
  crossword = read_crossword(puzzle_file("QZ\nXJ", ["1 {line} = QZ"], ["1{line}"]))
  expect not proofread(crossword).is_empty()
  expect not blank_page(crossword).contains("QZ")
}

// The ways that an answer gets written, with @ for its letters.
const answer_forms = [
  " = @", "=@", " = @ (2)", " (2) @", "(2)@", " (2) [@]", " (2) = @ = @", " @", ": @ (2)",
]

test "whatever comes before an answer, the blank puzzle doesn't depend on it" (
  choices: List<u8>,
  form: u8,
) {
  line = choices.map(n => fragments[Int(n) % fragments.size]).join("").replace("\n", " ")
  blanks = ["QZ", "XJ"].map(word => {
    answer = answer_forms[Int(form) % answer_forms.size].replace("@", word)
    blank_page(read_crossword(puzzle_file(word, ["1 A {line}.{answer}"])))
  })

  expect blanks[0] == blanks[1]
}

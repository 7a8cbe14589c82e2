import ./crossword { read_crossword }
import ./helpers { pick, puzzle_file }
import ./previous { read_previous }

fn blank_of(grid: Str, across: Str) -> Text {
  blank_page(read_crossword(puzzle_file(grid, [across])))
}

test "however an answer is written, it isn't in the blank puzzle" {
  line = each(
    "1 Pet (3) = CAT",
    "1 Pet (3) cat",
    "1 Pet = CAT (3)",
    "1 Pet (3 CAT",
    "1 Pet: CAT (3)",
    "1 Pet (3) CAT (3)",
    "1 Pet (3, hyphenated CAT)",
    "1 See 2 (3, two words: C AT)",
    "2 Like 1 across, a CAT",
    "1 CAT Pet",
    "1 Pet [cat]",
    "CAT",
    "1 Pet (3)\nCAT",
    "2 A cat (3) = CAT",
  )
  expect not blank_of("CAT", line).lower_ascii().contains("cat")
}

test "a clue that spells out its answer keeps its number and its length" {
  expect blank_of("CAT", "1 A cat (3)").contains("\n1 [withheld] (3)\n")
}

test "an answer with 's after it, or with a digit in it, isn't in the blank puzzle" {
  expect first_clue_in(blank_of("CAT", "1 Cat's a pet (3)")) == "1 [withheld] (3)"
  expect first_clue_in(blank_of("R2D2", "1 Droid (4, hyphenated R2-D2)")) == "1 [withheld]"
  expect blank_page(read_crossword(puzzle_file("R2D2", heading: ["Note: The theme is R2D2"])))
    .starts_with("[withheld]\n")
}

test "only a final 's is left off, so a hidden answer is still fair" {
  (answer, line) = each(("SPA", "1 Cat's pa"), ("CATPA", "1 Cat's pa"), ("DON", "1 Don't"))
  expect first_clue_in(blank_of(answer, line)) == line
}

type Letter = u8 where 'A' <= it <= 'Z'

test "the blank puzzle is the same for any letters" (letters: [Letter; 4], bar: Bool) {
  [a, b, c, d] = letters.map(letter => Char(letter)) else panic("there are four letters")
  divider = if bar { "|" } else { "" }
  expect blank_of("{a}{b}\n{c}{divider}{d}", "1 Wording (2) = {a}{b}")
    == blank_of("??\n?{divider}?", "1 Wording (2)")
}

fn first_clue_in(blank: Str) -> Text { (blank.cut_text("\nAcross\n").1 else "").cut('\n').0 }

test "a clue keeps the setter's spacing" {
  line = each("1...buy and sell (5)", "1.Buy(5)", "1.5 litres (5)", "1 ... and sell (5)*")
  expect first_clue_in(blank_of("TRADE", line)) == line
}

// Pieces of wording, as they're written and as they're printed.
table Piece   | written: Str | printed: Str {
  word        | "Buy"        | "Buy"
  accented    | "café語"     | "café語"
  number      | "22 "        | "22 "
  reference   | "7-Down"     | "7-Down"
  space       | " "          | " "
  spaces      | " \t\u{a0}"  | " "
  dot         | "."          | "."
  comma       | ","          | ","
  apostrophe  | "'"          | "'"
  aside       | "(abbr.)"    | "(abbr.)"
  year        | "(1965)"     | "(1965)"
  hidden_sign | `\=`         | "="
  hidden_size | `\(4)`       | "(4)"
  hidden_word | `\see`       | "see"
  backslash   | `\\`         | `\`
}

test "a clue is printed as it was written, up to its answer" (
  pieces: List<Piece>,
  picks: (u8, u8, u8),
) {
  numbers = pick(["1 A", "1.", "1:", "1) ", "1,5 ", "1A & 5D: ", "1 / 5 down "], picks.0)
  length = pick(["", " (2)", "(1,1)", " (1, 1)*", " (2, two words)", " (1-1)."], picks.1)
  answer = pick(["", " = QZ", "=qz", " = Q Z (2)", " = X = Y"], picks.2)
  written = pieces.map(piece => piece.written).join("")
  printed = pieces.map(piece => piece.printed).join("")
  if printed.trim().starts_with(",") { return }  // That would carry on the clue's numbers.
  expect first_clue_in(blank_of("QZ", "{numbers}{written}{length}{answer}"))
    == "{numbers}{printed}{length}".words().list().join(" ")
}

// With two letters and short words, the wording often comes close to the answer.
type Word = List<Bool> where 1 <= it.size <= 3
type Answer = List<Bool> where 2 <= it.size <= 5

fn spelled(letters: [Bool]) -> Text {
  letters.map(is_q => if is_q { "Q" } else { "Z" }).join("")
}

test "a clue is withheld just when whole words in a row make its answer" (
  answer: Answer,
  words: List<Word>,
  separator: u8,
) {
  texts = words.map(word => spelled(word))
  var is_given_away = false
  for first in 0..texts.size {
    for end in first..=texts.size {
      if texts[first..end].join("") == spelled(answer) { is_given_away = true }
    }
  }

  line = "1 Clue: {texts.join(pick([" ", "-", ", ", ". ", "\u{ad}"], separator)).lower_ascii()}."
  expect first_clue_in(blank_of(spelled(answer), line))
    == if is_given_away { "1 [withheld]" } else { line[..] }
}

// Each place that's checked for answers, as a heading and a clue, with @ for 1 across's answer.
const places = [
  ("Title: Tea", "1 Try @ here (5)"),
  ("Title: Tea", "1 Wording (5, two words: @)"),
  ("Title: Tea", "2 Like 1 across, @ (2)"),
  ("Title: Tea", "2 Try @ here (2)"),
  ("Title: Tea", "2 Wording (2, two words: @)"),
  ("Note: Try @ here", "1 Wording"),
  ("Title: No. 1 is @", "1 Wording"),
]

test "a line that spells an answer out is withheld, wherever it is and whatever the answer has" (
  picks: [u8; 4],
  separator: u8,
) {
  squares = ["Q"] + picks.map(n => pick(["Q", "Z", "É", "7", "8"], n))
  written = squares.join(pick(["", "-", " ", "."], separator))
  for (heading, clue) in places {
    for form in ["@", "@'s", "@’S", "'@'", "@'s?", "(@)"] {
      file = puzzle_file("{squares.join("")}|XJ", [clue], heading: [heading])
      blank = blank_page(read_crossword(file.replace("@", form.replace("@", written))))
      expect not blank.contains("Q")
    }
  }
}

fn caption_for(heading: Str) -> Text {
  today = read_crossword(puzzle_file("CAT"))
  caption(read_previous(puzzle_file("DOG", heading: [heading]), today))
}

test "the caption has the first title that isn't empty, as the solution prints it" {
  (heading, title) = each(
    ("Setter: Wren\nNote: Hard\nTitle: \u{a0}\ntitle:Tea\nTitle: Toast", "Tea"),
    ("Title: A \t B\u{1b}C", "A B\u{fffd}C"),
    (`Title: \2 \\ 3 \`, `2 \ 3 \`),
    ("Title: No. 1 is DOG", "No. 1 is DOG"),
  )
  expect caption_for(heading) == "Previous solution: {title}"
}

expect caption_for(each("", "Title:", "Setter: Wren\nNote: Hard")) == "Previous solution"

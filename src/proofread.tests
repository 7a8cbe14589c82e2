import ./corrections { corrections_page }
import ./crossword { read_crossword }
import ./helpers { pick, puzzle_file }

// The entries are 1 across CAT, 3 across ROW, 1 down CAR and 2 down TOW. The clues start on line 6.
const small_grid = "CAT\nA#O\nROW"

fn corrections_to(
  across: Str,
  down: Str = "1 Motor\n2 Pull",
  grid: Str = small_grid,
) -> List<Text> {
  crossword = read_crossword(puzzle_file(grid, [across], [down]))
  page = corrections_page(proofread(crossword))
  lines = page.lines()
  lines[..lines.size - 1].map(line => "{line}")
}

test "a sound puzzle has no corrections" { expect corrections_to("1 Pet\n3 Line").is_empty() }

test "a wrong number leaves an entry without a clue" {
  expect corrections_to("1 Pet\n2 Line") == [
    "line 7, 2 across: the grid has no 2 across",
    "3 across: there's no clue for ROW, which starts at row 3, column 1",
  ]
}

test "a linked answer covers each of its entries, with or without a See line" {
  expect corrections_to("1,3,2 Phrase", each("1 Motor", "1 Motor\n2 See 1 across")).is_empty()
  expect corrections_to("1,3,9 Phrase") == ["line 6, 1 across: the grid has no 9 across"]
}

test "an entry has one clue" {
  expect corrections_to("1 Pet\n1 Puss\n3 Line")
    == ["line 7, 1 across: line 6 already covers 1 across"]
  expect corrections_to("1,3 Phrase\n3 Line")
    == ["line 7, 3 across: line 6 already covers 3 across"]
  expect corrections_to("1,3 Phrase\n3 See 1\n3 See 1")
    == ["line 8, 3 across: line 7 already covers 3 across"]
  expect corrections_to("1,3,3 Phrase") == ["line 6, 1 across: line 6 already covers 3 across"]
}

test "corrections follow the order of the file" {
  expect corrections_to("3\nfor a line\n1 Pet\n4294967296 Big") == [
    "line 6, 3 across: the clue has no wording",
    "line 7: expected a clue that begins with its number, as in \"1 \" or \"1,5 \"",
    "line 8, 1 across: this is listed after 3 across",
    "line 9: this clue has a number that's too large to read",
  ]
}

test "every white square has a letter and is in an entry" {
  expect corrections_to("1 Pet", "", "C?T|S")
    == ["grid: row 1, column 2 has no letter", "grid: row 1, column 4 isn't part of any entry"]
  expect corrections_to("", "", "##") == ["grid: there are no entries"]
}

const down_with_lengths = "1 Motor (3)\n2 Pull (3)"

test "a stated length matches its entry" {
  expect corrections_to("1 Pet (3)\n3 Line (1-2)", down_with_lengths).is_empty()
  expect corrections_to("1 Pet (4)\n3 Line (1,1)", down_with_lengths) == [
    "line 6, 1 across: the clue says 4 letters, but the grid has 3",
    "line 7, 3 across: the clue says 2 letters, but the grid has 3",
  ]
}

test "a length that's given in letters is checked" {
  expect corrections_to("1 Pet (4 letters)", "", "CAT")
    == ["line 4, 1 across: the clue says 4 letters, but the grid has 3"]
}

test "a linked answer matches its total length, wherever its words break" {
  length = each("(3,3)", "(6)", "(2,4)", "(6, two words)")
  expect corrections_to("1,3 Phrase {length}\n3 See 1", down_with_lengths).is_empty()
  expect corrections_to("1,3 Phrase (3)\n3 See 1 (6)", down_with_lengths) == [
    "line 6, 1 across: the clue says 3 letters, but the grid has 3 + 3 = 6",
    "line 7, 3 across: the clue says 6 letters, but the grid has 3",
  ]
}

test "lengths too large for one number still add up" {
  expect corrections_to("1,3 Phrase (4294967295,7)", down_with_lengths)
    == ["line 6, 1 across: the clue says 4,294,967,302 letters, but the grid has 3 + 3 = 6"]
}

test "if one clue states a length, they all do" {
  expect corrections_to("1 Pet (3\n3 Line (3)", down_with_lengths)
    == ["line 6, 1 across: the clue states no length, though others do"]
  expect corrections_to("1 Film pet (1965)\n3 Line").is_empty()
}

test "a reference is to another entry in the grid" {
  expect corrections_to("1 Pet in 1 down\n3 Line (see 2)").is_empty()
  expect corrections_to("1 Pet in 2- or 3-Across\n3 Line, like 3ac") == [
    "line 6, 1 across: the clue refers to 2 across, which isn't in the grid",
    "line 7, 3 across: the clue refers to itself",
  ]
}

test "a note in a length is checked like the wording" {
  expect corrections_to(
    "1,3 Phrase (6, two words, like 9 down)\n3 See 1 (3, 2 words, see 8)",
    down_with_lengths,
  )
    == [
      "line 6, 1 across: the clue refers to 9 down, which isn't in the grid",
      "line 7, 3 across: the clue refers to 8 across, which isn't in the grid",
    ]
  expect corrections_to("1,3 Phrase (6, two words: CAT ROW)", down_with_lengths)
    == ["line 6, 1 across: the clue spells out its own answer, so the blank puzzle withholds it"]
}

test "a See line doesn't give away SEE" {
  expect corrections_to("1,2 Phrase\n2 See 1", "", "TO|SEE").is_empty()
}

test "a See line leads to a clue that includes its entry" {
  nowhere = "where no clue includes this entry"
  expect corrections_to("1 Pet\n3 See 1")
    == ["line 7, 3 across: the clue says to see 1 across, {nowhere}"]
  expect corrections_to("1 Pet\n3 See 3")
    == ["line 7, 3 across: the clue says to see 3 across, {nowhere}"]
  expect corrections_to("1,3 Phrase\n3 See 9")
    == ["line 7, 3 across: the clue says to see 9 across, {nowhere}"]
  expect corrections_to("1,3,2 Phrase", "1 Motor\n2 See 1")
    == ["line 9, 2 down: the clue says to see 1 down, {nowhere}"]
}

test "every entry that a See line names is in the grid" {
  expect corrections_to("1,2 Phrase\n3 Line", "1 Motor\n2 See 1 across, 2").is_empty()
  expect corrections_to("1,2 Phrase\n3 Line", "1 Motor\n2 See 1 across, {each("99", "99 down")}")
    == ["line 10, 2 down: the clue refers to 99 down, which isn't in the grid"]
}

test "a See line for part of a linked answer doesn't lead to a clue that only names it" {
  expect corrections_to("1,3 Phrase\n3 See 1 down", "1 Motor in 3 across\n2 Pull")
    == ["line 7, 3 across: the clue says to see 1 down, but this entry has its clue elsewhere"]
}

test "See lines that lead to each other don't cover anything" {
  expect corrections_to("1 See 3\n3 See 1") == [
    "line 6, 1 across: the clue says to see 3 across, where no clue includes this entry",
    "line 7, 3 across: the clue says to see 1 across, where no clue includes this entry",
  ]
}

test "a line that only says where to look isn't taken for a real clue" {
  nowhere = "the clue says to see 1 down, where no clue includes this entry"
  expect corrections_to("1 Pet\n3 {each("See 1- and 2-Down", "See 1 down*", "(See 1 down)")}")
    == ["line 7, 3 across: {nowhere}"]
  expect corrections_to("1,3 See 1 down") == ["line 6, 1 across: {nowhere}"]
  expect corrections_to("1,3,2 Phrase\n3 See 1 and 2", "1 Motor").is_empty()
}

test "entries may be linked in the wording" {
  expect corrections_to("1 With 3-Across, a phrase\n3 See 1-Across").is_empty()
  expect corrections_to("1 With 3 across, a phrase (3)\n3 See 1 (3)", down_with_lengths).is_empty()
  expect corrections_to("1 Pet in 3 across (3)\n3 See 1", down_with_lengths)
    == ["line 7, 3 across: the clue states no length, though others do"]
}

test "entries that are linked in the wording are only one answer in their own clue" {
  expect corrections_to("1 With 2-Down and 3-Across, cat tow-row\n3,2 See 1", "1 Motor")
    == ["line 6, 1 across: the clue spells out its own answer, so the blank puzzle withholds it"]
  expect corrections_to("1 With 3-Across, a phrase = CAT\n3 See 1", "1 A CATROW\n2 Pull").is_empty()
}

test "a written answer matches the grid" {
  expect corrections_to("1 Pet = {each("CAT", "cat", "C.A.T.", "Çà t")}\n3 Line").is_empty()
  expect corrections_to("1,2,3 Phrase = Cat tow-row", "1 Motor").is_empty()
  expect corrections_to("1 Pet = COT\n3 Line = ROWS") == [
    "line 6, 1 across: the answer is given as \"COT\", but the grid has CAT",
    "line 7, 3 across: the answer is given as \"ROWS\", but the grid has ROW",
  ]
  expect corrections_to("1,3 Phrase = ROW CAT")
    == ["line 6, 1 across: the answer is given as \"ROW CAT\", but the grid has CATROW"]
}

test "an accent in the grid has to be in the answer" {
  expect corrections_to("1 Year = año", "", "AÑO").is_empty()
  expect corrections_to("1 Year = ANO", "", "AÑO")
    == ["line 4, 1 across: the answer is given as \"ANO\", but the grid has AÑO"]
}

test "a written answer breaks where its length says" {
  clue = each(
    "(3,3) CAT ROW",
    "(3-3) CAT-ROW",
    "(3,3) CATROW",
    "(6, two words) CAT ROW",
    "(1'2,3) C'AT ROW",
  )
  expect corrections_to("1,3 Phrase {clue}", down_with_lengths).is_empty()
  expect corrections_to("1,3 Phrase {each("(6)", "(2,4)")} = CAT ROW", down_with_lengths)
    == ["line 6, 1 across: the words of \"CAT ROW\" are (3,3), which isn't what the clue says"]
}

test "a note doesn't get a wrong length through" {
  expect corrections_to("1,3 Phrase (4, 2 hyphenated words)", down_with_lengths)
    == ["line 6, 1 across: the clue says 4 letters, but the grid has 3 + 3 = 6"]
  expect corrections_to("1,3 Phrase (2,4, hyphenated) = CAT-ROW", down_with_lengths)
    == ["line 6, 1 across: the words of \"CAT-ROW\" are (3,3), which isn't what the clue says"]
  expect corrections_to("1,3 Phrase (2 Latin words)").is_empty()
}

test "a length is checked in square brackets, or with a word processor's hyphen" {
  expect corrections_to("1 Pet {each("[4]", "(2\u{2011}2)")}", "", "CAT")
    == ["line 4, 1 across: the clue says 4 letters, but the grid has 3"]
}

test "a clue doesn't spell out its own answer" {
  given_away: List<Text> = [
    "line 6, 1 across: the clue spells out its own answer, so the blank puzzle withholds it",
  ]
  expect corrections_to("1 {each("A cat, say", "Pet - CAT", "C-A-T")}\n3 Line") == given_away
  expect corrections_to("1,3 A cat row") == given_away
  expect corrections_to("1 {each("Pet in scatter", "Music at home", "Row", `A \cat`)}\n3 Line")
    .is_empty()
}

test "a clue doesn't spell out, in capitals, another entry" {
  wording = each("Pet in 3 across, a ROW", "Pet in a ROW", "Pet in 1 down, a ROW")
  expect corrections_to("1 {wording}\n3 Line") == [
    "line 6, 1 across: the clue spells out the answer to 3 across, so the blank puzzle withholds it",
  ]
  expect corrections_to("1 Row of 3 across\n3 Line").is_empty()
}

test "an entry that a clue refers to is reported before a lower one, and beside its own answer" {
  withheld = "so the blank puzzle withholds it"
  referred_to = "line 6, 1 across: the clue spells out the answer to 3 across, {withheld}"
  expect corrections_to("1 CAR in 3 across, a ROW\n3 Line") == [referred_to]
  expect corrections_to("1 Cat in 3 across, a ROW\n3 Line")
    == ["line 6, 1 across: the clue spells out its own answer, {withheld}", referred_to]
}

test "a number, an unfinished entry and a See line's entries together aren't answers in capitals" {
  expect corrections_to("1 Year\n2 Cup of 1966", "", "1966#WON").is_empty()
  expect corrections_to("1 Pet\n2 A CT or C?T", "", "C?T#SCAN")
    == ["grid: row 1, column 2 has no letter"]
  expect corrections_to("1,3,2 Phrase\n3,2 See 1", "1 Motor for a ROWTOW").is_empty()
}

test "a clue doesn't spell out, in capitals, a linked answer that it names, or a part of its own" {
  withheld = "the clue spells out the answer to 1 across, so the blank puzzle withholds it"
  expect corrections_to("1,3 Phrase", "1 Motor in 1 across, CATROW\n2 Pull")
    == ["line 8, 1 down: {withheld}"]
  expect corrections_to("1,3 Phrase with CAT") == ["line 6, 1 across: {withheld}"]
  expect corrections_to("1,3 Phrase with a cat").is_empty()
}

type WordSize = Int where 1 <= it <= 3
type WordSizes = List<WordSize> where 1 <= it.size <= 3

const word_breaks = [",", ", ", " ", "-", "\u{2010}", "\u{2011}", "–"]

// Each note, with the number of words that it says there are.
const length_notes: List<(Text, Int?)> = [
  ("", none),
  (" letters", none),
  (" hyphenated", none),
  (", hyphenated", none),
  (", hyphenated words", none),
  (", three-letter words", none),
  (`, in \three words`, none),
  (", two words", 2),
  (" two words", 2),
  (", 2 words", 2),
  ("; 3 wds.", 3),
  (", THREE WDS", 3),
  (", 1 wds.", 1),
  (", one word", 1),
  (",1 word", 1),
  (", ONE WORD, like 1 down", 1),
  (", 1 word, not 2 words", 1),
  (" letters, one word", 1),
  (", two words, one word French", 2),
  (", two one-syllable words", 2),
  (", 2 hyphenated words", 2),
  (", 2-words", 2),
  (", 3 Latin words", 3),
  (", three Fr. words", 3),
  (" letters, 2 words", 2),
  (", two three-letter words", 2),
  (", three 2 letter words", 3),
  (", play on words; two words", 2),
  (", two words, like 1 down", 2),
]

test "however a length is written, it passes just when it fits the answer" (
  stated: WordSizes,
  actual: WordSizes,
  answer_breaks: [u8; 2],
  length_break: u8,
) {
  words = actual.map(size => "Q".repeat(size))
  if actual.sum() < 2 { return }
  var answer = copy words[0], fewest_words = 1
  for at, word in words[1..] {
    word_break = pick(word_breaks, answer_breaks[at])
    answer.add("{word_break}{word}")
    if word_break is "," | ", " | " " { fewest_words += 1 }
  }

  grid = "{words.join("")}\nZ{"#".repeat(actual.sum() - 1)}"
  drawn = stated.map(size => Int(size))
  right = actual.map(size => Int(size))
  for sizes in [drawn, right, [right.sum()]] {
    numbers = sizes.map(size => "{size}").join(pick(word_breaks, length_break))
    for (note, count) in length_notes {
      // A total with a note doesn't say where the words break, and nor does a one-word answer.
      has_right_sizes = sizes == right or (sizes.size == 1 and note != "")
      has_right_count = fewest_words <= (count else right.size) <= right.size
      is_right =
        sizes.sum() == right.sum() and (right.size == 1 or (has_right_sizes and has_right_count))
      for length in ["({numbers}{note})", "[{numbers}{note}]"] {
        expect corrections_to("1 Phrase {length} = {answer}", "1 Wording (2)", grid).size
          == if is_right { 0 } else { 1 }
      }
    }
  }
}

test "each count up to ten is compared, in digits or spelled out" {
  for at, name in "two three four five six seven eight nine ten".words().list() {
    for count in [name, "{at + 2}"] {
      for size in 2..=11 {
        clue = "1 Phrase ({size}, {count} words) = {"Q ".repeat(size)}"
        expect corrections_to(clue, "", "Q".repeat(size)).is_empty() == (size == at + 2)
      }
    }
  }
}

test "a count of words is only compared with an answer that has the right letters" {
  clue = "1,3 Phrase (6, {each("0", "three", "99999999999999999999")} words)"
  expect corrections_to(clue, down_with_lengths).is_empty()
  expect corrections_to("{clue} = COT ROW", down_with_lengths)
    == ["line 6, 1 across: the answer is given as \"COT ROW\", but the grid has CATROW"]
  expect corrections_to("{clue} = CAT - ROW", down_with_lengths)
    == ["line 6, 1 across: the words of \"CAT - ROW\" are (3,3), which isn't what the clue says"]
}

const lost_in_first_clue: Str = "line 6, 1 across: the clue refers to an entry that was lost"

test "[lost] is reported once for a line, unless it's hidden" {
  wording =
    each("[lost]", "Pet of [lost]'s, or [lost]", "See [lost]", `\[lost] x[lost]`, `\\[lost]`)
  expect corrections_to("1 {wording}\n3 Line") == [lost_in_first_clue]
  for fair in [`\[lost]`, `[\lost]`, `[lost\]`, "lost", "[ lost]", "[lost ]", "[Lost]", "[lost"] {
    expect corrections_to("1 Pet {fair}\n3 Line") == []
  }
}

test "[lost] takes its place among the references that aren't in the grid" {
  expect corrections_to("1 Like 2 down, 8 down, [lost], 1 across, 9 down, [lost]\n3 Line") == [
    "line 6, 1 across: the clue refers to 8 down, which isn't in the grid",
    lost_in_first_clue,
    "line 6, 1 across: the clue refers to 9 down, which isn't in the grid",
    "line 6, 1 across: the clue refers to itself",
  ]
}

test "[lost] is reported in a length's note" {
  expect corrections_to("1 Pet (3 letters, like 8 down or [lost])", "", "CAT") == [
    "line 4, 1 across: the clue refers to 8 down, which isn't in the grid",
    "line 4, 1 across: the clue refers to an entry that was lost",
  ]
}

test "[lost] is reported in an answer that fits the grid" {
  ending = each("like 8 down (4) [lost]", "like 8 down = [lost]")
  expect corrections_to("1 Mislaid {ending}", "", "LOST") == [
    "line 4, 1 across: the clue refers to 8 down, which isn't in the grid",
    "line 4, 1 across: the clue refers to an entry that was lost",
  ]
  expect corrections_to("1 Mislaid (4) [LOST]", "", "LOST") == []
}

test "[lost] gives away the answer LOST" {
  expect corrections_to("1 Like [lost]", "", "LOST") == [
    "line 4, 1 across: the clue refers to an entry that was lost",
    "line 4, 1 across: the clue spells out its own answer, so the blank puzzle withholds it",
  ]
}

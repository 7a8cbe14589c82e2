import ./tokens { tokenize }
import ./helpers { pick }

fn length_of(text: Str) -> StatedLength? { last_length_in(tokenize(text))?.length }

test "the usual ways to state a length" {
  expect length_of("Pet (3)") == StatedLength { words: [3] }
  expect length_of(each("(3,4)", "(3, 4)", "(3-4)", "(3–4)", "(3 4)", "(3.4.)"))
    == StatedLength { words: [3, 4] }
  expect length_of(each("Pet [3]", "Pet [1] (3)", "Pet (3) [1]")) == StatedLength { words: [3] }
  expect length_of("(3,1'5)") == StatedLength { words: [3, 6] }
  expect length_of(each("(7, two words)", "(7, 2 words)", "(7; 2 wds.)"))
    == StatedLength { words: [7], has_note: true, word_count: 2 }
  expect length_of(each("(7, hyphenated)", "(7 letters)"))
    == StatedLength { words: [7], has_note: true }
}

test "the last length counts" {
  expect length_of("Catch (22) author (6) (anag.)") == StatedLength { words: [6] }
}

test "an aside, a year or an unmatched bracket isn't a length" {
  expect length_of(each("()", "(abbr.)", "(2 words)", "(words)", "(5 down)", "(-5)", "(0,5)"))
    is none
  expect length_of(each("(1965)", "(1939-45)", `\(5)`, "(5", "5)")) is none
}

test "a number that's too large is refused" {
  expect length_of(
    each("(4294967296)", "(99999999999999999999)", "(4294967295'1)")
  ) fails NumberTooLarge {}
}

type WordSize = u32 where 1 <= it < 1500
type WordSizes = List<WordSize> where it.size > 0

test "any length is read back, whatever is around it" (sizes: WordSizes, picks: (u8, u8, u8)) {
  before = pick(["Pet ", "Pet", "Catch (22) ", "Pet (", "Pet) ", "Film (1965) "], picks.0)
  separator = pick([",", ", ", "-", "–", " ", ".", "; "], picks.1)
  after = pick(["", "*", ".", " (anag.)", " (1965)", " CAT", ")"], picks.2)
  written = sizes.map(size => "{size}").join(separator)
  expect length_of("{before}({written}){after}")
    == StatedLength { words: sizes.map(size => u32(size)) }
}

const count_names = ["one", "two", "three", "four", "five", "six", "seven", "eight", "nine", "ten"]

// What may come between a count and its noun.
const descriptions = [
  "",
  "hyphenated ",
  "Latin ",
  "Fr. ",
  `\LATIN `,
  "“Latin” ",
  "French/Latin ",
  "five-letter ",
  "5-letter ",
  "5–letter ",
  "five letter ",
  "5 letter ",
  "twenty-one-letter ",
  "four- and six-letter ",
  "4- and 6-letter ",
  "four and six letter ",
  "4/6-letter ",
  "3-syllable ",
  "three syllable ",
  "19th-century ",
]

fn expect_count_apart(sizes: [u32], opening: Str, count: Int, rest: Str) {
  in_digits = "({opening}{count}{rest})"
  expect (in_digits, length_of(in_digits)?.words else []) == (in_digits, sizes)
  expect (in_digits, length_of(in_digits))
    == (in_digits, length_of("({opening}{count_names[count - 1]}{rest})"))
}

type Count = Int where 1 <= it <= 10

fn expect_counts_apart(sizes: [u32], count: Count, picks: [u8; 4]) {
  numbers = sizes.map(size => "{size}").join(pick([",", ", ", "-", " "], picks[0]))
  opening = numbers + pick([", ", ",", "; ", " ", " – ", " letters, "], picks[1])
  ending = if count == 1 {
    pick(["word, hyphenated", "word of 5 letters", "wd., play on words"], picks[2])
  } else {
    pick(["words", "wds.", "words, like 4-Across", "words of 5 letters"], picks[2])
  }

  for description in descriptions {
    rest = " {description}{pick(descriptions, picks[3])}{ending}"
    expect_count_apart(sizes, opening, count, rest)
    expect_count_apart([], "", count, rest)
  }
}

test "a count is never part of the length, and reads the same in digits as spelled out" (
  sizes: WordSizes,
  count: Count,
  picks: [u8; 4],
) {
  expect_counts_apart(sizes.map(size => u32(size)), count, picks)
}

test "a count is kept out of the length, with every mix of punctuation" {
  picks = [u8(each(0..4)), u8(each(0..6)), u8(each(0..4)), 0]
  for count in 1..=2 { expect_counts_apart([1, 1], count, picks) }
}

test "a count that begins a longer note isn't part of the length" {
  rest = each(
    " short, common words",
    " 5-letter, Latin words",
    " 3-, 3- and 4-letter words",
    " five-letters words",
    " or three words",
    " or 3 words",
    " French and 2 Latin words",
    "-word phrase, hyphenated",
  )
  expect_count_apart([10], "10, ", 2, rest)
}

test "a length's last number isn't taken for a count" {
  note = each(
    " hyphenated word",
    " hyphenated, two words",
    " hyphenated, play on words",
    " in two words",
    " letters making Latin words",
    " - five-letter words",
    ", 5-letter words",
    "-Across, in other words",
  )
  expect length_of("(7{note})")?.words == [7]
  expect length_of("(3,4{note})")?.words == [3, 4]
}

expect length_of("(4-1 one word, hyphenated)")?.words == [4, 1]

test "one word only makes a length straight after its numbers and a comma" {
  text = each(
    "(1 word)",
    "(, one word)",
    "(5 one word)",
    "(5; 1 word)",
    "(5, in one word)",
    "(5, 2 word)",
    "(5, one-word answer)",
    "(3-Across, one word)",
    "(1965, one word)",
    `(5, \one word)`,
  )
  expect length_of(text) is none
}

test "the count that's compared is the nearest to its noun, unless a comma comes between" {
  (note, count) = each(
    ("2 or 3 words", 3),
    ("two 5-letter words", 2),
    ("two. words", 2),
    ("play on words; two words, three words", 2),
  )
  expect length_of("(10, {note})")?.word_count == count
  expect length_of("(10, 2 short, common words)") == StatedLength { words: [10], has_note: true }
}

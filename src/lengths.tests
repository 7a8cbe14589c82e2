import ./tokens { tokenize }
import ./helpers { pick }

fn length_of(text: Str) -> StatedLength? { last_length_in(tokenize(text))?.length }

test "the usual ways to state a length" {
  expect length_of("Pet (3)") == StatedLength { words: [3] }
  expect length_of(each("(3,4)", "(3, 4)", "(3-4)", "(3–4)", "(3 4)", "(3.4.)"))
    == StatedLength { words: [3, 4] }
  expect length_of(each("Pet [3]", "Pet [1] (3)", "Pet (3) [1]")) == StatedLength { words: [3] }
  expect length_of("(3,1'5)") == StatedLength { words: [3, 6] }
  expect length_of(each("(7, two words)", "(7, 2 words)", "(7; 2 wds.)"))
    == StatedLength { words: [7], has_note: true, word_count: 2 }
  expect length_of(each("(7, hyphenated)", "(7 letters)"))
    == StatedLength { words: [7], has_note: true }
}

test "the last length counts" {
  expect length_of("Catch (22) author (6) (anag.)") == StatedLength { words: [6] }
}

test "other things in parentheses aren't lengths" {
  expect length_of(each("()", "(abbr.)", "(2 words)", "(words)", "(5 down)", "(-5)", "(0,5)"))
    is none
  expect length_of(each("(1965)", "(1939-45)", `\(5)`, "(5", "5)")) is none
}

test "a number that's too large is refused" {
  expect length_of(
    each("(4294967296)", "(99999999999999999999)", "(4294967295'1)")
  ) fails NumberTooLarge {}
}

type WordSize = u32 where 1 <= it < 1500
type WordSizes = List<WordSize> where it.size > 0

test "any length is read back, whatever is around it" (sizes: WordSizes, picks: (u8, u8, u8)) {
  before = pick(["Pet ", "Pet", "Catch (22) ", "Pet (", "Pet) ", "Film (1965) "], picks.0)
  separator = pick([",", ", ", "-", "–", " ", ".", "; "], picks.1)
  after = pick(["", "*", ".", " (anag.)", " (1965)", " CAT", ")"], picks.2)
  written = sizes.map(size => "{size}").join(separator)
  expect length_of("{before}({written}){after}")
    == StatedLength { words: sizes.map(size => u32(size)) }
}

// Reads a count of words inside a length's brackets.
//
// A count is always read back from its noun. In (10, 2 five-letter words), three figures lead into
// "words": "five" describes them, 2 counts them, and 10 is cut off by its comma. Those roles say
// where the length ends, and the same figures say how many words there are.
import ./tokens { Token }

// Returns where the first count begins, along with any figures that describe its words.
pub fn start_of_first_count(inside: [Token]) -> Int? {
  plural = inside.find_where(is_plural_noun)
  if inside[..plural else inside.size].find_where(is_singular_noun) is some(singular)
      and Phrase(inside[..singular + 1]).start_if_singular_count() is some(start) {
    return start
  }

  Phrase(inside[..(try plural) + 1]).start()
}

// Returns how many words the note says there are. If it has several counts, that's the first.
pub fn word_count_in(inside: [Token], note_start: Int) -> Int? {
  for at in note_start..inside.size {
    if says_one_word(inside, at) { return 1 }
    if is_plural_noun(inside[at])
        and Phrase(inside[..at + 1]).stated_count() is some(count)
        and count.at >= note_start {
      return count.value
    }
  }

  none
}

// Whether "one word" or "1 word" is here, after a comma. No other singular states a count.
pub fn says_one_word(inside: [Token], at: Int) -> Bool {
  require at > 0

  [comma, count, noun, ..] = inside[at - 1..] else return false
  comma.is_one_of([","]) and noun.is_one_of(["word"]) and value_of(count) == 1
}

// A number, in digits or spelled out.
data Figure { at: Int, value: Int, role: Role }

// What a figure does for its noun.
type Role = counts | describes | cut_off

// The tokens run from the opening bracket to a noun. The figures are those that lead into the noun,
// with the nearest first.
data Phrase { tokens: [Token], figures: List<Figure> }

fn Phrase.new(tokens: [Token]) -> Phrase {
  noun = tokens.size - 1
  var figures = List<Figure>()
  for at, token in reverse tokens[..noun] {
    if token.is_one_of([";", ":"]) or is_plural_noun(token) { break }
    value = value_of(token) else continue

    // "One" can't count a plural, so it's just a word in "2 twenty-one-letter words".
    if token.kind == :word and value == 1 and is_plural_noun(tokens[noun]) { continue }
    role = role_of(tokens[at..], nearer: figures.last()?.role)
    figures.push(Figure { at, value, role })
  }

  Phrase { tokens, figures }
}

// `rest` runs from a figure to its noun, and `nearer` is the role of any next figure in it.
fn role_of(rest: [Token], nearer: Role?) -> Role {
  if is_cut_off(rest, is_nearest: nearer is none) { return :cut_off }
  if starts_a_pair(rest) { return nearer else :describes }
  if describes_words(rest) { :describes } else { :counts }
}

// The 7 of (7, hyphenated words) or (7 - five-letter words) is the length, but the 2 of "2 - words"
// is a count.
fn is_cut_off(rest: [Token], is_nearest: Bool) -> Bool {
  next = rest[1]
  if next.is_one_of([",", "."]) { return true }
  next.follows_space and next.is_dash() and (not is_nearest or rest.any(is_pause))
}

// Both figures of "2-3" or "four and six" are about the same thing.
fn starts_a_pair(rest: [Token]) -> Bool {
  [_, link, other, ..] = rest else return false
  if link.is_dash() { return other.kind == :number and not other.follows_space }
  link.is_one_of(conjunctions) and value_of(other) is not none
}

// Tells "5-letter words", "4- and 6-letter words" and "1960s words" from a count.
fn describes_words(rest: [Token]) -> Bool {
  [_, next, _, ..] = rest else return false
  if next.is_one_of(other_nouns) or next.is_one_of(["syllable"]) { return true }
  not next.follows_space and (next.kind == :word or (next.is_dash() and rest.size > 3))
}

// Returns the position of the first figure that's about the words, and so isn't part of the length.
fn Phrase.start(self) -> Int? {
  figures = @figures[..@figures.find_where(figure => figure.role == :cut_off) else @figures.size]

  // A count that stands apart from the length may be any way back, as in (7, 2 short, common words)
  // or (7, 2 or 3 words).
  opening = figures.first_where(figure => figure.role == :counts and not @is_alternative(figure))
  if opening is some(count) and @stands_apart(count) { return count.at }

  // Otherwise only those after the last comma or "letters" belong to the noun, as far back as the
  // nearest count. That's the 2 of (8 2 four-letter words), or the 4 of (8,4-letter words).
  pause = @tokens.find_last_where(is_pause) else -1
  beside = figures[..figures.count(figure => figure.at > pause)]
  beside.first_where(figure => figure.role == :counts)?.at else beside.last()?.at
}

// Finds the 1 of "1 hyphenated word" or the 2 of "2-word phrase". The 7 of (7 hyphenated word) is
// the length.
fn Phrase.start_if_singular_count(self) -> Int? {
  start = try @start()
  between = @tokens[start + 1..@tokens.size - 1]
  if value_of(@tokens[start]) == 1 or between.all(token => token.is_dash()) { start } else { none }
}

// Returns the figure that's compared with the written answer. It's the nearest that isn't about
// letters or an entry, and no comma may come between it and the noun.
fn Phrase.stated_count(self) -> Figure? {
  count = try @figures.first_where(figure => {
    next = @tokens[figure.at + 1..].first_where(token => not token.is_dash())
    not (next is some(word) and word.is_one_of(other_nouns))
  })

  if @tokens[count.at..].any(token => token.is_one_of([","])) { none } else { count }
}

// Whether this is like the 3 of "2 or 3 words" or "2-3 words".
fn Phrase.is_alternative(self, figure: Figure) -> Bool {
  @tokens.get(figure.at - 1) is some(before)
    and (before.is_one_of(conjunctions) or before.is_dash())
}

fn Phrase.stands_apart(self, figure: Figure) -> Bool {
  @tokens[figure.at].follows_space
    and @tokens.get(figure.at - 1) is some(before)
    and before.is_one_of([",", ";"])
}

fn value_of(token: Token) -> Int? {
  match token.kind {
    // A count that's too large to hold is just as wrong as the largest one, for any answer.
    :number => token.text.to_int() else Int.max_value()
    :word => Spelled.all.first_where(spelled => token.is_one_of([spelled.name]))?.value
    :mark | :literal => none
  }
}

table Spelled | value: Int {
  one         | 1
  two         | 2
  three       | 3
  four        | 4
  five        | 5
  six         | 6
  seven       | 7
  eight       | 8
  nine        | 9
  ten         | 10
}

fn is_singular_noun(token: Token) -> Bool { token.is_one_of(["word", "wd"]) }

fn is_plural_noun(token: Token) -> Bool { token.is_one_of(["words", "wds"]) }

fn is_pause(token: Token) -> Bool { token.is_one_of([",", "letters"]) }

const conjunctions = ["and", "or", "to", "&", "/"]

// A figure before one of these doesn't count words.
const other_nouns = ["letter", "letters", "across", "down"]

// Compares which clues are withheld with a plain model, on wording that comes close to the answers.
import ./corrections { corrections_page }
import ./crossword { read_crossword }
import ./helpers { pick, puzzle_file }
import ./pages { blank_page }
import ./proofread { proofread }

// The entries of an open grid that's four squares wide and three high, from the lowest-numbered.
table Slot    | label: Str | first: Int | step: Int | squares: Size {
  one_across  | "1 across" | 0          | 1         | 4
  one_down    | "1 down"   | 0          | 4         | 3
  two_down    | "2 down"   | 1          | 4         | 3
  three_down  | "3 down"   | 2          | 4         | 3
  four_down   | "4 down"   | 3          | 4         | 3
  five_across | "5 across" | 4          | 1         | 4
  six_across  | "6 across" | 8          | 1         | 4
}

// With so few letters, answers often begin alike, differ only in an accent, or are the same.
data Fill { picks: [u8; 12] }

fn Fill.answer(self, slots: [Slot]) -> Text {
  squares = slots.flat_map(slot => List.filled_by(slot.squares, at => slot.first + at * slot.step))
  squares.map(at => pick(["Q", "Z", "E", "É"], @picks[at])).join("")
}

// Some wording that's made from the letters of one or more entries.
type Slots = List<Slot> where 1 <= it.size <= 2
data Phrase { slots: Slots?, style: Style }
type Phrases = List<Phrase> where it.size <= 4

type Style =
  | capitals
  | small
  | mixed
  | spaced
  | possessive
  | accented
  | unaccented
  | inside_a_word
  | escaped

// A phrase that has no entries of its own is made from `linked`.
fn Fill.wording(self, phrases: [Phrase], linked: [Slot]) -> Text {
  var wording = "Try"
  for phrase in phrases {
    letters = @answer(phrase.slots else linked)
    wording.push(' ')
    wording.add(match phrase.style {
      :capitals => letters
      :small => unicode.lower(letters)
      :mixed => letters.replace("Z", "z")
      :spaced => letters.replace("Q", "Q ").trim()
      :possessive => "{letters}'s"
      :accented => letters.replace("E", "É")
      :unaccented => letters.replace("É", "E")
      :inside_a_word => "Z{letters}"
      :escaped => `\` + letters
    })
  }

  wording
}

// Whether some words in a row are the answer, in capitals.
fn has_answer(wording: Str, answer: Str) -> Bool {
  words = wording.words().filter(word => not word.starts_with(`\`))
  for first in 0..words.size {
    for end in first..=words.size {
      run = words[first..end].join("").trim_suffix("'s").trim_suffix("'S")
      if run.replace("É", "E") != answer.replace("É", "E") { continue }
      var lacks_an_accent = false
      for at, letter in run.char_list() {
        if letter == 'E' and answer.char_list()[at] == 'É' { lacks_an_accent = true }
      }

      if not lacks_an_accent { return true }
    }
  }

  false
}

// Returns the first entry of each answer that the wording has in capitals.
fn Fill.in_capitals(self, wording: Str, linked: [Slot]) -> List<Slot> {
  answers = Slot.all.map(slot => List.filled(1, slot)) + [copy linked]
  answers.filter(slots => has_answer(wording, @answer(slots))).map(slots => slots[0])
}

fn answer_to_lowest(slots: [Slot]) -> Text? {
  slots.min_by(slot => Int(slot)).map(slot => "the answer to {slot.label}")
}

// Checks that the last across clue is reported once and withheld if it gives something away, and
// that it's printed otherwise. The puzzle's other faults don't matter.
fn Fill.expect_verdict(self, across: [Text], down: [Text], given_away: Text?) {
  rows = [Slot.one_across, :five_across, :six_across].map(slot => @answer([slot]))
  crossword = read_crossword(puzzle_file(rows.join("\n"), across, down))
  page = corrections_page(proofread(crossword))
  reported = page.lines().filter_map(line => line.cut_text("the clue spells out ").1)
  blank = blank_page(crossword)
  if given_away is some(answer) {
    expect reported == ["{answer}, so the blank puzzle withholds it"]
    expect blank.contains(" [withheld]\n\nDown\n")
  } else {
    expect reported == []
    expect blank.contains("\n{across[across.size - 1].replace(`\`, "")}\n\nDown\n")
  }
}

test "a clue is withheld just when it has its own answer, or any answer in capitals" (
  fill: Fill,
  slots: Slots?,
  others: Phrases,
  has_wrong_number: Bool,
) {
  linked = [Slot.four_down, :one_across]
  own = fill.answer([:five_across])
  for style in Style.all {
    wording = fill.wording(others + [Phrase { slots, style }], linked)
    has_own = not has_wrong_number and has_answer(unicode.upper(wording), own)
    fill.expect_verdict(
      ["{if has_wrong_number { 9 } else { 5 }} {wording}"],
      ["4,1 across: Wording"],
      if has_own { "its own answer" } else { answer_to_lowest(fill.in_capitals(wording, linked)) },
    )
  }
}

fn Fill.given_away_by_linked_clue(self, wording: Str, linked: [Slot]) -> Text? {
  in_any_case = unicode.upper(wording)
  if has_answer(in_any_case, @answer(linked)) { return "its own answer" }
  if linked.first_where(slot => has_answer(wording, @answer([slot]))) is some(slot) {
    return "the answer to {slot.label}"
  }

  long_parts = linked.filter(slot => slot.squares >= 4 and has_answer(in_any_case, @answer([slot])))
  answer_to_lowest(long_parts + @in_capitals(wording, linked))
}

test "a linked clue is also withheld just when it has a long entry of its own, in any case" (
  fill: Fill,
  others: Phrases,
  later_parts: Slots,
) {
  linked = Set.of([Slot.six_across] + later_parts).keys()
  for part in linked {
    for style in Style.all {
      wording = fill.wording([Phrase { slots: [part], style }] + others, linked)
      clue = "{linked.map(slot => slot.label).join(", ")}: {wording}"
      fill.expect_verdict([clue], [], fill.given_away_by_linked_clue(wording, linked))
    }
  }
}

type SeeLine = to_the_clue | elsewhere | missing
type Named = List<Slot> where 1 <= it.size <= 4

test "a clue's answer goes on through just the entries that it names and that lead back to it" (
  fill: Fill,
  is_linked: Bool,
  named: Named,
  see_lines: [SeeLine; 7],
) {
  own: List<Slot> = if is_linked { [:six_across, :two_down] } else { [:six_across] }
  var across = List<Text>(), down = List<Text>()
  for at, slot in Slot.all {
    line = match see_lines[at] {
      :to_the_clue => "{slot.label}: See 6-Across"
      :elsewhere => "{slot.label}: See 5-Across"
      :missing => ""
    }

    if slot.step == 1 { across.push(line) } else { down.push(line) }
  }

  var whole = own
  for slot in named {
    if see_lines[Int(slot)] == :to_the_clue { whole.push_unique(slot) }
  }

  numbers = own.map(slot => slot.label).join(", ")
  names = named.map(slot => slot.label).join(" and ")
  for slots in [whole, own, named, own + named, whole.reversed(), copy whole.last_items(1)] {
    wording = "With {names}, {unicode.lower(fill.answer(slots))}"
    given_away: Text? = if has_answer(unicode.upper(wording), fill.answer(whole)) {
      "its own answer"
    } else {
      fill.given_away_by_linked_clue(wording, own)
    }

    fill.expect_verdict(across + ["{numbers}: {wording}"], down, given_away)
  }
}

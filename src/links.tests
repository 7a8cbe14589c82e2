// Draws puzzles whose lines refer to linked answers, and compares what they name with a plain
// model.
import random
import ./crossword { Crossword, read_crossword }
import ./grid { Grid }
import ./helpers { grid_of, puzzle_file }
import ./layout { Direction }
import ./numbering { Label }
import ./regrid { read_new_grid, read_old_puzzle, regrid }

// Two boxes of four entries, in either order. Each may be turned, or have a letter changed. No two
// entries have the same letters, and half of them share their number with another.
fn drawn_rows(edit rng: random.Rng) -> Text {
  var boxes = [["ABCD", "ACBD", "ABCX"][rng.below(3)], ["EFGH", "EGFH", "EGFY"][rng.below(3)]]
  rng.shuffle(edit boxes)
  "{boxes[0][..2]}#{boxes[1][..2]}\n{boxes[0][2..]}#{boxes[1][2..]}"
}

// The entries of some real clues, which often have the same numbers.
fn drawn_answers(grid: Grid, edit rng: random.Rng) -> List<List<Label>> {
  var labels = grid.numbering.entries.keys(), answers = List<List<Label>>()
  for _ in 0..=rng.below(3) {
    rng.shuffle(edit labels)
    answers.push(
      if answers.last() is some(last) and rng.below(2) == 0 {
        last.filter_map(part => copy labels.first_where(label => label.number == part.number))
      } else {
        copy labels[..2 + rng.below(2)]
      }
    )
  }

  answers
}

// One number of a reference.
data Part { number: Int, stated: Direction? }

fn Part.written(self) -> Text {
  if @stated is some(direction) { "{@number}-{direction.name}" } else { "{@number}" }
}

// Where a reference is, with @ for its numbers.
table Place | line: Str                   | needs_direction: Bool {
  wording   | "1 Like @"                  | true
  after_see | "1 Pet (see @)"             | false
  length    | "1 Pet (2 letters, like @)" | true
  see_line  | "1 See @"                   | false
  note      | "Note: Start with @"        | true
}

fn meaning(parts: [Part], answers: [List<Label>], list: Direction, grid: Grid) -> List<Label> {
  var fitting = answers.filter(answer => answer.size == parts.size)
  for at, part in parts {
    fitting.retain(answer => answer[at].number == part.number)
    fitting.retain(answer => part.stated is none or part.stated == answer[at].direction)
  }

  if fitting is [answer] { return answer }
  parts.map(part => {
    entries = grid.numbering.entries.keys().filter(label => label.number == part.number)
    usual = if entries is [only] { only.direction } else { list }
    Label { number: part.number, direction: part.stated else usual }
  })
}

// The line that has the reference is the only one that names anything.
fn named_in(crossword: Crossword) -> List<Label> {
  var named = crossword.heading.flat_map(line => line.references)
  for clue in crossword.clues {
    if clue.see is some(target) { named.push(target) }
    named += clue.references
  }

  named
}

// A puzzle's file, and what the model says that its reference names.
data Sample { file: Text, named: List<Label> }

fn drawn_sample(place: Place, edit rng: random.Rng) -> Sample {
  rows = drawn_rows(edit rng)
  grid = grid_of(rows)
  var answers = drawn_answers(grid, edit rng), parts = List<Part>()
  for at, label in answers[0] {
    is_stated = rng.below(4) == 0 or (place.needs_direction and at == answers[0].size - 1)
    parts.push(Part {
      number: label.number,
      stated: if is_stated { label.direction } else { none },
    })
  }

  // Sometimes those entries have only a See line, which doesn't make them a linked answer.
  var lists = Map.of(Direction.all, direction => (direction, List<Text>()))
  is_unclued = rng.below(4) == 0
  for at, answer in answers {
    wording = if at == 0 and is_unclued { "See 99" } else { "Phrase" }
    lists[answer[0].direction].push("{answer.map(label => "{label}").join(", ")}: {wording}")
  }

  if is_unclued { answers.remove(0) }
  joint = ["/", ","][rng.below(2)]
  line = place.line.replace("@", parts.map(part => part.written()).join(joint))
  list = if place == :note { Direction.across } else { Direction.all[rng.below(2)] }
  var heading = ""
  if place == :note { heading = line } else { lists[list].push(line) }
  file = puzzle_file(rows, lists[:across], lists[:down], [heading])
  Sample { file, named: meaning(parts, answers, list, grid) }
}

test "joined numbers name the one real clue that fits them, before and after regridding" (
  seed: u64,
) {
  var rng = random.new(seed)
  for round in 0..50 {
    place = Place.all[round % Place.all.size]
    Sample { file, named } = drawn_sample(place, edit rng)
    before = read_crossword(file)
    expect (file, named_in(before).filter(label => label.number != 99)) == (file, named)

    output = regrid(read_old_puzzle(file), read_new_grid(drawn_rows(edit rng))).file
    is_dropped = not ["Like", "Pet", "See", "Note"].any(word => output.contains(word))
    if is_dropped { continue }
    after = read_crossword(output)
    words = after.grid.numbering.entries.map((label, _) => after.grid.word(label))
    kept = named.map(label => before.grid.word(label)).filter(word => words.has(word))
    found = named_in(after).map(label => after.grid.word(label))
    expect (file, output, found) == (file, output, kept)
    expect output.count("[lost]") == named.size - kept.size
  }
}

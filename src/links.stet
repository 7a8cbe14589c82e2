// Finds the linked answer that a reference such as "1/2-Down" names.
import ./layout { Direction }
import ./matching { Kept }
import ./numbering { Label }
import ./references { Reference, joined_runs }

// The entries of each real clue that has several.
pub type Links { by_numbers: Map<List<Int>, List<List<Label>>> }

pub fn Links.new() -> Links { Links { by_numbers: Map() } }

pub fn Links.add(edit self, entries: [Label]) {
  edit answers = @by_numbers.get_or_insert(entries.map(label => label.number), [])

  // Two copies are enough to show that there isn't just one.
  if answers.count(answer => answer == entries) < 2 { answers.push(entries) }
}

// Whether just one clue is for these entries, so that a reference can name it.
pub fn Links.has_once(self, entries: [Label]) -> Bool {
  @by_numbers.get(entries.map(label => label.number)) is some(answers)
    and answers.count(answer => answer == entries) == 1
}

// Returns those that lose none of their entries, with their new labels.
pub fn Links.carried_over(self, kept: Kept) -> Links {
  var links = Links()
  for _, answers in @by_numbers {
    for answer in answers {
      if answer.all(label => kept.has(label)) { links.add(answer.map(label => kept[label])) }
    }
  }

  links
}

// Returns the entry that each reference names.
pub fn Links.resolve(self, references: [Reference]) -> List<Label> {
  // No linked answer changes a number, or a direction that's stated for it.
  claim result.size == references.size
  claim every index, reference in references {
    result[index].number == reference.alone.number
      and if reference.has_own_direction { result[index] == reference.alone }
  }

  var linked = Map<Int, Direction>()
  for run in joined_runs(references) {
    answer = @named_by(run) else continue
    for index, reference in run { linked[reference.at] = answer[index].direction }
  }

  references.map(reference => {
    if reference.has_own_direction { return reference.alone }
    Label { ..reference.alone, direction: linked.get(reference.at) else reference.alone.direction }
  })
}

// Returns none unless just one answer has these numbers, and fits their directions.
fn Links.named_by(self, run: [Reference]) -> List<Label>? {
  answers = try @by_numbers.get(run.map(reference => reference.alone.number))
  [only] = answers.filter(answer => {
    every index, reference in run { reference.allows(answer[index].direction) }
  }) else return none

  only
}

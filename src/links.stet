// Finds the linked answer that a reference such as "1/2-Down" names.
import ./layout { Direction }
import ./matching { Kept }
import ./mentions { Mention, joined_runs, stated_direction }
import ./numbering { Label, Numbering }
import ./tokens { Token }

// The entries of each real clue that has several.
pub type Links { by_numbers: Map<List<Int>, List<List<Label>>> }

pub fn Links.new() -> Links { Links { by_numbers: Map() } }

pub fn Links.add(edit self, entries: [Label]) {
  edit answers = @by_numbers.get_or_insert(entries.map(label => label.number), [])

  // Two copies are enough to show that there isn't just one.
  if answers.count(answer => answer == entries) < 2 { answers.push(entries) }
}

// Whether just one clue is for these entries, so that a reference can name it.
pub fn Links.has_once(self, entries: [Label]) -> Bool {
  @by_numbers.get(entries.map(label => label.number)) is some(answers)
    and answers.count(answer => answer == entries) == 1
}

// Returns those that lose none of their entries, with their new labels.
pub fn Links.carried_over(self, kept: Kept) -> Links {
  var links = Links()
  for _, answers in @by_numbers {
    for answer in answers {
      if answer.all(label => kept.has(label)) { links.add(answer.map(label => kept[label])) }
    }
  }

  links
}

// Returns the entry that each mention names. They were read from these tokens, in this list.
pub fn Links.resolve(
  self,
  mentions: [Mention],
  tokens: [Token],
  list: Direction,
  numbering: Numbering,
) -> List<Label> {
  // No linked answer changes a number, or a direction that's stated for it.
  claim result.size == mentions.size
  claim every index, mention in mentions {
    result[index].number == mention.number
      and if stated_direction(tokens, mention.at) is some(stated) and mention.direction == stated {
        result[index].direction == stated
      }
  }

  var linked = Map<Int, Direction>()
  for run in joined_runs(mentions, tokens) {
    answer = @named_by(run, tokens) else continue
    for index, mention in run { linked[mention.at] = answer[index].direction }
  }

  mentions.map(mention => {
    direction = mention.own_direction(tokens) else linked.get(mention.at) else mention.direction
    Mention { ..mention, direction }.resolve(list, numbering)
  })
}

// Returns none unless just one answer has these numbers, and fits their directions.
fn Links.named_by(self, run: [Mention], tokens: [Token]) -> List<Label>? {
  answers = try @by_numbers.get(run.map(mention => mention.number))
  [only] = answers.filter(answer => {
    every index, mention in run { mention.allows(answer[index].direction, tokens) }
  }) else return none

  only
}

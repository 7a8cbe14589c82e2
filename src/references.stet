// What a line says of the entries that it names, before the puzzle's linked answers are known.
import ./layout { Direction }
import ./mentions { Mention, stated_direction }
import ./numbering { Label, Numbering }
import ./tokens { Token }

pub data Reference {
  at: Int,       // The position of its number.
  alone: Label,  // What it names, unless it turns out to be part of a linked answer.
  has_own_direction: Bool,
  is_joined_to_next: Bool,
}

// Whether there's a reference for each number that has a stated direction, or in a "See" line, for
// every number.
pub spec fn has_references(references: [Reference], tokens: [Token], is_see_line: Bool) -> Bool {
  every at in 0..tokens.size {
    if stated_direction(tokens, at) is not none or (is_see_line and tokens[at].kind == :number) {
      any reference in references { reference.is_for(tokens, at) }
    }
  }
}

spec fn Reference.is_for(self, tokens: [Token], at: Int) -> Bool {
  parsed_int(tokens[at].text) == @alone.number
    and (stated_direction(tokens, at) is none
      or (@has_own_direction and stated_direction(tokens, at) == @alone.direction))
}

// The mentions were read from these tokens, in this list.
pub fn references_from(
  mentions: [Mention],
  tokens: [Token],
  list: Direction,
  numbering: Numbering,
) -> List<Reference> {
  claim result.size == mentions.size
  claim every index, mention in mentions {
    result[index].alone.number == mention.number
      and if stated_direction(tokens, mention.at) is some(stated) and mention.direction == stated {
        result[index].has_own_direction and result[index].alone.direction == stated
      }
  }

  List.filled_by(mentions.size, index => {
    mention = mentions[index]
    Reference {
      at: mention.at,
      alone: mention.resolve(list, numbering),
      has_own_direction: mention.has_own_direction(tokens),
      is_joined_to_next: mentions.get(index + 1) is some(next)
        and mention.is_joined_to(next, tokens),
    }
  })
}

// Whether this could be a part of a linked answer that runs that way.
pub fn Reference.allows(self, direction: Direction) -> Bool {
  not @has_own_direction or @alone.direction == direction
}

// Returns each run of two or more that are joined, as in "1/2-Down" or "1A,2D,5D".
pub fn joined_runs(references: [Reference]) -> List<[Reference]> {
  var runs = List<[Reference]>(), start = 0
  for index, reference in references {
    if reference.is_joined_to_next { continue }
    if index > start { runs.push(references[start..index + 1]) }
    start = index + 1
  }

  runs
}

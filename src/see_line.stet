// Reads wording that only sends the solver to another clue.
import ./compounds { compound_at }
import ./mentions { Mention, end_of_mention, suffix_of }
import ./tokens { Token, number_in }

pub spec fn has_every_number(mentions: [Mention], wording: [Token]) -> Bool {
  every at in 0..wording.size {
    if wording[at].kind == :number {
      any mention in mentions { mention.is_at(wording, at) }
    }
  }
}

// If the wording is no more than "See" and some entries, as in "See 1,5", "See clue 1" or
// "(See 1- and 5-Down)", returns each of them. Otherwise it returns nothing, as it does for a
// riddle such as "See 2?".
pub fn read_see(wording: [Token]) -> List<Mention> {
  claim if succeeds and not result.is_empty() { has_every_number(result, wording) }

  see = wording.find_where(token => token.kind != :mark) else return []
  if not wording[see].is_one_of(["see"]) { return [] }
  var numbers_at = List<Int>(), end = see + 1, is_list = false
  while end < wording.size {
    invariant every at in 0..end {
      if wording[at].kind == :number { numbers_at.has(at) }
    }

    token = wording[end]
    if token.kind == :number and compound_at(wording, end) is not some(:quantity | :abbreviation) {
      numbers_at.push(end)
      end = end_of_mention(wording, end)
    } else if token.is_one_of(["and", "or"]) {
      is_list = true
      end += 1
    } else if end == see + 1 and token.is_one_of(["clue", "clues"]) {
      end += 1
    } else if token.kind == :mark and not token.is_one_of(["?", "!"]) {
      end += 1
    } else {
      return []
    }
  }

  // The 1 of "See 1 and 5 down" is down too, but that of the linked "See 1,5 down" needn't be.
  last = numbers_at.last() else return []
  shared_direction = if is_list { suffix_of(wording, last)?.direction } else { none }
  numbers_at.map(at => Mention {
    at,
    number: number_in(wording[at]),
    direction: suffix_of(wording, at)?.direction else shared_direction,
  })
}

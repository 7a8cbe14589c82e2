// Rewrites a line, so that it names the same words after a change to the grid.
import ./edits { Edit, Edits, edited }
import ./head { read_head }
import ./layout { Direction }
import ./lengths { last_length_in }
import ./links { Links }
import ./matching { Kept }
import ./mending { Goal, digits_in, mended }
import ./mentions { Mention }
import ./numbering { Label, Numbering }
import ./parts { Parts }
import ./passage { Passage, Role }
import ./tokens { NumberTooLarge, Token, tokenize, written }

pub data Change {
  before: read Numbering,
  after: read Numbering,
  kept: Kept,
  old_links: Links,
  new_links: Links,
}

// The list that a line was in, and the one that it goes in. They decide what its bare numbers mean.
data Lists { before: Direction, after: Direction }

// The clue's own entries all have to be kept.
pub fn Change.renumber_clue(self, parts: Parts) -> Text {
  lists = Lists { before: parts.head.first.direction, after: @kept[parts.head.first].direction }
  wording = @renumber(parts.wording, :wording, lists)
  length = @renumber(parts.length, :note, lists)
  rest = kept_as_wording(wording, length) + length + written(parts.answer)
  @renumber_head(parts, rest, lists) + rest
}

// "(1-Across/5 down, in other words)" would be taken for a length, and what follows for the answer.
fn kept_as_wording(take wording: Text, length: Str) -> Text {
  if not wording.has('(') and not wording.has('[') { return wording }
  loop {
    tokens = tokenize(wording)
    found = last_length_in(tokens + tokenize(length)) catch NumberTooLarge(_) { none }
    start = found?.start else return wording
    if start >= tokens.size { return wording }
    wording = edited(tokens, Map.of_pairs([(start, Edit.hide)]))
  }
}

// The text is what follows "Note:".
pub fn Change.renumber_note(self, text: Str) -> Text {
  @renumber(tokenize(text), :note, Lists { before: :across, after: :across })
}

fn Change.renumber_head(self, parts: Parts, rest: Str, lists: Lists) -> Text {
  Parts { numbers: tokens, head, .. } = parts
  var edits: Edits = Map()
  for part in head.later_parts {
    target = @kept[part.resolve(lists.before, @before)]
    is_right = Mention { ..part, number: target.number }.resolve(lists.after, @after) == target
    edits[part.at] = if is_right { :digits(target.number) } else { :in_full(target) }
  }

  first = @kept[head.first]
  edits[0] = :digits(first.number)

  // The first number's direction is only read if it's that of the list. So a move to the other list
  // changes where the numbers end in "1 Across: Pet", and in "1 Down, 2 to go".
  if lists.before != lists.after {
    numbers = edited(tokens, edits)
    moved = read_head(tokenize(numbers + rest), lists.after) catch NumberTooLarge(_) { none }
    if moved?.size != tokenize(numbers).size { edits[0] = :in_full(first) }
  }

  edited(tokens, edits)
}

fn Change.renumber(self, tokens: [Token], role: Role, lists: Lists) -> Text {
  references = Passage(tokens, role).references(lists.before, @before)
  if references.is_empty() { return written(tokens) }

  named = @old_links.resolve(references)
  var edits: Edits = Map(), targets = Map<Int, Label>()
  for index, reference in references {
    if @kept.get(named[index]) is some(target) {
      edits[reference.at] = :digits(target.number)
      targets[reference.at] = target
    } else {
      edits[reference.at] = :lost
    }
  }

  remaining = digits_in(tokens).filter(at => edits.get(at) is not some(:lost))
  goal = Goal {
    entries: remaining.map(at => copy targets.get(at)),
    role,
    list: lists.after,
    numbering: @after,
    links: @new_links,
  }

  mended(edited(tokens, edits), goal)
}

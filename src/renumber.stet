// Rewrites a line, so that it names the same words after a change to the grid.
import ./edits { Edit, Edits, edited }
import ./layout { Direction }
import ./lengths { last_length_in }
import ./links { Links }
import ./matching { Kept }
import ./mentions { Mention, ReferenceReader, may_be_reference, read_head }
import ./numbering { Label, Numbering }
import ./parts { Parts }
import ./passage { Passage, Role }
import ./references { joined_runs, references_from }
import ./tokens { NumberTooLarge, Token, tokenize, written }

pub data Change {
  before: read Numbering,
  after: read Numbering,
  kept: Kept,
  old_links: Links,
  new_links: Links,
}

// The list that a line was in, and the one that it goes in. They decide what its bare numbers mean.
data Lists { before: Direction, after: Direction }

// The entry that each reference has to be read as, by the position of its number.
type Targets = Map<Int, Label>

// The clue's own entries all have to be kept.
pub fn Change.renumber_clue(self, parts: Parts) -> Text {
  lists = Lists { before: parts.head.first.direction, after: @kept[parts.head.first].direction }
  wording = @renumber(parts.wording, :wording, lists)
  length = @renumber(parts.length, :note, lists)
  rest = kept_as_wording(wording, length) + length + written(parts.answer)
  @renumber_head(parts, rest, lists) + rest
}

// "(1-Across/5 down, in other words)" would be taken for a length, and what follows for the answer.
fn kept_as_wording(take wording: Text, length: Str) -> Text {
  if not wording.has('(') and not wording.has('[') { return wording }
  loop {
    tokens = tokenize(wording)
    found = last_length_in(tokens + tokenize(length)) catch NumberTooLarge(_) { none }
    start = found?.start else return wording
    if start >= tokens.size { return wording }
    wording = edited(tokens, Map.of_pairs([(start, Edit.hide)]))
  }
}

// The text is what follows "Note:".
pub fn Change.renumber_note(self, text: Str) -> Text {
  @renumber(tokenize(text), :note, Lists { before: :across, after: :across })
}

fn Change.renumber_head(self, parts: Parts, rest: Str, lists: Lists) -> Text {
  Parts { numbers: tokens, head, .. } = parts
  var edits: Edits = Map()
  for part in head.later_parts {
    target = @kept[part.resolve(lists.before, @before)]
    is_right = Mention { ..part, number: target.number }.resolve(lists.after, @after) == target
    edits[part.at] = if is_right { :digits(target.number) } else { :in_full(target) }
  }

  first = @kept[head.first]
  edits[0] = :digits(first.number)

  // The first number's direction is only read if it's that of the list. So a move to the other list
  // changes where the numbers end in "1 Across: Pet", and in "1 Down, 2 to go".
  if lists.before != lists.after {
    numbers = edited(tokens, edits)
    moved = read_head(tokenize(numbers + rest), lists.after) catch NumberTooLarge(_) { none }
    if moved?.size != tokenize(numbers).size { edits[0] = :in_full(first) }
  }

  edited(tokens, edits)
}

fn Change.renumber(self, tokens: [Token], role: Role, lists: Lists) -> Text {
  references = Passage(tokens, role).references(lists.before, @before)
  if references.is_empty() { return written(tokens) }

  named = @old_links.resolve(references)
  var edits: Edits = Map(), targets: Targets = Map()
  for index, reference in references {
    if @kept.get(named[index]) is some(target) {
      edits[reference.at] = :digits(target.number)
      targets[reference.at] = target
    } else {
      edits[reference.at] = :lost
    }
  }

  // Edits move the numbers, but leave them in the same order.
  in_order: List<Label?> =
    digits_in(tokens).filter(at => edits.get(at) is not some(:lost)).map(at => copy targets.get(at))
  @settled(edited(tokens, edits), in_order, role, lists.after)
}

// An edit can change how the numbers near it are read. So this reads the draft as `check` would,
// and mends it, until each number is read as its target, or isn't read if it has none. That ends,
// since no number needs the same edit twice.
fn Change.settled(self, take draft: Text, in_order: [Label?], role: Role, list: Direction) -> Text {
  loop {
    tokens = tokenize(draft)
    var targets: Targets = Map()
    for index, at in digits_in(tokens) {
      if in_order[index] is some(target) { targets[at] = target }
    }

    // A number that's too large to read can't be one of the targets.
    edits = @mends(tokens, targets, role, list) catch NumberTooLarge(_) {
      strays = digits_in(tokens).filter(at => tokens[at].kind == :number and not targets.has(at))
      Map.of(strays, at => (at, Edit.hide))
    }

    if edits.is_empty() { return draft }
    draft = edited(tokens, edits)
  }
}

fn Change.mends(self, tokens: [Token], targets: Targets, role: Role, list: Direction) -> Edits {
  guess = Guess { linked: @linked_targets(tokens, targets, list), tokens, list, numbering: @after }
  edits = match Passage(tokens, role).form {
    :see_line(see) => see_line_mends(see, targets, guess)
    :prose => reference_mends(tokens, targets, guess)
  }

  if edits.is_empty() and targets.size > 1 {
    @link_mends(tokens, targets, role, list)
  } else {
    edits
  }
}

// What joined numbers name depends on all of their directions, which may still need mending. So
// this supposes that they'll name a linked answer just if they're meant to, and `link_mends` checks
// that.
data Guess { linked: Targets, tokens: [Token], list: Direction, numbering: read Numbering }

fn Guess.resolve(self, mention: Mention) -> Label {
  if @linked.get(mention.at) is some(target) and not mention.has_own_direction(@tokens) {
    target
  } else {
    mention.resolve(@list, @numbering)
  }
}

// Returns those that are joined, and together are the entries of a linked answer.
fn Change.linked_targets(self, tokens: [Token], targets: Targets, list: Direction) -> Targets {
  meant =
    targets.map((at, label) => Mention { at, number: label.number, direction: label.direction })
  var linked: Targets = Map()
  references = references_from(meant, tokens, list, @after)
  for run in joined_runs(references) {
    if not @new_links.has_once(run.map(mention => targets[mention.at])) { continue }
    for mention in run { linked[mention.at] = targets[mention.at] }
  }

  linked
}

// Joined numbers may fit a second linked answer, or one that they never meant. One more direction
// may settle that, so this mends just the last number that's misread in each run.
fn Change.link_mends(
  self,
  tokens: [Token],
  targets: Targets,
  role: Role,
  list: Direction,
) -> Edits {
  mentions = Passage(tokens, role).references(list, @after)
  var misread = Set<Int>(), edits: Edits = Map()
  for index, label in @new_links.resolve(mentions) {
    if label != targets[mentions[index].at] { misread.add(mentions[index].at) }
  }

  for run in joined_runs(mentions) {
    last = run.last_where(mention => misread.has(mention.at)) else continue
    edits[last.at] = :in_full(targets[last.at])
  }

  edits
}

// This works from the right, since a direction that's written may do for the numbers before it too.
fn reference_mends(tokens: [Token], targets: Targets, guess: Guess) -> Edits {
  var edits: Edits = Map(), reader = ReferenceReader(tokens)
  for at in reverse 0..tokens.size {
    found = reader.read(tokens, at).map(mention => guess.resolve(mention))
    target = targets.get(at) else {
      if found is not none { edits[at] = :hide }
      continue
    }

    if found == target { continue }
    edits[at] = if may_be_reference(tokens, at) { :in_full(target) } else { :set_apart }
    reader.carry(target.direction)
  }

  edits
}

fn see_line_mends(see: [Mention], targets: Targets, guess: Guess) -> Edits {
  var edits: Edits = Map()
  for index, mention in reverse see {
    target = targets.get(mention.at) else return Map.of_pairs([(mention.at, Edit.hide)])
    if guess.resolve(mention) == target { continue }
    edits[mention.at] = :in_full(target)

    // The others may share the last one's direction, so they have to be read again first.
    if index == see.size - 1 { break }
  }

  edits
}

// Returns the positions of the numbers, including those that a backslash hides.
fn digits_in(tokens: [Token]) -> List<Int> {
  List.filled_by(tokens.size, at => at).filter(at => tokens[at].text[0].is_digit())
}

// Mends a renumbered passage, since an edit can change how the numbers near it are read.
import ./edits { Edit, Edits, edited }
import ./layout { Direction }
import ./links { Links }
import ./mentions { Mention, has_tight_joint }
import ./numbering { Label, Numbering }
import ./passage { Passage, Role }
import ./prose { ProseReader, may_be_reference }
import ./references { joined_runs, references_from }
import ./tokens { NumberTooLarge, Token, tokenize }

// What a passage has to name, and the place in the new puzzle where it will be read.
pub data Goal {
  // For each number, its entry, or none if it mustn't be read as a reference. Edits move the
  // numbers, but leave them in this order.
  entries: List<Label?>,
  role: Role,
  list: Direction,
  numbering: read Numbering,
  links: read Links,
}

// Reads the text as `check` would, and edits it, until it meets the goal. That ends, since no
// number needs the same edit twice.
pub fn mended(take text: Text, goal: Goal) -> Text {
  loop {
    tokens = tokenize(text)
    edits = next_edits(tokens, goal)
    if edits.is_empty() { return text }
    text = edited(tokens, edits)
  }
}

// Returns the positions of the numbers, including those that a backslash hides.
pub fn digits_in(tokens: [Token]) -> List<Int> {
  List.filled_by(tokens.size, at => at).filter(at => tokens[at].text[0].is_digit())
}

// A target is linked if it and the numbers that it's joined to are the entries of a linked answer.
data Target { label: Label, is_linked: Bool = false }

// Each target goes by the position of its number.
type Targets = Map<Int, Target>

fn Goal.targets_in(self, tokens: [Token]) -> Targets {
  var targets: Targets = Map()
  for index, at in digits_in(tokens) {
    if @entries[index] is some(label) { targets[at] = Target { label } }
  }

  if not has_tight_joint(tokens) { return targets }
  meant = targets.map((at, target) => {
    Mention { at, number: target.label.number, direction: target.label.direction }
  })

  references = references_from(meant, tokens, @list, @numbering)
  for run in joined_runs(references) {
    if not @links.has_once(run.map(reference => reference.alone)) { continue }
    for reference in run { targets[reference.at].is_linked = true }
  }

  targets
}

// The passage as it now stands.
data Attempt { passage: Passage, targets: read Targets, goal: read Goal }

fn next_edits(tokens: [Token], goal: Goal) -> Edits {
  targets = goal.targets_in(tokens)

  // A number that's too large to read can't be one of the targets.
  Attempt { passage: Passage(tokens, goal.role), targets, goal }.edits() catch NumberTooLarge(_) {
    strays = digits_in(tokens).filter(at => tokens[at].kind == :number and not targets.has(at))
    Map.of(strays, at => (at, Edit.hide))
  }
}

// This takes the same two steps as reading does. Which linked answer some joined numbers name
// depends on all of their directions, so that can only be asked once each number is right.
fn Attempt.edits(self) -> Edits {
  edits = match @passage.form {
    :see_line(mentions) => @edits_to_see_line(mentions)
    :prose => @edits_to_prose()
  }

  if edits.is_empty() and has_tight_joint(@passage.tokens) {
    @edits_to_joined_runs()
  } else {
    edits
  }
}

// This works from the right, since a direction that's written may do for the numbers before it too.
fn Attempt.edits_to_prose(self) -> Edits {
  tokens = @passage.tokens
  var edits: Edits = Map(), reader = ProseReader(tokens)
  for at in reverse 0..tokens.size {
    found = reader.read(tokens, at)
    target = @targets.get(at) else {
      if found is not none { edits[at] = :hide }
      continue
    }

    if found is some(mention) and @can_name(mention, target) { continue }
    edits[at] = if may_be_reference(tokens, at) { :in_full(target.label) } else { :set_apart }
    reader.carry(target.label.direction)
  }

  edits
}

fn Attempt.edits_to_see_line(self, mentions: [Mention]) -> Edits {
  var edits: Edits = Map()
  for index, mention in reverse mentions {
    target = @targets.get(mention.at) else return Map.of_pairs([(mention.at, Edit.hide)])
    if @can_name(mention, target) { continue }
    edits[mention.at] = :in_full(target.label)

    // The others may share the last one's direction, so they have to be read again first.
    if index == mentions.size - 1 { break }
  }

  edits
}

// A part of a linked answer may leave its direction to that answer.
fn Attempt.can_name(self, mention: Mention, target: Target) -> Bool {
  (target.is_linked and not mention.has_own_direction(@passage.tokens))
    or mention.resolve(@goal.list, @goal.numbering) == target.label
}

// Joined numbers may fit a second linked answer, or one that they never meant. One more direction
// may settle that, so this edits just the last number that's misread in each run.
fn Attempt.edits_to_joined_runs(self) -> Edits {
  references = @passage.references(@goal.list, @goal.numbering)
  var edits: Edits = Map()
  for run in joined_runs(references) {
    named = @goal.links.resolve(run)
    for index, reference in reverse run {
      target = @targets[reference.at].label
      if named[index] == target { continue }
      edits[reference.at] = :in_full(target)
      break
    }
  }

  edits
}

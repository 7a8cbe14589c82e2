// Decides how a stretch of a line is searched for the entries that it names.
import ./layout { Direction }
import ./mentions { Mention }
import ./numbering { Numbering }
import ./prose { read_prose }
import ./references { Reference, has_references, references_from }
import ./see_line { has_every_number, read_see }
import ./tokens { Token }

// A note is a heading's or a length's. Only a clue's wording can be taken for a "See" line.
pub type Role = wording | note

pub type Form = see_line(List<Mention>) | prose

pub type Passage { pub readonly tokens: [Token], pub readonly form: Form }
  claim if @form is :see_line(mentions) { has_every_number(mentions, @tokens) }

pub fn Passage.new(tokens: [Token], role: Role) -> Passage {
  see = if role == :wording { read_see(tokens) } else { List() }
  Passage { tokens, form: if see.is_empty() { :prose } else { :see_line(see) } }
}

pub fn Passage.mentions(self) -> List<Mention> {
  match @form {
    :see_line(mentions) => mentions
    :prose => read_prose(@tokens)
  }
}

pub fn Passage.references(self, list: Direction, numbering: Numbering) -> List<Reference> {
  claim if succeeds {
    has_references(result, @tokens, is_see_line: @form is :see_line(_))
  }

  references_from(@mentions(), @tokens, list, numbering)
}

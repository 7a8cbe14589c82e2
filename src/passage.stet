// Decides how a stretch of a line is searched for the entries that it names.
import ./mentions { Mention, read_see, references_in }
import ./tokens { Token }

// A note is a heading's or a length's. Only a clue's wording can be taken for a "See" line.
pub type Role = wording | note

pub type Form = see_line(List<Mention>) | prose

pub data Passage { tokens: [Token], form: Form }

pub fn Passage.new(tokens: [Token], role: Role) -> Passage {
  see = if role == :wording { read_see(tokens) } else { List() }
  Passage { tokens, form: if see.is_empty() { :prose } else { :see_line(see) } }
}

pub fn Passage.mentions(self) -> List<Mention> {
  match @form {
    :see_line(mentions) => mentions
    :prose => references_in(@tokens)
  }
}

// Rewrites some of a line's numbers, and leaves the rest of it as it was written.
import ./lost { lost_mark }
import ./mentions { end_of_mention, end_with_hyphen }
import ./numbering { Label }
import ./tokens { Token, possessive_ending, tokenize, written }

pub type Edit =
  | digits(Int)     // 4D becomes 7D.
  | in_full(Label)  // 4D becomes 7-Across.
  | lost            // 4D becomes [lost].
  | hide            // It gets a backslash.
  | set_apart       // It gets a space before it.

// Each edit goes by the position of its token, which is a number unless it's to be hidden.
pub type Edits = Map<Int, Edit>

pub fn edited(tokens: [Token], edits: Edits) -> Text {
  var text = "", next = 0
  for at, token in tokens {
    if at < next { continue }
    change = edits.get(at) else {
      text.add(token.written())
      continue
    }

    if token.follows_space or change is :set_apart { text.push(' ') }
    match change {
      :digits(number) => if token.text.to_int() == number {
        text.add(token.text)
      } else {
        text.add_int(number)
      }
      :in_full(label) => {
        next = end_with_hyphen(tokens, at)
        name = full_name(label) + possessive_ending(tokens[next - 1].text)
        text.add(name)
        if runs_into(name, tokens[next..]) { text.push(' ') }
      }
      :lost => {
        next = end_with_hyphen(tokens, at)
        text.add(lost_mark + possessive_ending(tokens[next - 1].text))
      }
      :hide => text.add(`\` + token.text)
      :set_apart => text.add(token.text)
    }
  }

  text
}

fn full_name(label: Label) -> Text {
  match label.direction {
    :across => "{label.number}-Across"
    :down => "{label.number}-Down"
  }
}

// Whether the name's direction would be lost in a longer word, as in "7-Downand" or "7-Down'd".
fn runs_into(name: Str, rest: [Token]) -> Bool {
  rest.first()?.follows_space == false
    and end_of_mention(tokenize(name + written(rest.first_items(2))), 0) == 1
}

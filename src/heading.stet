// Reads the Title:, Setter: and Note: lines, which are printed above the grid.
import ./links { Links }
import ./lost { count_before_lost, says_lost }
import ./numbering { Label, Numbering }
import ./passage { Passage }
import ./tokens { Token, printed, tokenize, with_thousands_joined, words_and_numbers }

// A title may play with numbers and capitals, as in "2 DOWN, 1 TO GO", but a note means what it
// says.
pub table Field | key: Str | printed_prefix: Str | is_prose: Bool {
  title         | "Title"  | ""                  | false
  setter        | "Setter" | "Set by "           | false
  note          | "Note"   | ""                  | true
}

pub data HeadingLine {
  line: Int,
  printed: Text,
  field: Field,
  words: List<Text>,  // Its words and numbers, without anything that follows a backslash.
  references: List<Label>,
  lost_after: Size?,  // If a note says [lost], how many of its references come before that.
}

// Returns none if the line has no known key.
pub fn read_heading_line(line: Int, text: Str, numbering: Numbering, links: Links) -> HeadingLine? {
  (key, some(value)) = text.cut(':') else return none
  field = try Field.all.first_where(field => key.equals_no_case_ascii(field.key))
  heading_from(tokenize(value.trim()), line, field, numbering, links)
}

fn heading_from(
  tokens: [Token],
  line: Int,
  field: Field,
  numbering: Numbering,
  links: Links,
) -> HeadingLine {
  claim if succeeds {
    (result.lost_after is not none) == (field == :note and says_lost(tokens))
  }

  references = if field.is_prose {
    Passage(tokens, :note).references(:across, numbering)
  } else {
    List()
  }

  searched = if field == :title { with_thousands_joined(tokens) } else { copy tokens }
  HeadingLine {
    line,
    printed: "{field.printed_prefix}{printed(tokens)}",
    field,
    words: words_and_numbers(searched),
    references: links.resolve(references),
    lost_after: if field.is_prose { count_before_lost(references, tokens) } else { none },
  }
}

// Splits a clue's line into numbers, words and punctuation.
import unicode

// A literal is whatever follows a backslash. It's printed, but means nothing to the checks.
pub type Kind = number | word | mark | literal

pub data Token { kind: Kind, text: Text, follows_space: Bool }

pub fn tokenize(line: Str) -> List<Token> {
  chars = line.char_list()
  var tokens = List<Token>(), at = 0
  while at < chars.size {
    if chars[at] == ' ' {
      at += 1
      continue
    }

    follows_space = at > 0 and chars[at - 1] == ' '
    is_escaped = chars[at] == '\\' and chars.get(at + 1) is some(next) and next != ' '
    if is_escaped { at += 1 }
    kind = kind_of(chars[at])
    var text = "{chars[at]}"
    at += 1
    while at < chars.size and continues(kind, chars, at) {
      text.push_char(chars[at])
      at += 1
    }

    tokens.push(Token { kind: if is_escaped { :literal } else { kind }, text, follows_space })
  }

  tokens
}

fn kind_of(char: Char) -> Kind {
  if char.is_digit() { :number } else if unicode.is_letter(char) { :word } else { :mark }
}

// An apostrophe between two letters is part of the word.
fn continues(kind: Kind, chars: [Char], at: Int) -> Bool {
  if kind == :word and chars[at] is '\'' | '’' {
    return chars.get(at + 1) is some(next) and kind_of(next) == :word
  }

  kind != :mark and kind_of(chars[at]) == kind
}

// Returns the text that the tokens came from, without its backslashes. It includes any space before
// the first one, so a line can be printed a part at a time.
pub fn printed(tokens: [Token]) -> Text {
  claim result.bytes == spelling(tokens)

  var text = ""
  for token in tokens {
    if token.follows_space { text.push(' ') }
    text.add(token.text)
  }

  text
}

pub spec fn spelling(tokens: [Token]) -> [u8] {
  tokens.flat_map(token => if token.follows_space {
    " ".bytes + token.text.bytes
  } else {
    token.text.bytes
  })
}

// Returns the text that this came from, with any space and backslash before it.
pub fn Token.written(self) -> Text {
  "{if @follows_space { " " } else { "" }}{if @kind == :literal { `\` } else { "" }}{@text}"
}

pub fn written(tokens: [Token]) -> Text { tokens.map(token => token.written()).join("") }

// Leaves out the marks, and whatever a backslash hides.
pub fn words_and_numbers(tokens: [Token]) -> List<Text> {
  var texts = List<Text>()
  texts.reserve(tokens.count(token => token.kind is :word | :number))
  for token in tokens {
    if token.kind is :word | :number { texts.push(token.text) }
  }

  texts
}

// Whether this is one of the given words or marks, in any case.
pub fn Token.is_one_of(self, choices: [Str]) -> Bool {
  @kind is :word | :mark and choices.any(choice => @text.equals_no_case_ascii(choice))
}

pub spec fn is_mark(token: Token, mark: Str) -> Bool { token.kind == :mark and token.text == mark }

// A word processor may have turned a hyphen into one of its relatives.
pub fn Token.is_dash(self) -> Bool { @is_one_of(["-", "\u{2010}", "\u{2011}", "–"]) }

// Returns the word's final 's, or nothing if it has none.
pub fn possessive_ending(word: Str) -> Str {
  ["'s", "'S", "’s", "’S"].first_where(ending => word.ends_with(ending)) else ""
}

pub data NumberTooLarge {}

pub fn number_in(token: Token) -> u32 {
  claim if succeeds { parsed_int(token.text) == Int(result) }

  u32.of(token.text.to_int() else fail NumberTooLarge {}) else fail NumberTooLarge {}
}

// Makes one token, without its commas, of each number such as 29,001. So a backslash before it
// hides it all.
pub fn with_thousands_joined(tokens: [Token]) -> List<Token> {
  var joined = List<Token>(), start = 0
  while start < tokens.size {
    var end = start + 1
    while has_another_group(tokens[end - 1..]) { end += 2 }
    groups = tokens[start..end].filter(token => token.kind != :mark).map(token => token.text)
    if groups.size > 1 and groups[0].size <= 3 and groups[1..].all(group => group.size == 3) {
      joined.push(Token { ..tokens[start], text: groups.join("") })
    } else {
      joined.extend(tokens[start..end])
    }

    start = end
  }

  joined
}

// Whether these begin with digits, a comma and more digits, with no spaces.
fn has_another_group(tokens: [Token]) -> Bool {
  [digits, comma, more, ..] = tokens else return false
  digits.text[0].is_digit()
    and comma.is_one_of([","])
    and more.kind == :number
    and not (comma.follows_space or more.follows_space)
}

fn texts_of(line: Str) -> List<Text> { tokenize(line).map(token => token.text) }

expect texts_of("12ac: it's 'café'...")
  == ["12", "ac", ":", "it's", "'", "café", "'", ".", ".", "."]

expect tokenize(`\12 \= \ \\`).map(token => token.kind) == [:literal, :literal, :mark, :literal]
expect printed(tokenize(`E \= mc², (5) \`)) == `E = mc², (5) \`
expect written(tokenize(` E \= \\mc², (\5) \`)) == ` E \= \\mc², (\5) \`

// Builds wording from known references, and expects to find just those.
import ./helpers { pick }
import ./tokens { tokenize }

// Each comes straight before a reference.
const openers = [
  "",
  "Like ",
  "(",
  "“",
  "«",
  "*",
  "#",
  "No.",
  "Pet:",
  "Pet;",
  "Pet?",
  "Pet—",
  "Pet–",
  "Pet...",
  "Anti-",
  `\(`,
]

const across_spellings = [
  " across",
  " ACROSS",
  "-Across",
  "\u{2011}Across",
  "–Across",
  "across",
  " across’s",
  "-Acrosses",
  "ac",
  " Ac.",
  "ac's",
  "a",
  "A",
  "A’s",
]

const down_spellings = [
  " down",
  " DOWN",
  "-Down",
  "\u{2010}Down",
  "–Down",
  "down",
  "-Down's",
  "-Downs",
  "dn",
  " Dn.",
  "dn’s",
  "d",
  "D",
  "d's",
]

const lookalikes = [
  "Catch 22",
  "3D film",
  "B12 down",
  "£5 down",
  "2-1 down",
  "10 Downing Street",
  "1 a day",
  `\7 down`,
  `7 \down`,
  "See 5 ships",
]

// 2D and 3D are words, and clue.tests has them.
type Number = Int where 4 <= it <= 300
type Numbers = List<Number> where 1 <= it.size <= 4

type Phrase =
  | single(opener: u8, number: Number, direction: Direction, spelling: u8)
  | list(first: Numbers, last: Number, direction: Direction, style: u8)
  | linked(first: Numbers, last: Number, direction: Direction)
  | see(numbers: Numbers, separator: u8)
  | lookalike(choice: u8)

fn joined(numbers: [Number], separator: Str) -> Text {
  numbers.map(number => "{number}").join(separator)
}

fn Phrase.written(self) -> Text {
  match self {
    :single(opener, number, direction, spelling) => {
      suffix = if direction == :across {
        pick(across_spellings, spelling)
      } else {
        pick(down_spellings, spelling)
      }

      "{pick(openers, opener)}{number}{suffix}"
    }
    :list(first, last, direction, style) => match style % 4 {
      0 => "{joined(first, ", ")} and {last} {direction.name}"
      1 => "{joined(first, " & ")} & {last} {direction.name}"
      2 => "{joined(first, "-, ")}- or {last}-{direction.name}"
      else => "{joined(first, "–/")}–/{last}–{direction.name}"
    }
    :linked(first, last, direction) => "{joined(first, ",")}/{last} {direction.name}"
    :see(numbers, separator) =>
      "(see {joined(numbers, pick([",", ", ", "/", " & ", " and ", ", or "], separator))})"
    :lookalike(choice) => pick(lookalikes, choice)
  }
}

// A mention without its position.
data Named { number: Int, direction: Direction? }

fn named_in(wording: Str) -> List<Named> {
  tokens = tokenize(wording)
  references = read_prose(tokens)
  expect references.all(mention => tokens[mention.at].text == "{mention.number}")
  references.map(mention => Named { number: mention.number, direction: mention.direction })
}

fn Phrase.mentions(self) -> List<Named> {
  match self {
    :single(_, number, direction, _) => [Named { number, direction }]
    :list(first, last, direction, _) => (first + [last]).map(number => Named { number, direction })
    :linked(first, last, direction) =>
      first.map(number => Named { number, direction: none }) + [Named { number: last, direction }]
    :see(numbers, _) => numbers.map(number => Named { number, direction: none })
    :lookalike(_) => []
  }
}

test "every reference is found, and nothing else" (phrases: List<Phrase>, link: u8) {
  wording =
    phrases.map(phrase => phrase.written()).join(pick([" with ", ", not ", "; ", "? "], link))
  expect named_in(wording) == phrases.flat_map(phrase => phrase.mentions())
}

test "every spelling of a reference is found after every opener" {
  for opener in openers {
    for (direction, spellings) in [
      (Direction.across, across_spellings),
      (Direction.down, down_spellings),
    ] {
      for spelling in spellings {
        expect named_in("{opener}12{spelling}") == [Named { number: 12, direction }]
      }
    }
  }
}

// Each makes one quantity of the numbers that stand for # and @.
const quantities = ["#-@", "#–@", "#.@", "#:@", "#,000", "#%", "#.@%", "£#", "B#", "B-#"]

test "no part of a quantity is a reference, whatever is around it" (first: Number, second: Number) {
  for quantity in quantities {
    written = quantity.replace("#", "{first}").replace("@", "{second}")
    for before in ["", "Like ", "See ", "We see ", "(see "] {
      for after in ["", ".", ")", " win", " down", ", perhaps"] {
        expect named_in("{before}{written}{after}") == []
      }
    }
  }
}

const see_openers = ["See ", "We see ", "(see ", "see 2 or "]
const hyphens = ["-", "\u{2010}", "\u{2011}", "–"]

test "after see, a number that's joined to a word needs a direction or a hanging hyphen" (
  number: Number,
  picks: [u8; 3],
) {
  start = "{pick(see_openers, picks[0])}{number}"
  hyphen = pick(hyphens, picks[1])
  after = pick(["", ".", ")", " films", ", perhaps"], picks[2])
  for joint in [hyphen, "'", "’"] {
    for word in ["s", "D", "a", "wheelers", "year-olds", "toed", "downers", "étoiles"] {
      expect named_in("{start}{joint}{word}{after}") == []
    }
  }

  for rest in ["", "-", "-Down", "-Across's", "D's", "-and", "- pet", " -pet", "--a pet", "' pet"] {
    expect named_in("{start}{rest.replace("-", hyphen)}").last()?.number == number
  }
}

test "a lone a or d is a direction unless a full stop joins it to a letter" (
  number: Number,
  opener: u8,
) {
  for before in [pick(openers, opener), pick(see_openers, opener), "2 or ", "2/"] {
    for initial in ["a", "A", "d", "D"] {
      start = "{before}{number}{initial}"
      for rest in [".m.", ".M", ".d. coin", ".é"] { expect named_in(start + rest) == [] }
      for rest in ["", ".", ". Man", " .m", "...man", ".)", ",man", "'s.Man"] {
        expect named_in(start + rest).last()?.number == number
      }
    }

    for direction in ["ac", "dn", " across", "-Down"] {
      expect named_in("{before}{number}{direction}.Man").last()?.number == number
    }
  }
}

// Finds a layout's entries and numbers them.
import ./layout { Direction, Layout, Position }

// The name of an entry, such as 12 across.
pub data Label { number: Int, direction: Direction }

pub data Entry { start: Position, length: Int }

pub type Numbering {
  pub readonly layout: Layout,
  pub readonly numbered: List<Position>,  // The square with number n is at index n - 1.
  pub readonly entries: Map<Label, Entry>,
}
  // Numbers follow reading order, so no square has two.
  claim is_in_reading_order(@numbered)
  // A square has a number exactly when it starts an entry.
  claim every at: Position { @numbered.has(at) == starts_any_entry(@layout, at) }
  // Each entry goes by the number of its first square, and there are no others.
  claim every label: Label {
    @entries.has(label) == names_an_entry(@layout, @numbered, label)
  }
  claim every label, entry in @entries { is_entry_for(@layout, @numbered, label, entry) }

spec fn is_before(first: Position, second: Position) -> Bool {
  first.row < second.row or (first.row == second.row and first.column < second.column)
}

spec fn is_in_reading_order(squares: [Position]) -> Bool {
  every later in 0..squares.size {
    every earlier in 0..later { is_before(squares[earlier], squares[later]) }
  }
}

spec fn starts_any_entry(layout: Layout, at: Position) -> Bool {
  layout.starts_entry(at, :across) or layout.starts_entry(at, :down)
}

spec fn names_an_entry(layout: Layout, numbered: [Position], label: Label) -> Bool {
  1 <= label.number <= numbered.size
    and layout.starts_entry(numbered[label.number - 1], label.direction)
}

spec fn is_entry_for(layout: Layout, numbered: [Position], label: Label, entry: Entry) -> Bool {
  1 <= label.number <= numbered.size
    and entry.start == numbered[label.number - 1]
    and layout.is_entry(entry.start, label.direction, entry.length)
}

pub fn Numbering.new(take layout: Layout) -> Numbering {
  claim result.layout == old layout

  numbered = numbered_squares(layout)
  entries = entries_from(layout, numbered)
  Numbering { layout, numbered, entries }
}

fn numbered_squares(layout: Layout) -> List<Position> {
  claim is_in_reading_order(result)
  claim every at: Position { result.has(at) == starts_any_entry(layout, at) }

  var numbered = List<Position>()
  for row in 0..layout.rows.size {
    for column in 0..layout.rows[row].size {
      invariant every at: Position {
        numbered.has(at)
          == (is_before(at, Position { row, column }) and starts_any_entry(layout, at))
      }

      here = Position { row, column }
      if layout.starts_entry(here, :across) or layout.starts_entry(here, :down) {
        numbered.push(here)
      }
    }
  }

  numbered
}

fn entries_from(layout: Layout, numbered: [Position]) -> Map<Label, Entry> {
  claim every label: Label { result.has(label) == names_an_entry(layout, numbered, label) }
  claim every label, entry in result { is_entry_for(layout, numbered, label, entry) }

  var entries = Map<Label, Entry>()
  for index, start in numbered {
    if layout.starts_entry(start, :across) {
      entries[Label { number: index + 1, direction: :across }] = Entry {
        start,
        length: layout.entry_length(start, :across),
      }
    }

    if layout.starts_entry(start, :down) {
      entries[Label { number: index + 1, direction: :down }] = Entry {
        start,
        length: layout.entry_length(start, :down),
      }
    }
  }

  entries
}

// Orders labels by number, with across before down.
pub fn Label.sort_key(self) -> (Int, Bool) { (@number, @direction == :down) }

pub Label is Shown {
  fn text(self) -> Text { "{@number} {@direction.name}" }
}

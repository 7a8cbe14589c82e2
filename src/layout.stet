// The shape of a grid: its black squares and its bars. It holds no letters, so nothing that's
// worked out from it can reveal one.

pub type Direction = across | down

// Rows and columns count from 0, at the top left.
pub data Position { row: Int, column: Int }

pub data Square { is_black: Bool = false, has_bar_right: Bool = false, has_bar_below: Bool = false }

pub data Layout { rows: List<List<Square>> }

pub fn Position.moved(self, direction: Direction, steps: Int) -> Position {
  match direction {
    :across => Position { row: @row, column: @column + steps }
    :down => Position { row: @row + steps, column: @column }
  }
}

// Returns false for a position outside the grid.
pub fn Layout.is_white(self, at: Position) -> Bool {
  0 <= at.row < @rows.size
    and 0 <= at.column < @rows[at.row].size
    and not @rows[at.row][at.column].is_black
}

// Whether a word carries on from this square into the next one.
pub fn Layout.joins_next(self, at: Position, direction: Direction) -> Bool {
  if not @is_white(at) or not @is_white(at.moved(direction, 1)) { return false }
  square = @rows[at.row][at.column]
  match direction {
    :across => not square.has_bar_right
    :down => not square.has_bar_below
  }
}

pub fn Layout.starts_entry(self, at: Position, direction: Direction) -> Bool {
  @joins_next(at, direction) and not @joins_next(at.moved(direction, -1), direction)
}

// Whether these squares are an entry: two or more white squares with no bar between them, which
// can't be extended at either end.
pub spec fn Layout.is_entry(self, start: Position, direction: Direction, length: Int) -> Bool {
  length >= 2
    and not @is_open(start, direction, -1)
    and not @is_open(start, direction, length - 1)
    and every step in 0..length - 1 { @is_open(start, direction, step) }
}

// Whether the square that's `step` squares on from `start`, and the one after it, are both white
// and have no bar between them.
pub spec fn Layout.is_open(self, start: Position, direction: Direction, step: Int) -> Bool {
  if direction == :across {
    @square(start.row, start.column + step)
        is some(Square { is_black: false, has_bar_right: false, .. })
      and @square(start.row, start.column + step + 1) is some(Square { is_black: false, .. })
  } else {
    @square(start.row + step, start.column)
        is some(Square { is_black: false, has_bar_below: false, .. })
      and @square(start.row + step + 1, start.column) is some(Square { is_black: false, .. })
  }
}

pub spec fn Layout.square(self, row: Int, column: Int) -> Square? {
  if 0 <= row < @rows.size and 0 <= column < @rows[row].size { @rows[row][column] } else { none }
}

pub fn Layout.entry_length(self, start: Position, direction: Direction) -> Int {
  require @starts_entry(start, direction)
  claim @is_entry(start, direction, result)

  var length = 2
  while @joins_next(start.moved(direction, length - 1), direction) { length += 1 }

  length
}

// No entry is missed. That nothing else counts as a start follows from `entry_length`'s claim.
pub proof fn every_entry_has_a_start(
  layout: Layout,
  start: Position,
  direction: Direction,
  length: Int,
) {
  require layout.is_entry(start, direction, length)
  claim layout.starts_entry(start, direction)
}

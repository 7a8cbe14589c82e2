// Draws a grid with box-drawing characters. Bars and the frame are heavy lines.
import unicode
import ./layout { Direction, Layout, Position }
import ./numbering { Numbering }

const min_square_width = 3

// The blank puzzle and the solution are both drawn here, and differ only in `letters`.
pub fn draw(numbering: Numbering, letters: Map<Position, Char>) -> Text {
  var numbers = Map<Position, Text>()
  for index, at in numbering.numbered { numbers[at] = "{index + 1}" }
  width = max(min_square_width, "{numbering.numbered.size}".size)

  layout = numbering.layout
  var picture = ""
  for row in 0..layout.rows.size {
    picture += rule_above(layout, row, width)
    picture += line_through(layout, row, width, at => (numbers.get(at) else "").pad_end(width))
    picture += line_through(layout, row, width, at => {
      unicode.center(if letters.get(at) is some(letter) { "{letter}" } else { "" }, width)
    })
  }

  picture + rule_above(layout, layout.rows.size, width)
}

// One line of text through a row, in which `contents` fills each white square.
fn line_through(layout: Layout, row: Int, width: Int, contents: fn(Position) -> Text) -> Text {
  var line = ""
  for column in 0..layout.rows[row].size {
    at = Position { row, column }
    line += if column == 0 or has_bar_before(layout, at, :across) { "┃" } else { "│" }
    line += if layout.is_white(at) { contents(at) } else { "█".repeat(width) }
  }

  line + "┃\n"
}

// The row after the last one gives the bottom of the frame.
fn rule_above(layout: Layout, row: Int, width: Int) -> Text {
  columns = layout.rows[0].size
  if row == 0 or row == layout.rows.size {
    is_top = row == 0
    var edge = if is_top { "┏" } else { "┗" }
    for column in 0..columns {
      beside = Position { row: if is_top { 0 } else { row - 1 }, column }
      if column > 0 {
        edge += frame_joint(is_top, has_bar_before(layout, beside, :across))
      }

      edge += "━".repeat(width)
    }

    return edge + if is_top { "┓\n" } else { "┛\n" }
  }

  var line = "", bar_left = false
  for column in 0..columns {
    at = Position { row, column }
    bar_right = has_bar_before(layout, at, :down)
    line += if column > 0 {
      bar_up = has_bar_before(layout, at.moved(:down, -1), :across)
      crossing(bar_up, has_bar_before(layout, at, :across), bar_left, bar_right)
    } else if bar_right {
      "┣"
    } else {
      "┠"
    }

    line += (if bar_right { "━" } else { "─" }).repeat(width)
    bar_left = bar_right
  }

  line + if bar_left { "┫\n" } else { "┨\n" }
}

// A bar is only drawn where it matters, which is between two white squares.
fn has_bar_before(layout: Layout, at: Position, direction: Direction) -> Bool {
  previous = at.moved(direction, -1)
  layout.is_white(previous) and layout.is_white(at) and not layout.joins_next(previous, direction)
}

table frame_joint(is_top: Bool, is_bar: Bool) -> Str {
  true  | false => "┯"
  true  | true  => "┳"
  false | false => "┷"
  false | true  => "┻"
}

// Each argument says whether that arm of the crossing is a bar.
table crossing(up: Bool, down: Bool, left: Bool, right: Bool) -> Str {
  false | false | false | false => "┼"
  false | false | false | true  => "┾"
  false | false | true  | false => "┽"
  false | false | true  | true  => "┿"
  false | true  | false | false => "╁"
  false | true  | false | true  => "╆"
  false | true  | true  | false => "╅"
  false | true  | true  | true  => "╈"
  true  | false | false | false => "╀"
  true  | false | false | true  => "╄"
  true  | false | true  | false => "╃"
  true  | false | true  | true  => "╇"
  true  | true  | false | false => "╂"
  true  | true  | false | true  => "╊"
  true  | true  | true  | false => "╉"
  true  | true  | true  | true  => "╋"
}

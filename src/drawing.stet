// Draws a grid with box-drawing characters. Bars and the frame are heavy lines.
import unicode
import ./picture { Face, Picture }

const min_square_width = 3

pub fn draw(picture: Picture) -> Text {
  width = max(min_square_width, "{picture.last_number}".size)
  rows = picture.rows
  var text = ""
  for row, faces in rows {
    text += if row == 0 {
      frame_edge(faces, true, width)
    } else {
      rule_between(rows[row - 1], faces, width)
    }

    text += line_through(faces, width, face => {
      (if face.number is some(number) { "{number}" } else { "" }).pad_end(width)
    })

    text += line_through(faces, width, face => {
      unicode.center(if face.letter is some(letter) { "{letter}" } else { "" }, width)
    })
  }

  text + frame_edge(rows[rows.size - 1], false, width)
}

// One line of text through a row, in which `contents` fills each white square.
fn line_through(faces: [Face], width: Int, contents: fn(Face) -> Text) -> Text {
  var line = ""
  for column, face in faces {
    line += if column == 0 or face.has_bar_left { "┃" } else { "│" }
    line += if face.is_black { "█".repeat(width) } else { contents(face) }
  }

  line + "┃\n"
}

fn frame_edge(beside: [Face], is_top: Bool, width: Int) -> Text {
  var edge = if is_top { "┏" } else { "┗" }
  for column, face in beside {
    if column > 0 { edge += frame_joint(is_top, face.has_bar_left) }
    edge += "━".repeat(width)
  }

  edge + if is_top { "┓\n" } else { "┛\n" }
}

fn rule_between(above: [Face], below: [Face], width: Int) -> Text {
  var line = "", bar_left = false
  for column, face in below {
    bar_right = face.has_bar_above
    line += if column > 0 {
      crossing(above[column].has_bar_left, face.has_bar_left, bar_left, bar_right)
    } else if bar_right {
      "┣"
    } else {
      "┠"
    }

    line += (if bar_right { "━" } else { "─" }).repeat(width)
    bar_left = bar_right
  }

  line + if bar_left { "┫\n" } else { "┨\n" }
}

table frame_joint(is_top: Bool, is_bar: Bool) -> Str {
  true  | false => "┯"
  true  | true  => "┳"
  false | false => "┷"
  false | true  => "┻"
}

// Each argument says whether that arm of the crossing is a bar.
table crossing(up: Bool, down: Bool, left: Bool, right: Bool) -> Str {
  false | false | false | false => "┼"
  false | false | false | true  => "┾"
  false | false | true  | false => "┽"
  false | false | true  | true  => "┿"
  false | true  | false | false => "╁"
  false | true  | false | true  => "╆"
  false | true  | true  | false => "╅"
  false | true  | true  | true  => "╈"
  true  | false | false | false => "╀"
  true  | false | false | true  => "╄"
  true  | false | true  | false => "╃"
  true  | false | true  | true  => "╇"
  true  | true  | false | false => "╂"
  true  | true  | false | true  => "╊"
  true  | true  | true  | false => "╉"
  true  | true  | true  | true  => "╋"
}

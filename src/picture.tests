// Reads every character of the printed grids back, and compares them with the setter's file.
import random
import ./crossword { read_crossword }
import ./helpers { puzzle_file }
import ./pages { blank_page, solution_page }
import ./previous { read_previous }

// A black square has no letter.
data Cell { letter: Char?, bar_right: Bool, bar_below: Bool }

data Plan { rows: List<List<Cell>> }

type Side = Int where 1 <= it <= 25
type Percent = Int where 0 <= it <= 60

fn random_plan(width: Int, height: Int, blacks: Percent, bars: Percent, seed: u64) -> Plan {
  var rng = random.new(seed)
  letters = "ABCDEFGHIJKLMNOPQRSTUVWXYZÉЖ07?".char_list()
  Plan {
    rows: List.filled_by(height, _ => List.filled_by(width, _ => Cell {
      letter: if rng.below(100) < blacks { none } else { letters[rng.below(letters.size)] },
      bar_right: rng.below(100) < bars,
      bar_below: rng.below(100) < bars,
    })),
  }
}

fn Cell.written(self) -> Text {
  "{@letter else '#'}{if @bar_right { "|" } else { "" }}{if @bar_below { "_" } else { "" }}"
}

fn Plan.file(self) -> Text {
  lines = @rows.map(row => row.map(cell => cell.written()).join(""))
  puzzle_file(lines.join("\n"))
}

fn Plan.is_white(self, row: Int, column: Int) -> Bool {
  @rows.get(row)?.get(column)?.letter is not none
}

// What's on the right of a square, or below it. There's nothing to say beside a black square or the
// edge.
type Wall = open | bar | unused

fn Plan.wall(self, row: Int, column: Int, is_right: Bool) -> Wall {
  next_is_white = if is_right { @is_white(row, column + 1) } else { @is_white(row + 1, column) }
  if not @is_white(row, column) or not next_is_white { return :unused }
  cell = @rows[row][column]
  if (if is_right { cell.bar_right } else { cell.bar_below }) { :bar } else { :open }
}

fn Plan.numbers(self) -> Map<(Int, Int), Int> {
  var numbers = Map<(Int, Int), Int>()
  for row in 0..@rows.size {
    for column in 0..@rows[0].size {
      if (@wall(row, column, true) == :open and @wall(row, column - 1, true) != :open)
          or (@wall(row, column, false) == :open and @wall(row - 1, column, false) != :open) {
        next = numbers.size + 1
        numbers[(row, column)] = next
      }
    }
  }

  numbers
}

// The joints that have each heavy arm, from their names in Unicode.
const heavy_up = "┗┛┠┨┣┫┻╀╂╃╄╇╉╊╋"
const heavy_down = "┏┓┠┨┣┫┳╁╂╅╆╈╉╊╋"
const heavy_left = "┓┛┯┷┳┻┫┽┿╃╅╇╈╉╋"
const heavy_right = "┏┗┯┷┳┻┣┾┿╄╆╇╈╊╋"

// The joints for the top, the middle and the bottom, each at the left, in the middle and at the
// right.
const joints_by_place = ["┏", "┯┳", "┓", "┠┣", "┼┽┾┿╀╁╂╃╄╅╆╇╈╉╊╋", "┨┫", "┗", "┷┻", "┛"]

fn third(at: Int, last: Int) -> Int {
  if at == 0 { 0 } else if at < last { 1 } else { 2 }
}

fn expect_picture(page: Str, plan: Plan, has_letters: Bool) {
  height = plan.rows.size
  width = plan.rows[0].size
  numbers = plan.numbers()
  inside = max(3, "{numbers.size}".size)
  picture = page.cut_text("\n\nAcross\n").0.lines().map(line => line.char_list())
  expect picture.size == 3 * height + 1
  expect picture.all(line => line.size == (inside + 1) * width + 1)

  // Each pass looks at the top left corner of a square, and the lines and the square beside it.
  for row in 0..=height {
    for column in 0..=width {
      y = 3 * row
      x = (inside + 1) * column
      joint = "{picture[y][x]}"
      expect joints_by_place[3 * third(row, height) + third(column, width)].contains(joint)
      expect heavy_up.contains(joint) == (row > 0 and picture[y - 1][x] == '┃')
      expect heavy_down.contains(joint) == (row < height and picture[y + 1][x] == '┃')
      expect heavy_left.contains(joint) == (column > 0 and picture[y][x - 1] == '━')
      expect heavy_right.contains(joint) == (column < width and picture[y][x + 1] == '━')

      if column < width {
        is_heavy = row == 0 or row == height or plan.wall(row - 1, column, false) == :bar
        expect Text.from_chars(picture[y][x + 1..x + 1 + inside])
          == (if is_heavy { "━" } else { "─" }).repeat(inside)
      }

      if row < height {
        is_heavy = column == 0 or column == width or plan.wall(row, column - 1, true) == :bar
        side: Char = if is_heavy { '┃' } else { '│' }
        expect picture[y + 1][x] == side and picture[y + 2][x] == side
      }

      if row == height or column == width { continue }
      upper = Text.from_chars(picture[y + 1][x + 1..x + 1 + inside])
      lower = Text.from_chars(picture[y + 2][x + 1..x + 1 + inside])
      if plan.rows[row][column].letter is some(letter) {
        expect upper.trim_end() == (numbers.get((row, column)).map(number => "{number}") else "")
        expect lower.trim_end() == if has_letters { " {letter}" } else { "" }
      } else {
        expect upper == "█".repeat(inside) and lower == upper
      }
    }
  }
}

fn expect_both_pictures(plan: Plan) {
  crossword = read_crossword(plan.file())
  expect_picture(blank_page(crossword), plan, false)
  expect_picture(solution_page(crossword).trim_prefix("Solution\n\n"), plan, true)
}

test "both pages put each number, bar, black square and letter where it belongs" (
  width: Side,
  height: Side,
  blacks: Percent,
  bars: Percent,
  seed: u64,
) {
  expect_both_pictures(random_plan(width, height, blacks, bars, seed))
}

test "both pages put everything where it belongs when the numbers have four digits" {
  plan = random_plan(70, 60, 10, 30, 1)
  expect plan.numbers().size > 1000
  expect_both_pictures(plan)
}

test "the previous solution has its own numbers, bars, black squares and letters" (
  width: Side,
  height: Side,
  blacks: Percent,
  bars: Percent,
  seed: u64,
) {
  var plan = random_plan(width, height, blacks, bars, seed)
  for edit row in plan.rows {
    for edit cell in row {
      if cell.letter == '?' { cell.letter = 'Q' }
    }
  }

  today = read_crossword(puzzle_file("ΨΩ", ["1 Last letters"]))
  page = blank_page(today, read_previous(plan.file(), today))
  expect_picture(page.trim_prefix("{blank_page(today)}\nPrevious solution\n\n"), plan, true)
}

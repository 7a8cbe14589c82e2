import ./helpers { grid_of }
import ./picture { blank_picture, solution_picture }

test "a grid with a black square, filled in" {
  grid = grid_of("CAT\nA#O")
  expect draw(solution_picture(grid)) == """
    ┏━━━┯━━━┯━━━┓
    ┃1  │   │2  ┃
    ┃ C │ A │ T ┃
    ┠───┼───┼───┨
    ┃   │███│   ┃
    ┃ A │███│ O ┃
    ┗━━━┷━━━┷━━━┛

    """
}

test "a grid with bars, left blank" {
  expect draw(blank_picture(grid_of("A T|I_S_\nM_E N|O\nA|B C_D|").numbering)) == """
    ┏━━━┯━━━┳━━━┯━━━┓
    ┃1  │2  ┃3  │   ┃
    ┃   │   ┃   │   ┃
    ┠───┼───╄━━━╈━━━┫
    ┃4  │   │5  ┃6  ┃
    ┃   │   │   ┃   ┃
    ┣━━━╅───┼───╀───┨
    ┃   ┃7  │   │   ┃
    ┃   ┃   │   │   ┃
    ┗━━━┻━━━┷━━━┷━━━┛

    """
}

test "long numbers and wide letters keep the lines straight" {
  grid = grid_of("語 A|".repeat(1000))
  picture = draw(solution_picture(grid))
  expect picture.contains("┃1000│    ┃")
  expect picture.lines().all(line => unicode.display_width(line) == 2000 * 5 + 1)
}

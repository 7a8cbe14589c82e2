// The pages that go to print.
import ./crossword { Crossword }
import ./drawing { draw }
import ./layout { Direction }

pub fn solution_page(crossword: Crossword) -> Text {
  grid = crossword.grid
  lists = Direction.all.map(direction => {
    labels = grid.numbering.entries.keys().filter(label => label.direction == direction)
    titled_list(direction, labels.map(label => "{label.number} {grid.word(label)}"))
  })

  page(crossword.heading + ["Solution"], draw(grid.numbering, grid.letters), lists)
}

fn page(heading: [Text], picture: Str, lists: [Text]) -> Text {
  top = if heading.is_empty() { "" } else { heading.join("\n") + "\n\n" }
  "{top}{picture}\n{lists.join("\n")}"
}

fn titled_list(direction: Direction, items: [Text]) -> Text {
  var list: Text = if direction == :across { "Across\n" } else { "Down\n" }
  for item in items { list.add("{item}\n") }
  list
}

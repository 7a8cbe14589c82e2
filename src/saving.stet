// Saves a crossword's pages in a folder.
import io

pub data Pages { blank: Text, solution: Text, corrections: Text }

pub type InputInTheWay { name: Text }

pub InputInTheWay is Shown {
  fn text(self) -> Text { "the input is the folder's {@name}, which would be replaced" }
}

// However this is interrupted, the folder never mixes the pages of two runs, and it only has the
// corrections if it has the other two. `input` is none for standard input.
pub fn save_pages(pages: Pages, folder: Path, input: Path?) {
  files = [
    ("blank.txt", pages.blank[..]),
    ("solution.txt", pages.solution[..]),
    ("corrections.txt", pages.corrections[..]),
  ]

  io.make_folders(folder)
  _lock = io.lock("{folder}/")
  for (name, _) in files {
    if input is some(path) and io.is_same_file(path, "{folder}/{name}") {
      fail InputInTheWay { name }
    }
  }

  for (name, _) in reverse files { io.remove("{folder}/{name}") }
  for (name, page) in files { io.save("{folder}/{name}", page) }
}

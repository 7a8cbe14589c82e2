// Saves a crossword's pages in a folder.
import io

pub data Pages { blank: Text, solution: Text, corrections: Text }

// A file that was read. It has a name if messages give it one, and a path unless it's standard
// input.
pub data Input { name: Text?, path: Path?, contents: List<u8> }

pub type InputInTheWay { input: Text?, page: Text }

pub InputInTheWay is Shown {
  fn text(self) -> Text {
    "{@input else "the input"} is the folder's {@page}, which would be replaced"
  }
}

// However this is interrupted, the folder never mixes the pages of two runs, and it only has the
// corrections if it has the other two.
pub fn save_pages(pages: Pages, folder: Path, inputs: [Input]) {
  files = [
    ("blank.txt", pages.blank[..]),
    ("solution.txt", pages.solution[..]),
    ("corrections.txt", pages.corrections[..]),
  ]

  io.make_folders(folder)
  _lock = io.lock("{folder}/")
  for (name, _) in files {
    for input in inputs {
      if input.may_be("{folder}/{name}") { fail InputInTheWay { input: input.name, page: name } }
    }
  }

  for (name, _) in reverse files { io.remove("{folder}/{name}") }
  for (name, page) in files { io.save("{folder}/{name}", page) }
}

// A pipe doesn't say where it came from, so any file with the same contents may be the input.
fn Input.may_be(self, file: Path) -> Bool {
  if @path is some(path) and io.is_same_file(path, file) { return true }
  found = io.stat(file) else return false
  found.kind == :file and found.size == @contents.size and io.read(file) == @contents
}

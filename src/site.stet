// Puts the pages in a folder, in place of any that an earlier run left there.
import file_changes
import io
import ./pages { Page }

pub data InTheWay { name: Text }

pub InTheWay is Shown {
  fn text(self) -> LogLine {
    "the folder has its own {@name}, which won't be replaced. Give the pages a folder to themselves"
  }
}

// The old pages go from last to first, and then the new ones arrive from first to last. So if a run
// is cut short, the folder has the first chapters of one excerpt, and never a mixture of two.
pub fn publish(folder: Path, all: [Page]) {
  // No file is overwritten, and none is removed unless it was found to be one of these pages or
  // is left from an unfinished save.
  claim before io.remove(removed, _) { last is_generated(removed) returned true }
  claim never uses files except [
    files.read,
    io.make_folders,
    io.lock,
    io.remove,
    io.save_new,
    file_changes.remove_temps,
  ]

  // Every page is saved whole under its own name, and nothing else is saved.
  claim before io.save_new(path, contents, _) {
    any page in all {
      path == page_path(folder, page.name) and contents == page.html().bytes
    }
  }

  claim if succeeds {
    every page in all {
      any io.save_new(path, _, _) returned _ { path == page_path(folder, page.name) }
    }
  }

  io.make_folders(folder)
  _lock = io.lock("{folder}/")
  present = page_names(folder)
  for page in all {
    if present.has(page.name) and not is_generated(page_path(folder, page.name)) {
      fail InTheWay { name: page.name }
    }
  }

  // A run that was killed may have left a page in a hidden file.
  _ = file_changes.remove_temps(folder)

  for name in reverse present {
    path = page_path(folder, name)
    if is_generated(path) { io.remove(path) }
  }

  for page in all { io.save_new(page_path(folder, page.name), page.html()) }
}

// The names in the folder that a page could have, in the order that pages are written.
fn page_names(folder: Path) -> List<Text> {
  placed: List<(Int, Text)> = io.list_names(folder).filter_map(name => (try position(name), name))
  placed.sorted().map(((_, name)) => name)
}

// Returns none if no page has this name.
fn position(name: Str) -> Int? {
  claim if result is some(place) {
    name == "index.html" or (place >= 1 and name == "chapter-{place}.html")
  }

  if name == pages.index_name { return Int.max_value() }
  number = try name.trim_prefix("chapter-").trim_suffix(".html").to_int()
  if number >= 1 and pages.chapter_name(number) == name { number } else { none }
}

fn is_generated(path: Path) -> Bool {
  io.stat(path)?.kind == :file and io.read(path).contains(pages.signature)
}

fn page_path(folder: Path, name: Str) -> Path { "{folder}/{name}" }

// Puts the pages in a folder, in place of any that an earlier run left there.
import file_changes
import io
import ./pages { Page }

pub data InTheWay { names: List<Text> }

pub InTheWay is Shown {
  fn text(self) -> LogLine {
    var line: LogLine = "the folder has its own"
    for name in @names { line.add(" {name},") }
    line.add(" which won't be replaced.")
    line.add(" Give the pages a folder to themselves, or move or delete each file named.")
    line.add(" A page counts as your own if it was changed or renamed, or is too old to be checked")
    line
  }
}

// What a file with a page's name is. A page that has no checksum counts as changed.
type Found = untouched_page | changed_page | other_file

// The old pages go from last to first, and then the new ones arrive from first to last. So if a run
// is cut short, the folder has the first chapters of one excerpt, and never a mixture of two.
pub fn publish(folder: Path, all: [Page]) {
  // No file is overwritten, and none is removed unless it was found to be an untouched page or
  // is left from an unfinished save.
  claim before io.remove(removed, _) {
    last examine(within, name) returned :untouched_page and removed == page_path(within, name)
  }

  claim never uses files except [
    files.read,
    io.make_folders,
    io.lock,
    io.remove,
    io.save_new,
    file_changes.remove_temps,
  ]

  // If anything is in the way, no file is touched.
  claim if fails InTheWay(_) {
    io.remove never called and io.save_new never called and file_changes.remove_temps never called
  }

  // Every page is saved whole under its own name, and nothing else is saved.
  claim before io.save_new(path, contents, _) {
    any page in all {
      path == page_path(folder, page.name) and contents == page.contents()
    }
  }

  claim if succeeds {
    every page in all {
      any io.save_new(path, _, _) returned _ { path == page_path(folder, page.name) }
    }
  }

  io.make_folders(folder)
  _lock = io.lock("{folder}/")
  present = page_names(folder)
  in_the_way = present.filter(name => match examine(folder, name) {
    :untouched_page => false
    :changed_page => true
    :other_file => all.any(page => page.name == name)
  })

  if not in_the_way.is_empty() { fail InTheWay { names: in_the_way } }

  // A run that was killed may have left a page in a hidden file.
  _ = file_changes.remove_temps(folder)

  // The first look let it refuse before it touched anything. But the lock only keeps other runs
  // out, and she may have saved a page since, so each is examined again just before it's removed.
  for name in reverse present {
    if examine(folder, name) == :untouched_page { io.remove(page_path(folder, name)) }
  }

  for page in all { io.save_new(page_path(folder, page.name), page.contents()) }
}

// The names in the folder that a page could have, in the order that pages are written.
fn page_names(folder: Path) -> List<Text> {
  placed: List<(Int, Text)> = io.list_names(folder).filter_map(name => (try position(name), name))
  placed.sorted().map(((_, name)) => name)
}

// Returns none if no page has this name.
fn position(name: Str) -> Int? {
  claim if result is some(place) {
    name == "index.html" or (place >= 1 and name == "chapter-{place}.html")
  }

  if name == pages.index_name { return Int.max_value() }
  number = try name.trim_prefix("chapter-").trim_suffix(".html").to_int()
  if number >= 1 and pages.chapter_name(number) == name { number } else { none }
}

fn examine(folder: Path, name: Str) -> Found {
  claim if succeeds and result == :untouched_page {
    last io.read(from, _) returned held
      and from == page_path(folder, name)
      and pages.is_untouched(name, held)
  }

  path = page_path(folder, name)
  if io.stat(path)?.kind != :file { return :other_file }
  contents = io.read(path)
  if not contents.contains(pages.signature.text()) { return :other_file }
  if pages.is_untouched(name, contents) { :untouched_page } else { :changed_page }
}

fn page_path(folder: Path, name: Str) -> Path { "{folder}/{name}" }

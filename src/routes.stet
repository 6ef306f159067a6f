// Tells whether a path could come to lead into the pages' folder. `io.is_within` only says where it
// leads now, and a link that leads nowhere may lead there once the folder and its pages are made.
import io
import unix { FileInfo }

pub fn could_end_up_in(file: Path, folder: Path) -> Bool {
  if io.stat(file) is not none { return false }
  if io.stat_no_follow(file) is not none { return true }

  // The limits hide the names above the file, so a missing folder can't be told from such a link.
  io.stat(folder) is none
    and FileInfo.open_parent(file, :read) is :failed(:missing)
    and not is_made_above(file, folder)
}

// Whether the file's folder is spelled as one of those that are made on the way to `folder`.
fn is_made_above(file: Path, folder: Path) -> Bool {
  (own, way) = (names(file), names(folder))
  0 < own.size <= way.size and way.starts_with(own[..own.size - 1])
}

// An absolute path's first name is empty.
fn names(path: Path) -> List<Text> {
  text = path.display()
  all = text.split('/').filter(name => name is not "" | ".").map(name => "{name}")
  if text.starts_with("/") { [""] + all } else { all }
}

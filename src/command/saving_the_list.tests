// Where the private list may be saved.
import file_details
import system
import server/scenarios {
  CommandResult, count_files_containing, read_file, run_command, write_file,
}
import ../fodt { sketch }
import ../main { disk_contents, page, publish, refusal, with_book }
import ./books { address_line, three_chapters }
import ./lists { listed }

fn make_link(target: Str, at: Str) {
  scenarios.main_host().edit_disk(disk => {
    with Fs, Disk, FileInfo, FileControl = edit disk {
      file_details.make_symlink(system.any_path(target), system.any_path(at)) catch e {
        panic("the name is free: {e}")
      }
    }
  })
}

// Returns another name for the path, in which a chain of links stands for its first few names.
fn by_links(path: Str, names: Int, links: Int) -> Text {
  parts = path.split('/').list()
  var start = parts[..names].join("/")
  for at in 0..links {
    make_link(start, "link{at}")
    start = "link{at}"
  }

  ([start[..]] + parts[names..]).join("/")
}

test "the review is printed, or saved away from the pages and the manuscript" with scenarios {
  with_book(three_chapters(), () => {
    expected = listed(
      "14 of the 20 words allowed, in 1 chapter",
      "a chapter: [… had not let up for a week now.]",
    )

    options = "--words 20 --edits reject --title 'The Light'"
    expect publish(options) == expected
    expect page("index").contains("<h1>The Light</h1>")
    expect publish("{options} --review list.txt") == CommandResult {}
    expect read_file("list.txt") == expected.stdout

    expect publish("{options} --review site/list.txt")
      == refusal("--review is private, so it can't be in the folder for the pages")

    expect publish("{options} --review ./book.fodt")
      == refusal("--review would replace the manuscript")
  })
}

test "the list isn't saved among the pages by a link that leads nowhere yet" with scenarios {
  (target, link, list) = each(("new", "www", "www/list.txt"), ("new/index.html", "list", "list"))
  with_book(sketch("{address_line}|/^Chapter 1|P"), () => {
    make_link(target, link)
    outcome = run_command("book.fodt --words 99 --out new --review {list}")
    expect count_files_containing("Harbor") == 1  // the manuscript
    expect outcome.exit_code == 1 and count_files_containing("<html>") == 0
  })
}

test "by any route, the list is saved away from the pages or nothing is written" with scenarios {
  out = each("web/pages", "./web//pages/")
  list = each("web/pages/list.txt", "web/pages/index.html", "web/list.txt", "web/pages.txt")
  (names, links) = each((1, 0), (each(1..=list.count("/") + 1), each(1, 2)))
  existing = each("", "web", "web/pages")
  with_book(sketch("{address_line}|/^Chapter 1|P"), () => {
    if existing != "" { write_file("{existing}/cover.png", "hers") }
    route = by_links(list, names, links)
    before = disk_contents()
    outcome = run_command("book.fodt --words 99 --out {out} --review {route}")

    target = list.split('/').list()[..names].join("/")
    leads_nowhere = links > 0 and not existing.starts_with(target)
    if list.starts_with("web/pages/") or leads_nowhere {
      expect outcome.exit_code == 1 and disk_contents() == before
    } else {
      expect outcome == CommandResult {} and (read_file(list) else "").contains(address_line)
      expect count_files_containing("Harbor") == 2
    }
  })
}

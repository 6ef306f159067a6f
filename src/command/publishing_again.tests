// Which files a run replaces, removes and keeps, even if it's cut short.
import tasks
import server/scenarios {
  CommandResult, check_concurrent, count_files_containing, read_file, read_file_bytes, remove_file,
  run_command, set_disk_fault, start_command, write_file,
}
import ../fodt { sketch }
import ../main { Slot, chapters_present, page, publish, refusal, slot_files, with_book }
import ./books { boat, climb, ship, three_chapters }

fn twelve_chapters() -> Text {
  sketch(List.filled_by(12, at => "^Chapter {at + 1}|P").join("|"))
}

fn twelve_present() -> List<Bool> { List.filled_by(12, at => page("chapter-{at + 1}") != "") }

fn in_the_way(names: Str) -> CommandResult {
  refusal(
    "the folder has its own {names}, which won't be replaced. Give the pages a folder to themselves,"
      + " or move or delete each file named. A page counts as your own if it was changed or renamed,"
      + " or is too old to be checked"
  )
}

type ChapterCount = Int where 1 <= it <= 3
type Handiwork = delete | copy_to(Slot) | rename_to(Slot) | insert(u16, u8) | flip(u16) | cut(u16)

fn Handiwork.apply(self, slot: Slot) {
  var bytes = read_file_bytes(slot.path()) else return
  remove_file(slot.path())
  match self {
    :delete => return
    :rename_to(other) => return write_file(other.path(), bytes)
    :copy_to(other) => write_file(other.path(), bytes)
    :insert(back, byte) => bytes.insert(bytes.size - back % (bytes.size + 1), byte)
    :flip(at) => bytes[at % bytes.size] ^= 1
    :cut(at) => bytes.truncate(1 + at % bytes.size)
  }

  write_file(slot.path(), bytes)
}

test "publishing again leaves nothing of the earlier excerpt" with scenarios {
  with_book(three_chapters(), () => {
    expect publish("--words 38 --accept Ed").exit_code == 0
    expect chapters_present() == [true, true, true] and page("chapter-1").contains("s words.")
    expect not page("chapter-1").contains("flat")

    expect publish("--words 23 --reject Ed").exit_code == 0
    expect chapters_present() == [true, false, false] and not page("chapter-1").contains("s words.")
    expect not page("index").contains("Chapter 2") and read_file("site/cover.png") == "hers"
  })
}

// In a listing, chapter-10.html comes before chapter-2.html.
test "a long excerpt is removed whole, and from its end" with scenarios {
  with_book(twelve_chapters(), () => {
    expect publish("--words 144").exit_code == 0 and not twelve_present().has(false)
    set_disk_fault(:error_after(each(0..40)), optional: true)
    _ = publish("--words 12")
    set_disk_fault(:ok)
    expect twelve_present().reversed().is_sorted()

    expect publish("--words 12").exit_code == 0
    expect twelve_present() == List.filled_by(12, at => at == 0)
  })
}

test "untouched pages are replaced after she moves the folder and deletes some" with scenarios {
  with_book(three_chapters(), () => {
    expect run_command("book.fodt --out draft --words 38 --accept Ed").exit_code == 0
    for name in ["chapter-1.html", "chapter-3.html"] {
      write_file("site/{name}", read_file("draft/{name}") else panic("it was published"))
    }

    expect publish("--words 24 --reject Ed").exit_code == 0
    expect chapters_present() == [true, true, false] and not page("chapter-1").contains("s words.")
  })
}

test "a page of her own is neither replaced nor removed" with scenarios {
  with_book(three_chapters(), () => {
    write_file("site/chapter-3.html", "hers")
    expect publish("--words 24 --edits reject").exit_code == 0
    before = page("chapter-2")

    expect publish("--words 99 --edits reject") == in_the_way("chapter-3.html")
    expect page("chapter-3") == "hers" and page("chapter-2") == before
  })
}

test "a page of her own is kept, even if it looks like one of these" with scenarios {
  with_book(three_chapters(), () => {
    own = "<!doctype html>\n<meta name=\"generator\" content=\"hand\"><a href=\"sample-chapters\">"
    write_file("site/chapter-3.html", own)
    write_file("site/chapter-4.html/notes", "hers")
    expect publish("--words 24 --edits reject").exit_code == 0

    // She keeps a copy of a page, under a name that this command never gives one.
    first = page("chapter-1")
    name = each("chapter-01", "chapter-+1", "chapter-1-old", "1")
    write_file("site/{name}.html", first)
    expect publish("--words 14 --edits accept").exit_code == 0
    expect page(name) == first and page("chapter-3") == own
    expect read_file("site/chapter-4.html/notes") == "hers"
  })
}

test "a foreword that she made from a copy of a page is kept" with scenarios {
  with_book(three_chapters(), () => {
    expect publish("--words 24 --edits reject").exit_code == 0
    foreword = page("chapter-1").replace("Chapter 1", "Foreword")
    write_file("site/chapter-0.html", foreword)
    expect publish("--words 24 --edits reject").exit_code == 0
    expect page("chapter-0") == foreword
  })
}

test "her bonus scene and her link in the index are kept" with scenarios {
  with_book(three_chapters(), () => {
    expect publish("--words 24 --edits reject").exit_code == 0
    bonus = page("chapter-1").replace("Chapter 1", "Bonus")
    index = page("index").replace("</ol>", "<li><a href=\"chapter-9.html\">Bonus</a></li></ol>")
    write_file("site/chapter-9.html", bonus)
    write_file("site/index.html", index)

    outcome = publish("--words 12 --edits reject --review list.txt")
    expect page("chapter-9") == bonus and page("index") == index
    expect outcome == in_the_way("chapter-9.html, index.html")
    expect chapters_present() == [true, true, false] and read_file("list.txt") is none
  })
}

test "a page that can't be checked is kept" with scenarios {
  bonus = """
    <!DOCTYPE html>
    <html><head><meta name="generator" content="sample-chapters"><title>Bonus</title></head><body><p>A bonus scene that I wrote in a copy of a page.</p></body></html>

    """

  with_book(sketch("/^Chapter One|{boat}|{climb}|/^Chapter Two|{ship}"), () => {
    write_file("site/chapter-9.html", bonus)
    expect publish("--words 100") == in_the_way("chapter-9.html")
    expect page("chapter-9") == bonus and count_files_containing("<html>") == 1
  })
}

test "whatever she does between runs, only untouched pages are replaced or removed" (
  rounds: List<(ChapterCount, List<(Slot, Handiwork)>)>,
) with scenarios {
  with_book(three_chapters(), () => {
    expect publish("--words 36 --edits reject").exit_code == 0
    var written = slot_files()
    for (count, changes) in rounds {
      for (slot, handiwork) in changes { handiwork.apply(slot) }
      before = slot_files()
      hers = before.filter(found => not written.has(found))
      at_risk = hers.filter(((slot, bytes)) => {
        slot.needed_from <= count
          or bytes.contains(`<meta name="generator" content="sample-chapters">`)
      })

      outcome = publish("--words {12 * count} --edits reject")
      after = slot_files()
      expect hers.all(found => after.has(found))
      if at_risk.is_empty() {
        fresh = after.filter(found => not hers.has(found))
        expect outcome.exit_code == 0
        expect fresh.map(((slot, _)) => slot) == Slot.all.filter(slot => slot.needed_from <= count)
        written.extend(fresh)
      } else {
        expect outcome == in_the_way(at_risk.map(((slot, _)) => slot.file_name).join(", "))
        expect after == before
      }
    }
  })
}

test "a run that fails partway leaves the first chapters of one excerpt" with scenarios {
  with_book(three_chapters(), () => {
    expect publish("--words 38 --accept Ed").exit_code == 0
    set_disk_fault(:error_after(each(0..24)), optional: true)
    outcome = publish("--words 24 --reject Ed")
    set_disk_fault(:ok)

    present = chapters_present()
    is_old = page("chapter-1").contains("s words.")
    expect present.reversed().is_sorted()
    expect is_old or not present[2]
    expect page("index") == "" or present == [true, true, is_old]
    expect outcome.exit_code == 1 or (outcome.exit_code == 0 and not is_old and page("index") != "")
  })
}

test "whenever a run is killed, the next leaves nothing of its excerpt" with scenarios {
  with_book(three_chapters(), () => {
    set_disk_fault(:slow(1s))
    first = start_command("book.fodt --out site --words 38 --accept Ed")
    _ = tasks.sleep(500ms + 1s * each(0..10))
    first.signal(:kill)
    expect first.wait_for_exit(5s) is not none
    set_disk_fault(:ok)

    expect publish("--words 12 --reject Ed").exit_code == 0
    expect count_files_containing("<!doctype html>") == 2
  })
}

test "two runs at once act as if one ran after the other" with scenarios {
  with_book(
    three_chapters(),
    () => check_concurrent(
      "book.fodt --out site --words 38 --accept Ed",
      "book.fodt --out site --words 12 --reject Ed",
    ),
  )
}

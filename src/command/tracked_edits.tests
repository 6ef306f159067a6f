// Settling the edits as she directs.
import server/scenarios
import ../fodt { change, comment, end, mark, p, region, sketch, span, start }
import ../main { disk_contents, page, publish, refusal, with_book }
import ./books { boat }
import ./lists { listed }

// Ed has inserted "great ", and Ann has deleted " at once".
fn book_with_two_editors() -> Text {
  edited = "She lit the {start("a")}great {end("a")}lamp{mark("b")}{comment("Too flat?")}."
  region("a", change("insertion", "Ed"))
    + region("b", change("deletion", "Ann", p("<text:s/>at once")))
    + sketch("/^Chapter One|{boat}|{edited}")
}

test "one editor's edits are accepted and another's rejected, without the comment" with scenarios {
  with_book(book_with_two_editors(), () => {
    expect publish("--words 100 --accept Ed --reject Ann") == listed(
      "29 of the 100 words allowed, in 1 chapter",
      "the manuscript: [She lit the great lamp at once.]",
    )

    expect page("chapter-1").contains(">She lit the great lamp at once.</p>")
    expect not page("chapter-1").contains("flat")
  })
}

test "nothing is written while one editor's edits are unsettled" with scenarios {
  with_book(book_with_two_editors(), () => {
    before = disk_contents()
    expect publish("--words 100 --accept Ed") == refusal(
      "\"Ann\" has tracked edits. Settle them with --accept NAME, --reject NAME or --edits"
    )

    expect disk_contents() == before
  })
}

test "a rejected change of formatting is only kept if she says so" with scenarios {
  body = region("f", change("format-change", "Ed"))
    + sketch("^Chapter 1|{start("f")}{span("i", "No.")}{end("f")}")

  with_book(body, () => {
    expect publish("--words 9 --reject Ed") == refusal(
      "the file can't undo the formatting by Ed. Undo it by hand, or add --keep-formatting"
    )

    expect publish("--words 9 --reject Ed --keep-formatting").exit_code == 0
    expect page("chapter-1").contains("<em>No.</em>")
  })
}

test "whether struck words leave a space depends on the settled text" with scenarios {
  inserted = "{start("new")}{each("old ", span("struck", "old"))}{end("new")}"
  text = "She saw the{span("struck", " big ")}{inserted}dog."
  with_book(region("new", change("insertion", "Ed")) + sketch("^Chapter 1|{text}"), () => {
    expect publish("--words 9 --reject Ed").exit_code == 0
    expect page("chapter-1").contains(">She saw the dog.<")
  })
}

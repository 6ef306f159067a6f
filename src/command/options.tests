// Mistakes on the command line, and other refusals.
import server/scenarios { CommandResult, read_file, run_command, write_file }
import ../fodt { sketch }
import ../main { chapters_present, page, publish, refusal, slot_files, with_book }
import ./books { boat, shop_address, three_chapters }

test "a refusal says why, and writes nothing" with scenarios {
  with_book(three_chapters(), () => {
    expect publish("--words 99") == refusal(
      "\"Ed\" has tracked edits. Settle them with --accept NAME, --reject NAME or --edits"
    )

    expect publish("--words 99 --edits accept --reject Edd")
      == refusal("\"Edd\" has no tracked edits. Those who do: Ed")

    expect publish("--words 13 --edits accept") == refusal(
      "the allowance is too small. It takes 14 words to reach the end of the first scene"
    )

    expect run_command("other --words 9 --out site")
      == refusal("this isn't a flat OpenDocument text (.fodt)")

    expect run_command("x --words 9 --out site") == refusal("\"x\": no such file or folder")
    expect publish("--words 0").exit_code == 2 and publish("--edits accept").exit_code == 2
    expect chapters_present() == [false, false, false] and page("index") == ""
  })
}

test "a second file of corrections is refused, and doesn't replace the first" with scenarios {
  with_book(sketch("/^Chapter One|{boat}|Tom is the killer.|Fix this."), () => {
    write_file("a.txt", "[Tom is the killer.]: omit\n")
    write_file("b.txt", "[Fix this.]: omit\n")
    outcome = publish("--words 100 --corrections a.txt --corrections b.txt")
    expect not page("chapter-1").contains("killer")
    expect outcome.exit_code == 2 and outcome.stdout == ""
    expect outcome.stderr.contains("--corrections")
  })
}

test "only --accept, --reject and a flag can be repeated" with scenarios {
  with_book(three_chapters(), () => {
    write_file("fixes.txt", "")
    values = [
      ("--words", "15"),
      ("--out", "site"),
      ("--review", "list.txt"),
      ("--corrections", "fixes.txt"),
      ("--title", "Lamp"),
      ("--buy", shop_address),
      ("--edits", "reject"),
    ]

    command = "book.fodt " + values.map(((name, value)) => "{name} {value}").join(" ")
    (name, value) = each(each(values), ("--edits", "accept"))
    outcome = run_command("{command} {name}{each(" ", "=")}{value}")
    expect outcome.exit_code == 2 and outcome.stderr.contains(name)
    expect slot_files() == [] and read_file("list.txt") is none

    again = each("--accept Ed", "--reject Ed", "--keep-formatting")
    expect run_command("{command} {again} {again}") == CommandResult {}
  })
}

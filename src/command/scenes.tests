// Where scenes end, and so where the sample can stop within a chapter.
import server/scenarios
import ../fodt { p, sketch, styled }
import ../main { chapters_present, page, publish, refusal, with_book }
import ./books { boat, boat_end, boat_start, climb, climb_end, ship, ship_end, ship_start }
import ./lists { after_blanks, after_colon, after_excerpt, listed, too_short }

fn book_with_dateline() -> Text {
  sketch("^Chapter One|{boat}|{climb}|^Chapter Two")
    + styled("italic", "Paris, 1942")
    + sketch("|{ship}")
}

const sos = "· · · — — — · · ·"

test "the sample doesn't end on a chapter's dateline" with scenarios {
  with_book(book_with_dateline(), () => {
    expect publish("--words 50")
      == listed("42 of the 50 words allowed, in 1 chapter", "a chapter: {climb_end}", [
        (after_excerpt, "{ship_start}: {too_short}"),
      ])
    expect chapters_present() == [true, false, false]
  })
}

test "a dateline is an ordinary paragraph, with no scene break under it" with scenarios {
  with_book(book_with_dateline(), () => {
    expected = """
      <h1>Chapter Two</h1>
      <p class="prose"><em>Paris, 1942</em></p>
      <p class="prose">{ship}</p>
      """

    expect publish("--words 100").exit_code == 0
    expect page("chapter-2").contains(expected)
  })
}

test "a plainly typed chapter title isn't a first scene" with scenarios {
  with_book(sketch("^Chapter One|Landfall||{boat}|{climb}"), () => {
    expect publish("--words 10") == refusal(
      "the allowance is too small. It takes 43 words to reach the end of the first scene"
    )
  })
}

test "the gap under a narrator's name is listed with its chapter" with scenarios {
  with_book(sketch("^Chapter One|IDA||{boat}|{climb}|^Chapter Two|TOM||{ship}"), () => {
    expect publish("--words 100")
      == listed("66 of the 100 words allowed, in 2 chapters", "the manuscript: {ship_end}", [
        ("Chapter One", "{boat_start}: {too_short}"),
        ("Chapter Two", "{ship_start}: {too_short}"),
      ])
  })
}

test "an ornament ends a short scene, and a name after it isn't another" with scenarios {
  with_book(sketch("^Chapter One|{boat}|^* * *|TOM||{ship}"), () => {
    expect publish("--words 30")
      == listed("22 of the 30 words allowed, in 1 chapter", "a scene: {boat_end}", [
        (after_excerpt, "{ship_start}: {too_short}"),
      ])
  })
}

test "a blank line ends a scene of 40 words" with scenarios {
  with_book(sketch("^Chapter One|{boat}|{climb}||{ship}"), () => {
    expect publish("--words 50") == listed(
      "42 of the 50 words allowed, in 1 chapter",
      "a scene: {climb_end}",
      guess: "{ship_start}: {after_blanks}",
    )
  })
}

test "a blank line doesn't end a scene of 39 words and a heading" with scenarios {
  with_book(sketch("^Chapter One|{boat}|{climb.replace(" twice", "")}||{ship}"), () => {
    expect publish("--words 50") == refusal(
      "the allowance is too small. It takes 61 words to reach the end of the first scene"
    )
  })
}

test "a gap that ends no scene doesn't restart the count" with scenarios {
  shorter = climb.replace("twice on the salt-stained", "on the")
  body =
    sketch("^Chapter One") + styled("italic", "London, 1941") + sketch("|{boat}|{shorter}||{ship}")
  with_book(body, () => {
    expect publish("--words 50") == listed(
      "42 of the 50 words allowed, in 1 chapter",
      "a scene: {climb_end}",
      [("Chapter One", "{boat_start}: {too_short}")],
      guess: "{ship_start}: {after_blanks}",
    )
  })
}

test "the sample doesn't end at a page break after a short epigraph" with scenarios {
  body = sketch("^Chapter One|{boat}|^Chapter Two")
    + styled("italic", "The sea has no memory of the ships it takes.")
    + styled("page", ship)

  with_book(body, () => {
    expect publish("--words 40")
      == listed("22 of the 40 words allowed, in 1 chapter", "a chapter: {boat_end}", [
        (after_excerpt, "{ship_start}: {too_short}"),
      ])
  })
}

test "an unusual ornament, a table and a stop at a scene's number are listed" with scenarios {
  cells = ["Oil", "Wicks"].map(text => "<table:table-cell>{p(text)}</table:table-cell>").join("")
  body = sketch("/^Chapter One|{boat}|^☙|{climb}")
    + "<table:table><table:table-row>{cells}</table:table-row></table:table>"
    + sketch("^2|{ship}")

  with_book(body, () => {
    expect publish("--words 60") == listed(
      "44 of the 60 words allowed, in 1 chapter",
      "a scene: [Wicks]",
      [
        (
          "Chapter One",
          "[She climbed the path to the lighthouse, knocked …]: taken as the start of a scene, since an unusual ornament comes before it",
        ),
        ("Chapter One", "[Oil]: a table starts here, and its cells were published as paragraphs"),
      ],
      guess: "[2]: taken as the heading of a scene, since it doesn't look like a chapter's",
    )
  })
}

test "the sample doesn't end on the words that introduce a signal" with scenarios {
  outline = "/^Chapter One|{boat}|^* * *|{climb}|The lamp blinked out its message:|{sos}|{ship}"
  with_book(sketch(outline), () => {
    expect publish("--words 60")
      == listed("22 of the 60 words allowed, in 1 chapter", "a scene: {boat_end}", [
        (after_excerpt, "[· · · — — — · · …]: {after_colon}"),
      ])
  })
}

test "a signal, a number and a rule are text after a colon, and asterisks aren't" with scenarios {
  shown = "The lamp blinked out its message:|{sos}|The timer read:|^10"
    + "|She wrote out the rules:|!1. Never light the lamp"

  ending = "All that she could think was this:|^* * *|{ship}"
  with_book(sketch("/^Chapter One|{boat}|{shown}|{climb}|{ending}"), () => {
    expect publish("--words 90")
      == listed(
        "78 of the 90 words allowed, in 1 chapter",
        "a scene: [All that she could think was this:]",
        [
          ("Chapter One", "[· · · — — — · · …]: {after_colon}"),
          ("Chapter One", "[10]: {after_colon}"),
          ("Chapter One", "[1. Never light the lamp]: {after_colon}"),
        ],
      )

    expect page("chapter-1").contains("<p class=\"prose\">{sos}</p>")
  })
}

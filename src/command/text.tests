// What's published of a paragraph, and how its words are counted.
import server/scenarios
import ../fodt { p, sketch, span }
import ../main { page, publish, refusal, with_book }
import ./books { boat }
import ./lists { listed }

test "emphasis, a stray asterisk, a typed note and a footnote are each listed" with scenarios {
  footnote = "<text:note><text:note-body>{p("A net.")}</text:note-body></text:note>"
  text = "It was *late*.|She would {span("u", "not")}.|The inn had 5*.|Oil cost TK."
  with_book(sketch("/^Chapter One|{boat}|{text}|The goat ate.{footnote}"), () => {
    expect publish("--words 100")
      == listed("38 of the 100 words allowed, in 1 chapter", "the manuscript: [The goat ate.]", [
        ("Chapter One", "[It was late.]: asterisks or underscores were taken as emphasis"),
        ("Chapter One", "[She would not.]: underlining was taken as italics"),
        (
          "Chapter One",
          "[The inn had 5*.]: an asterisk or an underscore has no partner, and was kept as typed",
        ),
        (
          "Chapter One",
          "[Oil cost TK.]: published as written, though it has brackets, TK or TODO, as a note to yourself might",
        ),
        ("Chapter One", "[The goat ate.]: a footnote was left out"),
      ])

    html = page("chapter-1")
    expect html.contains("<em>late</em>") and html.contains("<em>not</em>")
    expect not html.contains("A net.")
  })
}

test "a raised or lowered figure stays so on the page, and is plain in the list" with scenarios {
  odds = "The odds of CO{span("down", "2")} were one in 10{span("up", "6")}."
  with_book(sketch("/^Chapter One|{boat}|{odds}"), () => {
    expect publish("--words 100") == listed(
      "30 of the 100 words allowed, in 1 chapter",
      "the manuscript: [The odds of CO2 were one in 106.]",
    )

    expect page("chapter-1").contains("The odds of CO<sub>2</sub> were one in 10<sup>6</sup>.")
  })
}

test "striking a word with both its spaces doesn't join its neighbors" with scenarios {
  odds = "The odds of CO{span("down", "2")} were one in 10{span("up", "6")}."
  with_book(sketch("/^Chapter One|{boat}|She saw the{span("struck", " big ")}dog.|{odds}"), () => {
    expect publish("--words 100")
      == listed(
        "34 of the 100 words allowed, in 1 chapter",
        "the manuscript: [The odds of CO2 were one in 106.]",
        [
          (
            "Chapter One",
            "[She saw the dog.]: struck-through text was left out, here or just before",
          ),
        ],
      )

    expect page("chapter-1").contains("She saw the dog.")
  })
}

test "a struck-through paragraph at the sample's end is listed" with scenarios {
  with_book(sketch("^Chapter 1|P|{span("struck", "I love him.")}|^Chapter 2|P"), () => {
    expect publish("--words 15").stdout.contains("struck-through text was left out")
  })
}

test "words joined by a typist's dash all count toward the allowance" with scenarios {
  with_book(sketch("^Chapter 1|Wait--no--stop."), () => {
    expect publish("--words 3")
      == refusal("the allowance is too small. It takes 5 words to reach the end of the first scene")
  })
}

test "each Thai character counts toward the allowance" with scenarios {
  with_book(sketch("^Chapter One|ทะเลงาม|^Chapter Two|ลมแรง"), () => {
    expect publish("--words 12")
      == listed("9 of the 12 words allowed, in 1 chapter", "a chapter: [ทะเลงาม]")
  })
}

// Chapters' headings, and parts' pages.
import server/scenarios
import ../fodt { sketch, span }
import ../main { chapters_present, page, publish, refusal, with_book }
import ./books { boat, boat_end, climb, climb_end, epigraph, ship, ship_end }
import ./lists { listed }

fn book_with_part(text: Str) -> Text {
  sketch("/^Chapter One|{boat}|{climb}|/^Part Two|{text}|/^Chapter Two|{ship}")
}

test "the sample doesn't end on a chapter's title that has an ornament under it" with scenarios {
  with_book(sketch("/^THE STORM|^~|{boat}|/^THE CALM|^~|{ship}"), () => {
    outcome = publish("--words 30")
    expect outcome.stdout.contains("a chapter: {boat_end}")
    expect page("chapter-1").contains("<h1>THE STORM</h1>")
  })
}

test "she's told if the sample stops at a sign that reads like a label" with scenarios {
  with_book(sketch("^CHAPTER 1|{boat}|^BOOK TWO NIGHTS, GET ONE FREE|{climb}"), () => {
    expect publish("--words 30").stdout.contains("That break is a guess. [BOOK TWO NIGHTS")
  })
}

test "the sample doesn't end on a long chapter title" with scenarios {
  title = "Chapter Two: In Which Ida Lights the Lamp and a Ship Comes Too Near"
  with_book(sketch("/^Chapter One|{boat}|{climb}|^{title}|^* * *|{ship}"), () => {
    expect publish("--words 60")
      == listed("42 of the 60 words allowed, in 1 chapter", "a chapter: {climb_end}")
    expect publish("--words 76").exit_code == 0 and page("chapter-2").contains("<h1>{title}</h1>")
  })
}

test "the sample doesn't end on a part's epigraph" with scenarios {
  with_book(book_with_part(span("i", epigraph)), () => {
    expect publish("--words 60")
      == listed("42 of the 60 words allowed, in 1 chapter", "a chapter: {climb_end}")
    expect chapters_present() == [true, false, false]
  })
}

test "a sample that goes past a part's epigraph publishes its page" with scenarios {
  with_book(book_with_part(span("i", epigraph)), () => {
    expect publish("--words 76")
      == listed("76 of the 76 words allowed, in 3 chapters", "the manuscript: {ship_end}")
    expect page("chapter-2").contains("<h1>Part Two</h1>\n<p class=\"prose\"><em>{epigraph}</em>")
  })
}

test "a part's epigraph isn't a first scene" with scenarios {
  outline = "/^Part One|{span("i", epigraph)}|/^Chapter One|{boat}|{climb}|/^Chapter Two|{ship}"
  with_book(sketch(outline), () => {
    expect publish("--words 30") == refusal(
      "the allowance is too small. It takes 54 words to reach the end of the first scene"
    )
  })
}

test "a part's page of 100 words is an ordinary chapter" with scenarios {
  with_book(book_with_part("{boat}|{climb}|{boat}|{climb}|{ship}"), () => {
    expect publish("--words 150")
      == listed("144 of the 150 words allowed, in 2 chapters", "a chapter: {ship_end}")
  })
}

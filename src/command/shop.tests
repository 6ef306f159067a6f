// The link that --buy adds.
import server/scenarios { CommandResult, read_file }
import ../fodt { sketch, span }
import ../main { chapters_present, page, publish, publish_corrected, slot_files, with_book }
import ./books { boat, climb, climb_end, ship, ship_end, ship_start, shop_address }
import ./lists { after_blanks, listed }

fn two_scenes() -> Text { sketch("/^Chapter One|{boat}|{climb}|^* * *|{ship}") }

fn shop_link(href: Str, wording: Str = "Buy the book") -> Text {
  "<p class=\"centered\"><a href=\"{href}\">{wording}</a></p>\n"
}

// The first chapter has 42 words, and the second's headings have four.
fn book_with_subtitle(
  subtitle: Str = `The <text:span text:style-name="i">Ship</text:span>`,
) -> Text {
  sketch("/^Chapter One|{boat}|{climb}|/^Chapter Two|^{subtitle}|{ship}|{climb}")
}

test "a sample that stops within a chapter ends with a link to buy the book" with scenarios {
  with_book(two_scenes(), () => {
    expect publish("--words 55 --buy {shop_address}") == listed(
      "42 of the 55 words allowed, in 1 chapter",
      "a scene: {climb_end}",
      link: "Buy the book",
    )
    expect page("chapter-1").contains("End of the sample</p>\n{shop_link(shop_address)}<nav>")
    expect page("index").contains("</ol>\n{shop_link(shop_address)}</main>")
  })
}

test "a sample of the whole manuscript ends with a link to buy the book" with scenarios {
  with_book(two_scenes(), () => {
    expect publish("--words 500 --buy http://shop.example") == listed(
      "62 of the 500 words allowed, in 1 chapter",
      "the manuscript: {ship_end}",
      link: "Buy the book",
    )
    expect page("chapter-1").contains(shop_link("http://shop.example"))
  })
}

test "both links have the whole address, and the wording is listed after a guess" with scenarios {
  with_book(sketch("/^Chapter One|{boat}|{climb}||{ship}"), () => {
    expect publish(`--words 55 --buy 'https://shop.example/find?title="Lamp"&copy=1'`) == listed(
      "42 of the 55 words allowed, in 1 chapter",
      "a scene: {climb_end}",
      guess: "{ship_start}: {after_blanks}",
      link: "Buy the book",
    )

    link = shop_link("https://shop.example/find?title=&quot;Lamp&quot;&amp;copy=1")
    expect page("chapter-1").contains(link) and page("index").contains(link)
  })
}

test "a mistake in the address changes no file" with scenarios {
  with_book(two_scenes(), () => {
    expect publish("--words 99").exit_code == 0
    before = slot_files()
    address = each("shop.example/unlit-lamp", "https://", "https://shop.example/unlit lamp", "")
    outcome = publish("--words 55 --review list.txt --buy '{address}'")
    expect outcome.exit_code == 2 and outcome.stdout == "" and outcome.stderr.contains("--buy")
    expect slot_files() == before and read_file("list.txt") is none
  })
}

test "the link names the next chapter, and is gone after a run without --buy" with scenarios {
  with_book(book_with_subtitle(), () => {
    expect publish("--words 70 --buy {shop_address} --review list.txt") == CommandResult {}
    expect read_file("list.txt")
      == listed(
        "46 of the 70 words allowed, in 1 chapter",
        "a chapter: {climb_end}",
        link: "Continue with Chapter Two · The Ship",
      ).stdout

    expect page("chapter-1")
      .contains(shop_link(shop_address, "Continue with Chapter Two · The <em>Ship</em>"))

    expect page("index").contains(shop_link(shop_address)) and not page("index").contains("Two")
    expect chapters_present() == [true, false, false]

    expect publish("--words 70")
      == listed("42 of the 70 words allowed, in 1 chapter", "a chapter: {climb_end}")

    both = page("chapter-1") + page("index")
    expect not both.contains("shop.example") and not both.contains("Ship")
  })
}

test "the link names no heading unless the allowance has room for them all" with scenarios {
  with_book(book_with_subtitle(), () => {
    expect publish("--words 46 --buy {shop_address}") == listed(
      "46 of the 46 words allowed, in 1 chapter",
      "a chapter: {climb_end}",
      link: "Continue with Chapter Two · The Ship",
    )

    allowance = each(42, 44, 45)
    expect publish("--words {allowance} --buy {shop_address}") == listed(
      "42 of the {allowance} words allowed, in 1 chapter",
      "a chapter: {climb_end}",
      link: "Buy the book",
    )

    expect page("chapter-1").contains(shop_link(shop_address))
    expect not (page("chapter-1") + page("index")).contains("Two")
  })
}

test "a title that she gives can leave the link no room for the next heading" with scenarios {
  with_book(sketch("/^Chapter One|{boat}|{climb}|/^Chapter Two|{ship}"), () => {
    expect publish("--words 46 --title 'The Unlit Lamp' --buy {shop_address}") == listed(
      "45 of the 46 words allowed, in 1 chapter",
      "a chapter: {climb_end}",
      link: "Buy the book",
    )

    expect not (page("chapter-1") + page("index")).contains("Chapter Two")
  })
}

test "the link doesn't name a heading that she omits" with scenarios {
  with_book(book_with_subtitle("Tom Dies"), () => {
    expect publish_corrected("[Tom Dies]: omit", "--words 70 --buy {shop_address}") == listed(
      "44 of the 70 words allowed, in 1 chapter",
      "a chapter: {climb_end}",
      link: "Continue with Chapter Two",
    )

    expect not page("chapter-1").contains("Tom")
  })
}

test "a heading is safe in the link, and takes one line of the list" with scenarios {
  with_book(book_with_subtitle("&lt;b&gt;Ship<text:line-break/>Ahoy\u{202e}"), () => {
    expect publish("--words 70 --buy {shop_address}") == listed(
      "46 of the 70 words allowed, in 1 chapter",
      "a chapter: {climb_end}",
      link: "Continue with Chapter Two · <b>Ship Ahoy\u{fffd}",
    )

    expect page("chapter-1").contains("Chapter Two · &lt;b&gt;Ship<br>\nAhoy\u{202e}</a>")
  })
}

// The style "italic" is a paragraph's, so it does nothing for a span.
test "the link has just the italics that the index would give that chapter" with scenarios {
  (style, ship_html) = each(("i", "<em>Ship</em>"), ("italic", "Ship"))
  with_book(book_with_subtitle("The {span(style, "Ship")}"), () => {
    expect publish("--words 99").exit_code == 0
    expect page("index").contains(">Chapter Two · The {ship_html}</a>")
    expect publish("--words 70 --buy {shop_address}").exit_code == 0
    expect page("chapter-1").contains(">Continue with Chapter Two · The {ship_html}</a>")
  })
}

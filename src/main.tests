// Runs the real main on a simulated machine, for the tests here and those in command/.
import server/scenarios { CommandResult, read_file, read_file_bytes, run_command, write_file }
import ./command/books {
  boat, boat_end, climb, climb_end, ship, ship_end, ship_start, shop_address,
}
import ./command/lists { after_blanks, as_title, before_story, by_look, listed }
import ./fodt { change, comment, end, file, mark, p, region, sketch, span, start }
import ./model { Opening, Person, Step, View }

// Runs a test's commands on a machine where book.fodt has this body.
pub fn with_book(body: Str, scene: fn()) {
  source = file(body)
  files: List<(Str, [u8])> = [("book.fodt", source), ("other", "<a/>"), ("site/cover.png", "hers")]
  scenarios.run(main, autostart: false, files: files, scene)
}

pub fn publish(options: Str) -> CommandResult { run_command("book.fodt --out site {options}") }

pub fn publish_corrected(fixes: Str, options: Str) -> CommandResult {
  write_file("fixes.txt", fixes)
  publish("{options} --corrections fixes.txt")
}

pub fn refusal(message: Str) -> CommandResult {
  CommandResult { exit_code: 1, stderr: "sample-chapters: {message}\n" }
}

pub fn page(name: Str) -> Text { read_file("site/{name}.html") else "" }

pub fn chapters_present() -> List<Bool> {
  [1, 2, 3].map(number => read_file("site/chapter-{number}.html") is not none)
}

// The files that she works on, in the order that pages are written. A run that publishes at least
// `needed_from` chapters writes a page of that name.
pub table Slot | file_name: Str   | needed_from: Int {
  first        | "chapter-1.html" | 1
  second       | "chapter-2.html" | 2
  third        | "chapter-3.html" | 3
  bonus        | "chapter-9.html" | 9
  index        | "index.html"     | 1
}

pub fn Slot.path(self) -> Text { "site/{@file_name}" }

pub fn slot_files() -> List<(Slot, List<u8>)> {
  Slot.all.filter_map(slot => (slot, try read_file_bytes(slot.path())))
}

// Every file on the machine, and whether each of the folders for the pages is there.
pub fn disk_contents() -> (Map<Text, List<u8>>, List<Bool>) {
  scenarios.main_host().edit_disk(disk => {
    (copy disk.files, ["web", "web/pages"].map(name => disk.is_folder(name)))
  })
}

test "a rejected change of formatting is only kept if she says so" with scenarios {
  body = region("f", change("format-change", "Ed"))
    + sketch("^Chapter 1|{start("f")}{span("i", "No.")}{end("f")}")

  with_book(body, () => {
    expect publish("--words 9 --reject Ed") == refusal(
      "the file can't undo the formatting by Ed. Undo it by hand, or add --keep-formatting"
    )

    expect publish("--words 9 --reject Ed --keep-formatting").exit_code == 0
    expect page("chapter-1").contains("<em>No.</em>")
  })
}

// The allowance is a share of the manuscript, so that it usually ends partway through.
type Percent = Int where 0 <= it <= 110

test "the pages are what a plain model says" (
  opening: Opening,
  steps: List<Step>,
  accepted: List<Person>,
  share: Percent,
  is_for_sale: Bool,
) with scenarios {
  draft = model.write(opening, steps, accepted)
  allowance = 1 + (draft.title.size + draft.tokens.size) * share / 100
  sample = draft.excerpt(allowance)
  offer: model.Offer? = if is_for_sale {
    draft.offer(sample, allowance, shop_address)
  } else {
    none
  }

  expected = draft.views(sample, offer)
  directions = draft.editors.map(person => {
    "--{if accepted.has(person) { "accept" } else { "reject" }} '{person.full_name}'"
  })

  with_book(draft.body, () => {
    buy = if is_for_sale { "--buy {shop_address}" } else { "" }
    options = "--words {allowance} {directions.join(" ")} {buy}"
    outcome = if draft.corrections.is_empty() {
      publish(options)
    } else {
      publish_corrected(draft.corrections.reversed().join("\n"), options)
    }

    expect outcome.exit_code == if expected.is_empty() { 1 } else { 0 }

    names = List.filled_by(steps.size + 1, at => "chapter-{at + 1}") + ["index"]
    published = names.filter_map(name => read_file("site/{name}.html"))
    expect published.map(html => View.of(html)) == expected

    expect outcome.stdout.contains("The link") == (is_for_sale and not expected.is_empty())
    if offer is some(link) and not expected.is_empty() {
      summary = outcome.stdout.cut_text("\n\n").0
      expect summary.starts_with("Published {link.word_count.with_commas()} of")
      expect model.words_of(summary.cut_last('\n').1 else "")
        == model.words_of("The link to the shop reads:") + model.in_roman(link.wording)
    }

    everything = published.join("")
    expect not (everything + outcome.stdout + outcome.stderr).contains("secret")
    expect not everything.contains("Jane") and not everything.contains("Elm")
  })
}

test "a struck-through paragraph at the sample's end is listed" with scenarios {
  with_book(sketch("^Chapter 1|P|{span("struck", "I love him.")}|^Chapter 2|P"), () => {
    expect publish("--words 15").stdout.contains("struck-through text was left out")
  })
}

test "words joined by a typist's dash all count toward the allowance" with scenarios {
  with_book(sketch("^Chapter 1|Wait--no--stop."), () => {
    expect publish("--words 3")
      == refusal("the allowance is too small. It takes 5 words to reach the end of the first scene")
  })
}

test "each Thai character counts toward the allowance" with scenarios {
  with_book(sketch("^Chapter One|ทะเลงาม|^Chapter Two|ลมแรง"), () => {
    expect publish("--words 12")
      == listed("9 of the 12 words allowed, in 1 chapter", "a chapter: [ทะเลงาม]")
  })
}

test "a number and a row of question marks can be corrected to text" with scenarios {
  outline = "/^Chapter One|{boat}|The timer read:|^10|{climb}|^???|{ship}|/^Chapter Two|{boat}"
  with_book(sketch(outline), () => {
    expect publish_corrected("[10]: text\n[???]: text\n", "--words 70")
      == listed("67 of the 70 words allowed, in 1 chapter", "a chapter: {ship_end}")

    expect page("chapter-1").contains("<p class=\"centered\">???</p>")
    expect not page("chapter-1").contains("<hr")
  })
}

test "corrections that can't be read or kept safe change nothing" with scenarios {
  with_book(sketch("^Chapter 1|P|^Chapter 2|P"), () => {
    expect publish("--words 12").exit_code == 0
    before = slot_files()
    fixes = "[Chapter 2]: text"
    write_file("site/fixes.txt", fixes)
    write_file("latin.txt", [u8('#'), 0xe9])

    expect publish("--words 99 --corrections none.txt")
      == refusal("\"none.txt\": no such file or folder")

    expect publish("--words 99 --corrections latin.txt")
      == refusal("\"latin.txt\": it isn't UTF-8 text")

    expect publish("--words 99 --corrections site/fixes.txt")
      == refusal("--corrections is private, so it can't be in the folder for the pages")

    expect publish_corrected(fixes, "--words 99 --review ./fixes.txt")
      == refusal("--review would replace the corrections")

    expect slot_files() == before and read_file("fixes.txt") == fixes
  })
}

test "a letter that's corrected to the same scene is part of it" with scenarios {
  letter = "She unfolded the letter.||_Dear Ida,_ do not light the lamp, whatever you hear."
  fixes = "# The letter is part of the scene.\n\n"
    + "  [Dear Ida, do not light the lamp, whatever …]: same scene\n"

  with_book(sketch("/^Chapter One|{boat}|^* * *|{climb}|{ship}|{letter}"), () => {
    expect publish_corrected(fixes, "--words 70")
      == listed("22 of the 70 words allowed, in 1 chapter", "a scene: {boat_end}")
  })
}

test "an ornament can have letters, and a scene can follow a short one" with scenarios {
  outline = "/^Chapter One|{boat}|^oOo|{climb}|^oOo|{ship}|Morning came.|Morning came again."
  with_book(sketch(outline), () => {
    expect publish_corrected("[Morning came.]: scene\n[oOo] all: ornament\n", "--words 62")
      == listed("62 of the 62 words allowed, in 1 chapter", "a scene: {ship_end}")

    expect page("chapter-1").count("<hr") == 2 and not page("chapter-1").contains("oOo")
  })
}

fn book_with_plain_heading() -> Text {
  part = "/^Part Two|The sea has no memory.|It keeps no list of ships."
  sketch("/^Chapter One|{boat}|Landfall|{climb}|{part}|/^Chapter Two|{ship}")
}

const heading_and_scene = "[Landfall]: chapter\n[It keeps no list of ships.]: scene\n"

test "the sample doesn't stop at a corrected scene on a short part's page" with scenarios {
  with_book(book_with_plain_heading(), () => {
    expect publish_corrected(heading_and_scene, "--words 60")
      == listed("43 of the 60 words allowed, in 2 chapters", "a chapter: {climb_end}")

    expect page("chapter-2").contains("<h1>Landfall</h1>")
  })
}

test "an omitted note leaves no gap and isn't counted" with scenarios {
  note = "[NOTE TO SELF: Tom is the killer, so plant a clue here.]"
  outline = "/^Chapter One|{boat}||{climb}||{note}||{ship}||She lit the lamp.||It was too late."
  with_book(sketch(outline), () => {
    expect publish_corrected("[[NOTE TO SELF: Tom is the killer, so …]: omit\n", "--words 70")
      == listed("70 of the 70 words allowed, in 1 chapter", "the manuscript: [It was too late.]", [
        (
          before_story,
          "Most paragraphs have 1 blank line between them, so only a longer gap ends a scene",
        ),
      ])

    expect not page("chapter-1").contains("killer") and not page("chapter-1").contains("<hr")
  })
}

test "omitting the whole story leaves nothing to publish" with scenarios {
  with_book(sketch("Go.|Go."), () => {
    expect publish_corrected("[Go.] all: omit", "--words 9")
      == refusal("the manuscript has no text to publish")
  })
}

test "a later start keeps her synopsis off the pages" with scenarios {
  spoiler = "Tom is the killer, and Ida only finds it out on the night that the lamp fails for the last time."
  front = "^The Unlit Lamp|12 Harbor St.|/^Synopsis|{spoiler}|{"{climb}|".repeat(4)}/^Contents|Chapter One|Chapter Two"
  with_book(sketch("{front}|/^Chapter One|{boat}|/^Chapter Two|{ship}"), () => {
    expect publish_corrected("[Chapter One] 2 of 2: start\n", "--words 30")
      == listed("25 of the 30 words allowed, in 1 chapter", "a chapter: {boat_end}", [
        (before_story, "[The Unlit Lamp]: {as_title}"),
      ])

    expect View.of(page("chapter-1")).main == model.words_of("Chapter One {boat}")
    expect View.of(page("index")).main == model.words_of("The Unlit Lamp Chapter One")
  })
}

test "an earlier start publishes a short opening" with scenarios {
  opening = "The night the lamp went out I was nine years old."
  with_book(sketch("^The Unlit Lamp|/{opening}|/^Chapter One|{boat}"), () => {
    expect publish_corrected("[The night the lamp …]: start\n", "--words 50")
      == listed("36 of the 50 words allowed, in 2 chapters", "the manuscript: {boat_end}", [
        (before_story, "[The Unlit Lamp]: {as_title}"),
      ])

    expect page("chapter-1").contains(opening)
  })
}

test "stale corrections are all named, and leave the last pages and list alone" with scenarios {
  with_book(book_with_plain_heading(), () => {
    expect publish_corrected(heading_and_scene, "--words 60").exit_code == 0
    before = slot_files()
    write_file("list.txt", "the last list")
    write_file("book.fodt", file(sketch("/^Chapter One|{boat}|^oOo|{climb}|^oOo|{ship}")))
    fixes = "[Chapter One]: start\n[Landfall]: chapter\n[oOo]: ornament\n"
    stderr = """
      sample-chapters: corrections, line 2: it has 0 matches, and needs exactly 1
      sample-chapters: corrections, line 3: it has 2 matches, and needs exactly 1

      """

    expect publish_corrected(fixes, "--words 99 {each("", "--review list.txt")}")
      == CommandResult { exit_code: 1, stderr }
    expect slot_files() == before and read_file("list.txt") == "the last list"
  })
}

fn two_scenes() -> Text { sketch("/^Chapter One|{boat}|{climb}|^* * *|{ship}") }

fn shop_link(href: Str, wording: Str = "Buy the book") -> Text {
  "<p class=\"centered\"><a href=\"{href}\">{wording}</a></p>\n"
}

test "a sample that stops within a chapter ends with a link to buy the book" with scenarios {
  with_book(two_scenes(), () => {
    expect publish("--words 55 --buy {shop_address}") == listed(
      "42 of the 55 words allowed, in 1 chapter",
      "a scene: {climb_end}",
      link: "Buy the book",
    )
    expect page("chapter-1").contains("End of the sample</p>\n{shop_link(shop_address)}<nav>")
    expect page("index").contains("</ol>\n{shop_link(shop_address)}</main>")
  })
}

test "a sample of the whole manuscript ends with a link to buy the book" with scenarios {
  with_book(two_scenes(), () => {
    expect publish("--words 500 --buy http://shop.example") == listed(
      "62 of the 500 words allowed, in 1 chapter",
      "the manuscript: {ship_end}",
      link: "Buy the book",
    )
    expect page("chapter-1").contains(shop_link("http://shop.example"))
  })
}

test "both links have the whole address, and the wording is listed after a guess" with scenarios {
  with_book(sketch("/^Chapter One|{boat}|{climb}||{ship}"), () => {
    expect publish(`--words 55 --buy 'https://shop.example/find?title="Lamp"&copy=1'`) == listed(
      "42 of the 55 words allowed, in 1 chapter",
      "a scene: {climb_end}",
      guess: "{ship_start}: {after_blanks}",
      link: "Buy the book",
    )

    link = shop_link("https://shop.example/find?title=&quot;Lamp&quot;&amp;copy=1")
    expect page("chapter-1").contains(link) and page("index").contains(link)
  })
}

test "a mistake in the address changes no file" with scenarios {
  with_book(two_scenes(), () => {
    expect publish("--words 99").exit_code == 0
    before = slot_files()
    address = each("shop.example/unlit-lamp", "https://", "https://shop.example/unlit lamp", "")
    outcome = publish("--words 55 --review list.txt --buy '{address}'")
    expect outcome.exit_code == 2 and outcome.stdout == "" and outcome.stderr.contains("--buy")
    expect slot_files() == before and read_file("list.txt") is none
  })
}

// The first chapter has 42 words, and the second's headings have four.
fn book_with_subtitle(
  subtitle: Str = `The <text:span text:style-name="i">Ship</text:span>`,
) -> Text {
  sketch("/^Chapter One|{boat}|{climb}|/^Chapter Two|^{subtitle}|{ship}|{climb}")
}

test "the link names the next chapter, and is gone after a run without --buy" with scenarios {
  with_book(book_with_subtitle(), () => {
    expect publish("--words 70 --buy {shop_address} --review list.txt") == CommandResult {}
    expect read_file("list.txt")
      == listed(
        "46 of the 70 words allowed, in 1 chapter",
        "a chapter: {climb_end}",
        link: "Continue with Chapter Two · The Ship",
      ).stdout

    expect page("chapter-1")
      .contains(shop_link(shop_address, "Continue with Chapter Two · The <em>Ship</em>"))

    expect page("index").contains(shop_link(shop_address)) and not page("index").contains("Two")
    expect chapters_present() == [true, false, false]

    expect publish("--words 70")
      == listed("42 of the 70 words allowed, in 1 chapter", "a chapter: {climb_end}")

    both = page("chapter-1") + page("index")
    expect not both.contains("shop.example") and not both.contains("Ship")
  })
}

test "the link names no heading unless the allowance has room for them all" with scenarios {
  with_book(book_with_subtitle(), () => {
    expect publish("--words 46 --buy {shop_address}") == listed(
      "46 of the 46 words allowed, in 1 chapter",
      "a chapter: {climb_end}",
      link: "Continue with Chapter Two · The Ship",
    )

    allowance = each(42, 44, 45)
    expect publish("--words {allowance} --buy {shop_address}") == listed(
      "42 of the {allowance} words allowed, in 1 chapter",
      "a chapter: {climb_end}",
      link: "Buy the book",
    )

    expect page("chapter-1").contains(shop_link(shop_address))
    expect not (page("chapter-1") + page("index")).contains("Two")
  })
}

test "the link doesn't name a heading that she omits" with scenarios {
  with_book(book_with_subtitle("Tom Dies"), () => {
    expect publish_corrected("[Tom Dies]: omit", "--words 70 --buy {shop_address}") == listed(
      "44 of the 70 words allowed, in 1 chapter",
      "a chapter: {climb_end}",
      link: "Continue with Chapter Two",
    )

    expect not page("chapter-1").contains("Tom")
  })
}

test "a heading is safe in the link, and takes one line of the list" with scenarios {
  with_book(book_with_subtitle("&lt;b&gt;Ship<text:line-break/>Ahoy\u{202e}"), () => {
    expect publish("--words 70 --buy {shop_address}") == listed(
      "46 of the 70 words allowed, in 1 chapter",
      "a chapter: {climb_end}",
      link: "Continue with Chapter Two · <b>Ship Ahoy\u{fffd}",
    )

    expect page("chapter-1").contains("Chapter Two · &lt;b&gt;Ship<br>\nAhoy\u{202e}</a>")
  })
}

// The style "italic" is a paragraph's, so it does nothing for a span.
test "the link has just the italics that the index would give that chapter" with scenarios {
  (style, ship_html) = each(("i", "<em>Ship</em>"), ("italic", "Ship"))
  with_book(book_with_subtitle("The {span(style, "Ship")}"), () => {
    expect publish("--words 99").exit_code == 0
    expect page("index").contains(">Chapter Two · The {ship_html}</a>")
    expect publish("--words 70 --buy {shop_address}").exit_code == 0
    expect page("chapter-1").contains(">Continue with Chapter Two · The {ship_html}</a>")
  })
}

test "a raised or lowered figure stays so on the page, and is plain in the list" with scenarios {
  odds = "The odds of CO{span("down", "2")} were one in 10{span("up", "6")}."
  with_book(sketch("/^Chapter One|{boat}|{odds}"), () => {
    expect publish("--words 100") == listed(
      "30 of the 100 words allowed, in 1 chapter",
      "the manuscript: [The odds of CO2 were one in 106.]",
    )

    expect page("chapter-1").contains("The odds of CO<sub>2</sub> were one in 10<sup>6</sup>.")
  })
}

test "striking a word with both its spaces doesn't join its neighbors" with scenarios {
  odds = "The odds of CO{span("down", "2")} were one in 10{span("up", "6")}."
  with_book(sketch("/^Chapter One|{boat}|She saw the{span("struck", " big ")}dog.|{odds}"), () => {
    expect publish("--words 100")
      == listed(
        "34 of the 100 words allowed, in 1 chapter",
        "the manuscript: [The odds of CO2 were one in 106.]",
        [
          (
            "Chapter One",
            "[She saw the dog.]: struck-through text was left out, here or just before",
          ),
        ],
      )

    expect page("chapter-1").contains("She saw the dog.")
  })
}

test "whether struck words leave a space depends on the settled text" with scenarios {
  inserted = "{start("new")}{each("old ", span("struck", "old"))}{end("new")}"
  text = "She saw the{span("struck", " big ")}{inserted}dog."
  with_book(region("new", change("insertion", "Ed")) + sketch("^Chapter 1|{text}"), () => {
    expect publish("--words 9 --reject Ed").exit_code == 0
    expect page("chapter-1").contains(">She saw the dog.<")
  })
}

// Ed has inserted "great ", and Ann has deleted " at once".
fn book_with_two_editors() -> Text {
  edited = "She lit the {start("a")}great {end("a")}lamp{mark("b")}{comment("Too flat?")}."
  region("a", change("insertion", "Ed"))
    + region("b", change("deletion", "Ann", p("<text:s/>at once")))
    + sketch("/^Chapter One|{boat}|{edited}")
}

test "one editor's edits are accepted and another's rejected, without the comment" with scenarios {
  with_book(book_with_two_editors(), () => {
    expect publish("--words 100 --accept Ed --reject Ann") == listed(
      "29 of the 100 words allowed, in 1 chapter",
      "the manuscript: [She lit the great lamp at once.]",
    )

    expect page("chapter-1").contains(">She lit the great lamp at once.</p>")
    expect not page("chapter-1").contains("flat")
  })
}

test "nothing is written while one editor's edits are unsettled" with scenarios {
  with_book(book_with_two_editors(), () => {
    before = disk_contents()
    expect publish("--words 100 --accept Ed") == refusal(
      "\"Ann\" has tracked edits. Settle them with --accept NAME, --reject NAME or --edits"
    )

    expect disk_contents() == before
  })
}

test "emphasis, a stray asterisk, a typed note and a footnote are each listed" with scenarios {
  footnote = "<text:note><text:note-body>{p("A net.")}</text:note-body></text:note>"
  text = "It was *late*.|She would {span("u", "not")}.|The inn had 5*.|Oil cost TK."
  with_book(sketch("/^Chapter One|{boat}|{text}|The goat ate.{footnote}"), () => {
    expect publish("--words 100")
      == listed("38 of the 100 words allowed, in 1 chapter", "the manuscript: [The goat ate.]", [
        ("Chapter One", "[It was late.]: asterisks or underscores were taken as emphasis"),
        ("Chapter One", "[She would not.]: underlining was taken as italics"),
        (
          "Chapter One",
          "[The inn had 5*.]: an asterisk or an underscore has no partner, and was kept as typed",
        ),
        (
          "Chapter One",
          "[Oil cost TK.]: published as written, though it has brackets, TK or TODO, as a note to yourself might",
        ),
        ("Chapter One", "[The goat ate.]: a footnote was left out"),
      ])

    html = page("chapter-1")
    expect html.contains("<em>late</em>") and html.contains("<em>not</em>")
    expect not html.contains("A net.")
  })
}

test "a subtitle heads its chapter once the heading above it is omitted" with scenarios {
  with_book(sketch("/^+Landfall|^Spring|{boat}|/^+Tom Dies|^Autumn|{ship}"), () => {
    expect publish_corrected("[Tom Dies]: omit\n", "--words 100")
      == listed("43 of the 100 words allowed, in 2 chapters", "the manuscript: {ship_end}", [
        ("Landfall · Spring", "[Landfall]: {by_look}"),
        ("Landfall · Spring", "[Spring]: taken as part of the heading above it"),
        ("Autumn", "[Autumn]: {by_look}"),
      ])

    expect not (page("chapter-1") + page("chapter-2") + page("index")).contains("Tom Dies")
  })
}

test "an emptied paragraph is listed, unless a correction settles the gap" with scenarios {
  (rain, snow) = ("{start("a")}It rained.{end("a")}", "{start("b")}It snowed.{end("b")}")
  body = region("a", change("insertion", "Ed"))
    + region("b", change("insertion", "Ed"))
    + sketch("/^Chapter One|{boat}|{rain}|{climb}|{snow}|{ship}")

  with_book(body, () => {
    expect publish_corrected("[She climbed the path …]: same scene\n", "--words 100 --edits reject")
      == listed("62 of the 100 words allowed, in 1 chapter", "the manuscript: {ship_end}", [
        (
          "Chapter One",
          "{ship_start}: settling the edits emptied the paragraph before this, which wasn't taken as a gap",
        ),
      ])
  })
}

test "a title that she gives can leave the link no room for the next heading" with scenarios {
  with_book(sketch("/^Chapter One|{boat}|{climb}|/^Chapter Two|{ship}"), () => {
    expect publish("--words 46 --title 'The Unlit Lamp' --buy {shop_address}") == listed(
      "45 of the 46 words allowed, in 1 chapter",
      "a chapter: {climb_end}",
      link: "Buy the book",
    )

    expect not (page("chapter-1") + page("index")).contains("Chapter Two")
  })
}

import ./book { Block, Book }
import ./excerpt { Excerpt }
import ./fodt { lines_of, prose, sketch }
import ./pages
import ./paragraphs

// Where the story starts before the third rule, which has its own tests at the end of this file.
fn start_by_two_rules(casts: [Cast]) -> Size {
  skipped = title_page_size(casts)
  skipped + lead_in_size(casts[skipped..])
}

// The title, and the story's first line by those two rules.
fn opening(outline: Str) -> Text {
  casts = roles.cast(lines_of(sketch(outline)))
  start = start_by_two_rules(casts)
  first = casts.get(start)?.line.text else "-"
  "{title(casts[..start])?.text else "-"} / {if first == prose { "P" } else { first }}"
}

test "a title page isn't part of the story" {
  page = "Jane Doe|12 Elm St.|>About 90,000 words||^THE LIGHT||^by Jane Doe"
  expect opening("{page}|/^CHAPTER 1|P") == "THE LIGHT / CHAPTER 1"
  expect opening("{page}|/For my mother, who read it all and said nothing.|/^1|P")
    == "THE LIGHT / 1"
  expect opening("{page}||“Run!”|P") == "THE LIGHT / “Run!”"
}

test "a title that looks like the headings isn't one" {
  expect opening("^+The Light||^+The Storm|P|^+The Calm|P") == "The Light / The Storm"
  expect opening("/^+The Light|All rights reserved.|/^Chapter 1|P") == "The Light / Chapter 1"
  expect opening("^The Light||^by Jane Doe||P") == "The Light / P"
}

test "the largest line is the title, unless one has the title's style" {
  expect opening("^Jane Doe||^+The Light|/^Chapter 1|P") == "The Light / Chapter 1"
  expect opening("^jane@example.com|/^Chapter 1|P") == "- / Chapter 1"

  var casts = roles.cast(lines_of(sketch("The Light|^+Jane Doe")))
  casts[0].line.paragraph.layout.is_title = true
  expect title(casts)?.text == "The Light"
}

test "a table of contents is passed over, and a part's heading isn't" {
  expect opening("Chapter 1|Chapter 2|/^Part One|/^Chapter 1|P") == "- / Part One"
  expect opening("Chapter 1||Chapter 2||^Chapter One|P") == "- / Chapter One"
}

test "an opening with no label is kept" {
  expect opening("^The Light|{"P|".repeat(10)}^Chapter 1|P") == "The Light / P"
  expect opening("/^+Before|{"P|".repeat(10)}/^Chapter 1|P") == "- / Before"
  expect opening("^The Storm|P|^The Calm|P|^Epilogue|P") == "- / The Storm"
  expect opening("^1||^+The Storm|P|^2||^+The Calm|P") == "- / 1"
}

test "a manuscript with no prose is all story" {
  expect opening("one|two") == "- / one"
  expect opening("") == "- / -"
}

// The title, the series and the address can each resemble the start of a story.
test "nothing on a title page or a contents page starts the story" {
  name = each("The Light", "Seven", "Prologue to Murder")
  series = each("", "|^Book One", "|^Part Two of the Harbor Trilogy")
  heading = "^+{name}{each("{series}|^by Jane Doe", "|^by Jane Doe{series}")}"
  address = "Jane Doe, 12 Elm Street, Apt 4, Portland, ME 04101, (207) 555 0100"
  page = each("/{heading}", "/{heading}|12 Elm St.", "{address}||{heading}")
  (story, first) = each(
    ("^Chapter 1|P|/^Chapter 2|P", "Chapter 1"),
    ("^+The Storm|P|/^+The Calm|P", "The Storm"),
    ("^1|P|/^2|P", "1"),
    ("^+One|P|/^+Two|P", "One"),
    ("^Part One|^All things pass.|/^Chapter 1|P", "Part One"),
    ("Part I||Chapter I||Chapter II: Tom Dies|/^Part One|/^Chapter 1|P", "Part One"),
    ("P|P", "P"),
  )

  expect opening("{page}|/{story}").ends_with(" / {first}")
}

test "a title page needs a byline or a page break, and not both" {
  name = each("The Light", "Seven")
  rest = each("Jane Doe|12 Elm St.|/", "^by Jane Doe|12 Elm St.|||")
  expect opening("/^+{name}|^Book One|{rest}^Chapter 1|P") == "{name} / Chapter 1"
}

test "a first page that begins the story isn't a title page" {
  expect opening("^Part One|^All things pass.|/^Chapter 1|P") == "- / Part One"
  expect opening("^Part One|^+The Sea|/^Chapter 1|P") == "- / Part One"
  expect opening("^+The Storm|she waits|by the door.|^+The Calm|P") == "- / The Storm"
  expect opening("^1|/^The Storm|P") == "- / 1"
  expect opening("^1|rain again|and no boat|/^2|P") == "- / 1"
  expect opening("^+The Light|^by Jane Doe||^Chapter 1|Rain.|/^Chapter 2|P")
    == "The Light / Chapter 1"
  expect opening("^+The Light|^by Jane Doe||^1|P|/^2|P") == "The Light / 1"
  expect opening("^+The Light|^by Jane Doe||P|/P") == "The Light / P"
  expect opening("^Chapter 1|^by Jane Doe|P|/^Chapter 2|P") == "- / Chapter 1"
}

test "a short titled verse on the first page can't be told from an address, and is left out" {
  lines = each("Jane Doe|12 Elm St.", "she waits|by the door.")
  expect opening("^+The Storm|{lines}|/^+The Calm|P") == "The Storm / The Calm"
}

test "a table of contents is passed over, however long its titles are" {
  name = "In Which Ida Comes Ashore and Finds That Nobody Is at Home"
  (signs, count) = each(("", 3), (each("^", "!"), each(3, 9)))
  entries = List.filled_by(count, at => "{signs}Chapter {at + 1}: {name}")
  contents = entries.join(each("|", "||"))
  story = "^Chapter One: {name}{"|P".repeat(20)}"
  expect opening("^+The Light|/{contents}|/{story}") == "The Light / Chapter One: {name}"
}

// What a book may begin with. A chapter's own label shows that its page is no title page.
table Item | outline: Str | has_own_label: Bool = false {
  title    | "^+The Lamp"
  series   | "^Book One"
  initial  | "^I. M. Vale"
  byline   | "^By Nora Vale"
  address  | "12 Harbor St."
  name     | "^Landfall"
  number   | "^7"
  chapter  | "^Chapter 1" | true
  part     | "^Part Two"  | true
  epilogue | "^EPILOGUE"  | true
  ornament | "^* * *"
  blank    | ""
  sentence | "P"
  passage  | "P|P|P|P|P|P|P|P|P"
  nine     | "She had a thing to say, but said *wait—*"
}

// Its pages, with no limit on the words. There are none if it has nowhere to stop.
fn all_pages(found: Book) -> List<List<Block>> {
  sample = Excerpt.of([], found.blocks, Int.max_value()) catch _ { return [] }
  pages.chapters(sample.blocks)
}

// A correction that starts the story at this line.
fn start_at(all: [Line], at: Int) -> Text {
  place = all[..=at].count(line => line.text == all[at].text)
  "[{all[at].text}] {place} of {all.count(line => line.text == all[at].text)}: start"
}

fn is_heading(block: Block) -> Bool { block.kind is :heading | :subtitle }
fn text_of(block: Block) -> Text { paragraphs.plain_text(block.glyphs) }

// `story` is the lines from the page's first on.
fn belongs_to_title_page(page: [Block], story: [Line]) -> Bool {
  published = story.filter(line => line.has_words())
  starts_page = page.find_where(is_heading) is some(at) and published[at].starts_page
  is_labeled = page.any(
    block => is_heading(block)
      and Item.all.any(item => { item.has_own_label and item.outline == "^{text_of(block)}" })
  )

  word_count = page.sum(block => if is_heading(block) { 0 } else { text_of(block).words().count() })
  word_count < 100 and not starts_page and not is_labeled
}

// Each line, and whether a page break comes before it.
fn check_opening(written: [(Item, Bool)]) {
  outline =
    written.map(((item, starts_page)) => (if starts_page { "/" } else { "" }) + item.outline)
  all = lines_of(sketch(outline.join("|")))
  at = start_by_two_rules(roles.cast(all))
  story = all[at..]
  first = story.find_where(line => line.has_words()) else return

  // Her start overrules the rule, so it shows what the pages would have been.
  before = all_pages(Book.of(all, none, start_at(all, at + first)))
  is_left_out = before.size > 1 and belongs_to_title_page(before[0], story)
  expected = if is_left_out { before[1..] } else { before[..] }
  expect all_pages(Book.of(all)).map(page => page.map(text_of))
    == expected.map(page => page.map(text_of))
}

test "however a book begins, just a first page that may be its title page is left out" (
  written: List<(Item, Bool)>,
) {
  check_opening(written)
}

test "a first page is only left out under 100 words, whatever heads it and follows it" {
  heading = each(Item.series, :initial, :name, :number, :chapter, :part, :epilogue)
  text: List<Item> = each([:sentence], [:passage, :nine], [:passage, :ornament, :sentence])
  rest: List<Item> = each(
    [],
    [:name],
    [:name, :sentence],
    [:name, :sentence, :name, :sentence],
    [:chapter, :sentence, :chapter],
    [:part, :sentence],
    [:part, :sentence, :chapter],
    [:part, :passage, :sentence, :chapter],
    [:part, :sentence, :ornament],
  )

  check_opening(
    [(heading, each(false, true))]
      + text.map(item => (item, false))
      + rest.map(item => (item, item != :sentence))
  )
}

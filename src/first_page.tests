import ./book { Block, Book }
import ./excerpt { Excerpt }
import ./fodt { lines_of, sketch }
import ./front_matter
import ./roles
import ./lines { Line }
import ./pages
import ./paragraphs

// What a book may begin with. A chapter's own label shows that its page is no title page.
table Item | outline: Str | has_own_label: Bool = false {
  title    | "^+The Lamp"
  series   | "^Book One"
  initial  | "^I. M. Vale"
  byline   | "^By Nora Vale"
  address  | "12 Harbor St."
  name     | "^Landfall"
  number   | "^7"
  chapter  | "^Chapter 1" | true
  part     | "^Part Two"  | true
  epilogue | "^EPILOGUE"  | true
  ornament | "^* * *"
  blank    | ""
  sentence | "P"
  passage  | "P|P|P|P|P|P|P|P|P"
  nine     | "She had a thing to say, but said *wait—*"
}

// Its pages, with no limit on the words. There are none if it has nowhere to stop.
fn all_pages(found: Book) -> List<List<Block>> {
  sample = Excerpt.of([], found.blocks, Int.max_value()) catch _ { return [] }
  pages.chapters(sample.blocks)
}

// A correction that starts the story at this line.
fn start_at(all: [Line], at: Int) -> Text {
  place = all[..=at].count(line => line.text == all[at].text)
  "[{all[at].text}] {place} of {all.count(line => line.text == all[at].text)}: start"
}

fn is_heading(block: Block) -> Bool { block.kind is :heading | :subtitle }
fn text_of(block: Block) -> Text { paragraphs.plain_text(block.glyphs) }

// `story` is the lines from the page's first on.
fn belongs_to_title_page(page: [Block], story: [Line]) -> Bool {
  published = story.filter(line => line.has_words())
  starts_page = page.find_where(is_heading) is some(at) and published[at].starts_page
  is_labeled = page.any(
    block => is_heading(block)
      and Item.all.any(item => { item.has_own_label and item.outline == "^{text_of(block)}" })
  )

  word_count = page.sum(block => if is_heading(block) { 0 } else { text_of(block).words().count() })
  word_count < 100 and not starts_page and not is_labeled
}

// Each line, and whether a page break comes before it.
fn check_opening(written: [(Item, Bool)]) {
  outline =
    written.map(((item, starts_page)) => (if starts_page { "/" } else { "" }) + item.outline)
  all = lines_of(sketch(outline.join("|")))
  at = front_matter.first_guess(roles.cast(all))
  story = all[at..]
  first = story.find_where(line => line.has_words()) else return

  // Her start overrules the rule, so it shows what the pages would have been.
  before = all_pages(Book.of(all, none, start_at(all, at + first)))
  is_left_out = before.size > 1 and belongs_to_title_page(before[0], story)
  expected = if is_left_out { before[1..] } else { before[..] }
  expect all_pages(Book.of(all)).map(page => page.map(text_of))
    == expected.map(page => page.map(text_of))
}

test "however a book begins, just a first page that may be its title page is left out" (
  written: List<(Item, Bool)>,
) {
  check_opening(written)
}

test "so it is on either side of 100 words, whatever heads that page and follows it" {
  heading = each(Item.series, :initial, :name, :number, :chapter, :part, :epilogue)
  text: List<Item> = each([:sentence], [:passage, :nine], [:passage, :ornament, :sentence])
  rest: List<Item> = each(
    [],
    [:name],
    [:name, :sentence],
    [:name, :sentence, :name, :sentence],
    [:chapter, :sentence, :chapter],
    [:part, :sentence],
    [:part, :sentence, :chapter],
  )

  check_opening(
    [(heading, each(false, true))]
      + text.map(item => (item, false))
      + rest.map(item => (item, item != :sentence))
  )
}

// Lays an excerpt out as linked web pages: one for each chapter, and an index.
import codec
import markup
import sha256
import ./book { Block }
import ./excerpt { Excerpt, heading_of }
import ./lettering { append, enclose, glyphs_html, lettered, text_html }
import ./paragraphs { Glyph }
import ./screen { Mark, roman, shows }
import ./shop { Link, has_link }

// The title is for the browser's tab.
pub data Page { name: Text, title: Text, body: Html }

pub const index_name = "index.html"

// Every page has this, which is how a later run tells these pages from the novelist's own.
pub const signature: Html = "<meta name=\"generator\" content=\"sample-chapters\">"

const style: Html = embed "style.html"

pub fn chapter_name(number: Int) -> Text { "chapter-{number}.html" }

// A paragraph has a line to itself, after a row of asterisks if nothing else marks its new scene.
spec fn block_text(block: Block) -> [Mark] {
  has_rule = block.opens == :scene and block.kind != :heading
  roman(if has_rule { "* * *\n" } else { "" }) + lettered(block.glyphs) + roman("\n")
}

spec fn navigation_text(number: Int, count: Int) -> [Mark] {
  roman(if number > 1 { "Previous\n" } else { "" })
    + roman("Contents\n")
    + roman(if number < count { "Next\n" } else { "" })
}

spec fn wording_text(next: [Block]) -> [Mark] {
  if next.size == 0 { roman("Buy the book") } else { roman("Continue with ") + label_text(next) }
}

spec fn offer_text(link: Link?) -> [Mark] {
  if link is some(given) { wording_text(given.headings) + roman("\n") } else { [] }
}

spec fn ending_text(is_last: Bool, link: Link?) -> [Mark] {
  if is_last { roman("End of the sample\n") + offer_text(link) } else { [] }
}

spec fn on_own_lines(text: [Mark]) -> [Mark] { roman("\n") + text + roman("\n") }

// All that's on a chapter's page.
spec fn chapter_text(chapter: [Block], number: Int, count: Int, link: Link?) -> [Mark] {
  on_own_lines(chapter.flat_map(block => block_text(block)))
    + ending_text(number == count, link)
    + on_own_lines(navigation_text(number, count))
}

// The headings that a chapter begins with, or a stand-in.
spec fn label_text(chapter: [Block]) -> [Mark] {
  size = chapter.find_where(block => block.kind != :heading and block.kind != :subtitle)
    else chapter.size
  if size == 0 { return roman("Opening") }
  lettered(chapter[0].glyphs)
    + chapter[1..size].flat_map(block => roman(" · ") + lettered(block.glyphs))
}

spec fn title_text(title: [Glyph]) -> [Mark] {
  if title.size == 0 { roman("Sample chapters") } else { lettered(title) }
}

spec fn entries_text(all: [List<Block>]) -> [Mark] {
  all.flat_map(chapter => label_text(chapter) + roman("\n"))
}

// All that's on the index.
spec fn index_text(title: [Glyph], all: [List<Block>], link: Link?) -> [Mark] {
  to_buy: [Mark] = if link is none { [] } else { roman("Buy the book") + roman("\n") }
  on_own_lines(title_text(title) + roman("\n") + on_own_lines(entries_text(all)) + to_buy)
}

// Returns the chapters' pages in order, and then the index.
pub fn render(sample: Excerpt) -> List<Page> {
  // Each chapter's page shows its paragraphs, and no other words but those of the footer.
  claim if chapters(sample.blocks) returns all {
    result.size == all.size + 1 and every at, chapter in all {
      result[at].name == "chapter-{at + 1}.html"
        and shows(result[at].body.text(), chapter_text(chapter, at + 1, all.size, sample.link))
    }
  }

  // The index shows the title and those chapters' headings, and nothing else of hers.
  claim if chapters(sample.blocks) returns all {
    result.last() is some(index)
      and index.name == "index.html"
      and shows(index.body.text(), index_text(sample.title, all, sample.link))
  }

  // The last chapter's page and the index both link to her address.
  claim every page in result.last_items(2) { has_link(page.body.text(), sample.link) }

  all = chapters(sample.blocks)
  title = if sample.title.is_empty() { "{untitled_label}" } else { one_line(sample.title) }
  var pages = List<Page>()
  for at, chapter in all {
    invariant pages.size == at and every i in 0..at {
      pages[i].name == "chapter-{i + 1}.html"
        and shows(pages[i].body.text(), chapter_text(all[i], i + 1, all.size, sample.link))
    }

    invariant if at == all.size and at > 0 { has_link(pages[at - 1].body.text(), sample.link) }

    name = chapter_name(at + 1)
    body = chapter_html(chapter, at + 1, all.size, sample.link)
    pages.push(Page { name, title: "{chapter_label(chapter)} | {title}", body })
  }

  pages.push(Page { name: index_name, title, body: index_html(sample.title, all, sample.link) })
  pages
}

pub fn chapters(blocks: [Block]) -> List<List<Block>> {
  // Each paragraph is on one page, in the order that it was written.
  claim result.flat_map(chapter => chapter) == blocks

  // A new page begins where a chapter opens, and nowhere else.
  claim every number, chapter in result {
    chapter.size > 0
      and (number == 0 or chapter[0].opens == :chapter)
      and every at in 1..chapter.size { chapter[at].opens != :chapter }
  }

  var all = List<List<Block>>(), start = 0
  for end in 1..blocks.size {
    if blocks[end].opens == :chapter {
      all.push(blocks[start..end])
      start = end
    }
  }

  if start < blocks.size { all.push(blocks[start..]) }
  all
}

const untitled_label = "Sample chapters"
const unheaded_label = "Opening"
const buy_label = "Buy the book"
const continue_label = "Continue with "

pub fn chapter_label(chapter: [Block]) -> Text {
  heading = heading_of(chapter)
  if heading.is_empty() { return unheaded_label }
  heading.map(block => one_line(block.glyphs)).join(" · ")
}

pub fn offer_wording(link: Link) -> Text {
  if link.headings.is_empty() { buy_label } else { continue_label + chapter_label(link.headings) }
}

fn index_html(title: [Glyph], all: [List<Block>], link: Link?) -> Html {
  claim shows(result.text(), index_text(title, all, link))
  claim has_link(result.text(), link)

  heading = if title.is_empty() { text_html(untitled_label) } else { glyphs_html(title, false) }
  var html = enclose("<h1>", heading, "</h1>\n")
  prove shows(html.text(), title_text(title) + roman("\n"))
  entries = enclose("<ol>\n", entries_html(all), "</ol>\n")
  prove shows(entries.text(), on_own_lines(entries_text(all)))
  append(edit html, entries)

  // Only the last chapter's page names the next one.
  append(edit html, offer(link.map(given => Link { address: given.address })))
  prove shows("<main>\n", roman("\n")) and shows("</main>\n", roman("\n"))
  enclose("<main>\n", html, "</main>\n")
}

fn entries_html(all: [List<Block>]) -> Html {
  claim shows(result.text(), entries_text(all))

  var html: Html = ""
  for at, chapter in all {
    invariant shows(html.text(), entries_text(all[..at]))

    entry = enclose(link_tag(chapter_name(at + 1)), label_html(chapter), "</a>")
    append(edit html, enclose("<li>", entry, "</li>\n"))
  }

  html
}

fn label_html(chapter: [Block]) -> Html {
  claim shows(result.text(), label_text(chapter))

  heading = heading_of(chapter)
  if heading.is_empty() { return text_html(unheaded_label) }
  var html = glyphs_html(heading[0].glyphs, false)
  for at in 1..heading.size {
    invariant shows(
      html.text(),
      lettered(heading[0].glyphs)
        + heading[1..at].flat_map(block => roman(" · ") + lettered(block.glyphs)),
    )

    append(edit html, text_html(" · "))
    append(edit html, glyphs_html(heading[at].glyphs, false))
  }

  html
}

fn one_line(glyphs: [Glyph]) -> Text { paragraphs.plain_text(glyphs).replace("\n", " ") }

// The whole file.
pub fn Page.contents(self) -> List<u8> {
  claim result == @html().bytes + seal(@name, @html()).bytes

  html = @html()
  concat([html, seal(@name, html)])
}

// A page's last line. It covers the name too, so that a copy under another name doesn't pass.
fn seal(name: Str, html: [u8]) -> Text {
  "<!-- checksum {codec.hex(sha256.sha256(concat([name, "\n", html])))} -->\n"
}

// Whether a file is byte for byte a page that was written under this name.
pub fn is_untouched(name: Str, contents: [u8]) -> Bool {
  size = contents.size - seal(name, "").size
  size >= 0 and contents[size..] == seal(name, contents[..size]).bytes
}

pub fn Page.html(self) -> Text {
  claim result.bytes
    == head(@title).text().bytes
      + "<body>\n".bytes
      + @body.text().bytes
      + "</body>\n</html>\n".bytes

  page: Html = "{head(@title)}<body>\n{@body}</body>\n</html>\n"
  page.into_text()
}

fn head(title: Str) -> Html {
  """
    <!doctype html>
    <html>
    <head>
    <meta charset="utf-8">
    {signature}
    <meta name="viewport" content="width=device-width, initial-scale=1">
    <title>{title}</title>
    {style}</head>

    """
}

fn chapter_html(chapter: [Block], number: Int, count: Int, link: Link?) -> Html {
  claim shows(result.text(), chapter_text(chapter, number, count, link))
  claim if number == count { has_link(result.text(), link) }

  var html = enclose("<main>\n", blocks_html(chapter), "</main>\n")
  append(edit html, ending(number == count, link))
  append(edit html, enclose("<nav>\n", navigation(number, count), "</nav>\n"))
  html
}

fn blocks_html(blocks: [Block]) -> Html {
  claim shows(result.text(), blocks.flat_map(block => block_text(block)))

  var html: Html = ""
  for at, block in blocks {
    invariant shows(html.text(), blocks[..at].flat_map(done => block_text(done)))

    append(edit html, block_html(block))
  }

  html
}

fn ending(is_last: Bool, link: Link?) -> Html {
  claim shows(result.text(), ending_text(is_last, link))
  claim if is_last { has_link(result.text(), link) }

  if not is_last { return "" }
  var html: Html = "<p class=\"end\">End of the sample</p>\n"
  prove shows(html.text(), roman("End of the sample\n"))
  append(edit html, offer(link))
  html
}

// The link to the shop, if there is one.
fn offer(link: Link?) -> Html {
  claim shows(result.text(), offer_text(link))
  claim has_link(result.text(), link)

  given = link else return ""
  anchor = enclose(shop.link_tag(given.address), wording_html(given.headings), "</a>")
  enclose(paragraph_tag(:centered), anchor, "</p>\n")
}

fn wording_html(next: [Block]) -> Html {
  claim shows(result.text(), wording_text(next))

  if next.is_empty() { return text_html(buy_label) }
  var html = text_html(continue_label)
  append(edit html, label_html(next))
  html
}

fn navigation(number: Int, count: Int) -> Html {
  claim shows(result.text(), navigation_text(number, count))

  var html: Html = ""
  if number > 1 {
    append(edit html, nav_link(chapter_name(number - 1), "Previous", rel: "prev"))
  }

  append(edit html, nav_link(index_name, "Contents"))
  if number < count {
    append(edit html, nav_link(chapter_name(number + 1), "Next", rel: "next"))
  }

  html
}

fn nav_link(name: Str, label: Str, rel: Str? = none) -> Html {
  claim shows(result.text(), roman(label) + roman("\n"))

  enclose(link_tag(name, rel), text_html(label), "</a>\n")
}

fn link_tag(name: Str, rel: Str? = none) -> Html {
  claim shows(result.text(), [])

  tag: Html = if rel is some(kind) {
    "<a rel=\"{kind}\" href=\"./{name}\">"
  } else {
    "<a href=\"./{name}\">"
  }

  proof screen.silent(tag.text())
  tag
}

fn block_html(block: Block) -> Html {
  claim shows(result.text(), block_text(block))

  text = glyphs_html(block.glyphs, shows_bold: not block.kind.is_heading())
  if block.kind == :heading {
    return if block.opens == :chapter {
      enclose("<h1>", text, "</h1>\n")
    } else {
      enclose("<h2>", text, "</h2>\n")
    }
  }

  var html: Html = if block.opens == :scene { "<hr>\n" } else { "" }
  prove shows(html.text(), roman(if block.opens == :scene { "* * *\n" } else { "" }))
  paragraph = enclose(paragraph_tag(block.kind), text, "</p>\n")
  prove shows(paragraph.text(), lettered(block.glyphs) + roman("\n"))
  append(edit html, paragraph)
  html
}

fn paragraph_tag(kind: book.Kind) -> Html {
  claim shows(result.text(), [])

  tag: Html = "<p class=\"{kind.name}\">"
  proof screen.silent(tag.text())
  tag
}

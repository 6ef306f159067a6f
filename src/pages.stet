// Lays an excerpt out as linked web pages: one for each chapter, and an index.
import markup
import ./book { Block }
import ./excerpt { Excerpt }
import ./paragraphs { Glyph }
import ./screen { Mark, roman, shows }

pub data Page { name: Text, html: Text }

pub const index_name = "index.html"

// Every page has this, which is how a later run tells these pages from the novelist's own.
pub const signature = `<meta name="generator" content="sample-chapters">`

const style: Html = embed "style.html"

pub fn chapter_name(number: Int) -> Text { "chapter-{number}.html" }

// Returns the chapters' pages in order, and then the index.
pub fn render(sample: Excerpt) -> List<Page> {
  all = chapters(sample.blocks)
  title = if sample.title.is_empty() { "Sample chapters" } else { one_line(sample.title) }
  var pages = List<Page>(), entries = List<Html>()
  for at, chapter in all {
    name = chapter_name(at + 1)
    label = chapter_label(chapter)
    body: Html = "<main>\n{chapter.map(block_html)}</main>\n{footer(at + 1, all.size)}"
    pages.push(Page { name, html: page_html("{label} | {title}", body) })
    entries.push("<li><a href=\"./{name}\">{label_html(chapter)}</a></li>\n")
  }

  heading: Html = if sample.title.is_empty() { "{title}" } else { glyphs_html(sample.title, false) }
  contents: Html = "<main>\n<h1>{heading}</h1>\n<ol>\n{entries}</ol>\n</main>\n"
  pages.push(Page { name: index_name, html: page_html(title, contents) })
  pages
}

pub fn chapters(blocks: [Block]) -> List<List<Block>> {
  // Each paragraph is on one page, in the order that it was written.
  claim result.flat_map(chapter => chapter) == blocks

  var all = List<List<Block>>(), start = 0
  for end in 1..blocks.size {
    if blocks[end].opens == :chapter {
      all.push(blocks[start..end])
      start = end
    }
  }

  if start < blocks.size { all.push(blocks[start..]) }
  all
}

fn heading_of(chapter: [Block]) -> [Block] {
  chapter[..chapter.find_where(block => block.kind is not :heading | :subtitle) else chapter.size]
}

const unheaded_label = "Opening"

pub fn chapter_label(chapter: [Block]) -> Text {
  heading = heading_of(chapter)
  if heading.is_empty() { return unheaded_label }
  heading.map(block => one_line(block.glyphs)).join(" · ")
}

fn label_html(chapter: [Block]) -> Html {
  [first, ..] = heading_of(chapter) else return "{unheaded_label}"
  var html = glyphs_html(first.glyphs, false)
  for block in heading_of(chapter)[1..] { html.add(" · {glyphs_html(block.glyphs, false)}") }
  html
}

fn one_line(glyphs: [Glyph]) -> Text { paragraphs.plain_text(glyphs).replace("\n", " ") }

fn page_html(title: Str, body: Html) -> Text {
  page: Html = """
    <!doctype html>
    <html>
    <head>
    <meta charset="utf-8">
    <meta name="generator" content="sample-chapters">
    <meta name="viewport" content="width=device-width, initial-scale=1">
    <title>{title}</title>
    {style}</head>
    <body>
    {body}</body>
    </html>

    """

  page.into_text()
}

fn footer(number: Int, count: Int) -> Html {
  var links = List<Html>()
  if number > 1 {
    links.push("<a rel=\"prev\" href=\"./{chapter_name(number - 1)}\">Previous</a>\n")
  }

  links.push("<a href=\"./{index_name}\">Contents</a>\n")
  if number < count {
    links.push("<a rel=\"next\" href=\"./{chapter_name(number + 1)}\">Next</a>\n")
  }

  ending: Html = if number == count { "<p class=\"end\">End of the sample</p>\n" } else { "" }
  "{ending}<nav>\n{links}</nav>\n"
}

fn block_html(block: Block) -> Html {
  text = glyphs_html(block.glyphs, shows_bold: block.kind is not :heading | :subtitle)
  if block.kind == :heading {
    return if block.opens == :chapter { "<h1>{text}</h1>\n" } else { "<h2>{text}</h2>\n" }
  }

  rule: Html = if block.opens == :scene { "<hr>\n" } else { "" }
  "{rule}<p class=\"{block.kind.name}\">{text}</p>\n"
}

// Each character in order, and italic just if it's meant to be.
spec fn lettered(glyphs: [Glyph]) -> [Mark] {
  glyphs.flat_map(glyph => screen.marks("{glyph.char}".bytes, glyph.is_italic))
}

proof fn lettered_alike(run: [Glyph], is_italic: Bool) {
  require every glyph in run { glyph.is_italic == is_italic }
  claim lettered(run) == screen.marks(run.flat_map(glyph => "{glyph.char}".bytes), is_italic)

  if run.size > 0 { lettered_alike(run[..run.size - 1], is_italic) }
}

fn glyphs_html(glyphs: [Glyph], shows_bold: Bool) -> Html {
  claim shows(result.text(), lettered(glyphs))

  var html: Html = ""
  runs = glyphs.chunks_by(glyph => (glyph.is_italic, glyph.is_bold and shows_bold))
  for at, run in runs {
    invariant shows(html.text(), lettered(runs[..at].flat_map(done => done)))

    part = run_html(run, run[0].is_italic, run[0].is_bold and shows_bold)
    proof screen.joined(html.text(), part.text())
    html.add(part)
  }

  html
}

fn run_html(run: [Glyph], is_italic: Bool, is_bold: Bool) -> Html {
  proved require every glyph in run { glyph.is_italic == is_italic }
  claim shows(result.text(), lettered(run))

  text = paragraphs.plain_text(run)
  var html = text_html(text)
  proof lettered_alike(run, is_italic)
  if is_italic {
    proof screen.emphasized(html.text(), text)
    html = "<em>{html}</em>"
  }

  if is_bold {
    proof screen.framed("<strong>", html.text(), "</strong>")
    html = "<strong>{html}</strong>"
  }

  html
}

fn text_html(text: Str) -> Html {
  claim screen.spells(result.text(), text)

  var html: Html = ""
  lines = text.split('\n').list()
  spec var done: [u8] = []
  for at, line in lines {
    invariant done == lines[..at].map(earlier => earlier.bytes).join("\n".bytes)
    invariant screen.spells(html.text(), done)

    if at > 0 {
      proof screen.spells_more(html.text(), done, "<br>\n", "\n")
      html.add("<br>\n")
      spec done = done + "\n".bytes
    }

    proof screen.escaped(line)
    proof screen.spells_more(html.text(), done, line.html_escaped(), line)
    html.add("{line}")
    spec done = done + line.bytes
  }

  proof parts_rejoin(text, text.parts('\n'), "\n")
  html
}

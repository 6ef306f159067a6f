import ./fodt { book_of, prose, sketch, span }
import ./readings { between }

fn rendered(outline: Str) -> List<Page> {
  found = book_of(sketch(outline))
  render(Excerpt.of(found.title, found.blocks, 1000))
}

test "a chapter's page has its headings, scenes and emphasis" {
  middle = "It was {span("i", "not")} **so**.<text:line-break/>No."
  [page, _] = rendered("^!Chapter 1|^Home|{middle}|^***|P|:Dear Tom.|^2|P") else panic("two pages")
  expect between(page.html(), "<main>", "</main>") == """
    <h1>Chapter 1</h1>
    <p class="subtitle">Home</p>
    <p class="prose">It was <em>not</em> <strong>so</strong>.<br>
    No.</p>
    <hr>
    <p class="prose">{prose}</p>
    <p class="inset">Dear Tom.</p>
    <h2>2</h2>
    <p class="prose">{prose}</p>
    """
}

test "the pages link to each other, and the last says that it's the end" {
  all = rendered("^+The Light|/^Chapter 1|^*Home*|P|^Chapter 2|P")
  expect all.map(page => page.name) == ["chapter-1.html", "chapter-2.html", "index.html"]
  expect all.all(page => page.html().contains(signature.text()))
  expect all.map(page => page.html().contains("End of the sample")) == [false, true, false]
  expect between(all[0].html(), "<title>", "</title>") == "Chapter 1 · Home | The Light"
  expect between(all[0].html(), "<nav>", "</nav>") == """
    <a href="./index.html">Contents</a>
    <a rel="next" href="./chapter-2.html">Next</a>
    """

  expect between(all[1].html(), "<nav>", "</nav>") == """
    <a rel="prev" href="./chapter-1.html">Previous</a>
    <a href="./index.html">Contents</a>
    """

  expect between(all[2].html(), "<main>", "</main>") == """
    <h1>The Light</h1>
    <ol>
    <li><a href="./chapter-1.html">Chapter 1 · <em>Home</em></a></li>
    <li><a href="./chapter-2.html">Chapter 2</a></li>
    </ol>
    """
}

test "a line break in the title or a heading is a space in the browser's tab" {
  all = rendered("^+The<text:line-break/>Light|/^Chapter 1<text:line-break/>Home|P")
  expect all.map(page => page.title) == ["Chapter 1 Home | The Light", "The Light"]
}

test "a story with no title or heading still has an index" {
  index = rendered("P")[1].html()
  expect index.contains("<h1>Sample chapters</h1>") and index.contains(">Opening</a>")
}

test "her text can't act as markup" {
  all = rendered("^+&lt;script&gt;|/^Chapter 1: &lt;script&gt;|She typed &lt;script&gt; &amp; ran.")
  expect all.all(page => not page.html().contains("<script"))
  expect all[0].html().contains("She typed &lt;script&gt; &amp; ran.")
}

test "a page is only untouched under its own name, with every byte as it was" {
  page = rendered("^Chapter 1|P")[each(0, 1)]
  contents = page.contents()
  expect is_untouched(page.name, contents) and not is_untouched("chapter-2.html", contents)
  for at in 0..contents.size {
    expect not is_untouched(page.name, contents[..at])
    expect not is_untouched(page.name, concat([contents[..at], "~", contents[at + 1..]]))
    expect not is_untouched(page.name, concat([contents[..=at], "\n", contents[at + 1..]]))
  }
}

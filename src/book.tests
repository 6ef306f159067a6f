import ./fodt { book_of, change, end, lines_of, p, prose, region, sketch, span, start }

table sign(opening: Opening) -> Str {
  :nothing => ""
  :scene   => "~"
  :chapter => "#"
}

fn shape(outline: Str) -> Text {
  book_of(sketch(outline)).blocks.map(block => "{sign(block.opens)}{block.kind.name}").join(" ")
}

test shape {
  "^Chapter 1|P|P|^* * *|P||P|^Chapter 2|P" => "#heading prose prose ~prose ~prose #heading prose"
  "P|:P|^A sign.|>Tom"                      => "#prose inset centered flush_right"
  "^Part One|/^Chapter 1|^Home||P"          => "#heading subtitle subtitle prose"
  "^Chapter 1|P|^2|P"                       => "#heading prose ~heading prose"
  "^1||^+Home|P|^2||^+Away|P"               => "#heading subtitle prose #heading subtitle prose"
}

test "an ornament that's not between two scenes opens nothing" {
  expect shape("^Chapter 1|^***|P|^***||^***|P|^***|^Chapter 2|P|^# # #")
    == "#heading prose ~prose #heading prose"
}

test "the title is kept apart from the story" {
  found = book_of(sketch("Jane Doe|^*The Light*|/^Chapter 1|P"))
  expect paragraphs.plain_text(found.title) == "The Light" and found.title[0].is_italic
  expect found.left_out.size == 1 and found.blocks.size == 2
}

test "an underlined heading isn't italic, and underlined prose is" {
  blocks = book_of(p(span("u", "Chapter 1")) + p(span("u", "No."))).blocks
  expect blocks.map(block => block.glyphs[0].is_italic) == [false, true]
}

fn doubts_after_prose(body: Str) -> List<Doubt> { book_of(sketch("P") + body).blocks[1].doubts }

test "each guess is recorded with its paragraph" {
  expect doubts_after_prose(p("Plain.")) == []
  expect doubts_after_prose(p("") + p("*No.*")) == [:blank_break, :typed_emphasis]
  expect doubts_after_prose(p("No*.")) == [:stray_marker]
  expect doubts_after_prose(p(span("u", "No."))) == [:underlining]
  expect doubts_after_prose(p("[Fix this.]")) == [:note_to_self]
  expect doubts_after_prose(p("It cost TK.")) == [:note_to_self]
  expect doubts_after_prose(p("No.<text:note>{p("x")}</text:note>")) == [:footnote]
  expect doubts_after_prose(p("***{span("hidden", "x")}") + p("No.")) == [:hidden_text]
  expect doubts_after_prose(p("No.<draw:frame/>{span("struck", "x")}")) == [:picture, :struck_text]
  expect doubts_after_prose(
    region("f", change("format-change", "Ed")) + p("{start("f")}No.{end("f")}")
  ) == [:reformatted]
  expect doubts_after_prose("<table:table>{p("")}{p("No.")}</table:table>") == [:table_cell]
}

table Fragment | outline: Str {
  sentence     | "P"
  blank        | ""
  label        | "Chapter 1"
  part         | "Part Two"
  number       | "7"
  name         | "The Storm"
  stars        | "* * *"
}

table Styling | signs: Str {
  plain       | ""
  centered    | "^"
  large       | "^+"
  new_page    | "/"
  inset       | ":"
  heading     | "%"
}

test "however it's formatted, no line is lost or moved, and no heading ends a scene" (
  written: List<(Styling, Fragment)>,
) {
  outline = written.map(((styling, fragment)) => "{styling.signs}{fragment.outline}").join("|")
  found = Book.of(lines_of(sketch(outline)), "A title")
  seen = (found.left_out + found.blocks.map(block => block.glyphs)).map(
    glyphs => paragraphs.plain_text(glyphs)
  )
  expected = written
    .filter(((_, fragment)) => fragment is not :blank | :stars)
    .map(((_, fragment)) => if fragment == :sentence { "{prose}" } else { "{fragment.outline}" })

  expect seen.filter(text => text != "* * *") == expected
  for at in 1..found.blocks.size {
    if found.blocks[at - 1].kind is :heading | :subtitle {
      expect found.blocks[at].opens == :nothing
    }
  }
}

import ./document { Document }
import ./fodt { comment, file, p, span, styled }
import ./readings { italics_in_capitals }

fn read_body(body: Str) -> List<Paragraph> {
  gather(pieces.of_document(Document.parse(file(body))))
}

// Each paragraph's text, with its italic letters in capitals.
fn texts(body: Str) -> List<Text> {
  read_body(body).map(paragraph => italics_in_capitals(paragraph.glyphs))
}

test "italics come from spans and from paragraphs" {
  expect texts(p("a {span("i", "b {span("roman", "c")} {span("b", "d")}")} e")) == ["a B c D e"]
  expect texts(styled("italic", "a {span("roman", "b")}") + p("c")) == ["A b", "c"]
}

test "spaces are tidied, and never lost between words" {
  expect texts(p("\n  a \n b<text:s text:c='3'/>c<text:tab/>d {span("b", " e")} ")) == ["a b c d e"]
  expect texts(p("a <text:line-break/> b\u{a0}c<text:line-break/>")) == ["a\nb\u{a0}c"]
  expect texts(p("un{comment("hm")}broken<text:soft-page-break/>ly")) == ["unbrokenly"]
}

test "a paragraph that only has spaces or a comment is blank" {
  content = each("", "<text:s/><text:tab/>", "\u{a0}", "\u{200b}", comment("hm"))
  [blank] = read_body(p(content)) else panic("one paragraph")
  expect blank.glyphs.is_empty() and blank.losses.is_empty()
}

test "typed spaces and tabs are measured" {
  expect read_body(p("  <text:tab/><text:s text:c='7'/>a<text:tab/>b"))[0].typed_indent == 12
  expect read_body(p("<text:s text:c='{each("-1", "x", "4294967296")}'/>")) fails :bad_space_count
}

test "a large initial doesn't make a paragraph large" {
  all = read_body(p("{span("large", "O")}nce") + p(span("large", "Once")))
  expect all[0].points == 12 and all[1].points == 18
}

test "sections, lists, tables, links and fields are read in order" {
  body = "<text:section>{p("a <text:date>today</text:date>")}</text:section>"
    + "<text:list><text:list-item>{p("b")}</text:list-item></text:list>"
    + "<table:table><table:table-row><table:table-cell>{p("c")}</table:table-cell>"
    + "</table:table-row></table:table>{p("<text:a>{span("u", "d")}</text:a>")}"

  all = read_body(body)
  expect texts(body) == ["a today", "b", "c", "d"]
  expect all[1].losses == [:list_marker]
  expect all.map(paragraph => paragraph.layout.is_in_table) == [false, false, true, false]
  expect not all[3].glyphs[0].is_underlined
}

test "what isn't the story is left out, and remembered" {
  (content, loss) = each(
    (span("hidden", "secret"), Loss.hidden_text),
    (span("struck", "secret"), Loss.struck_text),
    ("<text:hidden-text>secret</text:hidden-text>", Loss.hidden_text),
    ("<text:note><text:note-body>{p("secret")}</text:note-body></text:note>", Loss.footnote),
    ("<draw:frame><draw:text-box>{p("secret")}</draw:text-box></draw:frame>", Loss.picture),
    ("<draw:frame><draw:image/></draw:frame>", Loss.picture),
    ("<text:script>secret</text:script>", Loss.other_text),
    ("<text:execute-macro>secret</text:execute-macro>", Loss.other_text),
    ("<text:ruby-text>secret</text:ruby-text>", Loss.other_text),
    ("<text:index-body>{p("secret")}</text:index-body>", Loss.other_text),
    ("<x:memo xmlns:x='urn:x'>secret</x:memo>", Loss.other_text),
  )

  expect texts(p("a {content} b")) == ["a b"]
  expect read_body(p("a {content} b"))[0].losses == [loss]
}

test "text in a content control is part of the story" {
  namespace = "urn:org:documentfoundation:names:experimental:office:xmlns:loext:1.0"
  expect texts(p("a <x:content-control xmlns:x='{namespace}'>b</x:content-control>")) == ["a b"]
}

test "hidden sections and paragraphs are left out whole" {
  hidden = each(
    "<text:section text:display='none'>{p("secret")}{p("")}</text:section>",
    "<text:section text:display='condition'>{p("secret")}</text:section>",
    p("secret<text:hidden-paragraph/>"),
    p("secret{span("i", "<text:hidden-paragraph text:is-hidden='true'/>")}"),
  )

  expect texts(p("a") + hidden + p("b")) == ["a", "", "b"]
  expect read_body(p("a") + hidden + p("b"))[1].losses == [:hidden_text]
}

test "a paragraph that could be hidden, but isn't, is part of the story" {
  expect texts(p("a<text:hidden-paragraph text:is-hidden='false'/>")) == ["a"]
}

test "a link has the italics of its style" {
  expect texts(p("read <text:a text:style-name='i'>emma</text:a>")) == ["read EMMA"]
}

fn italic_part(content: Str) -> Text {
  plain_text(read_body(p(content))[0].glyphs.filter(glyph => glyph.is_italic))
}

test "Hebrew has the italics that were set for its script" {
  expect italic_part("He said {span("complex", "שלום")}.") == "שלום"
}

test "italics are kept in every script, however the file gives them" {
  (words, own_style) = each(
    ("so, go", "i"),
    ("да, иди", "i"),
    ("猫、ネコ", "asian"),
    ("그래, 가", "asian"),
    ("כן, לך", "complex"),
    ("हाँ, जाओ", "complex"),
  )

  style = each("i", "asian", "complex")
  tag = each("text:span", "text:a")
  attribute = each("text:style-name='{style}'", "text:class-names='b {style}'")
  glyphs = read_body(p("<{tag} {attribute}>{words}</{tag}>"))[0].glyphs

  expect plain_text(glyphs) == words
  expect glyphs.all(glyph => glyph.is_italic == (style == own_style or style == "i"))
}

test "a script's italics don't spread to the other scripts in its span" {
  expect italic_part(span("asian", "a 猫 b שלום 犬")) == "猫 犬"
}

test "a paragraph can have a class too, and an element's own style overrides its classes" {
  word = "<text:span text:class-names='i' text:style-name='roman'>b</text:span>"
  expect texts("<text:p text:class-names='italic'>a {word}</text:p>") == ["A b"]
}

test "a hidden note's spaces and line breaks go with it" {
  note = span("hidden", "Fix. <text:s/>Ask Ed.<text:line-break/>Soon.")
  expect texts(p("a goat{note}.")) == ["a goat."]
}

test "a hidden note in a field isn't published" {
  expect texts(p("a<text:variable-set text:display='none'>secret</text:variable-set>")) == ["a"]
}

test "a hidden paragraph in a footnote doesn't hide the story's" {
  expect texts(p("a<text:note>{p("secret<text:hidden-paragraph/>")}</text:note>")) == ["a"]
}

test "a heading's automatic number isn't joined to its first word" {
  expect texts("<text:h><text:number>3</text:number>Home</text:h>") == ["3 Home"]
}

test "a position is inherited until a style sets another, and leaves the text's size alone" {
  level = `<style:style style:name="level" style:family="text">`
    + `<style:text-properties style:text-position="0% 100%"/></style:style>`

  body = p(span("up", "a{span("i", "b")}{span("down", "c")}{span("level", "d")}") + "e")
  [found] =
    gather(pieces.of_document(Document.parse(file(body, level)))) else panic("one paragraph")
  expect found.glyphs.map(glyph => glyph.position) == [:raised, :raised, :lowered, :level, :level]
  expect found.points == 12
}

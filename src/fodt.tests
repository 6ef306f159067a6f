// Builds flat OpenDocument files for the tests.
import ./book { Book }
import ./document { Document }
import ./lines { Line }
import ./paragraphs
import ./pieces
import ./strikes

// Every file has these automatic styles.
const hand_formatting = """
  <style:style style:name="i" style:family="text"><style:text-properties fo:font-style="italic"/></style:style>
  <style:style style:name="asian" style:family="text"><style:text-properties style:font-style-asian="italic"/></style:style>
  <style:style style:name="complex" style:family="text"><style:text-properties style:font-style-complex="italic"/></style:style>
  <style:style style:name="roman" style:family="text"><style:text-properties fo:font-style="normal"/></style:style>
  <style:style style:name="b" style:family="text"><style:text-properties fo:font-weight="bold"/></style:style>
  <style:style style:name="u" style:family="text"><style:text-properties style:text-underline-style="solid"/></style:style>
  <style:style style:name="up" style:family="text"><style:text-properties style:text-position="super 58%"/></style:style>
  <style:style style:name="down" style:family="text"><style:text-properties style:text-position="-33% 58%"/></style:style>
  <style:style style:name="struck" style:family="text"><style:text-properties style:text-line-through-style="solid"/></style:style>
  <style:style style:name="hidden" style:family="text"><style:text-properties text:display="none"/></style:style>
  <style:style style:name="large" style:family="text"><style:text-properties fo:font-size="150%"/></style:style>
  <style:style style:name="italic" style:family="paragraph"><style:text-properties fo:font-style="italic"/></style:style>
  <style:style style:name="unseen" style:family="paragraph"><style:text-properties text:display="none"/></style:style>
  <style:style style:name="center" style:family="paragraph"><style:paragraph-properties fo:text-align="center"/></style:style>
  <style:style style:name="right" style:family="paragraph"><style:paragraph-properties fo:text-align="end"/></style:style>
  <style:style style:name="inset" style:family="paragraph"><style:paragraph-properties fo:margin-left="0.5in"/></style:style>
  <style:style style:name="page" style:family="paragraph"><style:paragraph-properties fo:break-before="page"/></style:style>
  <style:style style:name="last" style:family="paragraph"><style:paragraph-properties fo:break-after="page"/></style:style>
  """

pub fn file(body: Str, named_styles: Str = "") -> Text {
  """
    <?xml version="1.0" encoding="UTF-8"?>
    <office:document xmlns:office="urn:oasis:names:tc:opendocument:xmlns:office:1.0"
      xmlns:text="urn:oasis:names:tc:opendocument:xmlns:text:1.0"
      xmlns:style="urn:oasis:names:tc:opendocument:xmlns:style:1.0"
      xmlns:table="urn:oasis:names:tc:opendocument:xmlns:table:1.0"
      xmlns:draw="urn:oasis:names:tc:opendocument:xmlns:drawing:1.0"
      xmlns:fo="urn:oasis:names:tc:opendocument:xmlns:xsl-fo-compatible:1.0"
      xmlns:dc="http://purl.org/dc/elements/1.1/">
    <office:styles>{named_styles}</office:styles>
    <office:automatic-styles>{hand_formatting}</office:automatic-styles>
    <office:body><office:text>{body}</office:text></office:body>
    </office:document>
    """
}

pub fn p(content: Str) -> Text { "<text:p>{content}</text:p>" }

pub fn styled(style: Str, content: Str) -> Text {
  "<text:p text:style-name='{style}'>{content}</text:p>"
}

pub fn span(style: Str, content: Str) -> Text {
  "<text:span text:style-name='{style}'>{content}</text:span>"
}

pub fn comment(text: Str) -> Text {
  "<office:annotation><dc:creator>Ann</dc:creator>{p(text)}</office:annotation>"
}

// One change, for `region`. Its author has left a private remark on it.
pub fn change(kind: Str, author: Str, deleted: Str = "") -> Text {
  info = "<office:change-info><dc:creator>{author}</dc:creator>{p("secret")}</office:change-info>"
  "<text:{kind}>\n {info}\n {deleted}\n</text:{kind}>"
}

pub fn region(id: Str, changes: Str) -> Text {
  "<text:tracked-changes><text:changed-region text:id='{id}'>{changes}</text:changed-region></text:tracked-changes>"
}

pub fn start(id: Str) -> Text { "<text:change-start text:change-id='{id}'/>" }
pub fn end(id: Str) -> Text { "<text:change-end text:change-id='{id}'/>" }
pub fn mark(id: Str) -> Text { "<text:change text:change-id='{id}'/>" }

pub const prose = "The rain had not let up for a week now."  // ten words

const sketch_signs = ascii_set("^>:/+!%")

// Writes a body from a sketch, whose paragraphs are separated by |. Signs at the start of one say
// how it looks: ^ centered, > on the right, : inset, / on a new page, + large, ! bold, % a heading.
// A paragraph that's just P is a sentence of prose.
pub fn sketch(paragraphs: Str) -> Text {
  var body = ""
  for paragraph in paragraphs.split('|') {
    signs = paragraph[..paragraph.skip(0, sketch_signs)]
    text = paragraph[signs.size..]
    var content = if text == "P" { "{prose}" } else { "{text}" }
    if signs.has('+') { content = span("large", content) }
    if signs.has('!') { content = span("b", content) }
    if signs.has('/') { body.add(styled("page", "")) }
    tag = if signs.has('%') { "text:h" } else { "text:p" }
    body.add("<{tag} text:style-name='{style_for(signs)}'>{content}</{tag}>")
  }

  body
}

fn style_for(signs: Str) -> Str {
  if signs.has('^') { return "center" }
  if signs.has('>') { "right" } else if signs.has(':') { "inset" } else { "" }
}

pub fn lines_of(body: Str) -> List<Line> {
  all = pieces.of_document(Document.parse(file(body)))
  lines.describe(paragraphs.gather(strikes.part_words(all)))
}

pub fn book_of(body: Str) -> Book { Book.of(lines_of(body)) }

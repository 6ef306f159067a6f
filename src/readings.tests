// Helps the tests read back what the program made.
import unicode
import ./paragraphs { Glyph }

// Leaves out any spaces at either end.
pub fn between(html: Str, start: Str, end: Str) -> Str {
  (_, some(rest)) = html.cut_text(start) else panic("a page has {start}")
  rest.cut_text(end).0.trim()
}

pub fn italics_in_capitals(glyphs: [Glyph]) -> Text {
  var text = ""
  for glyph in glyphs {
    text.push_char(if glyph.is_italic { unicode.upper_char(glyph.char) } else { glyph.char })
  }

  text
}

// How to work out what some HTML shows from what its parts show.
part of screen

proof fn reads_on(start: Place, a: [u8], b: [u8]) {
  claim place_after(start, a + b) == place_after(place_after(start, a), b)
  claim seen(start, a + b) == seen(start, a) + seen(place_after(start, a), b)

  if b.size > 0 { reads_on(start, a, b[..b.size - 1]) }
}

proof fn unfinished(token: [u8], size: Int, is_italic: Bool) {
  require 0 <= size <= token.size, every end in 1..=size { not is_whole(token[..end]) }
  claim place_after(outside(is_italic), token[..size]) == Place { markup: token[..size], is_italic }
  claim seen(outside(is_italic), token[..size]).size == 0

  if size > 0 { unfinished(token, size - 1, is_italic) }
}

proof fn one_token(token: [u8], is_italic: Bool) {
  require token.size > 0, is_whole(token), every end in 1..token.size { not is_whole(token[..end]) }
  claim place_after(outside(is_italic), token) == after_token(token, is_italic)
  claim seen(outside(is_italic), token) == marks(meaning(token), is_italic)

  unfinished(token, token.size - 1, is_italic)
}

pub proof fn joined(a: [u8], b: [u8]) {
  claim if is_closed(a) {
    is_closed(a + b) == is_closed(b) and shown(a + b) == shown(a) + shown(b)
  }

  reads_on(outside(false), a, b)
}

pub proof fn framed(before: [u8], html: [u8], after: [u8]) {
  require is_closed(before), is_closed(html), is_closed(after)
  claim shows(before + html + after, shown(before) + shown(html) + shown(after))

  joined(before, html)
  joined(before + html, after)
}

pub proof fn silent(tag: [u8]) {
  require tag.size > 5, tag[0] == '<', tag.last() == '>', not tag[..tag.size - 1].has('>')
  claim shows(tag, [])

  one_token(tag, false)
}

pub proof fn emphasized(html: [u8], text: [u8]) {
  require spells(html, text)
  claim shows("<em>".bytes + html + "</em>".bytes, marks(text, true))

  one_token("<em>", false)
  one_token("</em>", true)
  reads_on(outside(false), "<em>", html)
  reads_on(outside(false), "<em>".bytes + html, "</em>")
}

pub proof fn spells_more(html: [u8], text: [u8], more_html: [u8], more_text: [u8]) {
  require spells(html, text), spells(more_html, more_text)
  claim spells(html + more_html, text + more_text)

  reads_on(outside(false), html, more_html)
  reads_on(outside(true), html, more_html)
}

pub proof fn escaped(text: [u8]) {
  claim spells(text.html_escaped(), text)

  if text.last() is some(last) {
    earlier = text[..text.size - 1]
    escaped_bytewise(earlier, last)
    escaped(earlier)
    escaped_byte(last)
    spells_more(earlier.html_escaped(), earlier, [last].html_escaped(), [last])
  }
}

proof fn escaped_bytewise(text: [u8], byte: u8) {
  claim (text + [byte]).html_escaped() == text.html_escaped() + [byte].html_escaped()
}

proof fn escaped_byte(byte: u8) {
  claim spells([byte].html_escaped(), [byte])

  token: [u8] = match byte {
    '&' => "&amp;"
    '<' => "&lt;"
    '>' => "&gt;"
    '"' => "&quot;"
    '\'' => "&#39;"
    '\r' => "&#13;"
    else => [byte]
  }

  one_token(token, false)
  one_token(token, true)
}

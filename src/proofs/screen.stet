// How to work out what some HTML shows from what its parts show.
part of screen

proof fn reads_on(start: Place, a: [u8], b: [u8]) {
  claim place_after(start, a + b) == place_after(place_after(start, a), b)
  claim seen(start, a + b) == seen(start, a) + seen(place_after(start, a), b)

  if b.size > 0 { reads_on(start, a, b[..b.size - 1]) }
}

proof fn unfinished(token: [u8], size: Int, face: Face) {
  require 0 <= size <= token.size, every end in 1..=size { not is_whole(token[..end]) }
  claim place_after(outside(face), token[..size]) == Place { markup: token[..size], face }
  claim seen(outside(face), token[..size]).size == 0

  if size > 0 { unfinished(token, size - 1, face) }
}

proof fn one_token(token: [u8], face: Face) {
  require token.size > 0, is_whole(token), every end in 1..token.size { not is_whole(token[..end]) }
  claim place_after(outside(face), token) == after_token(token, face)
  claim seen(outside(face), token) == marks(meaning(token), face)

  unfinished(token, token.size - 1, face)
}

pub proof fn joined(a: [u8], b: [u8]) {
  claim if is_closed(a) {
    is_closed(a + b) == is_closed(b) and shown(a + b) == shown(a) + shown(b)
  }

  reads_on(outside(Face {}), a, b)
}

pub proof fn framed(before: [u8], html: [u8], after: [u8]) {
  require is_closed(before), is_closed(html), is_closed(after)
  claim shows(before + html + after, shown(before) + shown(html) + shown(after))

  joined(before, html)
  joined(before + html, after)
}

pub proof fn silent(tag: [u8]) {
  require tag.size > 5, tag[0] == '<', tag.last() == '>', not tag[..tag.size - 1].has('>')
  claim shows(tag, [])

  one_token(tag, Face {})
}

proof fn tagged(open: [u8], html: [u8], close: [u8], around: Face, within: Face, expected: [Mark]) {
  require draws(html, within, expected)
  require place_after(outside(around), open) == outside(within),
    seen(outside(around), open).size == 0
  require place_after(outside(within), close) == outside(around),
    seen(outside(within), close).size == 0
  claim draws(open + html + close, around, expected)

  reads_on(outside(around), open, html)
  reads_on(outside(around), open + html, close)
}

pub proof fn emphasized(html: [u8], position: Position, expected: [Mark]) {
  require draws(html, Face { is_italic: true, position }, expected)
  claim draws("<em>".bytes + html + "</em>".bytes, Face { position }, expected)

  tagged("<em>", html, "</em>", Face { position }, Face { is_italic: true, position }, expected)
}

pub proof fn shifted(html: [u8], position: Position, expected: [Mark]) {
  require draws(html, Face { position }, expected)
  claim if position == :raised { shows("<sup>".bytes + html + "</sup>".bytes, expected) }
  claim if position == :lowered { shows("<sub>".bytes + html + "</sub>".bytes, expected) }

  if position == :level { return }
  open: [u8] = if position == :raised { "<sup>" } else { "<sub>" }
  close: [u8] = if position == :raised { "</sup>" } else { "</sub>" }
  one_token(open, Face {})
  tagged(open, html, close, Face {}, Face { position }, expected)
}

pub proof fn spells_more(html: [u8], text: [u8], more_html: [u8], more_text: [u8]) {
  require spells(html, text), spells(more_html, more_text)
  claim spells(html + more_html, text + more_text)

  prove every face: Face { draws(html + more_html, face, marks(text + more_text, face)) } by {
    reads_on(outside(face), html, more_html)
  }
}

pub proof fn escaped(text: [u8]) {
  claim spells(text.html_escaped(), text)

  if text.last() is some(last) {
    earlier = text[..text.size - 1]
    escaped_bytewise(earlier, last)
    escaped(earlier)
    escaped_byte(last)
    spells_more(earlier.html_escaped(), earlier, [last].html_escaped(), [last])
  }
}

proof fn escaped_bytewise(text: [u8], byte: u8) {
  claim (text + [byte]).html_escaped() == text.html_escaped() + [byte].html_escaped()
}

proof fn escaped_byte(byte: u8) {
  claim spells([byte].html_escaped(), [byte])

  token: [u8] = match byte {
    '&' => "&amp;"
    '<' => "&lt;"
    '>' => "&gt;"
    '"' => "&quot;"
    '\'' => "&#39;"
    '\r' => "&#13;"
    else => [byte]
  }

  prove every face: Face { draws(token, face, marks([byte], face)) } by { one_token(token, face) }
}

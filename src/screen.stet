// Says what a reader sees in some HTML, for the claims about the pages. None of this is built.
//
// It knows only the markup that the pages use. <em> makes text italic, <hr> is drawn as three
// asterisks, and any other tag shows nothing. The source's line breaks count as text.
part proofs/screen

// One byte of the text on the screen.
pub spec data Mark { byte: u8, is_italic: Bool }

pub spec fn marks(text: [u8], is_italic: Bool) -> [Mark] {
  text.map(byte => Mark { byte, is_italic })
}

pub spec fn roman(text: [u8]) -> [Mark] { marks(text, false) }

pub spec fn shown(html: [u8]) -> [Mark] { seen(outside(false), html) }

// Whether it leaves no markup or italics open, which would change how the next part is shown.
pub spec fn is_closed(html: [u8]) -> Bool { place_after(outside(false), html) == outside(false) }

pub spec fn shows(html: [u8], expected: [Mark]) -> Bool {
  is_closed(html) and shown(html) == expected
}

// Whether it shows this text, in the lettering of whatever is around it.
pub spec fn spells(html: [u8], text: [u8]) -> Bool {
  shows(html, roman(text))
    and place_after(outside(true), html) == outside(true)
    and seen(outside(true), html) == marks(text, true)
}

// `markup` is as much as has been read of a tag or a character reference.
spec data Place { markup: [u8], is_italic: Bool }

spec fn outside(is_italic: Bool) -> Place { Place { markup: [], is_italic } }

// Whether this is a whole tag, a whole reference or a byte of plain text.
spec fn is_whole(token: [u8]) -> Bool {
  if token.first() == '<' { return token.last() == '>' }
  if token.first() == '&' { token.last() == ';' } else { true }
}

spec fn meaning(token: [u8]) -> [u8] {
  if token == "<hr>" { return "* * *" }
  if token.first() == '<' { return [] }
  if token == "&amp;" { return "&" }
  if token == "&lt;" { return "<" }
  if token == "&gt;" { return ">" }
  if token == "&quot;" { return "\"" }
  if token == "&#39;" { return "'" }
  if token == "&#13;" { "\r" } else { token }
}

spec fn after_token(token: [u8], is_italic: Bool) -> Place {
  outside(token == "<em>" or (is_italic and token != "</em>"))
}

spec fn place_after(start: Place, html: [u8]) -> Place {
  last = html.last() else return start
  place = place_after(start, html[..html.size - 1])
  token = place.markup + [last]
  if is_whole(token) {
    after_token(token, place.is_italic)
  } else {
    Place { ..place, markup: token }
  }
}

spec fn seen(start: Place, html: [u8]) -> [Mark] {
  last = html.last() else return []
  place = place_after(start, html[..html.size - 1])
  token = place.markup + [last]
  earlier = seen(start, html[..html.size - 1])
  if is_whole(token) { earlier + marks(meaning(token), place.is_italic) } else { earlier }
}

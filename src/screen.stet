// Says what a reader sees in some HTML, for the claims about the pages. None of this is built.
//
// It knows only the markup that the pages use. <em> makes text italic, <sup> raises it and <sub>
// lowers it. <hr> is drawn as three asterisks, and any other tag shows nothing. The source's line
// breaks count as text.
part proofs/screen

import ./styles { Position }

pub data Face { is_italic: Bool = false, position: Position = :level }

// One byte of the text on the screen.
pub spec data Mark { byte: u8, face: Face }

pub spec fn marks(text: [u8], face: Face) -> [Mark] { text.map(byte => Mark { byte, face }) }

pub spec fn roman(text: [u8]) -> [Mark] { marks(text, Face {}) }

pub spec fn shown(html: [u8]) -> [Mark] { seen(outside(Face {}), html) }

// Whether it leaves no markup or face open, which would change how the next part is shown.
pub spec fn is_closed(html: [u8]) -> Bool {
  place_after(outside(Face {}), html) == outside(Face {})
}

pub spec fn shows(html: [u8], expected: [Mark]) -> Bool {
  is_closed(html) and shown(html) == expected
}

// The same, where the text around it has this face.
pub spec fn draws(html: [u8], around: Face, expected: [Mark]) -> Bool {
  place_after(outside(around), html) == outside(around) and seen(outside(around), html) == expected
}

// Whether it shows this text, in the lettering of whatever is around it.
pub spec fn spells(html: [u8], text: [u8]) -> Bool {
  shows(html, roman(text)) and every face: Face { draws(html, face, marks(text, face)) }
}

// `markup` is as much as has been read of a tag or a character reference.
spec data Place { markup: [u8], face: Face }

spec fn outside(face: Face) -> Place { Place { markup: [], face } }

// Whether this is a whole tag, a whole reference or a byte of plain text.
spec fn is_whole(token: [u8]) -> Bool {
  if token.first() == '<' { return token.last() == '>' }
  if token.first() == '&' { token.last() == ';' } else { true }
}

spec fn meaning(token: [u8]) -> [u8] {
  if token == "<hr>" { return "* * *" }
  if token.first() == '<' { return [] }
  if token == "&amp;" { return "&" }
  if token == "&lt;" { return "<" }
  if token == "&gt;" { return ">" }
  if token == "&quot;" { return "\"" }
  if token == "&#39;" { return "'" }
  if token == "&#13;" { "\r" } else { token }
}

spec fn after_token(token: [u8], face: Face) -> Place {
  if token == "<sup>" { return outside(Face { ..face, position: :raised }) }
  if token == "<sub>" { return outside(Face { ..face, position: :lowered }) }
  if token == "</sup>" or token == "</sub>" { return outside(Face { ..face, position: :level }) }
  outside(Face { ..face, is_italic: token == "<em>" or (face.is_italic and token != "</em>") })
}

spec fn place_after(start: Place, html: [u8]) -> Place {
  last = html.last() else return start
  place = place_after(start, html[..html.size - 1])
  token = place.markup + [last]
  if is_whole(token) { after_token(token, place.face) } else { Place { ..place, markup: token } }
}

spec fn seen(start: Place, html: [u8]) -> [Mark] {
  last = html.last() else return []
  place = place_after(start, html[..html.size - 1])
  token = place.markup + [last]
  earlier = seen(start, html[..html.size - 1])
  if is_whole(token) { earlier + marks(meaning(token), place.face) } else { earlier }
}

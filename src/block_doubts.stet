// Gathers what the list should say about one published paragraph.
import unicode
import ./breaks { Decision }
import ./doubts { Doubt }
import ./emphasis
import ./paragraphs { Glyph }
import ./places { Place }
import ./roles { Cast }

// Returns them in the order that they're listed. The line is `published` with these glyphs.
pub fn gather(place: Place, decision: Decision, published: [Glyph]) -> List<Doubt> {
  cast = place.cast
  typed = cast.line.paragraph.glyphs
  var found = List<Doubt>()
  if decision.doubt is some(doubt) { found.push(doubt) }
  if role_doubt(cast, decision) is some(doubt) { found.push(doubt) }
  found.append(unsettled_losses(place.rest[..1], cast))
  if published.size < typed.size { found.push(:typed_emphasis) }
  if published.any(glyph => emphasis.is_marker(glyph.char)) { found.push(:stray_marker) }
  if cast.role == :text and typed.any(glyph => glyph.is_underlined) { found.push(:underlining) }
  if cast.line.paragraph.is_reformatted { found.push(:reformatted) }
  if may_have_note(cast.line.text) { found.push(:note_to_self) }
  if starts_table(place) { found.push(:table_cell) }

  // An ornament has no block of its own to list its losses with.
  found.append(unsettled_losses(place.ornaments, cast))
  found.append(unsettled_losses(place.closing_ornaments(), cast))
  found
}

// A subtitle opens a page if a correction took away the heading above it.
fn role_doubt(cast: Cast, decision: Decision) -> Doubt? {
  is_promoted = cast.doubt == :guessed_subtitle and decision.opens != :nothing
  if is_promoted { :guessed_chapter } else { cast.doubt }
}

pub fn losses_of(casts: [Cast]) -> List<Doubt> {
  Set.of(casts.flat_map(cast => cast.line.losses())).keys().map(doubts.of_loss)
}

// These corrections say whether there's a break, whatever an emptied paragraph may have meant.
fn unsettled_losses(casts: [Cast], listed_with: Cast) -> List<Doubt> {
  is_settled = listed_with.line.correction is some(:chapter | :scene | :same_scene)
  losses_of(casts).filter(doubt => not is_settled or doubt != :emptied_paragraph)
}

fn starts_table(place: Place) -> Bool {
  place.cast.line.paragraph.layout.is_in_table
    and place.above?.line.paragraph.layout.is_in_table != true
}

fn may_have_note(text: Str) -> Bool {
  text.has('[')
    or text.has('{')
    or unicode
      .split_where(text, char => not unicode.is_letter(char))
      .any(word => word is "TK" | "TODO")
}

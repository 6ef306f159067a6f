// Decides where one scene or chapter ends and the next begins.
import unicode
import ./doubts { Doubt }
import ./lines { Line }
import ./ornaments { is_usual }
import ./places { Place }
import ./roles { Cast }

pub type Opening = nothing | scene | chapter
pub data Decision { opens: Opening, doubt: Doubt? = none }

const min_gaps_for_a_habit = 3

// Less than this before a gap may be just a dateline, a narrator's name or an epigraph.
const min_scene_words = 40

// Some writers leave blank lines between all of their paragraphs. Returns how many, if most
// paragraphs of prose have the same number before them.
pub fn usual_gap(story: [Cast]) -> Size {
  var tally = Map<Size, Int>(), total = 0
  for at in 1..story.size {
    if not story[at - 1..=at].all(cast => is_plain_prose(cast.line)) { continue }
    tally.increment(story[at].line.blanks_before)
    total += 1
  }

  for gap, count in tally {
    if count >= min_gaps_for_a_habit and count > total / 2 { return gap }
  }

  0
}

fn is_plain_prose(line: Line) -> Bool {
  line.is_prose() and not is_displayed(line) and line.correction is not some(:chapter | :ornament)
}

// What opens at this line. The scene so far has `scene_words`.
pub fn decide(place: Place, usual_blanks: Int, scene_words: Int) -> Decision {
  above = place.above else return Decision { opens: :chapter }
  if place.turns_page() { return Decision { opens: :chapter } }

  // Headings in a row are one heading, and their text follows with no pause.
  if above.role.is_heading() { return Decision { opens: :nothing } }
  if place.cast.role.is_heading() { return Decision { opens: :scene } }

  below = place.cast.line
  if below.correction == :same_scene { return Decision { opens: :nothing } }
  if below.correction == :scene or place.ornaments.any(cast => cast.line.correction == :ornament) {
    return Decision { opens: :scene }
  }

  first = place.ornaments.first() else return between(above.line, below, usual_blanks, scene_words)
  at_ornament(first.line)
}

fn at_ornament(ornament: Line) -> Decision {
  Decision { opens: :scene, doubt: if is_usual(ornament) { none } else { :odd_ornament } }
}

// For two lines of text with no ornament between them. The scene has `scene_words` by the end of
// the first.
fn between(above: Line, below: Line, usual_blanks: Int, scene_words: Int) -> Decision {
  claim if result.opens != :nothing { below.starts_page or below.blanks_before > usual_blanks }

  // Only an ornament or a heading is certain, so she's told of every other break.
  claim if result.opens != :nothing { result.doubt is not none }

  if not below.starts_page and below.blanks_before <= usual_blanks {
    return Decision { opens: :nothing }
  }

  if is_mid_sentence(above, below) { return Decision { opens: :nothing, doubt: :gap_in_sentence } }
  if not below.starts_page and (is_displayed(above) or is_displayed(below)) {
    return Decision { opens: :nothing, doubt: :gap_at_display }
  }

  // This comes last, since she's only given this reason if there's no other.
  if scene_words < min_scene_words {
    return Decision { opens: :nothing, doubt: :gap_in_short_scene }
  }

  Decision { opens: :scene, doubt: if below.starts_page { :page_break } else { :blank_break } }
}

fn is_displayed(line: Line) -> Bool {
  line.look.is_displayed() or line.paragraph.layout.is_in_table
}

fn is_mid_sentence(above: Line, below: Line) -> Bool {
  ending = above.ending() else return false
  ending is ',' | ':' | ';'
    or (unicode.is_letter(ending)
      and below.text.chars.first() is some(first)
      and unicode.is_lower(first))
}

// Turns the typist's signs of emphasis into italics and bold: *this*, _this_, **this** and
// underlining.
import ./characters { is_alphanumeric }
import ./paragraphs { Glyph }

pub fn is_marker(char: Char) -> Bool { char == '*' or char == '_' }

// What the markers in a paragraph mean for one of its glyphs.
type Meaning { is_paired: Bool = false, is_italic: Bool = false, is_bold: Bool = false }

spec fn without_markers(glyphs: [Glyph]) -> [Glyph] {
  glyphs.filter(glyph => glyph.char != '*' and glyph.char != '_')
}

// Whether these have the same characters in the same order and positions, and no italics were lost.
spec fn is_faithful(after: [Glyph], before: [Glyph]) -> Bool {
  after.size == before.size and every i in 0..before.size {
    after[i].char == before[i].char
      and after[i].position == before[i].position
      and (after[i].is_italic or not before[i].is_italic)
  }
}

// Whether nothing but markers was removed, nothing was added or moved, and no italics were lost.
// Where she typed no marker and underlined nothing, no italics were added either.
pub spec fn keeps_words(after: [Glyph], before: [Glyph]) -> Bool {
  is_faithful(without_markers(after), without_markers(before))
    and if every glyph in before { is_plain(glyph) } { after == before }
}

spec fn is_plain(glyph: Glyph) -> Bool {
  glyph.char != '*' and glyph.char != '_' and not glyph.is_underlined
}

// Markers that aren't in a pair are left as they were typed.
pub fn infer(glyphs: [Glyph], underlining_is_emphasis: Bool) -> List<Glyph> {
  claim keeps_words(result, glyphs)

  meanings = find_meanings(glyphs)
  var emphasized = List<Glyph>()
  for at, glyph in glyphs {
    invariant is_faithful(without_markers(emphasized), without_markers(glyphs[..at]))
    invariant if every typed in glyphs { is_plain(typed) } { emphasized == glyphs[..at] }

    meaning = meanings[at]
    if meaning.is_paired and is_marker(glyph.char) { continue }
    is_underlined = glyph.is_underlined and underlining_is_emphasis
    emphasized.push(Glyph {
      char: glyph.char,
      is_italic: glyph.is_italic or meaning.is_italic or is_underlined,
      is_bold: glyph.is_bold or meaning.is_bold,
      position: glyph.position,
    })
  }

  emphasized
}

// A pair is two equal runs of up to three markers, at the start of a word and at the end of one.
fn find_meanings(glyphs: [Glyph]) -> List<Meaning> {
  claim if every glyph in glyphs { is_plain(glyph) } {
    every meaning in result { meaning == Meaning {} }
  }

  var meanings = List.filled(glyphs.size, Meaning {}), openers = Map<(Char, Int), Int>(), end = 0
  while end < glyphs.size {
    start = end
    char = glyphs[start].char
    while end < glyphs.size and glyphs[end].char == char { end += 1 }
    size = end - start
    if not is_marker(char) or size > 3 { continue }

    before = glyphs.get(start - 1)?.char else ' '
    after = glyphs.get(end)?.char else ' '
    if is_word_edge(before, after) and openers.swap_remove((char, size)) is some(opener) {
      mark_pair(edit meanings[opener..end], size)
    } else if is_word_edge(after, before) {
      openers[(char, size)] = start
    }
  }

  meanings
}

fn is_word_edge(inside: Char, outside: Char) -> Bool {
  not inside.is_space() and not is_alphanumeric(outside)
}

fn mark_pair(edit stretch: [Meaning], marker_count: Int) {
  for at in 0..stretch.size {
    if at < marker_count or at >= stretch.size - marker_count { stretch[at].is_paired = true }
    if marker_count != 2 { stretch[at].is_italic = true }
    if marker_count != 1 { stretch[at].is_bold = true }
  }
}

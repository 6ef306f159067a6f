// Counts words. Word processors disagree on what one is, so this takes the higher count.
import unicode
import ./characters { is_alphanumeric }
import ./paragraphs { Glyph }

fn is_dash(char: Char) -> Bool { char is '–' | '—' }

// These scripts have no spaces between words, and each of their characters is counted as one.
fn is_a_word_alone(char: Char) -> Bool {
  not char.is_space()
    and unicode.script(char) is :han | :hiragana | :katakana | :thai | :lao | :khmer | :myanmar
}

fn starts_word(before: Char, char: Char) -> Bool {
  claim if before.is_space() and not char.is_space() { result }

  if char.is_space() { return false }
  before.is_space()
    or (is_dash(before) and not is_dash(char))
    or is_a_word_alone(before)
    or is_a_word_alone(char)
}

// Two hyphens, a bar or an ellipsis part two words as a dash does, but add none at a word's edge.
fn parts_like_a_dash(before: Char, char: Char) -> Bool {
  char is '―' | '…' or (char is '-' | '.' and before == char)
}

// How many runs of characters there are between the spaces.
spec fn spaced_words(glyphs: [Glyph]) -> Int {
  range_list(0, glyphs.size).count(at => {
    not glyphs[at].char.is_space() and (at == 0 or glyphs[at - 1].char.is_space())
  })
}

spec fn is_in_unspaced_script(char: Char) -> Bool {
  not char.is_space()
    and unicode.script(char) is :han | :hiragana | :katakana | :thai | :lao | :khmer | :myanmar
}

pub fn count(glyphs: [Glyph]) -> Size {
  // A publisher who counts by the spaces never finds more.
  claim result >= spaced_words(glyphs)

  // Nor does one who parts text that has no spaces into words, however short they are.
  claim result >= glyphs.count(glyph => is_in_unspaced_script(glyph.char))

  var total = 0, has_letter = false, is_parted = false
  for at, glyph in glyphs {
    invariant total >= spaced_words(glyphs[..at])
    invariant total >= glyphs[..at].count(done => is_in_unspaced_script(done.char))

    before = if at == 0 { ' ' } else { glyphs[at - 1].char }
    is_letter = is_alphanumeric(glyph.char)
    if starts_word(before, glyph.char) or (is_parted and is_letter) {
      total += 1
      has_letter = false
      is_parted = false
    }

    if is_letter { has_letter = true }
    if has_letter and parts_like_a_dash(before, glyph.char) { is_parted = true }
  }

  total
}

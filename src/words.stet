// Counts words. Word processors disagree on what one is, so this takes the higher count.
import unicode
import ./emphasis { is_alphanumeric }
import ./paragraphs { Glyph }

fn is_dash(char: Char) -> Bool { char is '–' | '—' }

// Chinese and Japanese have no spaces, and each of their characters is counted as a word.
fn is_a_word_alone(char: Char) -> Bool {
  not char.is_space() and unicode.script(char) is :han | :hiragana | :katakana
}

fn starts_word(before: Char, char: Char) -> Bool {
  claim if before.is_space() and not char.is_space() { result }

  if char.is_space() { return false }
  before.is_space()
    or (is_dash(before) and not is_dash(char))
    or is_a_word_alone(before)
    or is_a_word_alone(char)
}

// These part two words as a dash does, but aren't counted at a word's edge.
const pauses: List<Text> = ["--", "―", "...", "…"]

// Whether these end with a word and a pause, so that a letter after them would start another.
fn ends_with_pause(glyphs: [Glyph]) -> Bool {
  last = glyphs.find_last_where(
    glyph => is_alphanumeric(glyph.char) or glyph.char.is_space() or is_dash(glyph.char)
  ) else return false

  marks = glyphs[last + 1..]
  if marks.is_empty() or not is_alphanumeric(glyphs[last].char) { return false }
  text = paragraphs.plain_text(marks)
  pauses.any(pause => text.contains(pause))
}

// How many runs of characters there are between the spaces.
spec fn spaced_words(glyphs: [Glyph]) -> Int {
  range_list(0, glyphs.size).count(at => {
    not glyphs[at].char.is_space() and (at == 0 or glyphs[at - 1].char.is_space())
  })
}

pub fn count(glyphs: [Glyph]) -> Size {
  // A publisher who counts by the spaces never finds more.
  claim result >= spaced_words(glyphs)

  var total = 0
  for at, glyph in glyphs {
    before = if at == 0 { ' ' } else { glyphs[at - 1].char }
    resumes = is_alphanumeric(glyph.char) and ends_with_pause(glyphs[..at])
    if starts_word(before, glyph.char) or resumes { total += 1 }
  }

  total
}

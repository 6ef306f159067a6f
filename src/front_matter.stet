// Finds where the story begins. What comes before may have her address and her agent's name, so
// only the title is taken from it.
import ./headings { Cast }
import ./lines { Line }

// This much prose before the first heading is the story's opening, and not a dedication.
const min_opening_words = 100

// A title page's lines can end with a period too, but they're shorter than this.
const min_sentence_words = 8

// Returns the position of the story's first line.
pub fn story_start(casts: [Cast]) -> Size {
  claim result <= casts.size

  if first_chapter(casts) is some(at) and prose_words(casts[..at]) < min_opening_words { return at }

  var start = casts.find_where(
    cast => is_prose(cast) and cast.line.word_count >= min_sentence_words
  )
    else casts.find_where(is_prose)
    else return 0

  while start > 0 and is_prose(casts[start - 1]) and not casts[start].line.starts_page {
    start -= 1
  }

  while start > 0 and casts[start - 1].role != :text and not casts[start].line.starts_page {
    start -= 1
  }

  start
}

fn is_prose(cast: Cast) -> Bool { cast.role == :text and cast.line.is_prose() }

fn prose_words(casts: [Cast]) -> Int {
  casts.sum(cast => if is_prose(cast) { cast.line.word_count } else { 0 })
}

// A title can look like a heading, but it has no label, and no prose follows it on its page.
fn first_chapter(casts: [Cast]) -> Size? {
  labeled = casts.first_where(cast => cast.role == :chapter and cast.line.label is not none)
  for at, cast in casts {
    if cast.role != :chapter { continue }
    rest = casts[at + 1..]
    own = rest[..rest.find_where(next => next.role == :chapter) else rest.size]
    is_chapter = if cast.line.label is some(label) {
      label.kind == :part or own.any(next => next.role == :text)
    } else {
      page = own[..own.find_where(next => next.line.starts_page) else own.size]
      page.any(is_prose) and (labeled is none or labeled?.line.look == cast.line.look)
    }

    if is_chapter {
      return if at > 0 and casts[at - 1].role == :scene_heading { at - 1 } else { at }
    }
  }

  none
}

// The title has the word processor's style for one, or else is the largest line that stands out.
pub fn title(front: [Cast]) -> Line? {
  claim if result is some(line) {
    any cast in front { cast.line == line }
  }

  all = front.map(cast => cast.line)
  if all.first_where(line => line.paragraph.layout.is_title) is some(line) { return line }
  all.filter(could_be_title).min_by(line => -(line.look.larger_points else 0))
}

fn could_be_title(line: Line) -> Bool {
  line.look.stands_out()
    and line.is_short()
    and line.has_words()
    and not line.is_byline()
    and not headings.is_named(line)
    and line.ending() != '.'
    and not line.text.has('@')
}

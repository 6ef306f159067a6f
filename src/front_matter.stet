// Finds where the story begins. What comes before may have her address and her agent's name, so
// only the title is taken from it.
import unicode
import ./roles { Cast }
import ./lines { Line }

// This much prose before the first heading is the story's opening, and not a dedication.
const min_opening_words = 100

// A title page's lines can end with a period too, but they're shorter than this.
const min_sentence_words = 8

// Returns the position of the line that seems to start the story. See first_page.stet too.
pub fn first_guess(casts: [Cast]) -> Size {
  claim result <= casts.size

  skipped = title_page_size(casts)
  skipped + first_story_line(casts[skipped..])
}

// The first page is a title page if it has a title or a byline, and the story doesn't begin under
// them. Returns 0 if it isn't one.
fn title_page_size(casts: [Cast]) -> Size {
  claim result <= casts.size

  if casts.is_empty() { return 0 }
  size = 1 + (casts[1..].find_where(cast => cast.line.starts_page) else return 0)
  page = casts[..size]
  if page.sum(cast => cast.line.word_count) >= min_opening_words { return 0 }

  top = page.find_where(cast => cast.role.is_heading() or could_be_title(cast.line)) else return 0
  is_titled = could_be_title(page[top].line) or page.any(names_author)
  has_story = page[top..].any(cast => is_sentence(cast) or is_surely_a_chapter(cast))
  if is_titled and not has_story { size } else { 0 }
}

// "Book One", "Seven" and "Prologue to Murder" have labels too, but could be on a title page.
fn is_surely_a_chapter(cast: Cast) -> Bool {
  label = cast.line.label else return false
  cast.role.is_heading() and match label.kind {
    :chapter => true
    :part => false
    :named => label.tail != :run_on
    :number => label.number == 1
  }
}

fn first_story_line(casts: [Cast]) -> Size {
  claim result <= casts.size

  if first_chapter(casts) is some(at) and prose_words(casts[..at]) < min_opening_words { return at }

  var start = casts.find_where(is_sentence) else casts.find_where(is_prose) else return 0
  while start > 0 and is_prose(casts[start - 1]) and not casts[start].line.starts_page {
    start -= 1
  }

  while start > 0 and casts[start - 1].role.is_heading() and not casts[start].line.starts_page {
    start -= 1
  }

  start
}

// An ornament can pass too, as a row of dashes does.
fn is_prose(cast: Cast) -> Bool { not cast.role.is_heading() and cast.line.is_prose() }

fn is_sentence(cast: Cast) -> Bool {
  is_prose(cast) and cast.line.word_count >= min_sentence_words
}

// A line of verse can begin with "by" too.
fn names_author(cast: Cast) -> Bool {
  cast.line.is_byline() and not unicode.is_lower(cast.line.text.chars.get("by ".size) else ' ')
}

fn prose_words(casts: [Cast]) -> Int {
  casts.sum(cast => if is_prose(cast) { cast.line.word_count } else { 0 })
}

// A title can look like a heading, but it has no label, and no prose follows it on its page.
fn first_chapter(casts: [Cast]) -> Size? {
  labeled = casts.first_where(cast => cast.role == :chapter and cast.line.label is not none)
  for at, cast in casts {
    if cast.role != :chapter { continue }
    rest = casts[at + 1..]
    own = rest[..rest.find_where(next => next.role == :chapter) else rest.size]
    page = own[..own.find_where(next => next.line.starts_page) else own.size]
    has_byline = page.any(names_author) and not page.any(is_sentence)
    if has_byline and not is_surely_a_chapter(cast) { continue }

    is_chapter = if cast.line.label is some(label) {
      own.any(next => not next.role.is_heading())
        or (label.kind == :part and not lists_chapters(rest))
    } else {
      page.any(is_prose) and (labeled is none or labeled?.line.look == cast.line.look)
    }

    if is_chapter {
      return if at > 0 and casts[at - 1].role == :scene_heading { at - 1 } else { at }
    }
  }

  none
}

// Whether these begin with several chapters that have no text, as a table of contents does.
fn lists_chapters(casts: [Cast]) -> Bool {
  in_a_row = casts[..casts.find_where(cast => not cast.role.is_heading()) else casts.size]
  in_a_row.count(cast => cast.line.label?.kind == :chapter) > 1
}

// The title has the word processor's style for one, or else is the largest line that stands out.
pub fn title(front: [Cast]) -> Line? {
  claim if result is some(line) {
    line.correction is not some(:ornament | :omit) and any cast in front { cast.line == line }
  }

  all = front.map(cast => cast.line).filter(line => line.correction is not some(:ornament | :omit))
  if all.first_where(line => line.paragraph.layout.is_title) is some(line) { return line }
  all.filter(could_be_title).min_by(line => -(line.look.larger_points else 0))
}

fn could_be_title(line: Line) -> Bool {
  line.look.stands_out()
    and line.is_short()
    and line.has_words()
    and not line.is_byline()
    and not roles.is_named(line)
    and line.ending() != '.'
    and not line.text.has('@')
}

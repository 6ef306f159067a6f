// Finds where the story begins. What comes before may have her address and her agent's name, so
// only the title is taken from it.
import unicode
import ./lines { Line, Look }
import ./places
import ./roles { Cast }
import ./short_pages
import ./words

// This much prose before the first heading is the story's opening, and not a dedication.
const min_opening_words = 100

// A title page's lines can end with a period too, but they're shorter than this.
const min_sentence_words = 8

// Returns the position of the story's first line, unless she corrects it. Three rules take turns.
// Each sees only the lines that the last one left, and says how many more of them to leave out.
pub fn story_start(guesses: [Cast]) -> Size {
  claim result <= guesses.size

  var start = title_page_size(guesses)
  start += lead_in_size(guesses[start..])
  start + slight_page_size(guesses[start..])
}

// Rule 1 leaves out all before the manuscript's first page break, if that's short, has a title or a
// byline, and the story doesn't begin under them.
fn title_page_size(casts: [Cast]) -> Size {
  claim result <= casts.size

  if casts.is_empty() { return 0 }
  size = 1 + (casts[1..].find_where(cast => cast.line.starts_page) else return 0)
  page = casts[..size]
  if page.sum(cast => cast.line.word_count) >= min_opening_words { return 0 }

  top = page.find_where(cast => cast.role.is_heading() or could_be_title(cast.line)) else return 0
  is_titled = could_be_title(page[top].line) or page.any(names_author)
  has_story = page[top..].any(cast => is_sentence(cast) or is_surely_a_chapter(cast))
  if is_titled and not has_story { size } else { 0 }
}

// Rule 2 leaves out whatever leads up to the first chapter, such as a dedication or a table of
// contents. If that has enough prose to be an opening, or there's no chapter, it stops at the
// prose.
fn lead_in_size(casts: [Cast]) -> Size {
  claim result <= casts.size

  chapter = first_chapter(casts) else return first_prose(casts)
  if prose_words(casts[..chapter]) < min_opening_words { chapter } else { first_prose(casts) }
}

// Rule 3 leaves out the page that the sample would now open with, if it may still be the title page
// and there's another to publish. A series, an author's initial or a sentence about her agent can
// each pass for the story's start, and her address may be under it.
fn slight_page_size(casts: [Cast]) -> Size {
  claim result <= casts.size

  size = places.first_page_size(casts)
  if could_be_title_page(casts[..size]) and has_page_to_stop_on(casts[size..]) { size } else { 0 }
}

// Where the first chapter's headings begin.
fn first_chapter(casts: [Cast]) -> Size? {
  claim if result is some(at) { at < casts.size }

  labeled = casts.first_where(cast => cast.role == :chapter and cast.line.label is not none)
  for at, cast in casts {
    if cast.role == :chapter and heads_a_chapter(cast, casts[at + 1..], labeled?.line.look) {
      return if at > 0 and casts[at - 1].role == :scene_heading { at - 1 } else { at }
    }
  }

  none
}

// A title can look like a heading, but it has no label, and no prose follows it on its page.
fn heads_a_chapter(heading: Cast, rest: [Cast], labeled_look: Look?) -> Bool {
  own = rest[..rest.find_where(next => next.role == :chapter) else rest.size]
  page = own[..own.find_where(next => next.line.starts_page) else own.size]
  has_byline = page.any(names_author) and not page.any(is_sentence)
  if has_byline and not is_surely_a_chapter(heading) { return false }

  if heading.line.label is some(label) {
    own.any(next => not next.role.is_heading())
      or (label.kind == :part and not lists_chapters(rest))
  } else {
    page.any(is_prose) and (labeled_look is none or labeled_look == heading.line.look)
  }
}

// Whether these begin with several chapters that have no text, as a table of contents does.
fn lists_chapters(casts: [Cast]) -> Bool {
  in_a_row = casts[..casts.find_where(cast => not cast.role.is_heading()) else casts.size]
  in_a_row.count(cast => cast.line.label?.kind == :chapter) > 1
}

// Where the passage that has the first sentence begins, with any headings above it on its page.
fn first_prose(casts: [Cast]) -> Size {
  claim result <= casts.size

  var start = casts.find_where(is_sentence) else casts.find_where(is_prose) else return 0
  while start > 0 and is_prose(casts[start - 1]) and not casts[start].line.starts_page {
    start -= 1
  }

  while start > 0 and casts[start - 1].role.is_heading() and not casts[start].line.starts_page {
    start -= 1
  }

  start
}

fn could_be_title_page(page: [Cast]) -> Bool {
  page.first_where(cast => cast.role.is_heading())?.line.starts_page != true
    and not page.any(has_story_label)
    and is_short(page)
}

fn has_story_label(cast: Cast) -> Bool {
  cast.role.is_heading()
    and cast.line.label is some(label)
    and label.kind != :number
    and not label.is_book
}

// A sample can stop after the manuscript's last text if no heading follows it, and after any text
// that isn't on a short part's page.
fn has_page_to_stop_on(story: [Cast]) -> Bool {
  if story.last_where(cast => cast.role != :ornament)?.role == :text { return true }
  var rest = story
  while not rest.is_empty() {
    page = rest[..places.first_page_size(rest)]
    if page.any(cast => cast.role == :text) and not is_short_part(page) { return true }
    rest = rest[page.size..]
  }

  false
}

fn is_short_part(page: [Cast]) -> Bool {
  found = page.filter_map(cast => if cast.role.is_heading() { cast.line.label?.kind } else { none })
  short_pages.is_for_part(found) and is_short(page)
}

fn is_short(page: [Cast]) -> Bool {
  short_pages.is_short(page.sum(cast => if cast.role == :text {
    words.count(cast.published_glyphs())
  } else {
    0
  }))
}

// "Book One", "Seven" and "Prologue to Murder" have labels too, but could be on a title page.
fn is_surely_a_chapter(cast: Cast) -> Bool {
  label = cast.line.label else return false
  cast.role.is_heading() and match label.kind {
    :chapter => true
    :part => false
    :named => label.tail != :run_on
    :number => label.number == 1
  }
}

// An ornament can pass too, as a row of dashes does.
fn is_prose(cast: Cast) -> Bool { not cast.role.is_heading() and cast.line.is_prose() }

fn is_sentence(cast: Cast) -> Bool {
  is_prose(cast) and cast.line.word_count >= min_sentence_words
}

fn prose_words(casts: [Cast]) -> Int {
  casts.sum(cast => if is_prose(cast) { cast.line.word_count } else { 0 })
}

// A line of verse can begin with "by" too.
fn names_author(cast: Cast) -> Bool {
  cast.line.is_byline() and not unicode.is_lower(cast.line.text.chars.get("by ".size) else ' ')
}

// The title has the word processor's style for one, or else is the largest line that stands out.
pub fn title(front: [Cast]) -> Line? {
  claim if result is some(line) {
    line.correction is not some(:ornament | :omit) and any cast in front { cast.line == line }
  }

  all = front.map(cast => cast.line).filter(line => line.correction is not some(:ornament | :omit))
  if all.first_where(line => line.paragraph.layout.is_title) is some(line) { return line }
  all.filter(could_be_title).min_by(line => -(line.look.larger_points else 0))
}

fn could_be_title(line: Line) -> Bool {
  line.look.stands_out()
    and line.is_short()
    and line.has_words()
    and not line.is_byline()
    and not roles.is_named(line)
    and line.ending() != '.'
    and not line.text.has('@')
}

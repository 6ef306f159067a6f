// Takes a second look at the page that the sample would open with. A series, an author's initial or
// a sentence about her agent can each pass for the story's start, and her address may be under it.
import ./book
import ./excerpt { Excerpt }
import ./front_matter
import ./roles { Cast }

// Returns the position of the story's first line, unless she corrects it.
pub fn story_start(guesses: [Cast]) -> Size {
  claim result <= guesses.size

  start = front_matter.first_guess(guesses)
  next = start + book.first_page_size(guesses[start..])
  if could_be_title_page(guesses[start..next]) and has_a_page(guesses[next..]) {
    next
  } else {
    start
  }
}

// Blank lines only part scenes, so her usual spacing doesn't matter to either of these.
fn could_be_title_page(page: [Cast]) -> Bool {
  page.first_where(cast => cast.role.is_heading())?.line.starts_page != true
    and not page.any(has_story_label)
    and excerpt.is_short(book.blocks_of(page, usual_blanks: 0))
}

// Whether some allowance would publish a page of these. None publishes an empty last chapter.
fn has_a_page(rest: [Cast]) -> Bool {
  _ = Excerpt.of([], book.blocks_of(rest, usual_blanks: 0), Int.max_value()) catch _ {
    return false
  }

  true
}

fn has_story_label(cast: Cast) -> Bool {
  cast.role.is_heading()
    and cast.line.label is some(label)
    and label.kind != :number
    and not label.is_book
}

// Where a line that will be published stands in the story, whose ornaments won't be.
import ./roles { Cast }

pub data Place {
  above: read Cast?,  // the last line before it that's published
  ornaments: [Cast],  // those between the two
  cast: read Cast,
  rest: [Cast],  // the story from this line on
}

pub fn Place.of(story: [Cast], at: Int) -> Place {
  last = story[..at].find_last_where(cast => cast.role != :ornament) else -1
  Place {
    above: story.get(last),
    ornaments: story[last + 1..at],
    cast: story[at],
    rest: story[at..],
  }
}

// The ornaments that end the story, if this is its last line to be published.
pub fn Place.closing_ornaments(self) -> [Cast] {
  after = @rest[1..]
  if after.all(cast => cast.role == :ornament) { after } else { [] }
}

// Whether one of the sample's pages ends above this line, and it heads the next.
pub fn Place.turns_page(self) -> Bool {
  @above?.role == :text and @cast.role.is_heading() and leads_to_chapter(@rest)
}

// Whether the headings that `rest` begins with include a chapter's, or what's left of one. An
// ornament among them only hides one that's a guess.
fn leads_to_chapter(rest: [Cast]) -> Bool {
  size = rest.find_where(cast => cast.role == :text)
  rest[..size else rest.size].any(cast => cast.line.correction == :chapter)
    or rest.first_where(cast => cast.role != :scene_heading)?.role is some(:chapter | :subtitle)
}

// How many lines come before the first heading of the story's second page.
pub fn first_page_size(story: [Cast]) -> Size {
  claim result <= story.size

  for at, cast in story {
    if cast.role != :ornament and Place.of(story, at).turns_page() { return at }
  }

  story.size
}

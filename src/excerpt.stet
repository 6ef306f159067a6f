// Picks the stopping point: the last pause in the story that's within the word allowance.
import ./book { Block }
import ./paragraphs { Glyph }
import ./words

pub type Allowance = Int where it >= 1, "has to be at least 1"

// The pages are made from this and nothing else.
pub type Excerpt {
  pub readonly title: List<Glyph>,
  pub readonly blocks: List<Block>,
  pub readonly word_count: Int,
  pub readonly allowance: Allowance,
}
  claim @word_count == total_words(@title, @blocks)
  claim @word_count <= @allowance

pub type NoExcerpt = no_text | first_scene_too_long(words: Int)

pub NoExcerpt is Shown {
  fn text(self) -> LogLine {
    match self {
      :no_text => "the manuscript has no text to publish"
      :first_scene_too_long(needed) =>
        "the allowance is too small. It takes {needed} words to reach the end of the first scene"
    }
  }
}

spec fn total_words(title: [Glyph], blocks: [Block]) -> Int {
  words.count(title) + blocks.sum(block => words.count(block.glyphs))
}

// Whether the first `size` blocks end with a scene's or a chapter's last paragraph.
pub spec fn ends_at_boundary(story: [Block], size: Int) -> Bool {
  0 < size <= story.size
    and story[size - 1].kind != :heading
    and story[size - 1].kind != :subtitle
    and (size == story.size or story[size].opens == :scene or story[size].opens == :chapter)
}

// All of the page that the block at this position is on.
spec fn page_around(story: [Block], at: Int) -> [Block] {
  block = story.get(at) else return []
  if at > 0 and block.opens != :chapter { return page_around(story, at - 1) }
  more = story[at + 1..].find_where(later => later.opens == :chapter) else return story[at..]
  story[at..at + 1 + more]
}

// Whether the first `size` blocks end on a part's page of under 100 words, with more to come.
pub spec fn ends_on_short_part(story: [Block], size: Int) -> Bool {
  page = page_around(story, size - 1)
  headings = page.filter(block => block.kind is :heading | :subtitle)
  text = page.filter(block => block.kind is not :heading | :subtitle)
  size < story.size
    and headings.any(heading => heading.label == :part)
    and headings.all(heading => heading.label is none | some(:part))
    and text.sum(block => words.count(block.glyphs)) < 100
}

spec fn is_allowed(title: [Glyph], story: [Block], size: Int, allowance: Int) -> Bool {
  ends_at_boundary(story, size)
    and not ends_on_short_part(story, size)
    and total_words(title, story[..size]) <= allowance
}

pub fn Excerpt.of(title: [Glyph], story: [Block], allowance: Allowance) -> Excerpt {
  claim if succeeds { result.allowance == allowance and result.title == title }
  claim if succeeds { ends_at_boundary(story, result.blocks.size) }
  claim if succeeds { not ends_on_short_part(story, result.blocks.size) }

  // It's the story from its start, with nothing skipped, moved or changed.
  claim if succeeds { result.blocks == story[..result.blocks.size] }

  // It stops as late as it may, and only gives up if there's nowhere to stop.
  claim if succeeds {
    every size in result.blocks.size + 1..=story.size {
      not is_allowed(title, story, size, allowance)
    }
  }

  claim if fails {
    every size in 0..=story.size { not is_allowed(title, story, size, allowance) }
  }

  var total: Int = words.count(title), stop = 0, word_count = 0, needed: Int? = none
  for at, block in story {
    invariant total == total_words(title, story[..at])
    invariant if stop > 0 {
      is_allowed(title, story, stop, allowance) and word_count == total_words(title, story[..stop])
    }

    invariant every size in stop + 1..=at { not is_allowed(title, story, size, allowance) }

    total += words.count(block.glyphs)
    if not is_pause(block, story.get(at + 1)) { continue }
    if total <= allowance {
      stop = at + 1
      word_count = total
    } else if needed is none {
      needed = total
    }
  }

  if stop == 0 {
    fail if needed is some(count) {
      NoExcerpt.first_scene_too_long(count)
    } else {
      NoExcerpt.no_text
    }
  }

  Excerpt { title, blocks: story[..stop], word_count, allowance }
}

fn is_pause(last: Block, next: read Block?) -> Bool {
  last.kind is not :heading | :subtitle and next?.opens != :nothing
}

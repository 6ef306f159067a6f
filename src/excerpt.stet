// Picks the stopping point: the last pause in the story that's within the word allowance.
import ./book { Block }
import ./paragraphs { Glyph }
import ./shop { Address, Link }
import ./short_pages
import ./words

pub type Allowance = Int where it >= 1, "has to be at least 1"

// The pages are made from this and nothing else.
pub type Excerpt {
  pub readonly title: List<Glyph>,
  pub readonly blocks: List<Block>,
  pub readonly link: Link?,      // to the shop, if she gave an address
  pub readonly word_count: Int,  // of all that's published, even in the link
  pub readonly allowance: Allowance,
}
  claim @word_count == total_words(@title, @blocks + named_by(@link))
  claim @word_count <= @allowance

pub type NoExcerpt = no_text | only_short_parts | first_scene_too_long(words: Int)

pub NoExcerpt is Shown {
  fn text(self) -> LogLine {
    match self {
      :no_text => "the manuscript has no text to publish"
      :only_short_parts => "there's nowhere to stop but on a part's page of under 100 words"
      :first_scene_too_long(needed) =>
        "the allowance is too small. It takes {needed} words to reach the end of the first scene"
    }
  }
}

pub spec fn total_words(title: [Glyph], blocks: [Block]) -> Int {
  words.count(title) + blocks.sum(block => words.count(block.glyphs))
}

pub spec fn named_by(link: Link?) -> [Block] {
  if link is some(given) { given.headings } else { [] }
}

// Whether the first `size` blocks end with a scene's or a chapter's last paragraph.
pub spec fn ends_at_boundary(story: [Block], size: Int) -> Bool {
  0 < size <= story.size
    and story[size - 1].kind != :heading
    and story[size - 1].kind != :subtitle
    and (size == story.size or story[size].opens == :scene or story[size].opens == :chapter)
}

// All of the page that the block at this position is on.
spec fn page_around(story: [Block], at: Int) -> [Block] {
  block = story.get(at) else return []
  if at > 0 and block.opens != :chapter { return page_around(story, at - 1) }
  more = story[at + 1..].find_where(later => later.opens == :chapter) else return story[at..]
  story[at..at + 1 + more]
}

spec fn is_heading(block: Block) -> Bool { block.kind is :heading | :subtitle }

spec fn is_part_under_100_words(page: [Block]) -> Bool {
  (any block in page { is_heading(block) and block.label == :part })
    and (every block in page { not is_heading(block) or block.label is none | some(:part) })
    and page.sum(block => if is_heading(block) { 0 } else { words.count(block.glyphs) }) < 100
}

// Whether the first `size` blocks end on such a page, with more of the story to come.
pub spec fn ends_on_short_part(story: [Block], size: Int) -> Bool {
  size < story.size and is_part_under_100_words(page_around(story, size - 1))
}

spec fn is_allowed(title: [Glyph], story: [Block], size: Int, allowance: Int) -> Bool {
  ends_at_boundary(story, size)
    and not ends_on_short_part(story, size)
    and total_words(title, story[..size]) <= allowance
}

// The headings of the chapter that opens just after the first `size` blocks, if one does.
pub spec fn headings_after(story: [Block], size: Int) -> [Block] {
  if story.get(size)?.opens != :chapter { return [] }
  page = page_around(story, size)
  page[..page.find_where(block => not is_heading(block)) else page.size]
}

pub fn Excerpt.of(
  title: [Glyph],
  story: [Block],
  allowance: Allowance,
  buy: Address? = none,
) -> Excerpt {
  claim if succeeds { result.allowance == allowance and result.title == title }
  claim if succeeds { ends_at_boundary(story, result.blocks.size) }
  claim if succeeds { not ends_on_short_part(story, result.blocks.size) }

  // It's the story from its start, with nothing skipped, moved or changed.
  claim if succeeds { result.blocks == story[..result.blocks.size] }

  // It stops as late as it may, and only gives up if there's nowhere to stop.
  claim if succeeds {
    every size in result.blocks.size + 1..=story.size {
      not is_allowed(title, story, size, allowance)
    }
  }

  // It has a link just if she gave an address, and to that one.
  claim if succeeds { result.link?.address == buy }

  // That names all of the next chapter's headings if they fit too, and otherwise none.
  claim if succeeds and result.link is some(link) {
    next = headings_after(story, result.blocks.size)
    fits = total_words(title, result.blocks + next) <= allowance
    link.headings == if fits { next } else { [] }
  }

  claim if fails {
    every size in 0..=story.size { not is_allowed(title, story, size, allowance) }
  }

  var total: Int = words.count(title), stop = 0, word_count = 0, needed: Int? = none
  var is_on_short_part = false
  for at, block in story {
    invariant total == total_words(title, story[..at])
    invariant if stop > 0 {
      is_allowed(title, story, stop, allowance) and word_count == total_words(title, story[..stop])
    }

    invariant every size in stop + 1..=at { not is_allowed(title, story, size, allowance) }
    invariant if at > 0 {
      is_on_short_part == is_part_under_100_words(page_around(story, at - 1))
    }

    total += words.count(block.glyphs)
    if at == 0 or block.opens == :chapter { is_on_short_part = is_short_part(page_from(story, at)) }

    next = story.get(at + 1)
    if not is_boundary(block, next) or (is_on_short_part and next is not none) { continue }
    if total <= allowance {
      stop = at + 1
      word_count = total
    } else if needed is none {
      needed = total
    }
  }

  if stop == 0 {
    fail if needed is some(count) {
      NoExcerpt.first_scene_too_long(count)
    } else if story.any(block => text_words(block) > 0) {
      NoExcerpt.only_short_parts
    } else {
      NoExcerpt.no_text
    }
  }

  link = buy.map(address => Link {
    address,
    headings: headings_to_name(story, stop, spare_words: allowance - word_count),
  })

  Excerpt {
    title,
    blocks: story[..stop],
    link,
    word_count: word_count + words_in_link(link),
    allowance,
  }
}

// What the title and the blocks count to. A longer excerpt would have gone on from this.
pub fn Excerpt.words_before_link(self) -> Int { @word_count - words_in_link(@link) }

fn words_in_link(link: Link?) -> Int {
  if link is some(given) { words_in(given.headings) } else { 0 }
}

// The next chapter's headings are her words too, so they have to fit in what the excerpt leaves.
fn headings_to_name(story: [Block], stop: Int, spare_words: Int) -> [Block] {
  if story.get(stop)?.opens != :chapter { return [] }
  headings = heading_of(page_from(story, stop))
  if words_in(headings) <= spare_words { headings } else { [] }
}

pub fn heading_of(chapter: [Block]) -> [Block] {
  chapter[..chapter.find_where(block => not block.kind.is_heading()) else chapter.size]
}

fn words_in(blocks: [Block]) -> Int { blocks.sum(block => words.count(block.glyphs)) }

fn page_from(story: [Block], start: Int) -> [Block] {
  rest = story[start + 1..]
  size = 1 + (rest.find_where(block => block.opens == :chapter) else rest.size)
  story[start..start + size]
}

fn is_short_part(page: [Block]) -> Bool {
  claim result == is_part_under_100_words(page)

  found = page.filter_map(block => if block.kind.is_heading() { block.label } else { none })
  short_pages.is_for_part(found) and short_pages.is_short(page.sum(text_words))
}

fn text_words(block: Block) -> Int {
  if block.kind.is_heading() { 0 } else { words.count(block.glyphs) }
}

fn is_boundary(last: Block, next: read Block?) -> Bool {
  not last.kind.is_heading() and next?.opens != :nothing
}

// Puts the decisions about each line together into chapters and scenes.
import ./block_doubts
import ./breaks { Decision }
import ./corrections { Corrections }
import ./doubts { Doubt }
import ./emphasis
import ./front_matter
import ./labels
import ./lines { Line }
import ./paragraphs { Glyph }
import ./places { Place }
import ./roles { Cast }
import ./words

pub type Kind = heading | subtitle | prose | centered | flush_right | inset

pub fn Kind.is_heading(self) -> Bool { self is :heading | :subtitle }

// One paragraph as it will be published. Ornaments and blank lines have become `opens`.
pub data Block {
  kind: Kind,
  opens: breaks.Opening,
  label: labels.Kind?,  // Text can begin with one too.
  glyphs: List<Glyph>,
  doubts: List<Doubt> = [],
}

pub data Book {
  title: List<Glyph>,  // It's empty if there's none.
  is_title_guessed: Bool,
  is_start_guessed: Bool,
  front_doubts: List<Doubt>,    // about what was left out of the lines before the story
  left_out: List<List<Glyph>>,  // the other lines that came before the story
  usual_blanks: Size,           // between paragraphs of one scene
  blocks: List<Block>,
}

pub fn Book.of(all: [Line], given_title: Str? = none, corrections_file: Str = "") -> Book {
  // The blocks are the story's lines as they're corrected, from her start or else the guessed one.
  claim if succeeds and roles.cast(all) returns guessed {
    last Corrections.of(file, searched, found_start) returned asked
      and found_start == front_matter.story_start(guessed)
      and file == corrections_file
      and identical(searched, guessed)
      and last Corrections.apply(applied, original) returned casts
      and identical(applied, asked)
      and identical(original, guessed)
      and last corrections.without_omitted(rest) returned kept
      and identical(rest, casts[asked.start else found_start..])
      and has_own_words(result.blocks, without_ornaments(kept))
      and opens_at_pauses(result.blocks, kept, result.usual_blanks)
  }

  claim if corrections_file == "" { succeeds }

  // The harm: something that she omits, or that comes before her start, could be published.
  claim if succeeds {
    last Corrections.of(_, _, _) returned asked and every block in result.blocks {
      any at, line in all {
        asked.may_publish(at) and emphasis.keeps_words(block.glyphs, line.paragraph.glyphs)
      }
    }
  }

  // The title is the one that she gave, or else has the words of a line that she doesn't omit.
  claim if succeeds {
    if given_title is some(typed) {
      result.title.map(glyph => glyph.char) == typed.chars.remaining()
    } else {
      result.title.size == 0
        or (last Corrections.of(_, _, _) returned asked and any at, line in all {
          asked.by_position.get(at) != :omit
            and emphasis.keeps_words(result.title, line.paragraph.glyphs)
        })
    }
  }

  guesses = roles.cast(all)
  guessed_start = front_matter.story_start(guesses)
  given = Corrections.of(corrections_file, guesses, guessed_start)
  var front = given.apply(guesses)
  story = corrections.without_omitted(front.split_off(given.start else guessed_start))
  found = if given_title is none { front_matter.title(front) } else { none }
  title: List<Glyph> = if found is some(line) {
    emphasis.infer(line.paragraph.glyphs, underlining_is_emphasis: false)
  } else {
    (given_title else "").char_list().map(char => Glyph { char })
  }

  prove every cast in story {
    any at, line in all {
      given.may_publish(at) and cast.line.paragraph == line.paragraph
    }
  }

  usual_blanks = breaks.usual_gap(story)
  Book {
    title,
    is_title_guessed: found is not none,
    is_start_guessed: given.start is none,
    front_doubts: block_doubts.losses_of(front),
    left_out: front
      .filter(cast => cast.line != found and cast.line.correction != :omit)
      .map(cast => cast.line.paragraph.glyphs),
    usual_blanks,
    blocks: blocks_of(story, usual_blanks),
  }
}

spec fn without_ornaments(story: [Cast]) -> [Cast] { story.filter(cast => cast.role != :ornament) }

// Whether each block has its line's words, italics and label, and is a heading just if the line is.
spec fn has_own_words(blocks: [Block], published: [Cast]) -> Bool {
  blocks.size == published.size and every at, block in blocks {
    emphasis.keeps_words(block.glyphs, published[at].line.paragraph.glyphs)
      and block.label == published[at].line.label?.kind
      and (block.kind is :heading | :subtitle) == (published[at].role != :text)
  }
}

// For each line that's published, whether it's a heading, or she says that it starts a scene, or it
// comes just after an ornament and she doesn't say otherwise.
spec fn marked_starts(story: [Cast]) -> [Bool] {
  last = story.last() else return []
  earlier = story[..story.size - 1]
  if last.role == :ornament { return marked_starts(earlier) }
  follows_ornament = earlier.last()?.role == :ornament
  marked_starts(earlier) + [
    last.role != :text
      or last.line.correction == :scene
      or (follows_ornament and last.line.correction != :same_scene),
  ]
}

// How many words the scene that these blocks end with has, without its headings.
spec fn last_scene_words(blocks: [Block]) -> Int {
  last = blocks.last() else return 0
  own = if last.kind is :heading | :subtitle { 0 } else { words.count(last.glyphs) }
  if last.opens == :nothing { last_scene_words(blocks[..blocks.size - 1]) + own } else { own }
}

// Whether scenes and chapters open where the manuscript pauses, and nowhere else.
spec fn opens_at_pauses(blocks: [Block], story: [Cast], usual_blanks: Int) -> Bool {
  published = without_ornaments(story)
  is_marked = marked_starts(story)
  blocks.size == published.size and blocks.size == is_marked.size and every at in 1..blocks.size {
    line = published[at].line
    follows_gap =
      (line.starts_page or line.blanks_before > usual_blanks) and line.correction != :same_scene
    follows_text = published[at - 1].role == :text
    match blocks[at].opens {
      :chapter => follows_text and published[at].role != :text
      :scene =>
        follows_text and (is_marked[at] or (follows_gap and last_scene_words(blocks[..at]) >= 40))
      :nothing => not (follows_text and is_marked[at])
    }
  }
}

fn blocks_of(story: [Cast], usual_blanks: Int) -> List<Block> {
  claim has_own_words(result, without_ornaments(story))
  claim opens_at_pauses(result, story, usual_blanks)

  var blocks = List<Block>(), scene_words = 0
  for at, cast in story {
    invariant has_own_words(blocks, without_ornaments(story[..at]))
    invariant opens_at_pauses(blocks, story[..at], usual_blanks)
    invariant if story[..at].find_last_where(done => done.role != :ornament) is some(last) {
      blocks.size > 0 and identical(without_ornaments(story[..at])[blocks.size - 1], story[last])
    } else {
      blocks.size == 0
    }

    invariant scene_words == last_scene_words(blocks)

    if cast.role == :ornament { continue }
    place = Place.of(story, at)
    block = block_of(place, breaks.decide(place, usual_blanks, scene_words))
    if block.opens != :nothing { scene_words = 0 }

    // The allowance counts what's published, which can have fewer words than the line as typed.
    if cast.role == :text { scene_words += words.count(block.glyphs) }
    blocks.push(block)
  }

  blocks
}

fn block_of(place: Place, decision: Decision) -> Block {
  claim emphasis.keeps_words(result.glyphs, place.cast.line.paragraph.glyphs)

  glyphs = place.cast.published_glyphs()
  doubts = block_doubts.gather(place, decision, glyphs)
  Block {
    kind: kind_of(place),
    opens: decision.opens,
    label: place.cast.line.label?.kind,
    glyphs,
    doubts,
  }
}

fn kind_of(place: Place) -> Kind {
  if place.cast.role.is_heading() {
    return if place.above is some(above) and above.role.is_heading() { :subtitle } else { :heading }
  }

  look = place.cast.line.look
  match look.align {
    :center => :centered
    :end => :flush_right
    :start => if look.is_inset { :inset } else { :prose }
  }
}

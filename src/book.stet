// Puts the decisions about each line together into chapters and scenes.
import unicode
import ./breaks { Decision }
import ./corrections { Corrections }
import ./doubts { Doubt }
import ./emphasis
import ./first_page
import ./front_matter
import ./roles { Cast }
import ./labels
import ./lines { Line }
import ./paragraphs { Glyph }
import ./words

pub type Kind = heading | subtitle | prose | centered | flush_right | inset
pub type Opening = nothing | scene | chapter

// One paragraph as it will be published. Ornaments and blank lines have become `opens`.
pub data Block {
  kind: Kind,
  opens: Opening,
  label: labels.Kind?,  // Text can begin with one too.
  glyphs: List<Glyph>,
  doubts: List<Doubt> = [],
}

pub data Book {
  title: List<Glyph>,  // It's empty if there's none.
  is_title_guessed: Bool,
  is_start_guessed: Bool,
  front_doubts: List<Doubt>,    // about what was left out of the lines before the story
  left_out: List<List<Glyph>>,  // the other lines that came before the story
  usual_blanks: Size,           // between paragraphs of one scene
  blocks: List<Block>,
}

pub fn Book.of(all: [Line], given_title: Str? = none, corrections_file: Str = "") -> Book {
  // The blocks are the story's lines as they're corrected, from her start or else the guessed one.
  claim if succeeds and roles.cast(all) returns guessed {
    last Corrections.of(file, searched, found_start) returned asked
      and found_start == first_page.story_start(guessed)
      and file == corrections_file
      and identical(searched, guessed)
      and last Corrections.apply(applied, original) returned casts
      and identical(applied, asked)
      and identical(original, guessed)
      and last corrections.without_omitted(rest) returned kept
      and identical(rest, casts[asked.start else found_start..])
      and has_own_words(result.blocks, without_ornaments(kept))
      and opens_at_pauses(result.blocks, kept, result.usual_blanks)
  }

  claim if corrections_file == "" { succeeds }

  // The harm: something that she omits, or that comes before her start, could be published.
  claim if succeeds {
    last Corrections.of(_, _, _) returned asked and every block in result.blocks {
      any at, line in all {
        asked.may_publish(at) and emphasis.keeps_words(block.glyphs, line.paragraph.glyphs)
      }
    }
  }

  // The title is the one that she gave, or else has the words of a line that she doesn't omit.
  claim if succeeds {
    if given_title is some(typed) {
      result.title.map(glyph => glyph.char) == typed.chars.remaining()
    } else {
      result.title.size == 0
        or (last Corrections.of(_, _, _) returned asked and any at, line in all {
          asked.by_position.get(at) != :omit
            and emphasis.keeps_words(result.title, line.paragraph.glyphs)
        })
    }
  }

  guesses = roles.cast(all)
  guessed_start = first_page.story_start(guesses)
  given = Corrections.of(corrections_file, guesses, guessed_start)
  var front = given.apply(guesses)
  story = corrections.without_omitted(front.split_off(given.start else guessed_start))
  found = if given_title is none { front_matter.title(front) } else { none }
  title: List<Glyph> = if found is some(line) {
    emphasis.infer(line.paragraph.glyphs, underlining_is_emphasis: false)
  } else {
    (given_title else "").char_list().map(char => Glyph { char })
  }

  prove every cast in story {
    any at, line in all {
      given.may_publish(at) and cast.line.paragraph == line.paragraph
    }
  }

  usual_blanks = breaks.usual_gap(story)
  Book {
    title,
    is_title_guessed: found is not none,
    is_start_guessed: given.start is none,
    front_doubts: losses_of(front),
    left_out: front
      .filter(cast => cast.line != found and cast.line.correction != :omit)
      .map(cast => cast.line.paragraph.glyphs),
    usual_blanks,
    blocks: blocks_of(story, usual_blanks),
  }
}

spec fn without_ornaments(story: [Cast]) -> [Cast] { story.filter(cast => cast.role != :ornament) }

// Whether each block has its line's words, italics and label, and is a heading just if the line is.
spec fn has_own_words(blocks: [Block], published: [Cast]) -> Bool {
  blocks.size == published.size and every at, block in blocks {
    emphasis.keeps_words(block.glyphs, published[at].line.paragraph.glyphs)
      and block.label == published[at].line.label?.kind
      and (block.kind is :heading | :subtitle) == (published[at].role != :text)
  }
}

// For each line that's published, whether it's a heading, or she says that it starts a scene, or it
// comes just after an ornament and she doesn't say otherwise.
spec fn marked_starts(story: [Cast]) -> [Bool] {
  last = story.last() else return []
  earlier = story[..story.size - 1]
  if last.role == :ornament { return marked_starts(earlier) }
  follows_ornament = earlier.last()?.role == :ornament
  marked_starts(earlier) + [
    last.role != :text
      or last.line.correction == :scene
      or (follows_ornament and last.line.correction != :same_scene),
  ]
}

// How many words the scene that these blocks end with has, without its headings.
spec fn last_scene_words(blocks: [Block]) -> Int {
  last = blocks.last() else return 0
  own = if last.kind is :heading | :subtitle { 0 } else { words.count(last.glyphs) }
  if last.opens == :nothing { last_scene_words(blocks[..blocks.size - 1]) + own } else { own }
}

// Whether scenes and chapters open where the manuscript pauses, and nowhere else.
spec fn opens_at_pauses(blocks: [Block], story: [Cast], usual_blanks: Int) -> Bool {
  published = without_ornaments(story)
  is_marked = marked_starts(story)
  blocks.size == published.size and blocks.size == is_marked.size and every at in 1..blocks.size {
    line = published[at].line
    follows_gap =
      (line.starts_page or line.blanks_before > usual_blanks) and line.correction != :same_scene
    follows_text = published[at - 1].role == :text
    match blocks[at].opens {
      :chapter => follows_text and published[at].role != :text
      :scene =>
        follows_text and (is_marked[at] or (follows_gap and last_scene_words(blocks[..at]) >= 40))
      :nothing => not (follows_text and is_marked[at])
    }
  }
}

pub fn blocks_of(story: [Cast], usual_blanks: Int) -> List<Block> {
  claim has_own_words(result, without_ornaments(story))
  claim opens_at_pauses(result, story, usual_blanks)

  // Within the story, nothing but an ornament, a heading or a correction ends a scene of under 40
  // words.
  claim every at in 1..result.size {
    if result[at].opens != :nothing {
      marked_starts(story)[at] or last_scene_words(result[..at]) >= 40
    }
  }

  var blocks = List<Block>(), after_last = 0, scene_words = 0
  for at, cast in story {
    invariant has_own_words(blocks, without_ornaments(story[..at]))
    invariant opens_at_pauses(blocks, story[..at], usual_blanks)
    invariant (after_last == 0) == (blocks.size == 0)
    invariant if after_last > 0 {
      identical(without_ornaments(story[..at])[blocks.size - 1], story[after_last - 1])
    }

    invariant if after_last == at and at > 0 { story[at - 1].role != :ornament }
    invariant after_last == at or story[at - 1].role == :ornament
    invariant scene_words == last_scene_words(blocks)
    invariant every i in 1..blocks.size {
      if blocks[i].opens != :nothing {
        marked_starts(story[..at])[i] or last_scene_words(blocks[..i]) >= 40
      }
    }

    if cast.role == :ornament { continue }
    above = story.get(after_last - 1)
    ornaments = story[after_last..at]
    after_last = at + 1

    var block = block_of(cast)
    if above is not some(previous) {
      block.opens = :chapter
    } else if previous.role != :text {
      // Headings in a row are one heading, and their text follows with no pause.
      if cast.role != :text { block.kind = :subtitle }
    } else if cast.role != :text {
      block.opens = if leads_to_chapter(story[at..]) { :chapter } else { :scene }
    } else {
      decision = breaks.decide(previous.line, ornaments, cast.line, usual_blanks, scene_words)
      if decision.is_break { block.opens = :scene }
      if decision.doubt is some(doubt) { block.doubts.insert(0, doubt) }
    }

    if cast.line.paragraph.layout.is_in_table and above?.line.paragraph.layout.is_in_table != true {
      block.doubts.push(:table_cell)
    }

    // A correction took away the heading above it.
    if block.opens != :nothing and cast.doubt == :guessed_subtitle {
      block.doubts[0] = :guessed_chapter
    }

    block.doubts.append(losses_of(ornaments))
    rest = story[at + 1..]
    if rest.all(later => later.role == :ornament) { block.doubts.append(losses_of(rest)) }

    // These say whether there's a break, whatever an emptied paragraph may have meant.
    if cast.line.correction is some(:chapter | :scene | :same_scene) {
      block.doubts.retain(doubt => doubt != :emptied_paragraph)
    }

    if block.opens != :nothing { scene_words = 0 }

    // The allowance counts what's published, which can have fewer words than the line as typed.
    if cast.role == :text { scene_words += words.count(block.glyphs) }
    blocks.push(block)
  }

  blocks
}

fn losses_of(casts: [Cast]) -> List<Doubt> {
  Set.of(casts.flat_map(cast => cast.line.losses())).keys().map(doubts.of_loss)
}

// How many lines come before the first heading of the story's second page.
pub fn first_page_size(story: [Cast]) -> Size {
  claim result <= story.size

  var follows_text = false
  for at, cast in story {
    if cast.role == :ornament { continue }
    if follows_text and cast.role != :text and leads_to_chapter(story[at..]) { return at }
    follows_text = cast.role == :text
  }

  story.size
}

// Whether the headings that `rest` begins with include a chapter's, or what's left of one. An
// ornament among them only hides one that's a guess.
fn leads_to_chapter(rest: [Cast]) -> Bool {
  size = rest.find_where(cast => cast.role == :text)
  rest[..size else rest.size].any(cast => cast.line.correction == :chapter)
    or rest.first_where(cast => cast.role != :scene_heading)?.role is some(:chapter | :subtitle)
}

fn block_of(cast: Cast) -> Block {
  claim emphasis.keeps_words(result.glyphs, cast.line.paragraph.glyphs)

  typed = cast.line.paragraph.glyphs
  is_text = cast.role == :text
  glyphs = emphasis.infer(typed, underlining_is_emphasis: is_text)

  var found = cast.line.losses().map(doubts.of_loss)
  if cast.doubt is some(doubt) { found.insert(0, doubt) }
  if glyphs.size < typed.size { found.push(:typed_emphasis) }
  if glyphs.any(glyph => emphasis.is_marker(glyph.char)) { found.push(:stray_marker) }
  if is_text and typed.any(glyph => glyph.is_underlined) { found.push(:underlining) }
  if cast.line.paragraph.is_reformatted { found.push(:reformatted) }
  if may_have_note(cast.line.text) { found.push(:note_to_self) }

  kind: Kind = if is_text { text_kind(cast.line.look) } else { :heading }
  Block { kind, opens: :nothing, label: cast.line.label?.kind, glyphs, doubts: found }
}

fn text_kind(look: lines.Look) -> Kind {
  match look.align {
    :center => :centered
    :end => :flush_right
    :start => if look.is_inset { :inset } else { :prose }
  }
}

fn may_have_note(text: Str) -> Bool {
  text.has('[')
    or text.has('{')
    or unicode
      .split_where(text, char => not unicode.is_letter(char))
      .any(word => word is "TK" | "TODO")
}

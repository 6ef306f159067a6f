// Tells the novelist what was published, and lists the formatting decisions that were uncertain.
import printf
import unicode
import ./book { Block, Book }
import ./excerpt { Excerpt }
import ./pages
import ./paragraphs { Glyph }
import ./words

// She finds a paragraph by searching for this many of its words.
const quoted_words = 8

type Section { heading: Text, notes: List<Text> }

pub fn write(whole: Book, sample: Excerpt) -> Text {
  var sections: List<Section> = [Section { heading: "Before the story", notes: front_notes(whole) }]
  for chapter in pages.chapters(sample.blocks) {
    sections.push(Section { heading: pages.chapter_label(chapter), notes: block_notes(chapter) })
  }

  sections.push(Section { heading: "Where the excerpt ends", notes: ending_notes(whole, sample) })
  sections.push(Section {
    heading: "After the excerpt, where a break may have been missed",
    notes: missed_break_notes(whole, sample),
  })

  sections.retain(section => not section.notes.is_empty())
  count = sections.sum(section => section.notes.size)
  var text = summary(whole, sample) + "\n{count.with_noun("decision", "decisions")} to check.\n"
  for section in sections {
    text.add("\n{printf.replace_control_chars(section.heading)}\n")
    for note in section.notes { text.add("  {printf.replace_control_chars(note)}\n") }
  }

  text
}

fn summary(whole: Book, sample: Excerpt) -> Text {
  last = sample.blocks.last() else panic("an excerpt ends with a paragraph")
  next = whole.blocks.get(sample.blocks.size)
  place = match next?.opens {
    none => "the manuscript"
    some(:chapter) => "a chapter"
    some(_) => "a scene"
  }

  chapter_count = pages.chapters(sample.blocks).size
  var text = "Published {sample.word_count.with_commas()} of the {sample.allowance.with_commas()}"
    + " words allowed, in {chapter_count.with_noun("chapter", "chapters")}.\n"
    + "It stops at the end of {place}: {printf.replace_control_chars(last_words(last.glyphs))}\n"

  if next is some(block)
      and block.doubts.first_where(doubt => doubt.made_a_break()) is some(doubt) {
    text.add(
      "That break is a guess. {printf.replace_control_chars(note(block.glyphs, doubt.message))}\n"
    )
  }

  if sample.link is some(link) {
    wording = printf.replace_control_chars(pages.offer_wording(link))
    text.add("The link to the shop reads: {wording}\n")
  }

  text
}

fn front_notes(whole: Book) -> List<Text> {
  var notes = List<Text>()
  if whole.is_title_guessed {
    notes.push(note(whole.title, "taken as the title. --title sets another"))
  }

  if whole.is_start_guessed { notes.append(start_notes(whole)) }

  if whole.usual_blanks > 0 {
    gap = whole.usual_blanks.with_noun("blank line", "blank lines")
    notes.push("Most paragraphs have {gap} between them, so only a longer gap ends a scene")
  }

  notes
}

fn start_notes(whole: Book) -> List<Text> {
  var notes = whole.left_out.map(glyphs => note(glyphs, "left out, as part of the title page"))
  for doubt in whole.front_doubts { notes.push("The title page: {doubt.message}") }

  if whole.blocks.first() is some(first) and first.kind != :heading {
    notes.push(note(first.glyphs, "taken as the start of the story, though it has no heading"))
  }

  notes
}

fn block_notes(blocks: [Block]) -> List<Text> {
  blocks.flat_map(block => block.doubts.map(doubt => note(block.glyphs, doubt.message)))
}

fn ending_notes(whole: Book, sample: Excerpt) -> List<Text> {
  next = whole.blocks.get(sample.blocks.size) else return []
  next.doubts
    .filter(doubt => doubt.may_come_before())
    .map(doubt => note(next.glyphs, doubt.message))
}

// Had one of these been a break, the excerpt would have been longer.
fn missed_break_notes(whole: Book, sample: Excerpt) -> List<Text> {
  var notes = List<Text>(), total = sample.words_before_link()
  for block in whole.blocks[sample.blocks.size..] {
    if total > sample.allowance { break }
    total += words.count(block.glyphs)
    for doubt in block.doubts {
      if doubt.withheld_a_break() and block.opens == :nothing {
        notes.push(note(block.glyphs, doubt.message))
      }
    }
  }

  notes
}

fn note(glyphs: [Glyph], message: Str) -> Text { "{first_words(glyphs)}: {message}" }

fn first_words(glyphs: [Glyph]) -> Text {
  text = paragraphs.plain_text(glyphs)
  all = unicode.words(text)
  "[{all.first_items(quoted_words).join(" ")}{if all.size > quoted_words { " …" } else { "" }}]"
}

fn last_words(glyphs: [Glyph]) -> Text {
  text = paragraphs.plain_text(glyphs)
  all = unicode.words(text)
  "[{if all.size > quoted_words { "… " } else { "" }}{all.last_items(quoted_words).join(" ")}]"
}

// Gathers pieces into paragraphs, and tidies the spaces in them.
import unicode
import ./pieces { Loss, Piece }
import ./styles { Format, Layout, Position }

// A line break is '\n'.
pub data Glyph {
  char: Char,
  is_italic: Bool = false,
  is_bold: Bool = false,
  is_underlined: Bool = false,
  position: Position = :level,
}

pub data Paragraph {
  glyphs: List<Glyph> = [],  // It has no space at either end, so a blank paragraph has none at all.
  layout: Layout = Layout {},
  points: Int = 0,        // the size of its smallest text, so that a large initial doesn't count
  typed_indent: Int = 0,  // how many columns of spaces and tabs it began with
  losses: List<Loss> = [],
  is_reformatted: Bool = false,  // by a tracked change
}

pub fn plain_text(glyphs: [Glyph]) -> Text {
  claim result.chars.remaining() == glyphs.map(glyph => glyph.char)
  claim result.bytes == glyphs.flat_map(glyph => "{glyph.char}".bytes)

  var text = ""
  for glyph in glyphs { text.push_char(glyph.char) }

  text
}

// The words that these spell, with their italics, and with one space after each but an unfinished
// last one. Invisible characters are left out.
spec fn wording(glyphs: [Glyph]) -> [Glyph] {
  last = glyphs.last() else return []
  earlier = wording(glyphs[..glyphs.size - 1])
  if last.char.is_space() { return with_space(earlier) }
  if unicode.is_default_ignorable(last.char) { earlier } else { earlier + [last] }
}

spec fn with_space(words: [Glyph]) -> [Glyph] {
  if words.last() is some(last) and last.char != ' ' {
    words + [Glyph { char: ' ' }]
  } else {
    words
  }
}

// Whether these differ only in how wide their spaces are, and in invisible characters.
spec fn has_same_words(a: [Glyph], b: [Glyph]) -> Bool {
  with_space(wording(a)) == with_space(wording(b))
}

spec fn in_format(chars: [Char], format: Format) -> [Glyph] {
  chars.map(char => Glyph {
    char,
    is_italic: format.is_italic,
    is_bold: format.is_bold,
    is_underlined: format.is_underlined,
    position: format.position,
  })
}

// What she typed in these pieces. A tab or a line break is a space.
spec fn typed(all: [Piece]) -> [Glyph] {
  last = all.last() else return []
  earlier = typed(all[..all.size - 1])
  match last.content {
    :text(text, format) => earlier + in_format(text.chars.remaining(), format)
    :spaces(_) | :line_break => earlier + [Glyph { char: ' ' }]
    :loss(_) | :struck_space | :rejoin | :paragraph_end(_) => earlier
  }
}

// The pieces of each paragraph, up to and including its end.
spec fn ended(all: [Piece]) -> [[Piece]] {
  last = all.last() else return []
  earlier = all[..all.size - 1]
  if last.content is not :paragraph_end(_) { return ended(earlier) }
  ended(earlier) + [unended(earlier) + [last]]
}

// The pieces after the last paragraph's end.
spec fn unended(all: [Piece]) -> [Piece] {
  last = all.last() else return []
  if last.content is :paragraph_end(_) { [] } else { unended(all[..all.size - 1]) + [last] }
}

// Whether the paragraph makes no gap that its pieces don't have. Its page breaks are in its layout.
spec fn adds_no_gap(paragraph: Paragraph, own: [Piece]) -> Bool {
  is_blank = paragraph.glyphs.size == 0 and paragraph.losses.size == 0
  (any piece in own { piece.layout == paragraph.layout })
    and if is_blank { own.last()?.content == :paragraph_end(false) }
}

pub fn gather(all: [Piece]) -> List<Paragraph> {
  // Each paragraph has the words that she typed in it, in order and with their italics and
  // positions. No word is split in two or joined to the next.
  claim ended(all).size <= result.size <= ended(all).size + 1
  claim every at, own in ended(all) { has_same_words(result[at].glyphs, typed(own)) }

  // Settling can take away the last paragraph's end, and that doesn't lose its words.
  claim has_same_words(result.get(ended(all).size)?.glyphs else [], typed(unended(all)))

  // A paragraph that had text before settling is never taken for a blank line.
  claim every at, paragraph in result {
    adds_no_gap(paragraph, ended(all).get(at) else unended(all))
  }

  var paragraphs = List<Paragraph>(), open = Paragraph {}, is_rejoined = false
  for at, piece in all {
    invariant paragraphs.size == ended(all[..at]).size
    invariant every i, own in ended(all[..at]) { has_same_words(paragraphs[i].glyphs, typed(own)) }
    invariant wording(open.glyphs) == wording(typed(unended(all[..at])))
    invariant every i, own in ended(all[..at]) { adds_no_gap(paragraphs[i], own) }
    invariant if unended(all[..at]).size == 0 {
      open.glyphs.size == 0 and open.losses.size == 0 and not is_rejoined
    } else {
      any earlier in unended(all[..at]) { earlier.layout == open.layout }
    }

    invariant open.glyphs.size == 0 or not open.glyphs[0].char.is_space()

    if piece.content is :text(text, format) {
      proof same_start(
        open.glyphs,
        typed(unended(all[..at])),
        in_format(text.chars.remaining(), format),
      )
    }

    // A paragraph has the layout that its first words were written in.
    if open.glyphs.is_empty() and not is_rejoined { open.layout = piece.layout }

    if piece.changes.any(change => change.kind == :formatting) { open.is_reformatted = true }

    match piece.content {
      :text(text, format) => open.add_text(text, format)
      :spaces(columns) => open.add_space(Glyph { char: ' ' }, columns)
      :line_break => open.add_line_break()
      :loss(loss) => _ = open.losses.push_unique(loss)
      :struck_space => _ = open.losses.push_unique(:struck_text)
      :rejoin => is_rejoined = true
      :paragraph_end(had_text) => {
        if had_text and open.glyphs.is_empty() { open.losses.push(:emptied_paragraph) }
        paragraphs.push(replace(edit open, Paragraph {}).finished())
        is_rejoined = false
      }
    }
  }

  if not open.glyphs.is_empty() or not open.losses.is_empty() { paragraphs.push(open.finished()) }
  paragraphs
}

fn Paragraph.add_text(edit self, text: Str, format: Format) {
  claim wording(@glyphs) == wording(old @glyphs + in_format(text.chars.remaining(), format))

  Format { is_italic, is_bold, is_underlined, position, .. } = format
  spec var done: [Char] = []
  for char in text.chars {
    invariant done + _rest.chars.remaining() == text.chars.remaining()
    invariant wording(@glyphs) == wording(old @glyphs + in_format(done, format))

    spec done = done + [char]

    glyph = Glyph { char, is_italic, is_bold, is_underlined, position }
    if char is ' ' | '\t' | '\r' | '\n' {
      // In OpenDocument, any run of these is one space, and it doesn't indent a paragraph.
      @add_space(Glyph { ..glyph, char: ' ' }, 0)
    } else if char.is_space() {
      @add_space(glyph, 1)
    } else if not @glyphs.is_empty() {
      @points = min(@points, format.points)
      @glyphs.push(glyph)
    } else if not unicode.is_default_ignorable(char) {
      @points = format.points
      @glyphs.push(glyph)
    }
  }
}

fn Paragraph.add_space(edit self, space: Glyph, columns: u32) {
  claim if space.char.is_space() { wording(@glyphs) == with_space(wording(old @glyphs)) }

  match @glyphs.last() {
    none => @typed_indent += columns
    some(last) => if space.char != ' ' or not last.char.is_space() { @glyphs.push(space) }
  }
}

fn Paragraph.add_line_break(edit self) {
  claim wording(@glyphs) == with_space(wording(old @glyphs))

  if @glyphs.last()?.char == ' ' { _ = @glyphs.pop() }
  if not @glyphs.is_empty() { @glyphs.push(Glyph { char: '\n' }) }
}

fn Paragraph.finished(take self) -> Paragraph {
  claim has_same_words(result.glyphs, old @glyphs)
  claim if (old @glyphs).first() is some(first) and not first.char.is_space() {
    result.glyphs.size > 0
  }

  while @glyphs.last() is some(last) and last.char.is_space() {
    invariant has_same_words(@glyphs, old @glyphs)

    _ = @glyphs.pop()
  }

  self
}

// Two texts that are worded alike still are after the same is added to both.
proof fn same_start(a: [Glyph], b: [Glyph], more: [Glyph]) {
  require wording(a) == wording(b)
  claim wording(a + more) == wording(b + more)

  if more.size > 0 { same_start(a, b, more[..more.size - 1]) }
}

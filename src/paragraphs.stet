// Gathers pieces into paragraphs, and tidies the spaces in them.
import unicode
import ./pieces { Loss, Piece }
import ./styles { Format, Layout }

// A line break is '\n'.
pub data Glyph {
  char: Char,
  is_italic: Bool = false,
  is_bold: Bool = false,
  is_underlined: Bool = false,
}

pub data Paragraph {
  glyphs: List<Glyph> = [],  // It has no space at either end, so a blank paragraph has none at all.
  layout: Layout = Layout {},
  points: Int = 0,        // the size of its smallest text, so that a large initial doesn't count
  typed_indent: Int = 0,  // how many columns of spaces and tabs it began with
  losses: List<Loss> = [],
  is_reformatted: Bool = false,  // by a tracked change
}

pub fn plain_text(glyphs: [Glyph]) -> Text {
  var text = ""
  for glyph in glyphs { text.push_char(glyph.char) }
  text
}

pub fn gather(all: [Piece]) -> List<Paragraph> {
  var paragraphs = List<Paragraph>(), open = Paragraph {}, is_rejoined = false
  for piece in all {
    // A paragraph has the layout that its first words were written in.
    if open.glyphs.is_empty() and not is_rejoined { open.layout = piece.layout }

    if piece.changes.any(change => change.kind == :formatting) { open.is_reformatted = true }

    match piece.content {
      :text(text, format) => open.add_text(text, format)
      :spaces(columns) => open.add_space(Glyph { char: ' ' }, columns)
      :line_break => open.add_line_break()
      :loss(loss) => _ = open.losses.push_unique(loss)
      :rejoin => is_rejoined = true
      :paragraph_end(had_text) => {
        if had_text and open.glyphs.is_empty() { open.losses.push(:emptied_paragraph) }
        paragraphs.push(replace(edit open, Paragraph {}).finished())
        is_rejoined = false
      }
    }
  }

  if not open.glyphs.is_empty() or not open.losses.is_empty() { paragraphs.push(open.finished()) }
  paragraphs
}

fn Paragraph.add_text(edit self, text: Str, format: Format) {
  Format { is_italic, is_bold, is_underlined, .. } = format
  for char in text.chars {
    glyph = Glyph { char, is_italic, is_bold, is_underlined }
    if char is ' ' | '\t' | '\r' | '\n' {
      // In OpenDocument, any run of these is one space, and it doesn't indent a paragraph.
      @add_space(Glyph { ..glyph, char: ' ' }, 0)
    } else if char.is_space() {
      @add_space(glyph, 1)
    } else if not @glyphs.is_empty() {
      @points = min(@points, format.points)
      @glyphs.push(glyph)
    } else if not unicode.is_default_ignorable(char) {
      @points = format.points
      @glyphs.push(glyph)
    }
  }
}

fn Paragraph.add_space(edit self, space: Glyph, columns: u32) {
  match @glyphs.last() {
    none => @typed_indent += columns
    some(last) => if space.char != ' ' or not last.char.is_space() { @glyphs.push(space) }
  }
}

fn Paragraph.add_line_break(edit self) {
  if @glyphs.last()?.char == ' ' { _ = @glyphs.pop() }
  if not @glyphs.is_empty() { @glyphs.push(Glyph { char: '\n' }) }
}

fn Paragraph.finished(take self) -> Paragraph {
  while @glyphs.last() is some(last) and last.char.is_space() { _ = @glyphs.pop() }
  self
}

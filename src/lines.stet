// Describes each paragraph that has text by how it differs from the manuscript's ordinary prose.
import unicode
import ./characters { is_alphanumeric }
import ./labels { Label }
import ./paragraphs { Paragraph }
import ./pieces { Loss }
import ./requests { Correction }
import ./styles { Align }
import ./words

// Paragraphs that look alike are likely to have the same role. Italics aren't part of a look,
// since they're emphasis.
pub data Look {
  align: Align = :start,  // `start` is however the prose is aligned.
  is_inset: Bool = false,
  larger_points: Int? = none,  // its size, if that's larger than the prose's
  is_bold: Bool = false,
  is_capitals: Bool = false,
  is_heading: Bool = false,
}

pub data Line {
  paragraph: Paragraph,
  text: Text,
  word_count: Size,
  look: Look,
  label: Label?,
  blanks_before: Size,
  starts_page: Bool,
  losses_before: List<Loss>,      // those of the empty paragraphs before it
  losses_after: List<Loss> = [],  // and of those after it, if it's the last line
  correction: Correction? = none,
}

const max_short_words = 12
const max_titled_words = 40
const min_centering_columns = 15  // Three tabs push a short line toward the middle.

pub fn Look.stands_out(self) -> Bool {
  @align == :center or @larger_points is not none or @is_bold or @is_heading
}

pub fn Look.is_displayed(self) -> Bool { @align != :start or @is_inset }

pub fn Line.is_short(self) -> Bool { @word_count <= max_short_words }
pub fn Line.has_words(self) -> Bool { @text.chars.any(is_alphanumeric) }

// As in "Chapter Two: In Which Ida Lights the Lamp and a Ship Comes Too Near".
pub fn Line.has_long_title(self) -> Bool {
  max_short_words < @word_count <= max_titled_words
    and @label is some(label)
    and label.kind != :number
    and label.tail == :title
}

pub fn Line.is_long_heading(self) -> Bool {
  @has_long_title() and (@look.stands_out() or @starts_page)
}

// The last character that isn't a closing quote, a bracket or a marker of emphasis.
pub fn Line.ending(self) -> Char? {
  @paragraph.glyphs.last_where(glyph => not "\"'”’»)]*_".chars.has(glyph.char))?.char
}

pub fn Line.is_prose(self) -> Bool {
  is_long = not @is_short() and not @is_long_heading()
  @look.align == :start and (is_long or @ending() is some('.' | '?' | '!' | '…' | '—'))
}

pub fn Line.is_byline(self) -> Bool { @text.starts_with("by ") or @text == "by" }

// Whether nothing comes between this line and the one before it.
pub fn Line.follows_closely(self) -> Bool { @blanks_before == 0 and not @starts_page }

// What was left out of it or beside it. What an omitted paragraph lost is no matter.
pub fn Line.losses(self) -> List<Loss> {
  own: [Loss] = if @correction == :omit { [] } else { @paragraph.losses }
  Set.of(@losses_before + own + @losses_after).keys()
}

pub spec data Gap { blanks: Int, has_page_break: Bool }

// What comes after the last of these paragraphs that has text.
spec fn gap_after(all: [Paragraph]) -> Gap {
  last = all.last() else return Gap { blanks: 0, has_page_break: false }
  if last.glyphs.size > 0 {
    return Gap { blanks: 0, has_page_break: last.layout.ends_page }
  }

  earlier = gap_after(all[..all.size - 1])
  is_blank = last.losses.size == 0 and not last.layout.is_in_table
  Gap {
    blanks: earlier.blanks + if is_blank { 1 } else { 0 },
    has_page_break: earlier.has_page_break or last.layout.starts_page or last.layout.ends_page,
  }
}

// What comes before each paragraph that has text.
spec fn gaps(all: [Paragraph]) -> [Gap] {
  last = all.last() else return []
  earlier = all[..all.size - 1]
  if last.glyphs.size == 0 { gaps(earlier) } else { gaps(earlier) + [gap_after(earlier)] }
}

spec fn describes(line: Line, gap: Gap) -> Bool {
  line.text.chars.remaining() == line.paragraph.glyphs.map(glyph => glyph.char)
    and line.word_count == words.count(line.paragraph.glyphs)
    and line.correction is none
    and line.blanks_before == gap.blanks
    and line.starts_page == (gap.has_page_break or line.paragraph.layout.starts_page)
}

pub fn describe(all: [Paragraph]) -> List<Line> {
  // Each paragraph that has text is one line, unchanged and in order.
  claim result.map(line => line.paragraph) == all.filter(paragraph => paragraph.glyphs.size > 0)

  // A line has its own text, and just the blank lines and page breaks that come before it.
  claim result.size == gaps(all).size
    and every at, line in result { describes(line, gaps(all)[at]) }

  prose = commonest_setting(all)
  var lines = List<Line>(), blanks_before = 0, starts_page = false, losses = List<Loss>()
  for at, paragraph in all {
    invariant gap_after(all[..at]) == Gap { blanks: blanks_before, has_page_break: starts_page }

    if paragraph.layout.starts_page { starts_page = true }
    if paragraph.glyphs.is_empty() { losses.extend(paragraph.losses) }

    if not paragraph.glyphs.is_empty() {
      text = paragraphs.plain_text(paragraph.glyphs)
      word_count = words.count(paragraph.glyphs)
      lines.push(Line {
        paragraph,
        text,
        word_count,
        look: look_of(paragraph, word_count, prose),
        label: labels.of_line(text),
        blanks_before: replace(edit blanks_before, 0),
        starts_page: replace(edit starts_page, false),
        losses_before: replace(edit losses, []),
      })
    } else if paragraph.losses.is_empty() and not paragraph.layout.is_in_table {
      // A paragraph whose text was all left out wasn't meant as a gap.
      blanks_before += 1
    }

    if paragraph.layout.ends_page { starts_page = true }
  }

  if edit lines.last() is some(last) { last.losses_after = losses }

  lines
}

data Setting { align: Align, margin: Int, points: Int, is_bold: Bool }

fn Setting.of(paragraph: Paragraph) -> Setting {
  Setting {
    align: paragraph.layout.align,
    margin: paragraph.layout.margin,
    points: paragraph.points,
    is_bold: paragraph.glyphs.all(glyph => glyph.is_bold or glyph.char.is_space()),
  }
}

// The prose is set in whichever way most of the text is, leaving aside what's centered.
fn commonest_setting(all: [Paragraph]) -> Setting {
  var sizes = Map<Setting, Int>()
  for paragraph in all {
    if paragraph.glyphs.is_empty() or paragraph.layout.align == :center { continue }
    sizes.get_or_insert(Setting.of(paragraph), 0) += paragraph.glyphs.size
  }

  entries = sizes.entry_list()
  entries.max_by(entry => entry.value)?.key
    else Setting { align: :start, margin: 0, points: 12, is_bold: false }
}

fn look_of(paragraph: Paragraph, word_count: Size, prose: Setting) -> Look {
  own = Setting.of(paragraph)
  is_pushed_over = paragraph.typed_indent >= min_centering_columns and word_count <= max_short_words
  align: Align = if own.align != prose.align {
    own.align
  } else if is_pushed_over {
    :center
  } else {
    :start
  }

  Look {
    align,
    is_inset: align == :start and own.margin > prose.margin,
    larger_points: if own.points > prose.points { own.points } else { none },
    is_bold: own.is_bold and not prose.is_bold,
    is_capitals: paragraph.glyphs.all(glyph => not unicode.is_lower(glyph.char)),
    is_heading: paragraph.layout.is_heading,
  }
}

// Turns text into HTML that shows it with its italics, raised or lowered, and joins such HTML.
import markup
import ./paragraphs { Glyph }
import ./screen { Face, Mark, shows }
import ./styles { Position }

spec fn face_of(glyph: Glyph) -> Face {
  Face { is_italic: glyph.is_italic, position: glyph.position }
}

// Each character in order, and italic, raised or lowered just if it's meant to be.
pub spec fn lettered(glyphs: [Glyph]) -> [Mark] {
  glyphs.flat_map(glyph => screen.marks("{glyph.char}".bytes, face_of(glyph)))
}

proof fn lettered_alike(run: [Glyph], face: Face) {
  require every glyph in run { face_of(glyph) == face }
  claim lettered(run) == screen.marks(run.flat_map(glyph => "{glyph.char}".bytes), face)

  if run.size > 0 { lettered_alike(run[..run.size - 1], face) }
}

pub fn glyphs_html(glyphs: [Glyph], shows_bold: Bool) -> Html {
  claim shows(result.text(), lettered(glyphs))

  var html: Html = ""
  runs = glyphs.chunks_by(glyph => (glyph.is_italic, glyph.position, glyph.is_bold and shows_bold))
  for at, run in runs {
    invariant shows(html.text(), lettered(runs[..at].flat_map(done => done)))

    append(
      edit html,
      run_html(run, run[0].is_italic, run[0].position, run[0].is_bold and shows_bold),
    )
  }

  html
}

fn run_html(run: [Glyph], is_italic: Bool, position: Position, is_bold: Bool) -> Html {
  proved require every glyph in run { glyph.is_italic == is_italic and glyph.position == position }
  claim shows(result.text(), lettered(run))

  text = paragraphs.plain_text(run)
  var html = text_html(text)
  proof lettered_alike(run, Face { is_italic, position })
  if is_italic {
    proof screen.emphasized(html.text(), position, lettered(run))
    html = "<em>{html}</em>"
  }

  proof screen.shifted(html.text(), position, lettered(run))
  match position {
    :level => {}
    :raised => html = "<sup>{html}</sup>"
    :lowered => html = "<sub>{html}</sub>"
  }

  if is_bold {
    proof screen.framed("<strong>", html.text(), "</strong>")
    html = "<strong>{html}</strong>"
  }

  html
}

pub fn text_html(text: Str) -> Html {
  claim screen.spells(result.text(), text)

  var html: Html = ""
  lines = text.split('\n').list()
  spec var done: [u8] = []
  for at, line in lines {
    invariant done == lines[..at].map(earlier => earlier.bytes).join("\n".bytes)

    // The HTML so far spells the lines so far.
    invariant screen.spells(html.text(), done)

    if at > 0 {
      proof screen.spells_more(html.text(), done, "<br>\n", "\n")
      html.add("<br>\n")
      spec done = done + "\n".bytes
    }

    proof screen.escaped(line)

    // The escaped line spells itself, so it carries on from what's been spelled so far.
    proof screen.spells_more(html.text(), done, line.html_escaped(), line)
    html.add("{line}")
    spec done = done + line.bytes
  }

  proof parts_rejoin(text, text.parts('\n'), "\n")
  html
}

// These two join HTML just as a template does, and also claim what the result shows.
pub fn append(edit html: Html, more: Html) {
  proved require screen.is_closed(html.text()), screen.is_closed(more.text())
  claim shows(html.text(), screen.shown((old html).text()) + screen.shown(more.text()))

  proof screen.joined(html.text(), more.text())
  html.add(more)
}

pub fn enclose(before: Html, inside: Html, after: Html) -> Html {
  proved require screen.is_closed(before.text()),
    screen.is_closed(inside.text()),
    screen.is_closed(after.text())
  claim shows(
    result.text(),
    screen.shown(before.text()) + screen.shown(inside.text()) + screen.shown(after.text()),
  )

  proof screen.framed(before.text(), inside.text(), after.text())
  "{before}{inside}{after}"
}

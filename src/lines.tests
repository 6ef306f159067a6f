import ./fodt { lines_of, p, sketch, span, styled }

fn looks(paragraphs: Str) -> List<Look> { lines_of(sketch(paragraphs)).map(line => line.look) }

test "a look is how a paragraph differs from the prose" {
  expect looks("The rain had not let up for a week.|^+!ONE|:a|>a|%a") == [
    Look {},
    Look { align: :center, larger_points: 18, is_bold: true, is_capitals: true },
    Look { is_inset: true },
    Look { align: :end },
    Look { is_heading: true },
  ]
}

test "the prose may itself be large, bold, inset or on the right" {
  signs = each("+", "!", ":", ">")
  expect looks("{signs}The rain had not let up.|{signs}No.") == [Look {}, Look {}]
}

test "tabs center a short line, and only indent a long one" {
  tabs = "<text:tab/>".repeat(3)
  expect looks("{tabs}One|<text:tab/>Two|{tabs}{"word ".repeat(13)}").map(look => look.align)
    == [:center, :start, :start]
}

test "blank paragraphs and page breaks belong to the next line" {
  all = lines_of(sketch("a|||b|/c") + styled("last", "d") + p("e") + p("f"))
  expect all.map(line => line.blanks_before) == [0, 2, 1, 0, 0, 0]
  expect all.map(line => line.starts_page) == [false, false, true, false, true, false]
}

test "a paragraph that was left out isn't a gap, and isn't forgotten" {
  all = lines_of(p("a") + p(span("struck", "x")) + p("b") + p(span("hidden", "y")))
  expect all[1].blanks_before == 0 and all[1].losses() == [:struck_text, :hidden_text]
}

test "prose is long, or ends as a sentence does" {
  all = lines_of(sketch("“Run!”|*No.*|{"word ".repeat(13)}|Jane Doe|^For my mother."))
  expect all.map(line => line.is_prose()) == [true, true, true, false, false]
}

fn outward(body: Str) -> List<(Text, Look, Size)> {
  lines_of(body).map(line => (line.text, line.look, line.blanks_before))
}

test "a paragraph reads as if what's left out of it had never been typed" {
  spacing = each(" ", "<text:s/>", "<text:tab/>".repeat(3), "<text:line-break/>")
  note = each("secret{spacing}note", "{spacing}{span("i", "secret")}{spacing}")
  inner = p(note + each("", "<text:hidden-paragraph/>"))
  aside = each(
    span("hidden", note),
    span("struck", note),
    "<text:note>{inner}</text:note>",
    "<draw:frame><draw:text-box>{inner}</draw:text-box></draw:frame>",
    "<text:user-field-get text:display='none'>{note}</text:user-field-get>",
  )

  (before, after) = each(("", "Goats."), ("Goat", "s."), ("Goats.", ""))

  // Struck words with a space at each end are the exception, between two letters.
  is_parted = aside == span("struck", note) and note.starts_with(spacing) and before == "Goat"
  expect outward(p(before + aside + after))
    == outward(p(if is_parted { "Goat s." } else { "Goats." }))
}

test "the gaps are as if hidden paragraphs had never been typed" {
  notes = p("secret") + p("") + p("secret")
  hidden = each(
    styled("unseen", "secret") + styled("unseen", "") + styled("unseen", "secret"),
    p("secret<text:hidden-paragraph/>"),
    "<text:section text:display='none'>{notes}</text:section>",
    "<draw:frame>{notes}</draw:frame>",
    "<table:table><table:covered-table-cell>{notes}</table:covered-table-cell></table:table>",
  )

  above = p("Above.") + p("").repeat(each(0..3))
  below = p("").repeat(each(0..3)) + p("Below.")
  expect outward(above + hidden + below) == outward(above + below)
}

test "an automatic number reads as it would if she had typed it" {
  number = each("3", "IV.", "Chapter 3", "Chapter 3: ")
  title = each("", "Home", " Home", span("i", "Home"))
  expect lines_of("<text:h><text:number>{number}</text:number>{title}</text:h>")
    == lines_of("<text:h>{number} {title}</text:h>")
}

import ./emphasis
import ./fodt { book_of, sketch, span }
import ./quotations { Quotation, Wording }

fn reviewed(outline: Str, allowance: Int) -> Text {
  whole = book_of(sketch(outline))
  write(whole, Excerpt.of(whole.title, whole.blocks, allowance))
}

test "the review lists the decisions that shaped the excerpt, and no later ones" {
  outline = "Jane Doe|^+The Light|/^Chapter 1|It was *late*.|P|P|P|P"
    + "||P|P|P|P||Next day.||:Dear Tom.|P||:Dear Ann."
  expect reviewed(outline, 95) == """
    Published 87 of the 95 words allowed, in 1 chapter.
    It stops at the end of a scene: [… had not let up for a week now.]
    That break is a guess. [Next day.]: taken as the start of a scene, since blank lines come before it

    5 decisions to check.

    Before the story
      [The Light]: taken as the title. --title sets another
      [Jane Doe]: left out, as part of the title page

    Chapter 1
      [It was late.]: asterisks or underscores were taken as emphasis
      [The rain had not let up for a …]: taken as the start of a scene, since blank lines come before it

    After the excerpt, where a break may have been missed
      [Dear Tom.]: not taken as a new scene, since the gap before it sets off centered or indented text

    """
}

test "she's told if the whole manuscript fits, and how its blank lines were read" {
  expect reviewed("P||P||P||P", 1000) == """
    Published 40 of the 1,000 words allowed, in 1 chapter.
    It stops at the end of the manuscript: [… had not let up for a week now.]

    2 decisions to check.

    Before the story
      [The rain had not let up for a …]: taken as the start of the story, though it has no heading
      Most paragraphs have 1 blank line between them, so only a longer gap ends a scene

    """
}

test "whatever is left out of the title or the excerpt is listed once, wherever it was" {
  (aside, message) = each(
    (span("struck", "x"), "struck-through text was left out"),
    (span("hidden", "x"), "hidden text was left out"),
    ("<draw:frame/>", "a picture or a text box was left out"),
  )

  var outline: List<Text> = ["^+The Light", "/^Chapter 1", "One.", "^* * *", "Two."]
  at = each(0..outline.size)
  outline[at].add(each(aside, "|{aside}"))
  rest = each("", "|^# # #", "|^* * *|P", "|^Chapter 2|P")
  expect reviewed(outline.join("|") + rest, 6).count(message) == 1
}

table Scrap  | text: Str {
  word       | "Ida"
  spaced     | " and so on"
  space      | " "
  wide_space | "\u{a0}"
  line_break | "\n"
  asterisk   | "*"
  underscore | "_"
  ellipsis   | "…"
  bracket    | "]"
  direction  | "\u{200f}"
  hyphen     | "\u{ad}"
}

test "the list's quotation of a paragraph matches it" (before: [Scrap; 3], after: List<Scrap>) {
  typed = before.map(scrap => scrap.text).join("") + "Go" + after.map(scrap => scrap.text).join("")
  glyphs = emphasis.infer(typed.char_list().map(char => Glyph { char }), false)
  listed = printf.replace_control_chars(first_words(glyphs))
  expect Quotation.of(listed[1..listed.size - 1]) is some(quotation)
    and quotation.matches(Wording.of(typed))
}

test "with her start, nothing before it is listed but the title" {
  aside = span("struck", "x")
  outline = "Jane Doe{aside}|^+The Light|/^Chapter 1|P|{aside}|Go.<draw:frame/>"
  whole = Book.of(fodt.lines_of(sketch(outline)), none, "[Go.]: start")
  expect write(whole, Excerpt.of(whole.title, whole.blocks, 9)) == """
    Published 3 of the 9 words allowed, in 1 chapter.
    It stops at the end of the manuscript: [Go.]

    2 decisions to check.

    Before the story
      [The Light]: taken as the title. --title sets another

    Opening
      [Go.]: a picture or a text box was left out, here or just before

    """
}

// A longer sample would have had those headings anyway, so they aren't counted twice.
test "the headings in the link don't hide a break that may have been missed" {
  whole = book_of(sketch("^Chapter 1|P|^Chapter 2|P||P"))
  sample = Excerpt.of(whole.title, whole.blocks, 24, "https://shop.example")
  expect write(whole, sample).contains("where a break may have been missed")
}

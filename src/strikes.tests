import ./fodt { comment, lines_of, p, span }

// One stretch of the struck text. Only a space or a word is really part of it.
table Scrap  | xml: Str             | seen: Str {
  space      | " "                  | " "
  spaces     | "<text:s/>"          | " "
  tab        | "<text:tab/>"        | " "
  line_break | "<text:line-break/>" | " "
  wide_space | "\u{a0}"             | " "
  word       | "big"                | "x"
  spaced     | " big red "          | " x "
  first      | " big"               | " x"
  dash       | "—"                  | "x"
}

// What may part two scraps, or a scrap and its neighbor, without being published.
table Seam | xml: Text {
  nothing  | ""
  new_span | "</text:span><text:span text:style-name='struck'>"
  comment  | comment("hm")
  hidden   | span("hidden", " secret ")
}

table Side | text: Str  | is_word: Bool {
  letter   | "a"        | true
  digit    | "7"        | true
  accented | "e\u{301}" | true
  comma    | ","        | false
  nothing  | ""         | false
}

test "struck words leave a space just if they have one at each end, and part two words" (
  left: Side,
  scraps: List<(Scrap, Seam)>,
  right: Side,
) {
  struck = scraps.map(((scrap, seam)) => "{scrap.xml}{seam.xml}").join("")
  seen = scraps.map(((scrap, _)) => scrap.seen).join("")
  parts_words = left.is_word
    and right.is_word
    and seen.has('x')
    and seen.starts_with(" ")
    and seen.ends_with(" ")

  all = lines_of(p("Go") + p("{left.text}{span("struck", struck)}{right.text}") + p("on"))
  between = if parts_words { " " } else { "" }
  expect all.map(line => line.text).join("") == "Go{left.text}{between}{right.text}on"
  expect all.any(line => line.losses().has(:struck_text)) == (scraps.size > 0)
}

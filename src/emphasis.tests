import ./readings { italics_in_capitals }

// Italic letters come out in capitals, and bold ones with a ! after them.
fn emphasized(typed: Str) -> Text {
  infer(typed.char_list().map(char => Glyph { char }), true)
    .map(glyph => italics_in_capitals([glyph]) + if glyph.is_bold { "!" } else { "" })
    .join("")
}

test emphasized {
  "a *b c* d"              => "a B C d"
  "“_no_,” she said"       => "“NO,” she said"
  "*wait*—*go.*"           => "WAIT—GO."
  "**a** ***b***"          => "a! B!"
  "*a **b** c*"            => "A B! C"
  "*the f***ing door*"     => "THE F***ING DOOR"
  "*stray, and *paired*"   => "*stray, and PAIRED"
  "2 * 3 * 4"              => "2 * 3 * 4"
  "m*a*s*h on my_own_tv"   => "m*a*s*h on my_own_tv"
  "mr. b____ of ____shire" => "mr. b____ of ____shire"
  "*a_"                    => "*a_"
  ""                       => ""
}

test "underlining becomes italics only where it means emphasis" {
  underlined = [Glyph { char: 'a', is_underlined: true }]
  expect infer(underlined, true) == [Glyph { char: 'a', is_italic: true }]
  expect infer(underlined, false) == [Glyph { char: 'a' }]
}

table Key    | char: Char {
  star       | '*'
  underscore | '_'
  letter     | 'a'
  space      | ' '
  comma      | ','
}

test "markers are only removed in pairs" (keys: List<Key>) {
  glyphs = keys.map(key => Glyph { char: key.char })
  expect (glyphs.size - infer(glyphs, true).size) % 2 == 0
}

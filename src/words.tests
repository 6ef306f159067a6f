fn counted(text: Str) -> Int { count(text.char_list().map(char => Glyph { char })) }

test counted {
  ""                       => 0
  " \n"                    => 0
  "It’s a well-worn path." => 4
  "one\ntwo\u{a0}three"    => 3
  "wait—no"                => 2
  "wait–no"                => 2
  "wait——no"               => 2
  "wait – no"              => 3
  "吾輩は猫 cat"           => 5
  "ネコ"                   => 2
  "a猫b"                   => 3
}

test "a pause parts two words however it's typed, and a hyphen or a period doesn't" {
  (first, second) = each(("wait", "no"), ("well-worn", "o’clock"), ("“3.5?”", "“a.m.”"))
  pause = each(" ", "–", "—", "―", "--", "---", "…", "...", "....", "… ", "-- ", "…—")
  expect counted("{first}{pause}{second}{pause}{first}") == 3
}

test "an ellipsis at a word's edge adds no word" { expect counted("“…and then...”") == 2 }

test "Thai, Lao, Khmer and Burmese count as Chinese does, with their marks and digits" {
  text = each("น้ำทะเลใส๑๒", "ສະບາຍດີ໑", "សួស្តី១។", "မင်္ဂလာပါ၁။")
  (before, after) = each(("", ""), ("a", "b"), ("“", "”"), ("wait… ", "—no"))
  expect counted(text) == text.char_count()
  expect counted(before + text + after) == counted(before + "猫".repeat(text.char_count()) + after)
}

import ./fodt { book_of, sketch }

// Gives the excerpt's size in paragraphs and in words.
fn cut(outline: Str, allowance: Allowance) -> (Int, Int) {
  found = book_of(sketch(outline))
  chosen = Excerpt.of(found.title, found.blocks, allowance)
  (chosen.blocks.size, chosen.word_count)
}

const story = "^Chapter 1|P|P|^***|P|^Chapter 2|P"

test "the excerpt stops at the last pause that fits" {
  expect cut(story, 21) fails :first_scene_too_long(22)
  expect cut(story, each(22, 31)) == (3, 22)
  expect cut(story, each(32, 34, 43)) == (4, 32)
  expect cut(story, each(44, Int.max_value())) == (6, 44)
}

test "the title counts" { expect cut("^+The Light|{story}", 33) == (3, 24) }

test "it never ends with a heading" {
  expect cut("^Chapter 1|P|^Chapter 2", 100) == (2, 12)
  expect cut(each("^Chapter 1", "^***", ""), 100) fails :no_text
}

import ./fodt { book_of, sketch }

// Gives the excerpt's size in paragraphs and in words.
fn cut(outline: Str, allowance: Allowance) -> (Int, Int) {
  found = book_of(sketch(outline))
  chosen = Excerpt.of(found.title, found.blocks, allowance)
  (chosen.blocks.size, chosen.word_count)
}

const story = "^Chapter 1|P|P|^***|P|^Chapter 2|P"

test "the excerpt stops at the last pause that fits" {
  expect cut(story, 21) fails :first_scene_too_long(22)
  expect cut(story, each(22, 31)) == (3, 22)
  expect cut(story, each(32, 34, 43)) == (4, 32)
  expect cut(story, each(44, Int.max_value())) == (6, 44)
}

test "the title counts toward the allowance" { expect cut("^+The Light|{story}", 33) == (3, 24) }

test "the excerpt never ends with a heading" {
  expect cut("^Chapter 1|P|^Chapter 2", 100) == (2, 12)
  expect cut(each("^Chapter 1", "^***", ""), 100) fails :no_text
}

// Whether the excerpt stops at the ornament on a page, and at the page's end, if each just fits.
fn stops_on(heading: Str, size: Int, rest: Str) -> (Bool, Bool) {
  first = "^Chapter 1|P|/{heading}|P"
  whole = "{first}|^* * *|Go{" on".repeat(size - 11)}."
  outline = whole + rest
  (stops_after(first, outline), stops_after(whole, outline))
}

fn stops_after(start: Str, outline: Str) -> Bool {
  all = cut(start, 1000)
  cut(outline, all.1) == all
}

test "the excerpt only stops on a part's page of 100 words, or at the manuscript's end" {
  label = each("^Part Two", "BOOK II", "!*Part 2: The Sea*", "%Book Two of the Harbor Trilogy")
  heading = each("{label}", "{label}|^The Sea", "^The Sea|{label}")
  (size, rest) = (each(11, 99, 100), each("", "|/^Chapter 2|P", "|/^Part Three|P"))
  expect stops_on(heading, size, rest) == (size == 100, size == 100 or rest == "")
}

test "a page with no part's label, or with another too, is a chapter of any length" {
  other = each("^Chapter 2", "^Interlude", "^7")
  heading = each("^The Sea", "{other}", "^Part Two|/{other}", "{other}|^Part Two")
  expect stops_on(heading, 11, "|/^Chapter 3|P") == (true, true)
}

test "a scene's heading is one of its page's, and a sentence's label isn't" {
  expect stops_on("^Part Two|P|^1", 11, "|/^Chapter 2|P") == (true, true)
  expect stops_on("^Part Two|P|%At Noon", 89, "|/^Chapter 2|P") == (false, false)
  expect stops_on("^Part Two|Chapter 11 was their hope.", 11, "|/^Chapter 2|P") == (false, false)
  expect stops_on("^The Sea|Part two was harder.", 11, "|/^Chapter 2|P") == (true, true)
}

test "she's told if all of the text is on a part's page, before an empty chapter" {
  expect cut("^Part One|P|/^Chapter 1", 100) fails :only_short_parts
}

fn named(outline: Str, allowance: Allowance) -> List<Text> {
  found = book_of(sketch(outline))
  chosen = Excerpt.of(found.title, found.blocks, allowance, "https://shop.example")
  link = chosen.link else panic("she gave an address")
  link.headings.map(block => paragraphs.plain_text(block.glyphs))
}

test "the next chapter's headings are named if they fit beside the title and the excerpt" {
  expect named(story, 33) == [] and named(story, each(34, 43)) == ["Chapter 2"]
  expect named("^+The Light|{story}", 35) == [] and named("^+The Light|{story}", 36).size == 1
}

test "the count has the headings that the link names, and none if there's no link" {
  found = book_of(sketch(story))
  linked = Excerpt.of(found.title, found.blocks, 34, "https://shop.example")
  expect linked.word_count == 34 and linked.words_before_link() == 32
  expect cut(story, 34) == (4, 32)
}

test "the link names no heading within a chapter, even a scene's, or at the manuscript's end" {
  expect named(story, each(31, 99)) == []
  expect named("^Chapter 1|P|^2|P|^Chapter 2|P", 20) == []
}

test "the link names all the headings of the next page, and no later ones" {
  expect named("^Chapter 1|P|/^Part Two|/^Chapter 2|P|^2|P", 20) == ["Part Two", "Chapter 2"]
  expect named("^Chapter 1|P|/^Part Two|P|/^Chapter 2|P", 30) == ["Part Two"]
  expect named("^Chapter 1|P|^Chapter 2", 99) == ["Chapter 2"]
}

import ./fodt { lines_of, sketch }

table letter(role: Role) -> Str {
  :chapter       => "C"
  :subtitle      => "s"
  :scene_heading => "h"
  :ornament      => "~"
  :text          => "."
}

// A letter for each line's role, with a ? if it's in doubt.
fn roles(outline: Str) -> Text {
  casts = cast(lines_of(sketch(outline)))
  casts.map(each => letter(each.role) + if each.doubt is none { "" } else { "?" }).join(" ")
}

test "a label makes a heading, unless it's part of a sentence" {
  expect roles("^Prologue|P|^CHAPTER ONE|P|!Chapter 2: Home|P") == "C . C . C ."
  expect roles("Chapter 1|P||Chapter 2.|P") == "C? . C? ."
  expect roles("P|Chapter 11 was their only hope.|P|Part two.|P") == ". . . .? ."
}

test "what counts as an ornament" {
  expect roles(each("* * *", "#", "^***", "---", "~ ⁂ ~", "^. . .", "^☙")) == "~"
  expect not roles(each("…", "“?”", "—", "😀", "^*a*", "^7")).has('~')
}

test "a line under a heading is its subtitle" {
  expect roles("^Chapter 1|^The Storm|P|^Chapter 2||^The Calm|P") == "C s . C s ."
  expect roles("^1|^THE STORM|P|^2|^THE CALM|P") == "C s . C s ."
  expect roles("^+The Storm|^Spring|P|^+The Calm|^Fall|P") == "C? s? . C? s? ."
  expect roles("^Chapter 1|^All things pass.|P") == "C .? ."
}

test "lines that look alike are the headings of a manuscript without labels" {
  expect roles("^The Storm|P|^The Calm|P") == "C? . C? ."
  expect roles("^+The Storm|P|^No Entry|P|^Wet Paint|P|^+The Calm|P") == "C? . .? . .? . C? ."
  expect roles("/The Storm|P|No Entry|P|/The Calm|P") == "C? . . . C? ."
  expect roles("^Prologue|P|^The Storm|P|^The Calm|P") == "C . C? . C? ."
}

test "a line by itself is no habit" { expect roles("P|^NO ENTRY|P|^THE END") == ". .? . .?" }

test "the last words head nothing, even if an ornament follows them" {
  expect roles("^STORM|P|^CALM|P|^THE END|^# # #") == "C? . C? . .? ~"
}

test "signs and verses aren't headings, even if they look like the numbered ones" {
  expect roles("^CHAPTER 1|P|^NO ENTRY|P|^WET PAINT|P") == "C . .? . .? ."
  expect roles("^The Storm|P|^Row the boat|^Row it home|P|^The Calm|P") == "C? . .? . . C? ."
  expect roles("^CHAPTER 1|P|/^AFTERWARD|P") == "C . C? ."
}

test "numbers head chapters, or else the scenes of labeled chapters" {
  expect roles("^I|P|^II|P") == "C . C ."
  expect roles("1|P||2|P|3|P") == "C? . C? . . ."
  expect roles("^Chapter 1|P|^2|P|^Chapter 2|P") == "C . h? . C ."
}

test "a word processor's own headings are trusted" {
  expect roles("%+The Storm|P|%Noon|P|%+The Calm|P") == "C . h? . C ."
}

test "a typed table of contents has no headings" {
  expect roles("Part One|Chapter 1 ... 1|Chapter 2 ... 9|/^Part One|^Chapter 1|P")
    == ".? .? .? C C ."
}

test "nothing in a table is a heading" {
  body = "<table:table>{sketch("^Chapter 1|^1")}</table:table>"
  expect cast(lines_of(body)).all(each => each.role == :text)
}

fn roles_of_words(outline: Str) -> List<Role> {
  cast(lines_of(sketch(outline))).filter(each => each.line.has_words()).map(each => each.role)
}

test "ornaments around a heading don't change what any line is taken for" {
  (first, second) = each(("1", "2"), ("One", "Two"), ("STORM", "CALM"), ("PART I", "PART II"))
  signs = each("^", "^+", "^!", "!")
  ornament = "{signs}{each("~", "* * *")}|"
  (above, below) = each((ornament, ""), ("", ornament), (ornament, ornament))

  plain = "{signs}{first}|P|{signs}{second}|P"
  adorned = "{above}{signs}{first}|{below}P|{above}{signs}{second}|{below}P"
  expect roles_of_words(plain) == [:chapter, :text, :chapter, :text]
  expect roles_of_words(adorned) == roles_of_words(plain)
}

test "whatever a sign in the story is taken for, it's listed" {
  (first, second) = each(("1", "2"), ("I", "II"), ("CHAPTER 1", "CHAPTER 2"), ("STORM", "CALM"))
  label = each("", "CHAPTER ", "PART ", "BOOK ")
  sign = each("{label}{each("11", "221", "TEN", "X", "2 NIGHTS", "ONE WAY")}", "PROLOGUE TO MURDER")
  signs = each("^", "^+", "!")
  casts = cast(lines_of(sketch("{signs}{first}|P|{signs}{sign}|P|{signs}{second}|P")))
  expect casts[2].doubt is not none
}

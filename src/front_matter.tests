import ./fodt { lines_of, prose, sketch }

// The title, and the first guess at the story's first line.
fn opening(outline: Str) -> Text {
  casts = roles.cast(lines_of(sketch(outline)))
  start = first_guess(casts)
  first = casts.get(start)?.line.text else "-"
  "{title(casts[..start])?.text else "-"} / {if first == prose { "P" } else { first }}"
}

test "a title page isn't part of the story" {
  page = "Jane Doe|12 Elm St.|>About 90,000 words||^THE LIGHT||^by Jane Doe"
  expect opening("{page}|/^CHAPTER 1|P") == "THE LIGHT / CHAPTER 1"
  expect opening("{page}|/For my mother, who read it all and said nothing.|/^1|P")
    == "THE LIGHT / 1"
  expect opening("{page}||“Run!”|P") == "THE LIGHT / “Run!”"
}

test "a title that looks like the headings isn't one" {
  expect opening("^+The Light||^+The Storm|P|^+The Calm|P") == "The Light / The Storm"
  expect opening("/^+The Light|All rights reserved.|/^Chapter 1|P") == "The Light / Chapter 1"
  expect opening("^The Light||^by Jane Doe||P") == "The Light / P"
}

test "the largest line is the title, unless one has the title's style" {
  expect opening("^Jane Doe||^+The Light|/^Chapter 1|P") == "The Light / Chapter 1"
  expect opening("^jane@example.com|/^Chapter 1|P") == "- / Chapter 1"

  var casts = roles.cast(lines_of(sketch("The Light|^+Jane Doe")))
  casts[0].line.paragraph.layout.is_title = true
  expect title(casts)?.text == "The Light"
}

test "a table of contents is passed over, and a part's heading isn't" {
  expect opening("Chapter 1|Chapter 2|/^Part One|/^Chapter 1|P") == "- / Part One"
  expect opening("Chapter 1||Chapter 2||^Chapter One|P") == "- / Chapter One"
}

test "an opening with no label is kept" {
  expect opening("^The Light|{"P|".repeat(10)}^Chapter 1|P") == "The Light / P"
  expect opening("/^+Before|{"P|".repeat(10)}/^Chapter 1|P") == "- / Before"
  expect opening("^The Storm|P|^The Calm|P|^Epilogue|P") == "- / The Storm"
  expect opening("^1||^+The Storm|P|^2||^+The Calm|P") == "- / 1"
}

test "a manuscript with no prose is all story" {
  expect opening("one|two") == "- / one"
  expect opening("") == "- / -"
}

// The title, the series and the address can each resemble the start of a story.
test "nothing on a title page or a contents page starts the story" {
  name = each("The Light", "Seven", "Prologue to Murder")
  series = each("", "|^Book One", "|^Part Two of the Harbor Trilogy")
  heading = "^+{name}{each("{series}|^by Jane Doe", "|^by Jane Doe{series}")}"
  address = "Jane Doe, 12 Elm Street, Apt 4, Portland, ME 04101, (207) 555 0100"
  page = each("/{heading}", "/{heading}|12 Elm St.", "{address}||{heading}")
  (story, first) = each(
    ("^Chapter 1|P|/^Chapter 2|P", "Chapter 1"),
    ("^+The Storm|P|/^+The Calm|P", "The Storm"),
    ("^1|P|/^2|P", "1"),
    ("^+One|P|/^+Two|P", "One"),
    ("^Part One|^All things pass.|/^Chapter 1|P", "Part One"),
    ("Part I||Chapter I||Chapter II: Tom Dies|/^Part One|/^Chapter 1|P", "Part One"),
    ("P|P", "P"),
  )

  expect opening("{page}|/{story}").ends_with(" / {first}")
}

test "a title page needs a byline or a page break, and not both" {
  name = each("The Light", "Seven")
  rest = each("Jane Doe|12 Elm St.|/", "^by Jane Doe|12 Elm St.|||")
  expect opening("/^+{name}|^Book One|{rest}^Chapter 1|P") == "{name} / Chapter 1"
}

test "a first page that begins the story isn't a title page" {
  expect opening("^Part One|^All things pass.|/^Chapter 1|P") == "- / Part One"
  expect opening("^Part One|^+The Sea|/^Chapter 1|P") == "- / Part One"
  expect opening("^+The Storm|she waits|by the door.|^+The Calm|P") == "- / The Storm"
  expect opening("^1|/^The Storm|P") == "- / 1"
  expect opening("^1|rain again|and no boat|/^2|P") == "- / 1"
  expect opening("^+The Light|^by Jane Doe||^Chapter 1|Rain.|/^Chapter 2|P")
    == "The Light / Chapter 1"
  expect opening("^+The Light|^by Jane Doe||^1|P|/^2|P") == "The Light / 1"
  expect opening("^+The Light|^by Jane Doe||P|/P") == "The Light / P"
  expect opening("^Chapter 1|^by Jane Doe|P|/^Chapter 2|P") == "- / Chapter 1"
}

test "a short titled verse on the first page can't be told from an address, and is left out" {
  lines = each("Jane Doe|12 Elm St.", "she waits|by the door.")
  expect opening("^+The Storm|{lines}|/^+The Calm|P") == "The Storm / The Calm"
}

test "a table of contents is passed over, however long its titles are" {
  name = "In Which Ida Comes Ashore and Finds That Nobody Is at Home"
  (signs, count) = each(("", 3), (each("^", "!"), each(3, 9)))
  entries = List.filled_by(count, at => "{signs}Chapter {at + 1}: {name}")
  contents = entries.join(each("|", "||"))
  story = "^Chapter One: {name}{"|P".repeat(20)}"
  expect opening("^+The Light|/{contents}|/{story}") == "The Light / Chapter One: {name}"
}

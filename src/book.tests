import ./fodt { book_of, change, end, lines_of, p, prose, region, sketch, span, start }

table sign(opening: breaks.Opening) -> Str {
  :nothing => ""
  :scene   => "~"
  :chapter => "#"
}

fn corrected(outline: Str, file: Str) -> Book { Book.of(lines_of(sketch(outline)), none, file) }

// What each block opens and its kind, with a ? for each doubt.
fn shape(outline: Str, file: Str = "") -> Text {
  corrected(outline, file).blocks
    .map(block => "{sign(block.opens)}{block.kind.name}{"?".repeat(block.doubts.size)}")
    .join(" ")
}

test shape {
  "^Chapter 1|P|P|^* * *|P||P|^Chapter 2|P" => "#heading prose prose ~prose prose? #heading prose"
  "P|^* * *|P|P|P|P||P"                     => "#prose ~prose prose prose prose ~prose?"
  "P|:P|^A sign.|>Tom"                      => "#prose inset centered? flush_right"
  "^Part One|/^Chapter 1|^Home||P"          => "#heading subtitle subtitle prose"
  "^Chapter 1|P|^2|P"                       => "#heading prose ~heading? prose"
  "/^1||^+Home|P|^2||^+Away|P"              => "#heading subtitle prose #heading subtitle prose"
}

test "an ornament that's not between two scenes opens nothing" {
  expect shape("^Chapter 1|^***|P|^***||^***|P|^***|^Chapter 2|P|^# # #")
    == "#heading prose ~prose #heading prose"
}

test "a scene's words are counted as they're published" {
  expect shape("P|P|P|He had a thing to say, but said wait—no.||P")
    == "#prose prose prose prose ~prose?"
  expect shape("P|P|P|He had a thing to say, but said *wait—*||P")
    == "#prose prose prose prose? prose?"
}

test "the title is kept apart from the story" {
  found = book_of(sketch("Jane Doe|^*The Light*|/^Chapter 1|P"))
  expect paragraphs.plain_text(found.title) == "The Light" and found.title[0].is_italic
  expect found.left_out.size == 1 and found.blocks.size == 2
}

test "an underlined heading isn't italic, and underlined prose is" {
  blocks = book_of(p(span("u", "Chapter 1")) + p(span("u", "No."))).blocks
  expect blocks.map(block => block.glyphs[0].is_italic) == [false, true]
}

fn doubts_after_prose(body: Str) -> List<Doubt> {
  book_of(sketch("P|P|P|P") + body).blocks[4].doubts
}

test "each guess is recorded with its paragraph" {
  expect doubts_after_prose(p("Plain.")) == []
  expect doubts_after_prose(p("") + p("*No.*")) == [:blank_break, :typed_emphasis]
  expect doubts_after_prose(p("No*.")) == [:stray_marker]
  expect doubts_after_prose(p(span("u", "No."))) == [:underlining]
  expect doubts_after_prose(p("[Fix this.]")) == [:note_to_self]
  expect doubts_after_prose(p("It cost TK.")) == [:note_to_self]
  expect doubts_after_prose(p("No.<text:note>{p("x")}</text:note>")) == [:footnote]
  expect doubts_after_prose(p("***{span("hidden", "x")}") + p("No.")) == [:hidden_text]
  expect doubts_after_prose(p("No.<draw:frame/>{span("struck", "x")}")) == [:picture, :struck_text]
  expect doubts_after_prose(
    region("f", change("format-change", "Ed")) + p("{start("f")}No.{end("f")}")
  ) == [:reformatted]
  expect doubts_after_prose("<table:table>{p("")}{p("No.")}</table:table>") == [:table_cell]
}

table Fragment | outline: Str {
  sentence     | "P"
  blank        | ""
  label        | "Chapter 1"
  part         | "Part Two"
  number       | "7"
  name         | "The Storm"
  stars        | "* * *"
}

table Styling | signs: Str {
  plain       | ""
  centered    | "^"
  large       | "^+"
  new_page    | "/"
  inset       | ":"
  heading     | "%"
}

test "however it's formatted, no line is lost or moved, and no heading ends a scene" (
  written: List<(Styling, Fragment)>,
) {
  outline = written.map(((styling, fragment)) => "{styling.signs}{fragment.outline}").join("|")
  found = Book.of(lines_of(sketch(outline)), "A title")
  seen = (found.left_out + found.blocks.map(block => block.glyphs)).map(
    glyphs => paragraphs.plain_text(glyphs)
  )
  expected = written
    .filter(((_, fragment)) => fragment is not :blank | :stars)
    .map(((_, fragment)) => if fragment == :sentence { "{prose}" } else { "{fragment.outline}" })

  expect seen.filter(text => text != "* * *") == expected
  for at in 1..found.blocks.size {
    if found.blocks[at - 1].kind is :heading | :subtitle {
      expect found.blocks[at].opens == :nothing
    }
  }
}

// What can come between two passages of prose.
table Join      | outline: Str          | marks: breaks.Opening | guess: Doubt? {
  nothing       | "|"                   | :nothing              | none
  blank_line    | "||"                  | :nothing              | :blank_break
  blank_lines   | "||||"                | :nothing              | :blank_break
  page_break    | "|/"                  | :nothing              | :page_break
  ornament      | "||^* * *||"          | :scene                | none
  scene_heading | "|^7||"               | :scene                | none
  chapter       | "|^Chapter 2|^Home||" | :chapter              | none
}

// These often add up to 39, 40 or 41.
table Passage | words: Int {
  brief       | 3
  short       | 18
  medium      | 19
  long        | 37
  nearly      | 39
  enough      | 40
}

// It has three paragraphs, so that blank lines don't become this writer's habit.
fn Passage.outline(self) -> Text { "Yes.|No.|Go{" on".repeat(@words - 3)}." }

test "a gap ends a scene just if it has 40 words, and she's told either way" (
  first: Passage,
  rest: List<(Join, Passage)>,
) {
  outline = rest.map(((join, passage)) => "{join.outline}{passage.outline()}").join("")
  found = book_of(sketch("^+The Light|/^Chapter 1|{first.outline()}{outline}"))
  var at = 4, scene_words = first.words
  for (join, passage) in rest {
    block = found.blocks[at]
    if join.guess is not some(guess) {
      expect block.opens == join.marks and not block.doubts.any(doubt => doubt.withheld_a_break())
    } else if scene_words >= 40 {
      expect block.opens == :scene and block.doubts == [guess]
    } else {
      expect block.opens == :nothing and block.doubts == [:gap_in_short_scene]
    }

    if block.opens != :nothing { scene_words = 0 }
    scene_words += passage.words
    while found.blocks[at].kind != :prose { at += 1 }
    at += 3
  }
}

table Labeling | text: Str {
  first        | "Chapter One"
  second       | "Ch. II"
  part         | "Part 1"
  named        | "Interlude"
}

table Separator | text: Str {
  colon         | ": "
  period        | ". "
  dash          | "—"
  line_break    | "<text:line-break/>"
}

table Display | signs: Str {
  centered    | "^"
  large       | "+"
  bold        | "!"
  new_page    | "/"
}

// With its label, the line has 13 to 40 words.
type TitleLength = Int where 12 <= it <= 38
type Entry = titled(Display, Labeling, Separator, TitleLength) | other(Styling, Fragment) | prose

fn Entry.outline(self, is_shortened: Bool) -> Text {
  match self {
    :titled(display, label, separator, length) => {
      more = " on".repeat(if is_shortened { 1 } else { length - 1 })
      "{display.signs}{label.text}{separator.text}Sailing{more}"
    }
    :other(styling, fragment) => "{styling.signs}{fragment.outline}"
    :prose => "P"
  }
}

fn reading(entries: [Entry], is_shortened: Bool) -> (Size, List<Block>) {
  outline = entries.map(entry => entry.outline(is_shortened)).join("|")

  // A line is only large or bold if most of the text isn't.
  prologue = "{prose} ".repeat(1 + 4 * entries.size)
  found = book_of(sketch("^Prologue|{prologue}|{outline}"))
  (found.usual_blanks, found.blocks.map(without_lengths))
}

// A title in a table of contents is text, so its length can decide whether a gap ends the scene.
fn without_lengths(block: Block) -> Block {
  var bare = Block { ..block, glyphs: [] }
  if bare.doubts.first() is some(:blank_break | :page_break) {
    bare.opens = :nothing
    bare.doubts[0] = :gap_in_short_scene
  }

  bare
}

test "wherever a long title is displayed, it's read and listed as a short one is" (
  entries: List<Entry>,
) {
  expect reading(entries, is_shortened: false) == reading(entries, is_shortened: true)
}

test "a long line needs a label that's set off, a display and at most 40 words to be a heading" {
  (signs, is_displayed) = each((each(Display.all).signs, true), (each("", ":", ">"), false))
  (label, is_set_off) = each(
    ("Chapter 2{each(Separator.all).text}", true),
    ("{each("Chapter 2 ", "Chapter 2, ", "Twenty One: ", "The Sea: ")}", false),
  )

  size = each(13, 40, 41)
  found = book_of(sketch("^Chapter 1|{"P|".repeat(5)}|{signs}{label}Go{" on".repeat(size - 3)}|P"))
  expect (found.blocks[6].kind == :heading) == (is_displayed and is_set_off and size <= 40)
}

test "a corrected chapter's heading can have any length or look" {
  line = each("Go on.", "^Go on.", "^Go", "/^Go", "%Go", "|Go {"on ".repeat(50)}.")
  expect shape("^Chapter 1|P|{line}|P", "[Go …]: chapter") == "#heading prose #heading prose"

  expect shape("^Chapter 1|P|^???|P", "[???]: chapter") == "#heading prose #heading prose"
}

test "a corrected heading heads one page with the headings beside it" {
  expect shape("^Chapter 1|Landfall|P", "[Landfall]: chapter") == "#heading subtitle prose"
  expect shape("^Chapter 1|P|^7|{each("", "^* * *|")}Landfall|P", "[Landfall]: chapter")
    == "#heading prose #heading? subtitle prose"
}

test "a gap beside corrected text is read as for any text" {
  file = "[Chapter 2]: text"
  expect shape("^Chapter 1|P|P|P|P||Chapter 2|P", file)
    == "#heading prose prose prose prose ~prose? prose"

  expect shape("^Chapter 1|P|P|P|P||^Chapter 2||P", file)
    == "#heading prose prose prose prose centered? prose?"
}

test "a subtitle heads the chapter if the heading above it is text" {
  expect shape("^Chapter 1|P|^Chapter 2|^Home|P", "[Chapter 2]: text")
    == "#heading prose centered #heading prose"

  expect corrected("/^+Storm|P|^+Calm|^Fall|P", "[Calm]: text").blocks[3].doubts
    == [:guessed_chapter]
}

test "the gaps beside a corrected heading aren't her usual spacing" {
  expect corrected("P||P||Land.||P", "").usual_blanks == 1
  expect corrected("P||P||Land.||P", "[Land.]: chapter").usual_blanks == 0
}

test "her word on a scene holds whatever comes before it, and isn't a guess" {
  above = each("Stop.", "It said:", "{prose} ".repeat(4))
  join = each("|", "||", "|/", "|^* * *|", "||^. . .||", "|^***|^#|/")
  (line, kind) =
    each(("Go on.", "prose"), (":Go on.", "inset"), ("^Go on", "centered"), ("%Go", "prose"))
  outline = "^Chapter 1|{above}{join}{line}|P"
  first = if outline.contains(":||^. . .") { "#heading prose centered??" } else { "#heading prose" }
  expect shape(outline, "[Go …]: scene") == "{first} ~{kind} prose"
  expect shape(outline, "[Go …]: same scene") == "{first} {kind} prose"
}

test "there's no break to add or remove under a heading or at the story's start" {
  file = "[Go.]: {each("scene", "same scene")}"
  expect shape("^Chapter 1|{each("", "^* * *|")}Go.", file) == "#heading prose"
  expect shape("Go.|P", file) == "#prose prose"
}

test "a corrected scene restarts the 40 words, and the same scene doesn't" {
  outline = "P|P|P|^* * *|Go.|P||P"
  expect shape(outline, "[Go.]: scene") == "#prose prose prose ~prose prose prose?"
  expect shape(outline, "[Go.]: same scene") == "#prose prose prose prose prose ~prose?"
}

test "her word on a break settles what an emptied paragraph meant" {
  var all = lines_of(sketch("P|Go."))
  all[1].losses_before = [:emptied_paragraph, :picture]
  file = "[Go.]: {each("chapter", "scene", "same scene")}"
  expect Book.of(all, none, file).blocks[1].doubts == [:picture]
  expect Book.of(all, none, "[Go.]: text").blocks[1].doubts == [:emptied_paragraph, :picture]
}

test "a corrected ornament is read as three asterisks are" {
  line = each("^oOo", "oOo .", "/%oOo", "^oOo|^#")
  outline = each(
    "^Chapter 1|P|{line}|P",
    "^Chapter 1|P|^Chapter 2|{line}|P",
    "^Chapter 1|P||P||{line}||P||P",
    "^Chapter 1|P|{line}",
  )
  (found, starred) = (
    corrected(outline, "[oOo …]: ornament"),
    book_of(sketch(outline.replace("oOo .", "***").replace("oOo", "***"))),
  )
  expect found == starred
}

test "a corrected ornament makes a break certain, and isn't the title" {
  expect shape("P|^. . .|oOo|P", "[oOo]: ornament") == "#prose ~prose"
  expect corrected("^+oOo|/^Chapter 1|P", "[oOo]: ornament").title == []
}

test "only the longer gap beside omitted lines counts" {
  (before, among, after) = (each(0..3), each(0..3), each(0..3))
  note = "{"|".repeat(before)}|Note.{"|".repeat(among)}|Note.{"|".repeat(after)}"
  habit = each("P|P|P|P", "P||P||P||P")
  expect corrected("{habit}{note}|P", "[Note.] all: omit")
    == book_of(sketch("{habit}{"|".repeat(max(before, max(among, after)))}|P"))
}

test "a page break or an ornament beside an omitted line stays" {
  file = "[Note.]: omit"
  expect corrected("P|P|P|P|{each("/Note.|P", "Note.|/P")}", file).blocks[4].doubts == [:page_break]
  expect shape("P|{each("^***|Note.", "Note.|^***")}|P", file) == "#prose ~prose"
}

test "an omitted line doesn't count toward its scene's 40 words" {
  expect shape("P|P|P|Go{" on".repeat(9)}.||P", "[Go …]: omit") == "#prose prose prose prose?"
}

test "an omitted line is neither the title nor listed, and the story starts where it did" {
  found =
    corrected("Jane Doe|^+DRAFT||^The Light|/^Chapter 1|Go.|P", "[DRAFT]: omit\n[Chapter 1]: omit")
  expect paragraphs.plain_text(found.title) == "The Light"
  expect found.left_out.map(glyphs => paragraphs.plain_text(glyphs)) == ["Jane Doe"]
  expect found.blocks.map(block => paragraphs.plain_text(block.glyphs)) == ["Go.", prose]
}

test "omitting a line doesn't make a heading of the next, or unmake one" {
  expect shape("^Chapter 1|P|^Row|^Home|P", "[Row]: omit") == "#heading prose centered prose"
  expect shape("^Chapter 1|P|^Chapter 2|^Home|P", "[Chapter 2]: omit")
    == "#heading prose #heading prose"
}

test "what was left out beside an omitted line is listed, and what was left out of it isn't" {
  (struck, note) = (span("struck", "x"), "Note.<draw:frame/>{each("", span("struck", "x"))}")
  outline =
    each("P|{struck}|{note}|P", "P|{note}|{struck}|P", "P|P|{struck}|{note}", "P|P|{note}|{struck}")
  expect corrected(outline, "[Note.]: omit").blocks.map(block => block.doubts)
    == [[], [:struck_text]]
  expect corrected("{struck}|{note}|/^Chapter 1|P", "[Note.]: omit").front_doubts == [:struck_text]
}

test "a start on a line that isn't published starts the story at the next" {
  file = "[Go.]: start\n[Go.]: {each("omit", "ornament")}"
  expect shape("^Chapter 1|P|Go.|P", file) == "#prose"
}

// What may come after a colon, and whether it means a break even there.
table Shown | outline: Str    | is_plainly_a_break: Bool = false {
  sentence  | "Go on."
  name      | "The Storm"
  number    | "10"
  rule      | "1. Never go"
  prologue  | "Prologue"
  signal    | "· — ·"
  blank     | "______"
  questions | "???"
  chapter   | "Chapter 2"     | true
  part      | "Part Two"      | true
  series    | "BOOK II: Home" | true
  stars     | "* * *"         | true
  hash      | "#"             | true
}

fn outline_of(found: Book) -> List<(breaks.Opening, Kind, List<Str>)> {
  found.blocks.map(block => (block.opens, block.kind, block.doubts.map(doubt => doubt.message)))
}

// A semicolon is read as a colon is, apart from this rule.
test "after a colon, a line is read as if she'd corrected it to text, and she's told" {
  (styling, shown) = (each(Styling.all), each(Shown.all))
  heading = each("/^Chapter 1", "/^Landfall")
  (opening, closing) = each(("", "|"), ("", "||"), ("*", "*|"), ("“", "”|"))
  rest = "{closing}{styling.signs}{shown.outline}|P|{heading}|P"
  outline = "{heading}|P|{opening}It read:{rest}"
  unintroduced = book_of(sketch("{heading}|P|{opening}It read;{rest}"))

  was_text = unintroduced.blocks.size == 7 and unintroduced.blocks[3].opens == :nothing
  is_exempt = styling is :new_page | :heading or shown.is_plainly_a_break
  var expected = outline_of(unintroduced)
  if not was_text and not is_exempt {
    expected = outline_of(corrected(outline, "[{shown.outline}]: text"))
    expected[3].2.insert(
      if closing == "||" { 1 } else { 0 },
      "kept as text, since a colon comes before it",
    )
  }

  expect outline_of(book_of(sketch(outline))) == expected
}

test "a colon only counts at the end of a paragraph of text" {
  expect shape("^Chapter 1|P|{each("^:::", "It read: go.")}|^10|P").ends_with("~heading? prose")
  expect shape("^Chapter 1:|^Home|P") == "#heading subtitle prose"
}

test "a line that's kept as text can introduce the next, and has no subtitle" {
  expect shape("^Chapter 1|It read:|^Prologue:|^10|P") == "#heading prose centered? centered? prose"

  expect shape("^Chapter 1|It read:|^Prologue|^Home|P")
    == "#heading prose centered? centered? prose"
}

test "a correction overrules the colon, for just the line that it names" {
  outline = "^Chapter 1|Sign here:|{each("______", "^10")}|P"
  quoted = if outline.contains("_") { "[______]" } else { "[10]" }
  expect shape(outline, "{quoted}: ornament") == "#heading prose ~prose"
  expect shape(outline, "{quoted}: chapter").starts_with("#heading prose #heading")
  expect not corrected(outline, "{quoted}: text").blocks[2].doubts.has(:after_colon)
  expect corrected(outline, "[Sign here:]: omit").blocks[1].doubts.has(:after_colon)
}

import ./changes { BadMark }
import ./document { Document }
import ./fodt { change, end, file, mark, p, region, span, start, styled }
import ./lines
import ./paragraphs { Paragraph }
import ./readings { italics_in_capitals }

// Italic letters are in capitals, and a centered paragraph begins with ^.
fn shown(paragraph: Paragraph) -> Text {
  sign = if paragraph.layout.align == :center { "^" } else { "" }
  sign + italics_in_capitals(paragraph.glyphs)
}

fn settled(body: Str, directions: Directions) -> Text {
  kept = settle(pieces.of_document(Document.parse(file(body))), directions)
  paragraphs.gather(kept).map(shown).join("|")
}

fn both_ways(body: Str) -> (Text, Text) {
  (settled(body, Directions { others: :accept }), settled(body, Directions { others: :reject }))
}

fn added() -> Text { region("new", change("insertion", "Ed")) }
fn removed(content: Str) -> Text { region("old", change("deletion", "Bo", content)) }

fn replacement() -> Text {
  added() + removed(p(span("i", "red"))) + p("a {mark("old")}{start("new")}blue{end("new")} door")
}

test "a replaced word is settled either way, with its italics" {
  expect both_ways(replacement()) == ("a blue door", "a RED door")
  expect both_ways(removed(p("b")) + p(span("i", "a{mark("old")}c"))) == ("AC", "ABC")
}

test "each person's edits can be settled differently" {
  expect settled(replacement(), Directions { accepted: ["Bo"], rejected: ["Ed"] }) == "a door"
  expect settled(replacement(), Directions { rejected: ["Bo"], others: :accept })
    == "a REDblue door"
}

test "directions have to be complete and make sense" {
  expect settled(replacement(), Directions { accepted: ["Bo"] }) fails :undirected("Ed")
  expect settled(replacement(), Directions {
    rejected: ["Edd"],
    others: :accept,
  }) fails :no_such_author("Edd", ["Bo", "Ed"])

  expect settled(replacement(), Directions {
    accepted: ["Ed"],
    rejected: ["Ed"],
  }) fails :contradicted("Ed")
}

test "an insertion may split a paragraph or add a whole one" {
  expect both_ways(added() + p("a{start("new")}b") + p("c{end("new")}d")) == ("ab|cd", "ad")
  expect both_ways(added() + styled("center", "{start("new")}a") + p("{end("new")}b"))
    == ("^a|b", "b")
  expect both_ways(added() + start("new") + p("a") + end("new") + p("b")) == ("a|b", "b")
}

test "a deletion may join paragraphs or remove whole ones" {
  middle = styled("center", "c")
  expect both_ways(removed(p("b") + middle + p("d")) + p("a{mark("old")}e")) == ("ae", "ab|^c|de")
  expect both_ways(removed(middle) + p("a") + mark("old") + p("e")) == ("a|e", "a|^c|e")
}

fn blanks_before_last(body: Str, verdict: Verdict) -> Int? {
  kept = settle(pieces.of_document(Document.parse(file(body))), Directions { others: verdict })
  all = lines.describe(paragraphs.gather(kept))
  all.last()?.blanks_before
}

test "a paragraph that settling emptied isn't a blank line, and a blank line beside an edit still is" {
  expect blanks_before_last(added() + p("{start("new")}a{end("new")}") + p("b"), :reject) == 0
  expect blanks_before_last(removed(p("a")) + p(mark("old")) + p("b"), :accept) == 0
  expect blanks_before_last(removed(p("a") + p("a")) + p(mark("old")) + p("b"), :accept) == 0
  expect blanks_before_last(added() + p("{start("new")}a") + p(end("new")) + p("b"), :reject) == 1
  expect blanks_before_last(removed(p("a") + p("")) + p(mark("old")) + p("b"), :accept) == 1
}

test "restored paragraphs have the layouts that they had" {
  joined = removed(styled("center", "") + p("")) + styled("center", "a{mark("old")}b")
  expect both_ways(joined) == ("^ab", "^a|b")
}

test "deleted text may be left in place, between two marks" {
  expect both_ways(removed("") + p("a{start("old")}b{end("old")}c")) == ("ac", "abc")
}

test "text that one person added and another deleted needs both to be settled its way" {
  stacked =
    region("x", change("deletion", "Bo", p("b")) + change("insertion", "Ed")) + p("a{mark("x")}")
  expect both_ways(stacked) == ("a", "a")
  expect settled(stacked, Directions { accepted: ["Ed"], rejected: ["Bo"] }) == "ab"
}

test "it doesn't matter which of a region's two changes is listed first" {
  stacked =
    region("x", change("insertion", "Ed") + change("deletion", "Bo", p("b"))) + p("a{mark("x")}")
  expect both_ways(stacked) == ("a", "a")
  expect settled(stacked, Directions { accepted: ["Ed"], rejected: ["Bo"] }) == "ab"
}

test "restored words have the italics of the paragraph or heading that they were cut from" {
  tag = each("text:p", "text:h")
  cut = removed("<{tag} text:style-name='italic'>b</{tag}>")
  expect both_ways(cut + p("a{mark("old")}c")) == ("ac", "aBc")
  expect both_ways(removed("<{tag}>b</{tag}>") + styled("italic", "a{mark("old")}c"))
    == ("AC", "ABC")
}

test "a remark on a restored paragraph is neither published nor listed" {
  all = pieces.of_document(Document.parse(file(removed(p("a")) + mark("old"))))
  [restored] =
    paragraphs.gather(settle(all, Directions { others: :reject })) else panic("one paragraph")
  expect shown(restored) == "a" and restored.losses == []
}

test "marks count even where the text is left out, and deleted text stays left out there" {
  note = "<text:note>{p("{start("new")}x{mark("old")}")}</text:note>"
  expect both_ways(added() + removed(p("y") + p("z")) + p("a{note}b{end("new")}")) == ("ab", "a")
}

test "a change of formatting can't be rejected" {
  body = region("f", change("format-change", "Ed")) + p("{start("f")}{span("i", "a")}{end("f")}")
  expect settled(body, Directions { others: :reject }) fails :formatting_rejected("Ed")
  expect settled(body, Directions { others: :reject, keeps_formatting: true }) == "A"
  expect settled(body, Directions { others: :accept }) == "A"
}

test "a change may have only an xml:id, and no author" {
  body = region("x", change("insertion", " ")).replace("text:id", "xml:id")
    + p("a{start("x")}b{end("x")}")
  expect settled(body, Directions { rejected: ["Unknown Author"] }) == "a"
}

test "marks that don't match are refused" {
  body = each(
    p("{start("new")}a"),
    p("a{end("new")}"),
    p("{start("new")}{start("new")}a{end("new")}"),
    p("{start("x")}a{end("x")}"),
    p(mark("x")),
    added(),
    region("empty", ""),
  )

  expect both_ways(added() + body) fails BadMark { .. }
}

test "deletions can't recurse without end" {
  expect both_ways(removed(p("b{mark("old")}")) + p("a{mark("old")}")) == ("a", "ab")

  var chain = p(mark("0"))
  for id in 0..600 {
    chain.add(region("{id}", change("deletion", "Bo", p(mark("{id + 1}")))))
  }

  expect both_ways(chain) fails :nested_too_deeply
}

test "a letter is all italic again if joining it to the paragraph above is rejected" {
  body = removed(p("") + styled("italic", "dear tom, ")) + p("it came.{mark("old")}come home")
  expect settled(body, Directions { others: :reject }) == "it came.|DEAR TOM, COME HOME"
}

test "the words after a deletion keep their paragraph's italics if it gives them no others" {
  expect both_ways(removed(p("b") + p("c")) + styled("italic", "a{mark("old")}d")).0 == "AD"
  expect both_ways(removed(p("a") + styled("roman", "")) + styled("italic", "{mark("old")}b"))
    == ("B", "a|B")
}

test "the words of a hidden paragraph stay hidden after a deletion" {
  cut = removed(styled("unseen", "") + styled("italic", ""))
  expect both_ways(cut + styled("unseen", "secret{mark("old")}secret")) == ("", "|")

  longer = removed(styled("unseen", "") + styled("italic", "a"))
  expect both_ways(longer + styled("unseen", "secret{mark("old")}secret")) == ("", "|A")
}

type Face = roman | italic

// A paragraph, whose last word may be in a span. A deletion may run from its end into the next one.
data Written { face: Face, last_word: Face?, deleter: Deleter? }

table Deleter | author: Str {
  accepted    | "Al"
  rejected    | "Bo"
}

test "words have the italics that they were typed in, however their paragraphs are joined" (
  all: List<Written>,
) {
  var regions = "", body = "<text:p text:style-name='roman'>", expected = ""
  var above = Written { face: :roman, last_word: none, deleter: :rejected }
  for at, next in all {
    last = if above.last_word is some(face) { span(face.span_style(), "z") } else { "z" }
    if above.deleter is some(deleter) {
      cut = styled(above.face.name, "y") + styled(next.face.name, "a")
      regions.add(region("{at}", change("deletion", deleter.author, cut)))
      body.add("{last}{mark("{at}")}b")
    } else {
      body.add("{last}y</text:p><text:p text:style-name='{next.face.name}'>ab")
    }

    expected.add((above.last_word else above.face).shows("z"))
    if above.deleter != :accepted { expected.add(above.face.shows("y|") + next.face.shows("a")) }
    expected.add(next.face.shows("b"))
    above = next
  }

  directions = Directions { rejected: if all.is_empty() { [] } else { ["Bo"] }, others: :accept }
  expect settled("{regions}{body}</text:p>", directions) == expected
}

fn Face.span_style(self) -> Str {
  if self == :italic { "i" } else { "roman" }
}

fn Face.shows(self, text: Str) -> Text {
  if self == :italic { text.upper_ascii() } else { text }
}

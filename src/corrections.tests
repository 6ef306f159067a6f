import ./fodt { comment, lines_of, p, sketch, span }

// The story is guessed to start at the third line.
const draft = "^The Light|Go.|/^Chapter 1|Go.|Go on.|^* * *|Go.|Stop."

fn found_in(body: Str, file: Str) -> Corrections {
  Corrections.of(file, roles.cast(lines_of(body)), 2)
}

fn named(file: Str) -> List<Int> { found_in(sketch(draft), file).by_position.keys().sorted() }

fn reasons(file: Str) -> List<Text> {
  _ = named(file) catch Refused(refused) { return refused.reasons() }
  []
}

test "a correction names its one match, the one that it picks, or all of them" {
  expect named("") == [] and named("[Go on.]: text") == [4]
  expect named("[Go.] 2 of 3: text") == [3] and named("[Go.] 3 of 3: text") == [6]
  expect named("[Stop.] all: text\n[Go …] 1 of 1: text") == [4, 7]
}

test "comments and hidden or struck text aren't searched" {
  aside = each(comment("Go. "), span("hidden", "Go. "), span("struck", "Go. "))
  body = sketch("a|b") + p(aside) + p(aside + "Go.")
  expect found_in(body, "[Go.]: text").by_position.keys() == [2]
}

test "every faulty line is named in order, with its reason" {
  file = """
    [Go.]: text
    [Stop.]: text
    [Go.] 2 of 2: text
    [Gone.] all: text
    Go on.
    [Go on.]: text
    [The Light]: chapter
    [Stop. …]: text
    """

  expect reasons(file) == [
    "line 1: it has 3 matches, and needs exactly 1",
    "line 2: it names a paragraph that line 8 corrects too",
    "line 3: it has 3 matches, and needs exactly 2",
    "line 4: it has 0 matches, and needs at least 1",
    "line 5: it has to begin with a quotation in brackets",
    "line 7: it names a paragraph before the story's start",
    "line 8: it names a paragraph that line 2 corrects too",
  ]
}

test "asterisks alone quote nothing, unless the list could have quoted them" {
  expect reasons("[{each("* * *", "_", "* …")}]{each("", " all", " 1 of 2")}: text")
    == ["line 1: it quotes nothing, since spaces, asterisks and underscores are ignored"]

  in_table = sketch("a|b|c") + "<table:table>{p("* * *")}</table:table>"
  expect found_in(in_table, "[* * *]: text").by_position.keys() == [3]
  expect found_in(sketch("a|^* * *|b|^***"), "[* * *] 2 of 2: text").by_position.keys() == [3]
}

test "her start decides which lines are before the story" {
  correction = each(Correction.all[1..])
  expect reasons("[Go on.]: {correction.spelling}\n[Stop.]: start")
    == if correction is :ornament | :omit {
      []
    } else {
      ["line 1: it names a paragraph before the story's start"]
    }

  found = found_in(sketch(draft), "[The Light]: {correction.spelling}\n[The Light] all: start")
  expect found == Corrections { start: 0, by_position: Map.of_pairs([(0, correction)]) }
}

test "there's only one start" {
  twice = "the story can't have two starts"
  expect reasons("[Go.] all: start") == ["line 1: {twice}"]
  expect reasons("[Stop.]: start\n[{each("Stop.", "Go on.")}]: start")
    == ["line 1: {twice}", "line 2: {twice}"]
  expect reasons("[Stop.]: start\n[Go.]: start")
    == ["line 1: {twice}", "line 2: it has 3 matches, and needs exactly 1"]
}

test "a line is only blamed for coming before a start that was found" {
  expect reasons("[The Light]: text\n[Gone.]: start")
    == ["line 2: it has 0 matches, and needs exactly 1"]
}

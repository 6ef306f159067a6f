fn parsed(file: Str) -> (List<Request>, Faults) {
  var faults: Faults = Map()
  found = parse(file, edit faults)
  (found, faults)
}

test "a line has a quotation from its first bracket to its last, a pick and a correction" {
  (typed, pick) = each(("", Pick.one(1, 1)), (" all", Pick.all), ("  2 of\t3 ", Pick.one(2, 3)))
  correction = each(Correction.all)
  quotation = Quotation { words: "[a]: b] #", is_opening: true }
  expect parsed("[[a]: b] # …]{typed}: {correction.spelling}")
    == ([Request { line_number: 1, quotation, pick, correction }], Map())
}

test "blank lines and comments are skipped, and keep their numbers" {
  lines: List<Text> = ["\u{feff}# Mine", " \u{a0}", "\t[a]: text ", "  # [b]: text", "[c]: text"]
  (found, faults) = parsed(lines.join(each("\n", "\r\n", "\r")))
  expect found.map(request => request.line_number) == [3, 5] and faults.is_empty()
}

test "a malformed line has a reason" {
  (line, problem) = each(
    (
      "{each("a: text", "[a: text", "a]: text", "see [a]: text", "]a[: text")}",
      Problem.no_brackets,
    ),
    ("[a]{each("", " text", ": text]")}", Problem.unknown_pick),
    ("[a] {each("2", "0 of 2", "3 of 2", "1 of", "1 of x", "All")}: text", Problem.unknown_pick),
    ("[a] 1 of 99999999999999999999: text", Problem.unknown_pick),
    ("[a]:{each("", " Text", " text # why", " text: text")}", Problem.unknown_correction),
    ("[{each("", " ", " …")}]: text", Problem.quotes_nothing),
  )

  expect parsed("\n{line}") == ([], Map.of_pairs([(2, problem)]))
}

import ./fodt { comment, file, p }

test "a comment is cut out, however deep it lies" {
  with_comments = p("a{comment("secret")}<text:span>b{comment("secret")}</text:span>")
  expect not "{Document.parse(file(with_comments)).root}".contains("secret")
  expect "{Document.parse(file(p("secret"))).root}".contains("secret")
}

test "a file may choose its own prefixes and encoding" {
  source = concat([
    `<?xml version="1.0" encoding="ISO-8859-1"?>`,
    `<document xmlns="urn:oasis:names:tc:opendocument:xmlns:office:1.0"><body><text>caf`,
    [0xe9],
    `<annotation>secret</annotation></text></body></document>`,
  ])

  document = Document.parse(source)
  expect document.body().children == [:text("café")]
}

test "other kinds of file are refused" {
  expect Document.parse("PK\u{3}\u{4}") fails :zipped
  expect Document.parse("<html/>") fails :not_a_text_document
  expect Document.parse(each("", "Chapter 1", file("<text:p>"))) fails :not_xml(_)

  spreadsheet = Document.parse(file("").replace("office:text", "office:spreadsheet"))
  expect spreadsheet.body() fails :not_a_text_document
}

test "an encoding that Python can't use is refused" {
  source = "<?xml version='1.0' encoding='{each("no-such", "shift_jis")}'?><a/>"
  expect Document.parse(source) fails :not_xml(_)
}

test "an entity can't pull in another file" {
  source = `<!DOCTYPE a [<!ENTITY e SYSTEM "diary.txt">]><a>&e;</a>`
  expect Document.parse(source) fails :not_xml(_)
}

test "nesting is limited" {
  expect Document.parse(file("<a>".repeat(97) + "</a>".repeat(97))) succeeds
  expect Document.parse(file("<a>".repeat(98) + "</a>".repeat(98))) fails :not_xml(_)
}

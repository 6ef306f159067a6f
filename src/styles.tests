import ./fodt { file }

const named = """
  <style:default-style style:family="paragraph"><style:text-properties fo:font-size="10pt"/></style:default-style>
  <style:default-style style:family="text"><style:text-properties fo:font-style="italic"/></style:default-style>
  <style:style style:name="Column" style:family="paragraph" style:master-page-name="">
    <style:paragraph-properties fo:break-before="column" fo:text-align="justify"/>
  </style:style>
  <style:style style:name="Draft" style:family="paragraph">
    <style:text-properties text:display="condition"/>
  </style:style>
  <style:style style:name="Title" style:family="paragraph" style:master-page-name="First">
    <style:paragraph-properties fo:text-align="center" fo:break-after="page"/>
    <style:text-properties fo:font-size="200%" fo:font-weight="700" fo:font-style="oblique"/>
  </style:style>
  <style:style style:name="Quiet" style:family="paragraph" style:parent-style-name="Title">
    <style:paragraph-properties fo:margin-left="2pc" fo:break-after="auto"/>
    <style:text-properties fo:font-size="50%" fo:font-weight="normal"/>
  </style:style>
  <style:style style:name="center" style:family="paragraph">
    <style:paragraph-properties fo:text-align="right"/>
  </style:style>
  <style:style style:name="Loop" style:family="paragraph" style:parent-style-name="Loop">
    <style:text-properties fo:font-style="italic" fo:font-size="huge"/>
  </style:style>
  """

fn sample() -> Styles { Styles.of(Document.parse(file("", named))) }

fn paragraph_format(name: Str) -> Format {
  styles = sample()
  styles.format(:paragraph, name, styles.default_format)
}

test "a style inherits what it doesn't set" {
  expect paragraph_format("Title") == Format { is_italic: true, is_bold: true, points: 20 }
  expect paragraph_format("Quiet") == Format { is_italic: true, points: 10 }
  expect sample().layout("Quiet") == Layout { align: :center, margin: 24, is_title: true }
}

test "a change of page style starts a page" {
  expect sample().layout("Title")
    == Layout { align: :center, starts_page: true, ends_page: true, is_title: true }
}

test "a column break or an empty page style doesn't start a page" {
  expect sample().layout("Column") == Layout {}
}

test "text that's only shown on a condition is hidden" {
  expect paragraph_format("Draft").is_hidden
}

test "a span changes the format around it" {
  around = Format { is_italic: true, is_bold: true }
  expect sample().format(:text, "roman", around) == Format { is_bold: true }
  expect sample().format(:text, "large", around) == Format { ..around, points: 18 }
}

test "an automatic style hides a named one, but only in its own family" {
  expect sample().layout("center") == Layout { align: :center }
  expect paragraph_format("i") == Format { points: 10 }
}

test "a missing style, a cycle and an odd size do no harm" {
  expect paragraph_format("missing") == Format { points: 10 }
  expect paragraph_format("Loop") == Format { is_italic: true, points: 10 }
}

expect length("0.5in") == 36 and length("-3pt") == -3
expect length("100%") is none and length("in") is none

test position {
  "super 58%" => :raised
  "super"     => :raised
  "33% 100%"  => :raised
  "+0.5%"     => :raised
  "sub 58%"   => :lowered
  "-33% 58%"  => :lowered
  "0% 58%"    => :level
  "-0.0%"     => :level
  "high"      => none
  ""          => none
}

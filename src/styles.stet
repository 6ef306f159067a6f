// Works out how text looks from the styles that it names and the ones that those inherit from.
import unicode
import ./document { Document }
import ./etree { Element }

pub type Position = level | raised | lowered

// How a stretch of characters looks.
pub data Format {
  is_italic: Bool = false,
  is_asian_italic: Bool = false,
  is_complex_italic: Bool = false,
  is_bold: Bool = false,
  is_underlined: Bool = false,
  position: Position = :level,
  is_struck: Bool = false,
  is_hidden: Bool = false,
  points: Int = 12,
}

// Asian and complex scripts each have a setting for italics. This splits the text where those take
// effect, so that each stretch's `is_italic` says how it looks.
pub fn Format.stretches(self, text: Str) -> List<(Text, Format)> {
  if @is_italic or not (@is_asian_italic or @is_complex_italic) { return [(text, self)] }

  var stretches = List<(Text, Format)>(), stretch = "", format = self
  for char in text.chars {
    is_italic = match unicode.script(char) {
      :common | :inherited | :unknown => format.is_italic  // as for the letter before it
      :latin | :greek | :coptic | :cyrillic | :armenian | :georgian => false
      :han | :hiragana | :katakana | :hangul | :bopomofo | :yi => @is_asian_italic
      else => @is_complex_italic
    }

    if is_italic != format.is_italic {
      stretches.push((replace(edit stretch, ""), format))
      format.is_italic = is_italic
    }

    stretch.push_char(char)
  }

  stretches.push((stretch, format))
  stretches
}

pub type Align = start | center | end

// Where a paragraph sits on the page.
pub data Layout {
  align: Align = :start,
  margin: Int = 0,  // on the left, in points
  starts_page: Bool = false,
  ends_page: Bool = false,
  is_heading: Bool = false,  // She told her word processor that it's a heading.
  is_title: Bool = false,
  is_in_table: Bool = false,
}

pub type Family = paragraph | text

type Style { name: Text, parent: Text?, sets_page_style: Bool, properties: Map<Text, Text> }

// A word processor makes up an automatic style for each piece of hand formatting. One may have the
// same name as a named style, and only a named style can be a parent.
pub type Styles {
  automatic: Map<(Family, Text), Style>,
  named: Map<(Family, Text), Style>,
  pub readonly default_format: Format,
}

pub fn Styles.of(source: Document) -> Styles {
  var styles = Styles { automatic: Map(), named: Map(), default_format: Format {} }
  for node in source.root.children {
    :element(group) = node else continue
    if group.name is "office:styles" | "office:automatic-styles" { styles.add_group(group) }
  }

  styles
}

fn Styles.add_group(edit self, group: Element) {
  for node in group.children {
    :element(element) = node else continue
    family = Family.from_name(element.attribute("style:family") else "") else continue
    style = Style.of(element)
    if element.name == "style:default-style" {
      if family == :paragraph { style.change_format(edit @default_format) }
    } else if group.name == "office:styles" {
      @named[(family, style.name)] = style
    } else {
      @automatic[(family, style.name)] = style
    }
  }
}

fn Style.of(element: Element) -> Style {
  var properties = Map<Text, Text>()
  for group in ["style:paragraph-properties", "style:text-properties"] {
    holder = element.child(group) else continue
    for name, value in holder.attributes { properties[name] = value }
  }

  Style {
    name: element.attribute("style:name") else "",
    parent: element.attribute("style:parent-style-name"),
    sets_page_style: element.attribute("style:master-page-name") is some(name) and name != "",
    properties,
  }
}

// Returns the style and then its ancestors, nearest first.
fn Styles.lineage(self, family: Family, name: Str) -> List<read Style> {
  var lineage = List<read Style>(), seen = Set<Str>(), next: Str? = name
  if @automatic.get((family, name)) is some(style) {
    lineage.push(style)
    next = style.parent
  }

  while next is some(parent) and not seen.has(parent) {
    seen.add(parent)
    style = @named.get((family, parent)) else break
    lineage.push(style)
    next = style.parent
  }

  lineage
}

// Returns the format of text in this style, when the text around it has the format `around`.
pub fn Styles.format(self, family: Family, name: Str, around: Format) -> Format {
  var format = around
  for style in reverse @lineage(family, name) { style.change_format(edit format) }
  format
}

pub fn Styles.layout(self, name: Str) -> Layout {
  lineage = @lineage(:paragraph, name)
  var layout = Layout { is_title: lineage.any(style => style.name == "Title") }
  for style in reverse lineage { style.change_layout(edit layout) }
  if lineage.first() is some(own) and own.sets_page_style { layout.starts_page = true }
  layout
}

fn Style.change_format(self, edit format: Format) {
  for name, value in @properties {
    match name {
      "fo:font-style" => format.is_italic = value != "normal"
      "style:font-style-asian" => format.is_asian_italic = value != "normal"
      "style:font-style-complex" => format.is_complex_italic = value != "normal"
      "fo:font-weight" => format.is_bold = value is "bold" | "600" | "700" | "800" | "900"
      "style:text-underline-style" => format.is_underlined = value != "none"
      "style:text-line-through-style" => format.is_struck = value != "none"
      "style:text-position" => if position(value) is some(found) { format.position = found }
      "text:display" => format.is_hidden = value != "true"
      "fo:font-size" => if font_size(value, format.points) is some(size) { format.points = size }
      else => {}
    }
  }
}

fn Style.change_layout(self, edit layout: Layout) {
  for name, value in @properties {
    match name {
      "fo:text-align" => layout.align = alignment(value)
      "fo:margin-left" => if length(value) is some(margin) { layout.margin = margin }
      "fo:break-before" => layout.starts_page = value.ends_with("page")
      "fo:break-after" => layout.ends_page = value.ends_with("page")
      else => {}
    }
  }
}

// As in "super 58%" or "-33% 58%", whose second part is only the text's size.
fn position(value: Str) -> Position? {
  height = try value.words().first()
  if height == "super" { return :raised }
  if height == "sub" { return :lowered }
  percent = try (try height.strip_suffix("%")).to_float()
  if percent > 0 { :raised } else if percent < 0 { :lowered } else { :level }
}

table alignment(value: Str) -> Align {
  "center"         => :center
  "end" or "right" => :end
  else             => :start
}

table Unit   | suffix: Str | points: F64 {
  point      | "pt"        | 1
  pica       | "pc"        | 12
  pixel      | "px"        | 0.75
  inch       | "in"        | 72
  centimeter | "cm"        | 28.3465
  millimeter | "mm"        | 2.83465
}

// Returns a length such as "0.5in" in whole points, since smaller differences don't show.
fn length(value: Str) -> Int? {
  unit = try Unit.all.first_where(unit => value.ends_with(unit.suffix))
  number = try value.trim_suffix(unit.suffix).to_float()
  (number * unit.points).round().to_int()
}

fn font_size(value: Str, inherited: Int) -> Int? {
  percent = value.strip_suffix("%") else return length(value)
  (F64(inherited) * (try percent.to_float()) / 100).round().to_int()
}

// Flattens a document's body into pieces, in reading order. Deleted text is put back in its place,
// and each piece lists the tracked changes that cover it, so that they can be settled either way.
import unicode
import ./changes { Change, Tracker }
import ./document { Document }
import ./etree { Element }
import ./styles { Family, Format, Layout, Styles }

// Something in the manuscript that the pages won't have. Only its kind is kept, never its text.
pub type Loss =
  | footnote
  | picture
  | hidden_text
  | struck_text
  | list_marker
  | other_text
  | emptied_paragraph  // Settling its edits took all of its text.

pub type Content =
  | text(Text, Format)
  | spaces(columns: u32)
  | line_break
  | paragraph_end(had_text: Bool)  // before any edits were settled
  | rejoin  // Deleted paragraphs end here, and what follows belongs to the last of them.
  | loss(Loss)
  | struck_space  // It's lost as struck words are, unless two other words need it between them.

// `layout` is that of the paragraph in which the piece was written.
pub data Piece { content: Content, layout: Layout, changes: List<Change> }

pub type Damage = bad_space_count | nested_too_deeply

pub Damage is Shown {
  fn text(self) -> LogLine {
    match self {
      :bad_space_count => "the file is damaged: a run of spaces has no valid length"
      :nested_too_deeply => "the file is damaged: its deletions nest too deeply"
    }
  }
}

const tab_columns = 5

// What an element takes from the ones around it.
type Scope {
  styles: List<(Family, Text)> = [],  // those within the paragraph, outermost first
  layout: Layout = Layout {},
  is_in_paragraph: Bool = false,
  is_in_link: Bool = false,
  left_out_as: Loss? = none,
}

type Reader {
  styles: Styles,
  tracker: Tracker,
  pieces: List<Piece> = [],
  paragraph_format: Format = Format {},
  paragraph_has_text: Bool = false,
}

pub fn of_document(source: Document) -> List<Piece> {
  body = source.body()
  var reader = Reader { styles: Styles.of(source), tracker: Tracker.of(body) }
  reader.read_children(body, Scope {}) catch TooDeep(_) { fail Damage.nested_too_deeply }

  reader.tracker.finish()
  reader.pieces
}

fn Reader.read_children(edit self, parent: Element, scope: Scope) {
  max_depth 500

  for node in parent.children {
    match node {
      :text(text) => if scope.is_in_paragraph { @add_text(text, scope) }
      :element(element) => {
        size = @pieces.size
        @read_element(element, scope)

        // What's left out between paragraphs is one by itself, or it would fill a blank line.
        if not scope.is_in_paragraph
            and @pieces[size..].last()?.content is some(:loss(_) | :struck_space) {
          @add(:paragraph_end(false), scope)
        }
      }
    }
  }
}

fn Reader.read_element(edit self, element: Element, around: Scope) {
  var scope = around
  if scope.left_out_as is none { scope.left_out_as = reason_to_leave_out(element) }

  match element.name {
    "text:p" | "text:h" => return @read_paragraph(element, scope)
    "text:tracked-changes" | "office:change-info" => return
    "text:change-start" => @tracker.start(change_id(element))
    "text:change-end" => @tracker.end(change_id(element))
    "text:change" => @read_deletion(change_id(element), scope)
    "text:s" => @add_spacing(:spaces(space_count(element)), scope)
    "text:tab" => @add_spacing(:spaces(tab_columns), scope)
    "text:line-break" => @add_spacing(:line_break, scope)
    "text:span" => scope.styles.append(styles_of(element, :text))
    "text:a" => {
      scope.styles.append(styles_of(element, :text))
      scope.is_in_link = true
    }
    "text:list-item" => @add(:loss(:list_marker), scope)
    "table:table" => scope.layout.is_in_table = true
    else => if element.name.starts_with("draw:") { @add(:loss(:picture), around) }
  }

  @read_children(element, scope)

  // The file leaves out the space after an automatic number.
  if element.name == "text:number" and scope.is_in_paragraph { @add_text(" ", scope) }
}

fn Reader.read_paragraph(edit self, element: Element, around: Scope) {
  var scope = Scope { ..around, is_in_paragraph: true }
  if scope.left_out_as is none {
    @paragraph_format = @in_styles(styles_of(element, :paragraph), @styles.default_format)
    scope.styles = []
    scope.layout = Layout {
      ..@styles.layout(style_name(element)),
      is_heading: element.name == "text:h",
      is_in_table: around.layout.is_in_table,
    }
  }

  @read_children(element, scope)
  if scope.left_out_as is none {
    if @paragraph_format.is_hidden and not @paragraph_has_text { @add(:loss(:hidden_text), scope) }
    @add(:paragraph_end(replace(edit @paragraph_has_text, false)), scope)
  }
}

fn Reader.read_deletion(edit self, id: Str, scope: Scope) {
  deleted = @tracker.take_deleted(id) else return
  @tracker.start(id)
  if not scope.is_in_paragraph {
    @read_children(deleted, scope)
  } else if only_paragraph(deleted) is some(part) {
    var within = scope
    within.styles.append(styles_of(part, :paragraph))
    @read_children(part, within)
  } else {
    @read_deleted_paragraphs(deleted, scope)
  }

  @tracker.end(id)
}

// The first continues the text before the mark, and the last runs on into the text after it.
fn Reader.read_deleted_paragraphs(edit self, deleted: Element, scope: Scope) {
  first = @pieces.size
  joined_format = @paragraph_format
  follows_text = @paragraph_has_text
  @read_children(deleted, Scope { ..scope, is_in_paragraph: false })
  if edit @pieces[first..].last() is some(last) and last.content is :paragraph_end(had_text) {
    @paragraph_has_text = had_text
    last.content = :rejoin
  }

  // The text after the mark has the last one's format, unless that names no style or the text is a
  // whole paragraph by itself. If it's hidden or struck through, it stays so.
  is_whole = not follows_text and not @paragraph_has_text
  names_style = deleted.children.last_where(node => node is :element(_)) is some(:element(final))
    and style_name(final) != ""
  if is_whole or not names_style or loss_from(joined_format) is not none {
    @paragraph_format = joined_format
  }
}

// Returns the paragraph that holds a deletion's text, if it was all within one.
fn only_paragraph(deleted: Element) -> read Element? {
  count = deleted.children.count(node => node is :element(e) and e.name != "office:change-info")
  if count != 1 { return none }
  deleted.child("text:p") else deleted.child("text:h")
}

fn Reader.add(edit self, take content: Content, scope: Scope) {
  if scope.left_out_as is not none { return }
  if content is :text(text, _) and text.chars.any(is_visible) { @paragraph_has_text = true }
  @pieces.push(Piece { content, layout: scope.layout, changes: @tracker.current() })
}

fn Reader.in_styles(self, all: [(Family, Text)], around: Format) -> Format {
  var format = around
  for (family, name) in all { format = @styles.format(family, name, format) }
  format
}

fn Reader.format(self, scope: Scope) -> Format {
  var format = @in_styles(scope.styles, @paragraph_format)

  // A link is underlined because it's a link, and not for emphasis.
  if scope.is_in_link { format.is_underlined = false }
  format
}

fn Reader.add_spacing(edit self, take spacing: Content, scope: Scope) {
  match loss_from(@format(scope)) {
    none => @add(spacing, scope)
    some(:struck_text) => @add(:struck_space, scope)
    some(loss) => @add(:loss(loss), scope)
  }
}

fn Reader.add_text(edit self, text: Str, scope: Scope) {
  if scope.left_out_as is some(loss) {
    if not text.is_blank() { @add(:loss(loss), Scope { ..scope, left_out_as: none }) }
    return
  }

  format = @format(scope)
  match loss_from(format) {
    none => for (stretch, own) in format.stretches(text) { @add(:text(stretch, own), scope) }
    some(:struck_text) => @add_struck_text(text, scope)
    some(loss) => @add(:loss(loss), scope)
  }
}

fn Reader.add_struck_text(edit self, text: Str, scope: Scope) {
  if text.chars.first()?.is_space() == true { @add(:struck_space, scope) }
  if text.chars.all(char => char.is_space()) { return }
  @add(:loss(:struck_text), scope)
  if text.chars.last()?.is_space() == true { @add(:struck_space, scope) }
}

fn loss_from(format: Format) -> Loss? {
  if format.is_hidden { :hidden_text } else if format.is_struck { :struck_text } else { none }
}

// Only elements that are known to hold the story are read. Anything else might be private.
fn reason_to_leave_out(element: Element) -> Loss? {
  match element.name {
    "text:note" => :footnote
    "text:hidden-text" | "table:covered-table-cell" => :hidden_text
    _ if element.attribute("text:display") == "none" => :hidden_text
    "text:section" if (element.attribute("text:display") else "true") != "true" => :hidden_text
    "text:p" | "text:h" if has_hiding_field(element) => :hidden_text
    "text:index-body" | "text:script" | "text:execute-macro" | "text:ruby-text" => :other_text
    "loext:content-control" => none
    _ if element.name.starts_with("draw:") => :picture
    _ if element.name.starts_with("text:") or element.name.starts_with("table:") => none
    else => :other_text
  }
}

// Such a field hides only the nearest paragraph around it, which may be a footnote's.
fn has_hiding_field(parent: Element) -> Bool {
  for node in parent.children {
    :element(child) = node else continue
    hides = match child.name {
      "text:hidden-paragraph" => child.attribute("text:is-hidden") != "false"
      "text:p" | "text:h" => false
      else => has_hiding_field(child)
    }

    if hides { return true }
  }

  false
}

fn is_visible(char: Char) -> Bool {
  not char.is_space() and not unicode.is_default_ignorable(char)
}

fn style_name(element: Element) -> Str { element.attribute("text:style-name") else "" }

// An element's own style overrides those that it names as classes.
fn styles_of(element: Element, family: Family) -> List<(Family, Text)> {
  classes = element.attribute("text:class-names") else ""
  (classes.words().list() + [style_name(element)]).map(name => (family, "{name}"))
}

fn change_id(mark: Element) -> Str { mark.attribute("text:change-id") else "" }

fn space_count(element: Element) -> u32 {
  count = (element.attribute("text:c") else "1").to_int() else fail Damage.bad_space_count
  u32.of(count) else fail Damage.bad_space_count
}

// Opens a flat OpenDocument file. Comments are cut out here, so no later step can publish one.
import system
import ./etree { Element, Etree, Node }

const prefixes: Map<Text, Text> = Map.of_pairs([
  ("urn:oasis:names:tc:opendocument:xmlns:office:1.0", "office"),
  ("urn:oasis:names:tc:opendocument:xmlns:text:1.0", "text"),
  ("urn:oasis:names:tc:opendocument:xmlns:style:1.0", "style"),
  ("urn:oasis:names:tc:opendocument:xmlns:table:1.0", "table"),
  ("urn:oasis:names:tc:opendocument:xmlns:drawing:1.0", "draw"),
  ("urn:oasis:names:tc:opendocument:xmlns:xsl-fo-compatible:1.0", "fo"),
  ("urn:org:documentfoundation:names:experimental:office:xmlns:loext:1.0", "loext"),
  ("http://purl.org/dc/elements/1.1/", "dc"),
  ("http://www.w3.org/XML/1998/namespace", "xml"),
])

pub type Document { pub readonly root: Element }
  claim not has_comment(@root)

pub type Unreadable = zipped | not_xml(reason: Text) | not_a_text_document

pub Unreadable is Shown {
  fn text(self) -> LogLine {
    match self {
      :zipped => "this file is zipped. Save it as Flat XML ODF Text Document (.fodt)"
      :not_xml(reason) => "this file can't be read as XML: {system.unquoted_line(reason)}"
      :not_a_text_document => "this isn't a flat OpenDocument text (.fodt)"
    }
  }
}

pub fn Document.parse(source: [u8]) -> Document {
  if source.starts_with("PK") { fail Unreadable.zipped }
  root = Etree.parse(source, prefixes) catch e { fail Unreadable.not_xml(e.reason) }
  if root.name != "office:document" { fail Unreadable.not_a_text_document }
  Document { root: without_comments(root) }
}

// The element that holds the manuscript's paragraphs. Page headers and footers are outside it.
pub fn Document.body(self) -> read Element {
  body = @root.child("office:body") else fail Unreadable.not_a_text_document
  body.child("office:text") else fail Unreadable.not_a_text_document
}

spec fn has_comment(element: Element) -> Bool {
  any node in element.children {
    node is :element(child) and (child.name == "office:annotation" or has_comment(child))
  }
}

fn without_comments(element: Element) -> Element {
  claim result.name == element.name
  claim not has_comment(result)

  var children = List<Node>()
  for node in element.children {
    match node {
      :element(child) if child.name == "office:annotation" => {}
      :element(child) => children.push(:element(without_comments(child)))
      :text(text) => children.push(:text(text))
    }
  }

  Element { name: element.name, attributes: element.attributes, children }
}

// Parses XML with Python's xml.etree.ElementTree. etree.py answers the port.

// A name has the prefix that the caller chose for its namespace, as in "text:p", whichever one the
// file used. A name from any other namespace begins with that namespace in braces.
pub data Element { name: Text, attributes: Map<Text, Text>, children: List<Node> }
pub type Node = text(Text) | element(Element)

pub data Malformed { reason: Text }

pub port Etree {
  // `prefixes` maps each namespace to its prefix.
  parse(source: [u8], prefixes: Map<Text, Text>) readonly -> Element fails Malformed
}

pub fn Element.attribute(self, name: Str) -> Str? { @attributes.get(name) }

pub fn Element.child(self, name: Str) -> read Element? {
  for node in @children {
    if node is :element(child) and child.name == name { return child }
  }

  none
}

// The text that's directly inside the element.
pub fn Element.text(self) -> Text {
  var text = ""
  for node in @children {
    if node is :text(part) { text.add(part) }
  }

  text
}

// The address of the book's page in a shop, and the tag that links to it.
import markup
import system
import ./screen { shows }

pub type Address = Text
  where is_address(it),
    "has to be https:// or http:// and the rest of an address, with no spaces or control characters"

fn is_address(text: Str) -> Bool {
  rest = (text.strip_prefix("https://") else text.strip_prefix("http://")) else return false
  is_utf8 = system.raw_name_bytes(text) == text.bytes
  is_utf8
    and not rest.is_empty()
    and not rest.has_controls()
    and not rest.chars.any(char => char.is_space())
}

// A template would put about:invalid in place of some addresses, such as one with a user name or a
// backslash, so this escapes the address itself.
pub fn link_tag(address: Address) -> Html {
  claim shows(result.text(), [])

  var tag = "<a href=\""
  tag.add_html_escaped(address)
  tag.add("\">")
  markup.any_html(tag)
}

// The link to the book's page in a shop: its address, the headings that it names, and its tag.
import markup
import system
import ./book { Block }
import ./screen { shows }

pub type Address = Text
  where is_address(it),
    "has to be https:// or http:// and the rest of an address, with no spaces or control characters"

// It reads "Continue with" and the next chapter's headings, or "Buy the book" if it has none.
pub data Link { address: Address, headings: List<Block> = [] }

fn is_address(text: Str) -> Bool {
  // A browser would change a NUL.
  claim if result { not text.has(0) }

  rest = (text.strip_prefix("https://") else text.strip_prefix("http://")) else return false
  is_utf8 = system.raw_name_bytes(text) == text.bytes
  is_utf8
    and not rest.is_empty()
    and not text.has_controls()
    and not text.chars.any(char => char.is_space())
}

// Whether this is a link's opening tag with one attribute, which decodes to exactly the address.
spec fn is_link_to(tag: [u8], address: [u8]) -> Bool {
  quoted = tag.strip_prefix("<a href=\"") else return false
  value = quoted.strip_suffix("\">") else return false
  not value.has('"') and value.html_decoded() == some(address)
}

spec fn tag_for(address: [u8]) -> [u8] { "<a href=\"".bytes + address.html_escaped() + "\">".bytes }

// Whether the HTML has that tag for the address that she gave, if she gave one.
pub spec fn has_link(html: [u8], link: Link?) -> Bool {
  if link is some(given) { html.contains(tag_for(given.address)) } else { true }
}

// A template would put about:invalid in place of some addresses, such as one with a user name or a
// backslash, so this escapes the address itself.
pub fn link_tag(address: Address) -> Html {
  claim shows(result.text(), [])
  claim result.text() == tag_for(address) and is_link_to(result.text(), address)

  var tag = "<a href=\""
  tag.add_html_escaped(address)
  tag.add("\">")
  proof screen.silent(tag)
  markup.any_html(tag)
}

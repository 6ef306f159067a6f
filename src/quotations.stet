// Tells which paragraphs a quotation names, such as one that's copied from the list of decisions.
import printf
import unicode

// It has a whole paragraph's words, or else just its first ones.
pub data Quotation { words: Text, is_opening: Bool }

// A paragraph's words as they're compared. The list replaces any character that isn't safe to
// print.
pub data Wording { typed: Text, listed: Text }

// Reads what's between the brackets. Returns none if that has no words, or only the sign of more.
pub fn Quotation.of(text: Str) -> Quotation? {
  var words = unicode.words(text)

  // A paragraph can be just an ellipsis.
  is_opening = words.last() == "…" and text != "…"
  if is_opening { _ = words.pop() }
  if words.is_empty() { return none }
  Quotation { words: comparable(words.join(" ")), is_opening }
}

pub fn Wording.of(paragraph: Str) -> Wording {
  typed = comparable(paragraph)
  Wording { typed, listed: printf.replace_control_chars(typed) }
}

fn comparable(text: Str) -> Text {
  unmarked = text.replace("*", "").replace("_", "")
  unicode.words(unmarked).join(" ")
}

pub fn Quotation.matches(self, wording: Wording) -> Bool {
  @matches_text(wording.typed) or @matches_text(wording.listed)
}

fn Quotation.matches_text(self, text: Str) -> Bool {
  rest = text.strip_prefix(@words) else return false
  rest.is_empty() or (@is_opening and rest.starts_with(" "))
}

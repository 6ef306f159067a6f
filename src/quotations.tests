fn names(quoted: Str, paragraph: Str) -> Bool {
  quotation = Quotation.of(quoted) else panic("it quotes something")
  quotation.matches(Wording.of(paragraph))
}

test "a quotation is a whole paragraph, exactly" {
  expect names("Morning came.", "Morning came.") and names("…", "…")
  expect not names(each("Morning", "came.", "morning came.", "Morning came"), "Morning came.")
  expect not names("Morning came.", "Morning came. It rained.")
  expect not names("It's late.", "It’s late.") and not names("…", "… and so on")
}

test "a quotation that ends with a space and an ellipsis is the first whole words" {
  expect names("Dear Ida, …", each("Dear Ida, come.", "Dear Ida,", "Dear Ida, …"))
  expect not names(each("Dear Id …", "Dear Ida …", "Ida, …", "Dear Ida,…"), "Dear Ida, come.")
}

test "asterisks, underscores and the width of a space are ignored on both sides" {
  forms: List<Text> = [
    "Dear Ida",
    "_Dear_ **Ida**",
    "* De*ar \u{a0}_ Ida *",
    "Dear\nIda",
    "Dear\tIda",
  ]
  expect names(each(forms), each(forms))
  expect not names("DearIda", each(forms))
}

test "a quotation needs more than spaces" {
  expect Quotation.of(each("", " ", " …", "\u{a0} …")) is none
}

test "a quotation of only asterisks names no paragraph that has anything else" {
  expect not names(each("* * *", "* …"), each("* Dear Ida", "#"))
}

test "a direction mark is matched as it's typed, or as the list shows it" {
  expect names(each("Go\u{200e} on.", "Go\u{fffd} on."), "Go\u{200e} on.")
  expect not names(each("Go\u{200f} on.", "Go on."), "Go\u{200e} on.")
}

// What counts as part of a word, for every rule that asks.
import unicode

pub fn is_alphanumeric(char: Char) -> Bool { unicode.is_letter(char) or unicode.is_digit(char) }

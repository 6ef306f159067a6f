// Recognizes the words that novelists put at the head of a chapter, such as "Chapter Twenty-One".
import unicode
import ./emphasis { is_alphanumeric }

// `named` is a chapter with a name in place of a number, such as a prologue. `number` has no word
// before it.
pub type Kind = chapter | part | named | number

// What follows: nothing, as in "Chapter 1", a title, as in "Chapter 1: Home", or more words with no
// punctuation before them, which may well be a sentence, as in "Chapter 11 was their only hope".
pub type Tail = nothing | title | run_on

pub data Label { kind: Kind, tail: Tail }

table kind_of(word: Str) -> Kind? {
  "chapter" or "chap" or "ch"             => :chapter
  "part" or "book"                        => :part
  "prologue" or "epilogue" or "interlude" => :named
  else                                    => none
}

const number_words: List<Text> = """
  one two three four five six seven eight nine ten eleven twelve thirteen fourteen fifteen sixteen
  seventeen eighteen nineteen twenty thirty forty fifty sixty seventy eighty ninety hundred
  """.words()
  .map(word => "{word}")

const roman_numerals: List<Text> = [
  "", "x", "xx", "xxx", "xl", "l", "lx", "lxx", "lxxx", "xc", "c",
].flat_map(
  tens => ["", "i", "ii", "iii", "iv", "v", "vi", "vii", "viii", "ix"].map(ones => "{tens}{ones}")
)

// Four digits are more likely a year.
fn is_number(word: Str) -> Bool {
  if word.is_empty() { return false }
  if word.parse_digits(10) is not none { return word.size <= 3 }
  number_words.has(word) or roman_numerals.has(word)
}

pub fn of_line(line: Str) -> Label? {
  lower = unicode.lower(line)
  text = unicode.trim_where(lower, char => char.is_space() or "*_~#=-–—".chars.has(char))
  (word, rest) = unicode.split_prefix_where(text, is_alphanumeric)
  kind = kind_of(word) else {
    tail = tail_of(try after_number(text))
    return if tail == :run_on { none } else { Label { kind: :number, tail } }
  }

  if kind == :named { return Label { kind, tail: tail_of(rest) } }
  numbered =
    unicode.trim(if word.size < 4 or word == "chap" { rest.trim_prefix(".") } else { rest })
  Label { kind, tail: tail_of(try after_number(numbered)) }
}

// Returns what follows the number that `text` begins with. "twenty-one" and "twenty one" are one.
fn after_number(text: Str) -> Str? {
  (first, after_first) = unicode.split_prefix_where(text, is_alphanumeric)
  if not is_number(first) { return none }
  var rest = after_first
  while number_words.has(first) and rest.get(0) is some(' ' | '-') {
    (word, after) = unicode.split_prefix_where(rest[1..], is_alphanumeric)
    if not number_words.has(word) { break }
    rest = after
  }

  rest
}

fn tail_of(rest: Str) -> Tail {
  (gap, words) = unicode.split_prefix_where(rest, char => not is_alphanumeric(char))
  if words.is_empty() { return :nothing }

  // With no space, as in "10:30" or "one-way", the mark is part of a word.
  is_spaced = gap.chars.any(char => char.is_space() or char is '–' | '—')
  is_marked = gap.chars.any(char => char is ':' | '.' | '-' | '–' | '—' | '\n')
  if is_spaced and is_marked { :title } else { :run_on }
}

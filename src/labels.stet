// Recognizes the words that novelists put at the head of a chapter, such as "Chapter Twenty-One".
import unicode
import ./characters { is_alphanumeric }

// `named` is a chapter with a name in place of a number, such as a prologue. `number` has no word
// before it.
pub type Kind = chapter | part | named | number

// What follows: nothing, as in "Chapter 1", a title, as in "Chapter 1: Home", or more words with no
// punctuation before them, which may well be a sentence, as in "Chapter 11 was their only hope".
pub type Tail = nothing | title | run_on

pub data Label {
  kind: Kind,
  number: Int?,
  tail: Tail,
  is_book: Bool = false,  // "Book One" is a part's label, but may give a novel's place in a series.
}

table kind_of(word: Str) -> Kind? {
  "chapter" or "chap" or "ch"             => :chapter
  "part" or "book"                        => :part
  "prologue" or "epilogue" or "interlude" => :named
  else                                    => none
}

const number_words: List<Text> = """
  one two three four five six seven eight nine ten eleven twelve thirteen fourteen fifteen sixteen
  seventeen eighteen nineteen twenty thirty forty fifty sixty seventy eighty ninety hundred
  """.words()
  .map(word => "{word}")

const roman_numerals: List<Text> = [
  "", "x", "xx", "xxx", "xl", "l", "lx", "lxx", "lxxx", "xc", "c",
].flat_map(
  tens => ["", "i", "ii", "iii", "iv", "v", "vi", "vii", "viii", "ix"].map(ones => "{tens}{ones}")
)

fn spelled_number(word: Str) -> Int? {
  place = 1 + try number_words.find(word)
  if place <= 20 { place } else { 20 + (place - 20) * 10 }
}

// Four digits are more likely a year.
fn numeral(word: Str) -> Int? {
  if word.is_empty() { return none }
  if word.size <= 3 and word.to_int() is some(number) { number } else { roman_numerals.find(word) }
}

pub fn of_line(line: Str) -> Label? {
  lower = unicode.lower(line)
  text = unicode.trim_where(lower, char => char.is_space() or "*_~#=-–—".chars.has(char))
  (word, rest) = unicode.split_prefix_where(text, is_alphanumeric)
  kind = kind_of(word) else {
    label = try numbered_label(:number, text)
    return if label.tail == :run_on { none } else { label }
  }

  if kind == :named { return Label { kind, number: none, tail: tail_of(rest) } }
  numbered =
    unicode.trim(if word.size < 4 or word == "chap" { rest.trim_prefix(".") } else { rest })
  Label { ..try numbered_label(kind, numbered), is_book: word == "book" }
}

// Reads the number that `text` begins with, and its tail. "twenty-one" and "twenty one" are
// both 21.
fn numbered_label(kind: Kind, text: Str) -> Label? {
  (first, after_first) = unicode.split_prefix_where(text, is_alphanumeric)
  if numeral(first) is some(value) {
    return Label { kind, number: value, tail: tail_of(after_first) }
  }

  var number = try spelled_number(first), rest = after_first
  while rest.get(0) is some(' ' | '-') {
    (word, after) = unicode.split_prefix_where(rest[1..], is_alphanumeric)
    more = spelled_number(word) else break
    number = if more == 100 and number < 10 { number * more } else { number + more }
    rest = after
  }

  Label { kind, number, tail: tail_of(rest) }
}

fn tail_of(rest: Str) -> Tail {
  (gap, words) = unicode.split_prefix_where(rest, char => not is_alphanumeric(char))
  if words.is_empty() { return :nothing }

  // With no space, as in "10:30" or "one-way", the mark is part of a word.
  is_spaced = gap.chars.any(char => char.is_space() or char is '–' | '—')
  is_marked = gap.chars.any(char => char is ':' | '.' | '-' | '–' | '—' | '\n')
  if is_spaced and is_marked { :title } else { :run_on }
}

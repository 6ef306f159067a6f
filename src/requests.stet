// Reads the file of corrections, whose lines are like "[Chapter One] 2 of 2: start".
import unicode
import ./quotations { Quotation, Wording }

pub table Correction | spelling: Str | is_only_for_story: Bool {
  start              | "start"       | false
  chapter            | "chapter"     | true
  text               | "text"        | true
  scene              | "scene"       | true
  same_scene         | "same scene"  | true
  ornament           | "ornament"    | false
  omit               | "omit"        | false
}

// Which of the matches are meant. A line that doesn't say means 1 of 1.
pub type Pick = all | one(place: Int, count: Int)

pub data Request { line_number: Int, quotation: Quotation, pick: Pick, correction: Correction }

pub type Problem =
  | no_brackets
  | unknown_pick
  | unknown_correction
  | quotes_nothing
  | wrong_count(found: Int, pick: Pick)
  | second_correction(other_line: Int)
  | second_start
  | before_start

// The first problem with each faulty line, by its number.
pub type Faults = Map<Int, Problem>

pub fn Problem.reason(self) -> Text {
  match self {
    :no_brackets => "it has to begin with a quotation in brackets"
    :unknown_pick =>
      "a colon has to follow the quotation, with only \"all\" or a pick such as \"2 of 3\" between"
    :unknown_correction =>
      "it has to end with one of these: {Correction.all.map(known => known.spelling).join(", ")}"
    :quotes_nothing => "it quotes nothing, since spaces, asterisks and underscores are ignored"
    :wrong_count(found, pick) => {
      needed = if pick is :one(_, count) { "exactly {count}" } else { "at least 1" }
      "it has {found.with_noun("match", "matches")}, and needs {needed}"
    }
    :second_correction(other_line) => "it names a paragraph that line {other_line} corrects too"
    :second_start => "the story can't have two starts"
    :before_start => "it names a paragraph before the story's start"
  }
}

pub fn parse(file: Str, edit faults: Faults) -> List<Request> {
  claim if file == "" { result.size == 0 and identical(faults, old faults) }

  // If a carriage return didn't end a line, a comment could swallow the corrections after it.
  text = file.replace("\r\n", "\n").replace("\r", "\n")
  var requests = List<Request>()
  for at, spaced in text.lines() {
    line = unicode.trim(spaced)
    if line.is_empty() or line.starts_with("#") { continue }
    request = Request.of(line, at + 1) catch problem {
      faults[at + 1] = problem
      continue
    }

    requests.push(request)
  }

  requests
}

fn Request.of(line: Str, line_number: Int) -> Request {
  inside = line.strip_prefix("[") else fail Problem.no_brackets
  (quoted, some(rest)) = inside.cut_last(']') else fail Problem.no_brackets
  (picked, some(named)) = rest.cut(':') else fail Problem.unknown_pick
  pick = Pick.of(picked) else fail Problem.unknown_pick
  spelling = unicode.words(named).join(" ")
  correction = Correction.all.first_where(known => known.spelling == spelling)
    else fail Problem.unknown_correction

  quotation = Quotation.of(quoted) else fail Problem.quotes_nothing
  Request { line_number, quotation, pick, correction }
}

fn Pick.of(text: Str) -> Pick? {
  match unicode.words(text) {
    [] => :one(1, 1)
    ["all"] => :all
    [first, "of", second] => {
      (place, count) = (try first.to_int(), try second.to_int())
      if 1 <= place <= count { :one(place, count) } else { none }
    }
    else => none
  }
}

spec fn Request.matching(self, all: [Wording]) -> [Int] {
  last = all.last() else return []
  earlier = @matching(all[..all.size - 1])
  if @quotation.matches(last) { earlier + [all.size - 1] } else { earlier }
}

// The positions of the paragraphs that it names. It names none if it has the wrong count of
// matches.
pub spec fn Request.named(self, all: [Wording]) -> [Int] {
  matches = @matching(all)
  :one(place, count) = @pick else return matches
  if matches.size == count and 1 <= place <= count { [matches[place - 1]] } else { [] }
}

pub fn Request.find(self, all: [Wording]) -> List<Int> {
  claim fails == (@named(all).size == 0)
  claim if succeeds { result == @named(all) }

  var matches = List<Int>()
  for at, wording in all {
    invariant matches == @matching(all[..at])

    if @quotation.matches(wording) { matches.push(at) }
  }

  match @pick {
    :all if matches.size > 0 => matches
    :one(place, count) if matches.size == count => [matches[place - 1]]
    else => fail Problem.wrong_count(matches.size, @pick)
  }
}

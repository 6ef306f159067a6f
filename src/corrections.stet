// Works out which correction each of the manuscript's lines gets, or else refuses them all.
import ./breaks
import ./headings { Cast }
import ./lines { Line }
import ./pieces { Loss }
import ./quotations { Wording }
import ./requests { Correction, Faults, Problem, Request }

// The start is kept apart, since its line can have another correction too.
pub data Corrections { start: Int?, by_position: Map<Int, Correction> }

pub data Refused { faults: Faults }

// Returns a line of text for each faulty line of the file.
pub fn Refused.reasons(self) -> List<Text> {
  @faults.entry_list()
    .sorted_by(fault => fault.key)
    .map(fault => "line {fault.key}: {fault.value.reason()}")
}

pub fn Corrections.of(file: Str, all: [Line], guessed_start: Int) -> Corrections {
  var faults: Faults = Map()
  asked = requests.parse(file, edit faults)
  wordings: List<Wording> = if asked.is_empty() {
    []
  } else {
    all.map(line => Wording.of(line.text))
  }

  for request in asked {
    if quotes_nothing(request, all, wordings, guessed_start) {
      faults[request.line_number] = :quotes_nothing
    }
  }

  start = find_start(asked, wordings, edit faults)
  by_position = assign(asked, wordings, start else guessed_start, edit faults)
  if not faults.is_empty() { fail Refused { faults } }
  Corrections { start, by_position }
}

// Nothing is left of "* * *" to compare. But the list quotes such a line if it's on the title page
// or in a table, and the list's quotations have to match.
fn quotes_nothing(request: Request, all: [Line], wordings: [Wording], guessed_start: Int) -> Bool {
  if not request.quotation.words.is_empty() { return false }
  for at, wording in wordings {
    is_quotable = at < guessed_start or not breaks.is_ornament(all[at])
    if is_quotable and request.quotation.matches(wording) { return false }
  }

  true
}

// If the start is in doubt, this returns the earliest that it could be, so that no other line is
// blamed for coming before it.
fn find_start(asked: [Request], all: [Wording], edit faults: Faults) -> Int? {
  starts = asked.filter(request => request.correction == :start)
  var possible = List<Int>()
  for request in starts {
    positions = request.find(all) catch problem {
      blame(edit faults, request.line_number, problem)
      [0]
    }

    if starts.size > 1 or positions.size > 1 {
      blame(edit faults, request.line_number, :second_start)
    }

    possible.append(positions)
  }

  possible.min()
}

fn assign(
  asked: [Request],
  all: [Wording],
  story_start: Int,
  edit faults: Faults,
) -> Map<Int, Correction> {
  var by_position = Map<Int, Correction>(), line_numbers = Map<Int, Int>()
  for request in asked {
    if request.correction == :start { continue }
    positions = request.find(all) catch problem {
      blame(edit faults, request.line_number, problem)
      continue
    }

    for at in positions {
      if at < story_start and request.correction.is_only_for_story {
        blame(edit faults, request.line_number, :before_start)
      }

      if line_numbers.get(at) is some(other) {
        blame(edit faults, other, :second_correction(request.line_number))
        blame(edit faults, request.line_number, :second_correction(other))
      }

      by_position[at] = request.correction
      line_numbers[at] = request.line_number
    }
  }

  by_position
}

fn blame(edit faults: Faults, line_number: Int, problem: Problem) {
  if not faults.has(line_number) { faults[line_number] = problem }
}

// The guesses are all made first, so that correcting one line can't change another's.
pub fn Corrections.apply(self, take casts: List<Cast>) -> List<Cast> {
  for at, edit cast in casts {
    // What was left out before her start is part of the title page.
    if at == @start { cast.line.losses_before = [] }

    correction = @by_position.get(at) else continue
    cast.line.correction = correction
    cast.role = if correction == :chapter { :chapter } else { :text }
    cast.doubt = none
  }

  casts
}

// An omitted line leaves behind the longer of its two runs of blank lines, and any page break.
pub fn without_omitted(take story: List<Cast>) -> List<Cast> {
  var kept = List<Cast>(), blanks: Size = 0, starts_page = false, losses = List<Loss>()
  for cast in take story {
    blanks = max(blanks, cast.line.blanks_before)
    if cast.line.starts_page { starts_page = true }
    if cast.line.correction == :omit {
      losses.append(cast.line.losses())
      continue
    }

    var joined = cast
    joined.line.blanks_before = replace(edit blanks, 0)
    joined.line.starts_page = replace(edit starts_page, false)
    joined.line.losses_before = replace(edit losses, []) + joined.line.losses_before
    kept.push(joined)
  }

  if edit kept.last() is some(last) { last.line.losses_after.append(losses) }
  kept
}

// Works out which correction each of the manuscript's lines gets, or else refuses them all.
import ./lines { Gap, Line }
import ./pieces { Loss }
import ./quotations { Wording }
import ./requests { Correction, Faults, Problem, Request }
import ./roles { Cast, Role }

// The start is kept apart, since its line can have another correction too.
pub data Corrections { start: Int?, by_position: Map<Int, Correction> }

pub spec fn Corrections.may_publish(self, at: Int) -> Bool {
  at >= (@start else 0) and @by_position.get(at) != :omit
}

pub data Refused { faults: Faults }

// Returns a line of text for each faulty line of the file.
pub fn Refused.reasons(self) -> List<Text> {
  @faults.entry_list()
    .sorted_by(fault => fault.key)
    .map(fault => "line {fault.key}: {fault.value.reason()}")
}

// Whether each request names some lines, those have its correction, and no other line has one.
spec fn assigns(by_position: Map<Int, Correction>, asked: [Request], all: [Wording]) -> Bool {
  (every request in asked {
    request.correction == :start
      or (request.named(all).size > 0
        and every at in request.named(all) { by_position.get(at) == request.correction })
  }) and only_assigns(by_position, asked, all)
}

spec fn only_assigns(by_position: Map<Int, Correction>, asked: [Request], all: [Wording]) -> Bool {
  every at, correction in by_position {
    correction != :start and any request in asked {
      request.correction == correction and request.named(all).has(at)
    }
  }
}

// Whether there's a start just if one is asked for, and it's the only line that's named as one.
spec fn is_asked_start(start: Int?, asked: [Request], all: [Wording]) -> Bool {
  (start is none) == (every request in asked { request.correction != :start })
    and every request in asked {
      request.correction != :start or (start is some(at) and request.named(all) == [at])
    }
}

spec fn are_in_story(by_position: Map<Int, Correction>, start: Int) -> Bool {
  every at, correction in by_position { at >= start or correction is :ornament | :omit }
}

pub fn Corrections.of(file: Str, all: [Cast], guessed_start: Int) -> Corrections {
  // Every correction is given to just the lines that it names, or they're all refused.
  claim if succeeds {
    last requests.parse(text, _) returned found
      and text == file
      and assigns(result.by_position, found, all.map(cast => Wording.of(cast.line.text)))
      and is_asked_start(result.start, found, all.map(cast => Wording.of(cast.line.text)))
  }

  // None is lost on the title page, where it would have no effect.
  claim if succeeds {
    are_in_story(result.by_position, result.start else guessed_start)
  }

  claim if file == "" { succeeds }

  var faults: Faults = Map()
  asked = requests.parse(file, edit faults)
  wordings: List<Wording> = if asked.is_empty() {
    []
  } else {
    all.map(cast => Wording.of(cast.line.text))
  }

  for request in asked {
    if quotes_nothing(request, all, wordings, guessed_start) {
      faults[request.line_number] = :quotes_nothing
    }
  }

  start = find_start(asked, wordings, edit faults)
  by_position = assign(asked, wordings, start else guessed_start, edit faults)
  if not faults.is_empty() { fail Refused { faults } }
  Corrections { start, by_position }
}

// Nothing is left of "* * *" to compare. But the list quotes such a line if it's on the title page,
// in a table or kept as text after a colon, and the list's quotations have to match.
fn quotes_nothing(request: Request, all: [Cast], wordings: [Wording], guessed_start: Int) -> Bool {
  if not request.quotation.words.is_empty() { return false }
  for at, wording in wordings {
    is_quotable = at < guessed_start or all[at].role != :ornament
    if is_quotable and request.quotation.matches(wording) { return false }
  }

  true
}

// If the start is in doubt, this returns the earliest that it could be, so that no other line is
// blamed for coming before it.
fn find_start(asked: [Request], all: [Wording], edit faults: Faults) -> Int? {
  claim if faults.is_empty() {
    (old faults).is_empty() and is_asked_start(result, asked, all)
  }

  claim if asked.size == 0 { identical(faults, old faults) }

  starts = asked.filter(request => request.correction == :start)
  var possible = List<Int>()
  for done, request in starts {
    invariant if faults.is_empty() {
      (old faults).is_empty()
        and possible.size == done
        and done <= 1
        and if done == 1 { starts.size == 1 and possible == starts[0].named(all) }
    }

    positions = request.find(all) catch problem {
      blame(edit faults, request.line_number, problem)
      [0]
    }

    if starts.size > 1 or positions.size > 1 {
      blame(edit faults, request.line_number, :second_start)
    }

    possible.append(positions)
  }

  possible.min()
}

fn assign(
  asked: [Request],
  all: [Wording],
  story_start: Int,
  edit faults: Faults,
) -> Map<Int, Correction> {
  claim if faults.is_empty() {
    (old faults).is_empty() and assigns(result, asked, all) and are_in_story(result, story_start)
  }

  claim if asked.size == 0 { identical(faults, old faults) }

  var by_position = Map<Int, Correction>(), line_numbers = Map<Int, Int>()
  for done, request in asked {
    invariant every at: Int { line_numbers.has(at) == by_position.has(at) }
    invariant if faults.is_empty() {
      (old faults).is_empty()
        and assigns(by_position, asked[..done], all)
        and are_in_story(by_position, story_start)
    }

    if request.correction == :start { continue }
    positions = request.find(all) catch problem {
      blame(edit faults, request.line_number, problem)
      continue
    }

    spec earlier = by_position
    spec had_faults = not faults.is_empty()
    for given, at in positions {
      invariant every i: Int { line_numbers.has(i) == by_position.has(i) }
      invariant if faults.is_empty() {
        not had_faults and are_in_story(by_position, story_start) and every i: Int {
          if positions[..given].has(i) {
            not earlier.has(i) and by_position.get(i) == request.correction
          } else {
            by_position.get(i) == earlier.get(i)
          }
        }
      }

      if at < story_start and request.correction.is_only_for_story {
        blame(edit faults, request.line_number, :before_start)
      }

      if line_numbers.get(at) is some(other) {
        blame(edit faults, other, :second_correction(request.line_number))
        blame(edit faults, request.line_number, :second_correction(other))
      }

      by_position[at] = request.correction
      line_numbers[at] = request.line_number
    }
  }

  by_position
}

fn blame(edit faults: Faults, line_number: Int, problem: Problem) {
  claim not faults.is_empty()

  if not faults.has(line_number) { faults[line_number] = problem }
}

// Whether the line has this correction and the role that it gives, or else is as it was guessed.
spec fn is_corrected(cast: Cast, guess: Cast, correction: Correction?) -> Bool {
  cast.line == Line {
    ..guess.line,
    correction: correction else guess.line.correction,
    losses_before: cast.line.losses_before,
  }
    and match correction {
      none => cast.role == guess.role and cast.doubt == guess.doubt
      some(:chapter) => cast.role == :chapter and cast.doubt is none
      some(:ornament) => cast.role == :ornament and cast.doubt is none
      some(_) => cast.role == :text and cast.doubt is none
    }
}

// The guesses are all made first, so that correcting one line can't change another's.
pub fn Corrections.apply(self, take casts: List<Cast>) -> List<Cast> {
  claim result.size == (old casts).size
    and every at, cast in result { is_corrected(cast, (old casts)[at], @by_position.get(at)) }

  for at, edit cast in casts {
    // What was left out before her start is part of the title page.
    if at == @start { cast.line.losses_before = [] }

    correction = @by_position.get(at) else continue
    cast.line.correction = correction
    cast.role = role_given_by(correction)
    cast.doubt = none
  }

  casts
}

table role_given_by(correction: Correction) -> Role {
  :chapter  => :chapter
  :ornament => :ornament
  else      => :text
}

// The gap before the last of these lines, along with those of any omitted lines just above it.
spec fn joined_gap(story: [Cast]) -> Gap {
  last = story.last() else return Gap { blanks: 0, has_page_break: false }
  earlier = story[..story.size - 1]
  own = Gap { blanks: last.line.blanks_before, has_page_break: last.line.starts_page }
  if earlier.last()?.line.correction != :omit { return own }
  above = joined_gap(earlier)
  Gap {
    blanks: max(above.blanks, own.blanks),
    has_page_break: above.has_page_break or own.has_page_break,
  }
}

// The positions of the lines that aren't omitted.
spec fn kept_positions(story: [Cast]) -> [Int] {
  claim every at in result { 0 <= at < story.size and story[at].line.correction != :omit }

  last = story.last() else return []
  earlier = kept_positions(story[..story.size - 1])
  if last.line.correction == :omit { earlier } else { earlier + [story.size - 1] }
}

// Whether this is the line at that position, with only its gap and the losses beside it changed.
spec fn is_kept_from(cast: Cast, story: [Cast], at: Int) -> Bool {
  original = story.get(at) else return false
  gap = joined_gap(story[..at + 1])
  cast.role == original.role
    and cast.doubt == original.doubt
    and cast.line.paragraph == original.line.paragraph
    and cast.line.text == original.line.text
    and cast.line.look == original.line.look
    and cast.line.label == original.line.label
    and cast.line.correction == original.line.correction
    and cast.line.blanks_before == gap.blanks
    and cast.line.starts_page == gap.has_page_break
}

// An omitted line leaves behind the longer of its two runs of blank lines, and any page break.
pub fn without_omitted(take story: List<Cast>) -> List<Cast> {
  claim result.size == kept_positions(old story).size
    and every i, cast in result { is_kept_from(cast, old story, kept_positions(old story)[i]) }

  var kept = List<Cast>(), blanks: Size = 0, starts_page = false, losses = List<Loss>()
  for at, cast in take story {
    invariant kept.size == kept_positions((old story)[..at]).size
    invariant every i, done in kept {
      is_kept_from(done, old story, kept_positions((old story)[..at])[i])
    }

    invariant if at > 0 and (old story)[at - 1].line.correction == :omit {
      joined_gap((old story)[..at]) == Gap { blanks, has_page_break: starts_page }
    } else {
      blanks == 0 and not starts_page
    }

    blanks = max(blanks, cast.line.blanks_before)
    if cast.line.starts_page { starts_page = true }
    if cast.line.correction == :omit {
      losses.append(cast.line.losses())
      continue
    }

    var joined = cast
    joined.line.blanks_before = replace(edit blanks, 0)
    joined.line.starts_page = replace(edit starts_page, false)
    joined.line.losses_before = replace(edit losses, []) + joined.line.losses_before
    kept.push(joined)
  }

  if edit kept.last() is some(last) { last.line.losses_after.append(losses) }
  kept
}

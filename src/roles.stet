// Guesses what each line is: a heading, an ornament or text. Lines that could be headings are
// grouped by their look, and the likeliest group shows what this manuscript's chapters begin with.
import unicode
import ./doubts { Doubt }
import ./emphasis
import ./lines { Line, Look }
import ./ornaments
import ./paragraphs { Glyph }

pub type Role = chapter | subtitle | scene_heading | ornament | text

pub fn Role.is_heading(self) -> Bool { self is :chapter | :subtitle | :scene_heading }

// A line and its role. The doubt is only for the list, and decides nothing.
pub data Cast { line: Line, role: Role, doubt: Doubt? = none }

pub fn Cast.published_glyphs(self) -> List<Glyph> {
  emphasis.infer(@line.paragraph.glyphs, underlining_is_emphasis: @role == :text)
}

// The lines that have one look and could be headings.
type Group {
  size: Int = 0,
  chapter_labels: Int = 0,  // as in "Chapter 1"
  bare_numbers: Int = 0,
  page_starts: Int = 0,
}

type Habit { look: Look, group: Group }

// Whether she made it a heading, or it's short and something sets it apart from the prose, or it's
// a label and its title on display.
spec fn is_set_apart(line: Line) -> Bool {
  look = line.look
  is_on_display = look.align == :center
    or look.larger_points is not none
    or look.is_bold
    or look.is_heading
    or line.starts_page

  is_titled = line.label is some(label) and label.kind != :number and label.tail == :title
  line.paragraph.layout.is_heading
    or (line.word_count <= 12 and (is_on_display or line.label is not none))
    or (line.word_count <= 40 and is_on_display and is_titled)
}

pub fn cast(all: [Line]) -> List<Cast> {
  claim result.map(cast => cast.line) == all

  // The harm: the excerpt could stop before an ordinary paragraph that was taken for a heading.
  claim every cast in result { cast.role is :text | :ornament or is_set_apart(cast.line) }

  // Or it could stop on a colon, or drop what that introduces.
  claim every at in 1..result.size {
    if introduces(result[at - 1], all[at]) { result[at].role == :text }
  }

  // An ornament isn't published, so it mustn't have a word in it.
  claim every cast in result {
    cast.role != :ornament or every char in cast.line.text.chars {
      not unicode.is_letter(char) and not unicode.is_digit(char)
    }
  }

  candidates = find_candidates(all)
  habit = chapter_habit(all, candidates)
  var casts = List<Cast>()
  for at, line in all {
    (role, doubt): (Role, Doubt?) = if ornaments.looks_like_one(line) {
      (:ornament, none)
    } else if not candidates[at] {
      (:text, if begins_a_standout(all, at) { :not_a_heading } else { none })
    } else if casts.last() is some(above) and is_subtitle(line, above, habit) {
      (:subtitle, if above.line.label is none { :guessed_subtitle } else { none })
    } else {
      judge(line, habit, casts)
    }

    if role != :text and casts.last() is some(above) and introduces(above, line) {
      casts.push(Cast { line, role: :text, doubt: :after_colon })
    } else {
      casts.push(Cast { line, role, doubt })
    }
  }

  casts
}

// Whether the line is what a colon leads up to, as a signal, a timer or a list of rules is.
fn introduces(above: Cast, line: Line) -> Bool {
  above.role == :text and above.line.ending() == ':' and not is_plainly_a_break(line)
}

fn is_plainly_a_break(line: Line) -> Bool {
  line.starts_page
    or line.paragraph.layout.is_heading
    or line.label?.kind is some(:chapter | :part)
    or line.text.chars.all(char => char is '*' | '#' or char.is_space())
}

// Whether the line has a label such as "Chapter 1", "Part Two" or "Prologue", and not just a
// number.
pub fn is_named(line: Line) -> Bool {
  line.label is some(label)
    and label.kind != :number
    and (label.tail != :run_on or line.look.stands_out() or line.look.is_capitals)
}

fn begins_a_standout(all: [Line], at: Int) -> Bool {
  line = all[at]
  if at > 0 and is_one_block(all[at - 1], line) { return false }
  line.has_words()
    and (line.look.stands_out() or line.is_long_heading() or (line.is_short() and is_named(line)))
}

// As the lines of a verse or an address are. An ornament is no part of one, whatever its look.
fn is_one_block(above: Line, below: Line) -> Bool {
  below.follows_closely()
    and above.look == below.look
    and above.has_words()
    and below.has_words()
    and not is_named(above)
    and not is_named(below)
    and above.label?.tail != :nothing
}

fn find_candidates(all: [Line]) -> List<Bool> {
  claim result.size == all.size and every at, line in all {
    if result[at] { is_set_apart(line) }
  }

  var candidates = List.filled_by(all.size, at => could_be_heading(all, at))

  // Chapter labels in a row, with nothing between them, are a typed table of contents.
  var start = 0
  for end in 1..=all.size {
    if end < all.size and is_listed_after(all[end - 1], all[end]) { continue }
    if all[start..end].count(line => line.label?.kind == :chapter) > 1 {
      for at in start..end { candidates[at] = false }
    }

    start = end
  }

  candidates
}

fn is_listed_after(above: Line, below: Line) -> Bool {
  // Blank lines don't part these, or an entry that starts the page would head the rest as its text.
  are_long_entries = is_plain_long_title(above) and is_plain_long_title(below)
  above.label is not none
    and below.label is not none
    and (below.follows_closely() or (are_long_entries and not below.starts_page))
    and above.look.align == below.look.align
}

fn is_plain_long_title(line: Line) -> Bool { line.has_long_title() and not line.look.stands_out() }

fn could_be_heading(all: [Line], at: Int) -> Bool {
  claim if result { is_set_apart(all[at]) }

  line = all[at]
  layout = line.paragraph.layout
  if not line.has_words() or layout.is_in_table or layout.is_title { return false }
  if layout.is_heading or line.is_long_heading() { return true }
  if not line.is_short() or line.is_byline() { return false }

  stands_out = line.look.stands_out()
  has_full_stop = line.ending() is some('.' | ',' | ';' | ':')
  is_after_gap = at == 0 or not line.follows_closely()
  if is_named(line) {
    return stands_out or not line.is_prose() or (is_after_gap and line.label?.kind == :chapter)
  }

  // The last words have nothing to head, as with THE END.
  if not all[at + 1..].any(later => later.has_words()) { return false }
  if is_one_block(line, all[at + 1]) and stands_out { return false }
  if at > 0 and is_one_block(all[at - 1], line) and stands_out { return false }
  if line.label?.tail == :nothing {
    return stands_out or (is_after_gap and line.text.chars.all(char => char.is_digit()))
  }

  if stands_out { not has_full_stop } else { line.starts_page and not line.is_prose() }
}

fn chapter_habit(all: [Line], candidates: [Bool]) -> Habit? {
  var groups = Map<Look, Group>()
  for at, line in all {
    if not candidates[at]
        or (at > 0 and candidates[at - 1] and is_named(all[at - 1]) and not is_named(line)) {
      continue
    }

    edit group = groups.get_or_insert(line.look, Group {})
    group.size += 1
    if line.starts_page { group.page_starts += 1 }
    if line.label?.kind == :chapter { group.chapter_labels += 1 }
    if line.label?.kind == :number { group.bare_numbers += 1 }
  }

  habits = groups
    .map((look, group) => Habit { look, group })
    .filter(
      habit => habit.group.size > 1 or habit.group.chapter_labels > 0 or habit.look.is_heading
    )

  habits.max_by(habit => habit.likelihood())
}

// The earlier signs outweigh the later ones.
fn Habit.likelihood(self) -> List<Int> {
  [
    @group.chapter_labels,
    min(@group.size, 2),
    if @look.is_heading { 1 } else { 0 },
    @group.page_starts,
    @look.larger_points else 0,
    @group.bare_numbers,
    if @look.is_bold { 1 } else { 0 },
    @group.size,
  ]
}

fn Habit.is_numbered(self) -> Bool { @group.chapter_labels > 0 or @group.bare_numbers > 1 }

fn is_subtitle(line: Line, above: Cast, habit: Habit?) -> Bool {
  if above.role != :chapter or line.starts_page or is_named(line) { return false }
  above.line.label is not none or line.look != habit?.look
}

// A sign in the story can have a label too, as BOOK TWO NIGHTS and a door's number do. But it
// seldom starts a page, or carries on from the last heading's number.
fn could_be_a_sign(line: Line, earlier: [Cast]) -> Bool {
  if line.starts_page or line.look.is_heading { return false }
  label = line.label else return true
  if label.tail == :run_on { return true }
  number = label.number else return false
  last = earlier.last_where(cast => cast.role.is_heading() and cast.line.label?.kind == label.kind)
  number != 1 + (last?.line.label?.number else 0)
}

fn judge(line: Line, habit: Habit?, earlier: [Cast]) -> (Role, Doubt?) {
  stands_out = line.look.stands_out()
  is_sure = stands_out and not could_be_a_sign(line, earlier)
  if is_named(line) {
    return (:chapter, if is_sure or line.starts_page { none } else { :guessed_chapter })
  }

  has_chapter_look = line.look == habit?.look
  is_number = line.label?.kind == :number
  if has_chapter_look and habit is some(usual) {
    if line.look.is_heading { return (:chapter, none) }
    if is_number and usual.group.chapter_labels == 0 {
      return (:chapter, if is_sure { none } else { :guessed_chapter })
    }

    // If she numbers her chapters, a line that's merely centered as they are is more likely a sign.
    if line.starts_page or line.look.larger_points is not none or not usual.is_numbered() {
      return (:chapter, :guessed_chapter)
    }
  }

  if line.starts_page and stands_out { return (:chapter, :guessed_chapter) }
  if line.look.is_heading or is_number { return (:scene_heading, :guessed_scene_heading) }
  (:text, :not_a_heading)
}

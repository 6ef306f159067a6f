// Writes the list that a test expects.
import server/scenarios { CommandResult }

// What a run gives if it publishes and prints its list. Each decision is a heading and a note.
pub fn listed(
  summary: Str,
  stop: Str,
  decisions: [(Str, Str)] = [],
  guess: Str? = none,
  link: Str? = none,
) -> CommandResult {
  var text = "Published {summary}.\nIt stops at the end of {stop}\n"
  if guess is some(note) { text.add("That break is a guess. {note}\n") }
  if link is some(wording) { text.add("The link to the shop reads: {wording}\n") }
  text.add(
    "\n{decisions.size} {if decisions.size == 1 { "decision" } else { "decisions" }} to check.\n"
  )
  for at, (heading, note) in decisions {
    if at == 0 or decisions[at - 1].0 != heading { text.add("\n{heading}\n") }
    text.add("  {note}\n")
  }

  CommandResult { stdout: text }
}

// The list's own headings.
pub const before_story = "Before the story"
pub const after_excerpt = "After the excerpt, where a break may have been missed"

// Its commonest reasons.
pub const as_title = "taken as the title. --title sets another"
pub const left_out = "left out, as part of the title page"
pub const by_look = "taken as a chapter's heading, from how it looks"
pub const after_blanks = "taken as the start of a scene, since blank lines come before it"

pub const too_short =
  "not taken as a new scene, since the scene before it would have under 40 words"

pub const after_colon = "kept as text, since a colon comes before it"

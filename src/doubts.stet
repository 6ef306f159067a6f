// The formatting decisions that the novelist should check.

pub table Doubt         | message: Str {
  guessed_chapter       | "taken as a chapter's heading, from how it looks"
  guessed_scene_heading | "taken as the heading of a scene, since it doesn't look like a chapter's"
  guessed_subtitle      | "taken as part of the heading above it"
  not_a_heading         | "kept as text, though it could be a heading"
  blank_break           | "taken as the start of a scene, since blank lines come before it"
  page_break            | "taken as the start of a scene, since a page break comes before it"
  odd_ornament          | "taken as the start of a scene, since an unusual ornament comes before it"
  gap_at_display        | "not taken as a new scene, since the gap before it sets off centered or indented text"
  gap_in_sentence       | "not taken as a new scene, since the gap before it is in the middle of a sentence"
}

// The formatting decisions that the novelist should check.

pub table Doubt         | message: Str {
  guessed_chapter       | "taken as a chapter's heading, from how it looks"
  guessed_scene_heading | "taken as the heading of a scene, since it doesn't look like a chapter's"
  guessed_subtitle      | "taken as part of the heading above it"
  not_a_heading         | "kept as text, though it could be a heading"
}

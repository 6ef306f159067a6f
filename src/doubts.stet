// The formatting decisions that the novelist should check.
import ./pieces { Loss }

pub table Doubt         | message: Str {
  guessed_chapter       | "taken as a chapter's heading, from how it looks"
  guessed_scene_heading | "taken as the heading of a scene, since it doesn't look like a chapter's"
  guessed_subtitle      | "taken as part of the heading above it"
  not_a_heading         | "kept as text, though it could be a heading"
  after_colon           | "kept as text, since a colon comes before it"
  blank_break           | "taken as the start of a scene, since blank lines come before it"
  page_break            | "taken as the start of a scene, since a page break comes before it"
  odd_ornament          | "taken as the start of a scene, since an unusual ornament comes before it"
  gap_at_display        | "not taken as a new scene, since the gap before it sets off centered or indented text"
  gap_in_sentence       | "not taken as a new scene, since the gap before it is in the middle of a sentence"
  gap_in_short_scene    | "not taken as a new scene, since the scene before it would have under 40 words"
  emptied_paragraph     | "settling the edits emptied the paragraph before this, which wasn't taken as a gap"
  typed_emphasis        | "asterisks or underscores were taken as emphasis"
  stray_marker          | "an asterisk or an underscore has no partner, and was kept as typed"
  underlining           | "underlining was taken as italics"
  reformatted           | "a tracked change of formatting was kept"
  note_to_self          | "published as written, though it has brackets, TK or TODO, as a note to yourself might"
  table_cell            | "a table starts here, and its cells were published as paragraphs"
  list_marker           | "a list's bullet or number was left out"
  footnote              | "a footnote was left out"
  picture               | "a picture or a text box was left out, here or just before"
  hidden_text           | "hidden text was left out, here or just before"
  struck_text           | "struck-through text was left out, here or just before"
  other_text            | "text that isn't part of the story, such as an index, was left out, here or just before"
}

// Whether this decision made a place where the excerpt can stop.
pub fn Doubt.made_a_break(self) -> Bool {
  self is :guessed_chapter | :guessed_scene_heading | :blank_break | :page_break | :odd_ornament
}

// Whether deciding otherwise would have made one.
pub fn Doubt.withheld_a_break(self) -> Bool {
  self is :not_a_heading | :after_colon | :gap_at_display | :gap_in_sentence | :gap_in_short_scene
    | :emptied_paragraph
}

// Whether what was left out may have been a paragraph of its own, which is recorded with the next.
pub fn Doubt.may_come_before(self) -> Bool {
  self is :picture | :hidden_text | :struck_text | :other_text
}

pub table of_loss(loss: Loss) -> Doubt {
  :footnote          => :footnote
  :picture           => :picture
  :hidden_text       => :hidden_text
  :struck_text       => :struck_text
  :list_marker       => :list_marker
  :other_text        => :other_text
  :emptied_paragraph => :emptied_paragraph
}

// Recognizes the lines of signs that novelists put between scenes, such as "* * *".
import ./lines { Line }

const usual_chars = "*#~-–—_=+•·§⁂⁎∗＊✱✦◆◇❖❦❧"

// A line that has only "…" or a dash is speech, unless it's centered.
pub fn looks_like_one(line: Line) -> Bool {
  if line.has_words() or line.paragraph.layout.is_in_table { return false }
  line.look.align == :center or (is_usual(line) and line.text is not "-" | "–" | "—")
}

pub fn is_usual(line: Line) -> Bool {
  line.text.chars.all(char => char.is_space() or usual_chars.chars.has(char))
}

// Writes a manuscript from generated steps, and works out from those steps alone what a reader
// should see. Every word is different, so one that's out of place is noticed.
import ./fodt { change, comment, end, mark, p, region, span, start, styled }

pub table Person | full_name: Str {
  editor         | "Ed Itor"
  author         | "Ann Author"
}

pub type Edit = untracked | inserted(Person) | deleted(Person)
pub type Lettering = roman | italic | asterisks | underlined
pub type Divider = paragraph | ornament | blank_line | page_break | chapter

// A passage is this many plain words, so that scenes fall on both sides of 40.
pub type Length = Int where 1 <= it <= 45
pub type Step = word(Lettering, Edit) | passage(Length) | divider(Divider, Edit) | comment | hidden

// A word, with / before it if it's italic, or else the start of a scene or a chapter.
pub type Token = word(Text) | scene | chapter

pub data Manuscript { body: Text, tokens: List<Token>, editors: Set<Person> }

pub fn write(steps: [Step], accepted: [Person]) -> Manuscript {
  var draft = Manuscript {
    body: styled("center", "Chapter 1") + "<text:p>First",
    tokens: [:chapter, :word("Chapter"), :word("1"), :word("First")],
    editors: Set(),
  }

  var regions = ""
  for at, step in steps {
    match step {
      :comment => draft.body.add(comment("secret"))
      :hidden => draft.body.add(span("hidden", " secret"))
      :word(lettering, tracking) => {
        xml = " " + word_xml("w{at}", lettering)
        regions.add(draft.track("c{at}", tracking, xml, p(xml)))
        if is_kept(tracking, accepted) {
          draft.tokens.push(:word(if lettering == :roman { "w{at}" } else { "/w{at}" }))
        }
      }
      :passage(length) => for number in 0..length {
        draft.body.add(" w{at}x{number}")
        draft.tokens.push(:word("w{at}x{number}"))
      }
      :divider(divider, tracking) => {
        xml = divider_xml(divider)
        draft.body.add(" end.")
        regions.add(draft.track("c{at}", tracking, "</text:p>{xml}<text:p>", p("") + xml + p("")))
        draft.body.add(" Then")
        draft.tokens.push(:word("end."))
        if is_kept(tracking, accepted) {
          draft.tokens.append(divider_tokens(divider, draft.tokens))
        }

        draft.tokens.push(:word("Then"))
      }
    }
  }

  draft.body = regions + draft.body + " last.</text:p>"
  draft.tokens.push(:word("last."))
  draft
}

// Adds to the body, and returns the tracked change's region.
fn Manuscript.track(edit self, id: Str, tracking: Edit, in_place: Str, when_deleted: Str) -> Text {
  match tracking {
    :untracked => {
      @body.add(in_place)
      ""
    }
    :inserted(person) => {
      @editors.add(person)
      @body.add(start(id) + in_place + end(id))
      region(id, change("insertion", person.full_name))
    }
    :deleted(person) => {
      @editors.add(person)
      @body.add(mark(id))
      region(id, change("deletion", person.full_name, when_deleted))
    }
  }
}

fn is_kept(tracking: Edit, accepted: [Person]) -> Bool {
  match tracking {
    :untracked => true
    :inserted(person) => accepted.has(person)
    :deleted(person) => not accepted.has(person)
  }
}

fn word_xml(word: Str, lettering: Lettering) -> Text {
  match lettering {
    :roman => word
    :italic => span("i", word)
    :asterisks => "*{word}*"
    :underlined => span("u", word)
  }
}

// Two paragraphs follow a blank line, so that blank lines don't become this writer's habit.
fn divider_xml(divider: Divider) -> Text {
  match divider {
    :paragraph => ""
    :ornament => styled("center", "* * *")
    :blank_line => p("") + p("Later.") + p("Still.")
    :page_break => styled("page", "Later.") + p("Still.")
    :chapter => styled("center", "Chapter 2")
  }
}

fn divider_tokens(divider: Divider, before: [Token]) -> List<Token> {
  match divider {
    :paragraph => []
    :ornament => [:scene]
    :blank_line | :page_break if scene_length(before) < 40 => [:word("Later."), :word("Still.")]
    :blank_line | :page_break => [:scene, :word("Later."), :word("Still.")]
    :chapter => [:chapter, :word("Chapter"), :word("2")]
  }
}

// The words since the last scene or chapter began, without the two of a chapter's heading.
fn scene_length(tokens: [Token]) -> Int {
  opening =
    tokens.find_last_where(token => token is not :word(_)) else panic("a chapter comes first")
  tokens[opening + 1..].size - if tokens[opening] == :chapter { 2 } else { 0 }
}

// The longest run of whole scenes that's within the allowance.
pub fn excerpt(tokens: [Token], allowance: Int) -> [Token] {
  for size in reverse 1..=tokens.size {
    is_boundary = tokens.get(size) is not some(:word(_))
    if is_boundary and tokens[..size].count(token => token is :word(_)) <= allowance {
      return tokens[..size]
    }
  }

  []
}

// Reads a chapter's page back.
pub fn tokens_on(page: Str) -> List<Token> {
  (_, some(rest)) = page.cut_text("<main>") else panic("a page has a main element")
  var tokens: List<Token> = [:chapter], is_italic = false
  for part in rest.cut_text("</main>").0.split('<') {
    (tag, text) = part.cut('>')
    if tag == "hr" { tokens.push(:scene) }
    if tag is "em" | "/em" { is_italic = tag == "em" }
    for word in (text else "").words() {
      tokens.push(:word(if is_italic { "/{word}" } else { word }))
    }
  }

  tokens
}

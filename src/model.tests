// Writes a manuscript from generated steps, and works out from those steps alone what a reader
// should see. Every word is different, so one that's out of place is noticed.
import ./fodt { change, comment, end, mark, p, region, span, start, styled }

pub table Person | full_name: Str {
  editor         | "Ed Itor"
  author         | "Ann Author"
}

// Deleted text is either moved to the list of changes, or left between two marks.
pub type Marking = moved | in_place

// One person's deletion of another's insertion is listed as one region, or as one inside another.
pub type Listing = together | nested

pub type Edit =
  | untracked
  | inserted(Person)
  | deleted(Person, Marking)
  | overruled(inserter: Person, deleter: Person, Marking, Listing)

pub type Lettering = roman | italic | asterisks | underlined
pub type Divider = paragraph | ornament | blank_line | page_break | chapter

// A passage is this many plain words, so that scenes fall on both sides of 40.
pub type Length = Int where 1 <= it <= 45

pub type Step =
  | word(Lettering, Edit)
  | revision(outer: Edit, inner: Edit)  // three words, with another edit to the middle one
  | passage(Length)
  | divider(Divider, Edit)
  | comment
  | hidden

// A word, with / before it if it's italic, or else the start of a scene or a chapter.
pub type Token = word(Text) | scene | chapter

pub data Manuscript {
  body: Text = "",
  tokens: List<Token> = [],
  editors: Set<Person> = Set(),
  regions: List<Text> = [],
}

pub fn write(steps: [Step], accepted: [Person]) -> Manuscript {
  var draft = Manuscript {
    body: styled("center", "Chapter 1") + "<text:p>First",
    tokens: [:chapter, :word("Chapter"), :word("1"), :word("First")],
  }

  for at, step in steps {
    xml = draft.take_step(step, "w{at}", accepted)
    draft.body.add(xml)
  }

  draft.body = draft.regions.join("") + draft.body + " last.</text:p>"
  draft.tokens.push(:word("last."))
  draft
}

// Adds the step's tokens, and returns its XML. Its words begin with `name`.
fn Manuscript.take_step(edit self, step: Step, name: Str, accepted: [Person]) -> Text {
  match step {
    :comment => comment("secret")
    :hidden => span("hidden", " secret")
    :word(lettering, tracking) => {
      if is_kept(tracking, accepted) {
        @tokens.push(:word(if lettering == :roman { name } else { "/{name}" }))
      }

      @track_words(tracking, " " + word_xml(name, lettering))
    }
    :revision(outer, inner) => {
      if is_kept(outer, accepted) {
        @tokens.push(:word("{name}a"))
        if is_kept(inner, accepted) { @tokens.push(:word("/{name}b")) }
        @tokens.push(:word("{name}c"))
      }

      middle = @track_words(inner, span("i", " {name}b"))
      @track_words(outer, " {name}a{middle}{comment("secret")} {name}c")
    }
    :passage(length) => {
      words = List.filled_by(length, number => "{name}x{number}")
      for word in words { @tokens.push(:word(word)) }
      " " + words.join(" ")
    }
    :divider(divider, tracking) => {
      @tokens.push(:word("end."))
      if is_kept(tracking, accepted) { @tokens.append(divider_tokens(divider, @tokens)) }
      @tokens.push(:word("Then"))

      xml = divider_xml(divider)
      " end.{@track(tracking, "</text:p>{xml}<text:p>", p("") + xml + p(""))} Then"
    }
  }
}

fn Manuscript.track_words(edit self, tracking: Edit, xml: Str) -> Text {
  @track(tracking, xml, p(xml))
}

// Returns what stands in the body for some text, which is `in_place` there or `moved` in a region.
fn Manuscript.track(edit self, tracking: Edit, in_place: Str, moved: Str) -> Text {
  match tracking {
    :untracked => in_place
    :inserted(person) => @enclose(in_place, @change_by(person, "insertion"))
    :deleted(person, marking) => @delete(person, marking, in_place, moved, earlier: "")
    :overruled(inserter, deleter, marking, listing) => {
      insertion = @change_by(inserter, "insertion")
      match listing {
        :together => @delete(deleter, marking, in_place, moved, earlier: insertion)
        :nested => @enclose(@delete(deleter, marking, in_place, moved, earlier: ""), insertion)
      }
    }
  }
}

// `earlier` is a change that's listed in the same region.
fn Manuscript.delete(
  edit self,
  person: Person,
  marking: Marking,
  in_place: Str,
  moved: Str,
  earlier: Str,
) -> Text {
  match marking {
    :in_place => @enclose(in_place, @change_by(person, "deletion") + earlier)
    :moved => mark(@add_region(@change_by(person, "deletion", moved) + earlier))
  }
}

fn Manuscript.enclose(edit self, xml: Str, changes: Str) -> Text {
  id = @add_region(changes)
  start(id) + xml + end(id)
}

// Returns its id.
fn Manuscript.add_region(edit self, changes: Str) -> Text {
  id = "c{@regions.size}"
  @regions.push(region(id, changes))
  id
}

fn Manuscript.change_by(edit self, person: Person, kind: Str, deleted: Str = "") -> Text {
  @editors.add(person)
  change(kind, person.full_name, deleted)
}

fn is_kept(tracking: Edit, accepted: [Person]) -> Bool {
  match tracking {
    :untracked => true
    :inserted(person) => accepted.has(person)
    :deleted(person, _) => not accepted.has(person)
    :overruled(inserter, deleter, _, _) => accepted.has(inserter) and not accepted.has(deleter)
  }
}

fn word_xml(word: Str, lettering: Lettering) -> Text {
  match lettering {
    :roman => word
    :italic => span("i", word)
    :asterisks => "*{word}*"
    :underlined => span("u", word)
  }
}

// Two paragraphs follow a blank line, so that blank lines don't become this writer's habit.
fn divider_xml(divider: Divider) -> Text {
  match divider {
    :paragraph => ""
    :ornament => styled("center", "* * *")
    :blank_line => p("") + p("Later.") + p("Still.")
    :page_break => styled("page", "Later.") + p("Still.")
    :chapter => styled("center", "Chapter 2")
  }
}

fn divider_tokens(divider: Divider, before: [Token]) -> List<Token> {
  match divider {
    :paragraph => []
    :ornament => [:scene]
    :blank_line | :page_break if scene_length(before) < 40 => [:word("Later."), :word("Still.")]
    :blank_line | :page_break => [:scene, :word("Later."), :word("Still.")]
    :chapter => [:chapter, :word("Chapter"), :word("2")]
  }
}

// The words since the last scene or chapter began, without the two of a chapter's heading.
fn scene_length(tokens: [Token]) -> Int {
  opening =
    tokens.find_last_where(token => token is not :word(_)) else panic("a chapter comes first")
  tokens[opening + 1..].size - if tokens[opening] == :chapter { 2 } else { 0 }
}

// The longest run of whole scenes that's within the allowance.
pub fn excerpt(tokens: [Token], allowance: Int) -> [Token] {
  for size in reverse 1..=tokens.size {
    is_boundary = tokens.get(size) is not some(:word(_))
    if is_boundary and tokens[..size].count(token => token is :word(_)) <= allowance {
      return tokens[..size]
    }
  }

  []
}

// Reads a chapter's page back.
pub fn tokens_on(page: Str) -> List<Token> {
  (_, some(rest)) = page.cut_text("<main>") else panic("a page has a main element")
  var tokens: List<Token> = [:chapter], is_italic = false
  for part in rest.cut_text("</main>").0.split('<') {
    (tag, text) = part.cut('>')
    if tag == "hr" { tokens.push(:scene) }
    if tag is "em" | "/em" { is_italic = tag == "em" }
    for word in (text else "").words() {
      tokens.push(:word(if is_italic { "/{word}" } else { word }))
    }
  }

  tokens
}

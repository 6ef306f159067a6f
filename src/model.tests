// Writes a manuscript from generated steps, and works out from those steps alone what a reader
// should see. Every word is different, so one that's out of place is noticed.
import ./fodt { change, comment, end, mark, p, region, span, start, styled }
import ./readings { between }

pub table Person | full_name: Str {
  editor         | "Ed Itor"
  author         | "Ann Author"
}

// Deleted text is either moved to the list of changes, or left between two marks.
pub type Marking = moved | in_place

// One person's deletion of another's insertion is listed as one region, or as one inside another.
pub type Listing = together | nested

pub type Edit =
  | untracked
  | inserted(Person)
  | deleted(Person, Marking)
  | overruled(inserter: Person, deleter: Person, Marking, Listing)

pub type Emphasis = roman | italic | asterisks | underlined

pub table Height | style: Str | sign: Str {
  level          | ""         | ""
  raised         | "up"       | "^"
  lowered        | "down"     | ","
}

pub data Lettering { emphasis: Emphasis, height: Height }

// What a title or a heading is made of. A comment or hidden text may come before each word.
pub type Aside = nothing | comment | hidden
pub type Phrase = List<(Aside, Lettering, Edit)> where it.size <= 3

// The label comes after "Chapter" or "Part" and its number. A subtitle has a line to itself.
pub data Heading { label: Phrase, subtitle: Phrase? }

// A synopsis would be taken for the story, so she corrects the start.
pub data Opening { title: Phrase?, has_synopsis: Bool, heading: Heading }
pub type Divider = pause(Pause) | chapter(Heading) | part(Heading) | corrected(Pause, Fix)
pub type Pause = paragraph | ornament | blank_line | page_break

// What she says of a line that comes after a pause. An omitted one has another pause after it.
pub type Fix = chapter | text | scene | same_scene | ornament | omit(Pause)

// A passage is this many plain words, so that scenes fall on both sides of 40.
pub type Length = Int where 1 <= it <= 45

pub type Step =
  | word(Lettering, Edit)
  | revision(outer: Edit, inner: Edit)  // three words, with another edit to the middle one
  | passage(Length)
  | divider(Divider, Edit)
  | aside(Aside)

// A word, after its height's sign and a / if it's italic, or else the start of a scene or a
// chapter.
pub type Token = word(Text) | scene | chapter

pub data Manuscript {
  body: Text = "",
  title: List<Token> = [],
  tokens: List<Token> = [],
  headings: List<List<List<Token>>> = [],  // the lines of each chapter's
  editors: Set<Person> = Set(),
  regions: List<Text> = [],
  corrections: List<Text> = [],
}

pub fn write(opening: Opening, steps: [Step], accepted: [Person]) -> Manuscript {
  var draft = Manuscript {}, body = ""
  if opening.title is some(title) {
    (xml, words) = draft.phrase(title, "t", accepted)
    draft.title = words
    body.add(p("Jane Doe") + p("12 Elm St.") + styled("center", span("large", xml)))
    body.add(styled("center", "by Jane Doe") + styled("page", ""))
  }

  if opening.has_synopsis {
    body.add(p("It's a secret. ".repeat(40)) + styled("page", ""))
    draft.corrections.push("[Chapter 1 …]: start")
  }

  body.add(draft.begin_chapter("Chapter", opening.heading, "h", accepted, is_published: true))
  body.add("<text:p>First")
  draft.tokens.push(:word("First"))
  for at, step in steps { body.add(draft.take_step(step, "w{at}", accepted)) }

  draft.body = draft.regions.join("") + body + " last.</text:p>"
  draft.tokens.push(:word("last."))
  draft
}

// Returns the XML, and the words that are kept. Underlining isn't emphasis here.
fn Manuscript.phrase(
  edit self,
  phrase: Phrase,
  name: Str,
  accepted: [Person],
) -> (Text, List<Token>) {
  var xml = "", words = List<Token>()
  for at, (aside, lettering, tracking) in phrase {
    word = "{name}p{at}"
    xml.add(@track_words(tracking, aside_xml(aside) + " " + word_xml(word, lettering)))
    if is_kept(tracking, accepted) {
      words.push(token_for(word, lettering.emphasis is :italic | :asterisks, lettering.height))
    }
  }

  (xml, words)
}

fn Manuscript.begin_chapter(
  edit self,
  kind: Str,
  heading: Heading,
  name: Str,
  accepted: [Person],
  is_published: Bool,
) -> Text {
  number = "{@headings.size + 1}"
  (label_xml, label) = @phrase(heading.label, name, accepted)
  var xml = styled("center", "{kind} {number}{label_xml}")
  var lines: List<List<Token>> = [[Token.word(kind), Token.word(number)] + label]
  if heading.subtitle is some(phrase) {
    (subtitle_xml, subtitle) = @phrase(phrase, "{name}s", accepted)
    xml.add(styled("center", subtitle_xml))
    if not subtitle.is_empty() { lines.push(subtitle) }
  }

  if is_published {
    @tokens.push(:chapter)
    for line in lines { @tokens.extend(line) }
    @headings.push(lines)
  }

  xml
}

// Adds the step's tokens, and returns its XML. Its words begin with `name`.
fn Manuscript.take_step(edit self, step: Step, name: Str, accepted: [Person]) -> Text {
  match step {
    :aside(aside) => aside_xml(aside)
    :word(lettering, tracking) => {
      if is_kept(tracking, accepted) {
        @tokens.push(token_for(name, lettering.emphasis != :roman, lettering.height))
      }

      @track_words(tracking, " " + word_xml(name, lettering))
    }
    :revision(outer, inner) => {
      if is_kept(outer, accepted) {
        @tokens.push(:word("{name}a"))
        if is_kept(inner, accepted) { @tokens.push(:word("/{name}b")) }
        @tokens.push(:word("{name}c"))
      }

      middle = @track_words(inner, span("i", " {name}b"))
      @track_words(outer, " {name}a{middle}{comment("secret")} {name}c")
    }
    :passage(length) => {
      words = List.filled_by(length, number => "{name}x{number}")
      for word in words { @tokens.push(:word(word)) }
      " " + words.join(" ")
    }
    :divider(divider, tracking) => {
      @tokens.push(:word("end."))
      xml = @divide(divider, name, accepted, is_published: is_kept(tracking, accepted))
      @tokens.push(:word("Then"))
      " end.{@track(tracking, "</text:p>{xml}<text:p>", p("") + xml + p(""))} Then"
    }
  }
}

fn Manuscript.track_words(edit self, tracking: Edit, xml: Str) -> Text {
  @track(tracking, xml, p(xml))
}

// Returns what stands in the body for some text, which is `in_place` there or `moved` in a region.
fn Manuscript.track(edit self, tracking: Edit, in_place: Str, moved: Str) -> Text {
  match tracking {
    :untracked => in_place
    :inserted(person) => @enclose(in_place, @change_by(person, "insertion"))
    :deleted(person, marking) => @delete(person, marking, in_place, moved, earlier: "")
    :overruled(inserter, deleter, marking, listing) => {
      insertion = @change_by(inserter, "insertion")
      match listing {
        :together => @delete(deleter, marking, in_place, moved, earlier: insertion)
        :nested => @enclose(@delete(deleter, marking, in_place, moved, earlier: ""), insertion)
      }
    }
  }
}

// `earlier` is a change that's listed in the same region.
fn Manuscript.delete(
  edit self,
  person: Person,
  marking: Marking,
  in_place: Str,
  moved: Str,
  earlier: Str,
) -> Text {
  match marking {
    :in_place => @enclose(in_place, @change_by(person, "deletion") + earlier)
    :moved => mark(@add_region(@change_by(person, "deletion", moved) + earlier))
  }
}

fn Manuscript.enclose(edit self, xml: Str, changes: Str) -> Text {
  id = @add_region(changes)
  start(id) + xml + end(id)
}

// Returns its id.
fn Manuscript.add_region(edit self, changes: Str) -> Text {
  id = "c{@regions.size}"
  @regions.push(region(id, changes))
  id
}

fn Manuscript.change_by(edit self, person: Person, kind: Str, deleted: Str = "") -> Text {
  @editors.add(person)
  change(kind, person.full_name, deleted)
}

fn is_kept(tracking: Edit, accepted: [Person]) -> Bool {
  match tracking {
    :untracked => true
    :inserted(person) => accepted.has(person)
    :deleted(person, _) => not accepted.has(person)
    :overruled(inserter, deleter, _, _) => accepted.has(inserter) and not accepted.has(deleter)
  }
}

fn token_for(word: Str, is_italic: Bool, height: Height) -> Token {
  :word("{height.sign}{if is_italic { "/" } else { "" }}{word}")
}

fn word_xml(word: Str, lettering: Lettering) -> Text {
  xml: Text = match lettering.emphasis {
    :roman => word
    :italic => span("i", word)
    :asterisks => "*{word}*"
    :underlined => span("u", word)
  }

  if lettering.height == :level { xml } else { span(lettering.height.style, xml) }
}

fn aside_xml(aside: Aside) -> Text {
  match aside {
    :nothing => ""
    :comment => comment("secret")
    :hidden => span("hidden", " secret")
  }
}

fn Manuscript.divide(
  edit self,
  divider: Divider,
  name: Str,
  accepted: [Person],
  is_published: Bool,
) -> Text {
  // Two paragraphs follow a blank line, so that blank lines don't become this writer's habit.
  (xml, tokens): (Text, List<Token>) = match divider {
    :pause(:paragraph) => ("", [])
    :pause(:ornament) => (styled("center", "* * *"), [:scene])
    :pause(gap) =>
      (after_pause(gap, "Later.") + p("Still."), @break_at([gap]) + words_of("Later. Still."))
    :chapter(heading) => return @begin_chapter("Chapter", heading, name, accepted, is_published)
    :part(heading) => return @begin_chapter("Part", heading, name, accepted, is_published)
    :corrected(pause, fix) => @correct(pause, fix, name, is_published)
  }

  if is_published { @tokens.append(tokens) }
  xml
}

fn after_pause(pause: Pause, text: Str) -> Text {
  match pause {
    :paragraph => p(text)
    :ornament => styled("center", "* * *") + p(text)
    :blank_line => p("") + p(text)
    :page_break => styled("page", text)
  }
}

// The break that these make between two paragraphs of text, if any.
fn Manuscript.break_at(self, pauses: [Pause]) -> List<Token> {
  has_gap = pauses.any(pause => pause != :paragraph)
  if pauses.has(:ornament) or (has_gap and @scene_length() >= 40) { [:scene] } else { [] }
}

// Returns the XML and the tokens of a corrected line and two paragraphs after it. Left alone, a
// line that begins with "Interlude" is a heading, and any other is text.
fn Manuscript.correct(
  edit self,
  pause: Pause,
  fix: Fix,
  name: Str,
  is_published: Bool,
) -> (Text, List<Token>) {
  (plain, labeled) = ("Land {name}.", "Interlude: A{name}")
  (line, correction, tokens): (Text, Str, List<Token>) = match fix {
    :chapter => (plain, "chapter", [Token.chapter] + words_of(plain))
    :text => (labeled, "text", @break_at([pause]) + words_of(labeled))
    :scene => (plain, "scene", [Token.scene] + words_of(plain))
    :same_scene => (labeled, "same scene", words_of(labeled))
    :ornament => ("oOo {name}", "ornament", [:scene])
    :omit(after) => ("Interlude: secret {name}", "omit", @break_at([pause, after]))
  }

  if is_published {
    @corrections.push("[{line}]: {correction}")
    if fix == :chapter { @headings.push([words_of(line)]) }
  }

  next = after_pause(if fix is :omit(after) { after } else { :paragraph }, "Later.")
  (after_pause(pause, line) + next + p("Still."), tokens + words_of("Later. Still."))
}

// The words since the last scene or chapter began, without those of a chapter's heading.
fn Manuscript.scene_length(self) -> Int {
  opening =
    @tokens.find_last_where(token => token is not :word(_)) else panic("a chapter comes first")
  heading = @headings.last() else panic("a chapter has a heading")
  heading_words = if @tokens[opening] == :chapter { heading.sum(line => line.size) } else { 0 }
  @tokens[opening + 1..].size - heading_words
}

// The longest run of whole scenes that's within the allowance, and doesn't break off on a short
// part's page.
pub fn Manuscript.excerpt(self, allowance: Int) -> [Token] {
  for size in reverse 1..=@tokens.size {
    if @tokens.get(size) is some(:word(_)) { continue }
    sample = @tokens[..size]
    last_page = sample.count(token => token == :chapter) - 1
    if size < @tokens.size and @is_short_part(last_page) { continue }
    if @title.size + word_count(sample) <= allowance { return sample }
  }

  []
}

fn Manuscript.is_short_part(self, at: Int) -> Bool {
  page = pages_of(@tokens)[at]
  page[0] == :word("Part") and word_count(page) - @headings[at].sum(line => line.size) < 100
}

fn pages_of(tokens: [Token]) -> List<List<Token>> {
  tokens.split_where(token => token == :chapter)[1..].map(page => copy page)
}

fn word_count(tokens: [Token]) -> Int { tokens.count(token => token is :word(_)) }

pub fn words_of(text: Str) -> List<Token> { text.words().map(word => Token.word(word)) }

fn Manuscript.shown_title(self) -> List<Token> {
  if @title.is_empty() { words_of("Sample chapters") } else { @title }
}

fn Manuscript.label(self, chapter: Int) -> List<Token> { @headings[chapter].join(words_of("·")) }

// The lines that head the next chapter, if the excerpt ends just before it and they'd still fit.
fn Manuscript.named_lines(self, published: [Token], allowance: Int) -> [List<Token>] {
  if @tokens.get(published.size) != :chapter { return [] }
  lines = @headings[published.count(token => token == :chapter)]
  total = @title.size + word_count(published) + lines.sum(line => line.size)
  if total <= allowance { lines } else { [] }
}

// The last page's link to the shop, and how many of her words are published with it.
pub data Offer { address: Text, wording: List<Token>, word_count: Int }

pub fn Manuscript.offer(self, published: [Token], allowance: Int, address: Str) -> Offer {
  lines = @named_lines(published, allowance)
  named = lines.join(words_of("·"))
  Offer {
    address,
    wording: if named.is_empty() {
      words_of("Buy the book")
    } else {
      words_of("Continue with") + named
    },
    word_count: @title.size + word_count(published) + lines.sum(line => line.size),
  }
}

const signs = ascii_set("^,/")

// A browser's tab has no italics and nothing raised or lowered, and nor has the list.
pub fn in_roman(tokens: [Token]) -> List<Token> {
  tokens.map(token => if token is :word(word) { :word(word[word.skip(0, signs)..]) } else { token })
}

// All that's on one page.
pub data View { tab: List<Token>, main: List<Token>, footer: List<Token>, links: List<Text> }

// The page of each chapter in an excerpt, and then the index.
pub fn Manuscript.views(self, published: [Token], offer: Offer?) -> List<View> {
  chapters = pages_of(published)
  if chapters.is_empty() { return [] }

  var views = List<View>()
  var index = View { tab: in_roman(@shown_title()), main: @shown_title(), footer: [], links: [] }
  for at, chapter in chapters {
    is_last = at + 1 == chapters.size
    var footer = words_of(if is_last { "End of the sample" } else { "" }), links = List<Text>()
    if is_last and offer is some(link) {
      footer.extend(link.wording)
      links.push(link.address)
    }

    for (is_there, text, name) in [
      (at > 0, "Previous", "chapter-{at}"),
      (true, "Contents", "index"),
      (not is_last, "Next", "chapter-{at + 2}"),
    ] {
      if not is_there { continue }
      footer.push(:word(text))
      links.push("./{name}.html")
    }

    tab = in_roman(@label(at) + words_of("|") + @shown_title())
    views.push(View { tab, main: chapter, footer, links })
    index.main.append(@label(at))
    index.links.push("./chapter-{at + 1}.html")
  }

  if offer is some(link) {
    index.main.append(words_of("Buy the book"))
    index.links.push(link.address)
  }

  views + [index]
}

// Reads a page back.
pub fn View.of(page: Str) -> View {
  View {
    tab: words_of(between(page, "<title>", "</title>")),
    main: tokens_in(between(page, "<body>", "</main>")),
    footer: tokens_in(between(page, "</main>", "</html>")),
    links: page.split_text("href=\"").list()[1..].map(rest => "{rest.cut('"').0}"),
  }
}

fn tokens_in(html: Str) -> List<Token> {
  parts = html.split('<').list()
  var tokens = words_of(parts[0]), is_italic = false, height = Height.level
  for part in parts[1..] {
    (tag, text) = part.cut('>')
    if tag == "hr" { tokens.push(:scene) }
    if tag is "em" | "/em" { is_italic = tag == "em" }
    if tag is "sup" | "/sup" {
      height = if tag == "sup" { :raised } else { :level }
    }

    if tag is "sub" | "/sub" {
      height = if tag == "sub" { :lowered } else { :level }
    }

    for word in (text else "").words() { tokens.push(token_for(word, is_italic, height)) }
  }

  tokens
}

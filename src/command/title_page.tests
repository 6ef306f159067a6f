// Where the story starts.
import server/scenarios { count_files_containing }
import ../fodt { sketch }
import ../main { chapters_present, page, publish, with_book }
import ./books { address_line, boat, boat_start, climb, epigraph, ship, ship_end }
import ./lists { as_title, before_story, by_look, left_out, listed }

test "the title page of a book in a series isn't a chapter" with scenarios {
  title_page = "^+THE LIGHT|^Book One of the Harbor Trilogy|^by Jane Doe|12 Elm Street"
  with_book(sketch("{title_page}|/^Chapter 1|P"), () => {
    expect publish("--words 99").exit_code == 0
    expect chapters_present() == [true, false, false]
    expect not (page("chapter-1") + page("index")).contains("Elm")
  })
}

test "\"Book One\" under the title doesn't publish her address" with scenarios {
  title_page = "^+The Unlit Lamp|^Book One||^By Nora Vale|{address_line}|||||"
  with_book(sketch("{title_page}|^Chapter One|{ship}"), () => {
    expect publish("--words 100")
      == listed("25 of the 100 words allowed, in 1 chapter", "the manuscript: {ship_end}", [
        (before_story, "[The Unlit Lamp]: {as_title}"),
        (before_story, "[Book One]: {left_out}"),
        (before_story, "[By Nora Vale]: {left_out}"),
        (before_story, "[{address_line}]: {left_out}"),
      ])

    expect count_files_containing("Harbor") == 1  // the manuscript
  })
}

test "a name that begins like a number doesn't publish her address" with scenarios {
  title_page = "^+The Unlit Lamp|^I. M. Vale|{address_line}"
  with_book(sketch("{title_page}|/^Landfall|{boat}|{climb}|/^The Ship|{ship}"), () => {
    expect publish("--words 100")
      == listed("66 of the 100 words allowed, in 2 chapters", "the manuscript: {ship_end}", [
        (before_story, "[The Unlit Lamp]: {as_title}"),
        (before_story, "[I. M. Vale]: {left_out}"),
        (before_story, "[{address_line}]: {left_out}"),
        ("Landfall", "[Landfall]: {by_look}"),
        ("The Ship", "[The Ship]: {by_look}"),
      ])
  })
}

test "an EPILOGUE at the book's end doesn't publish her address" with scenarios {
  agent = "Represented by Jane Doe of the Smith Agency, New York."
  text = "{boat}|{climb}|{ship}"
  story = "/^Landfall|{text}|/^The Ship|{text}|/^EPILOGUE|{boat}"
  with_book(sketch("^+The Unlit Lamp|{agent}|{address_line}|{story}"), () => {
    expect publish("--words 130")
      == listed("126 of the 130 words allowed, in 2 chapters", "a chapter: {ship_end}", [
        (before_story, "[The Unlit Lamp]: {as_title}"),
        (before_story, "[Represented by Jane Doe of the Smith Agency, …]: {left_out}"),
        (before_story, "[{address_line}]: {left_out}"),
        ("Landfall", "[Landfall]: {by_look}"),
        ("The Ship", "[The Ship]: {by_look}"),
      ])
  })
}

test "a \"Book One\" that starts a page is published, with its epigraph" with scenarios {
  outline = "^+The Unlit Lamp|{address_line}|/^Book One|{epigraph}|/^Chapter One|{ship}"
  with_book(sketch(outline), () => {
    expect publish("--words 100")
      == listed("37 of the 100 words allowed, in 2 chapters", "the manuscript: {ship_end}", [
        (before_story, "[The Unlit Lamp]: {as_title}"),
        (before_story, "[{address_line}]: {left_out}"),
      ])
  })
}

test "a short first chapter with a long title isn't the title page" with scenarios {
  title = "Chapter One: In Which Ida Comes Ashore and Finds That Nobody Is at Home"
  with_book(sketch("^The Unlit Lamp|/^{title}|{boat}|{climb}|/^Chapter Two|{ship}"), () => {
    expect publish("--words 100")
      == listed("79 of the 100 words allowed, in 2 chapters", "the manuscript: {ship_end}", [
        (before_story, "[The Unlit Lamp]: {as_title}"),
      ])
  })
}

test "the manuscript's first line doesn't start a page without a page break" with scenarios {
  with_book(sketch("^1|{boat}|/^2|{ship}"), () => {
    expect publish("--words 100 --title 'The Unlit Lamp'")
      == listed("24 of the 100 words allowed, in 1 chapter", "the manuscript: {ship_end}", [
        (before_story, "[1]: {left_out}"),
        (before_story, "{boat_start}: {left_out}"),
      ])
  })
}

// Overruling the guesses by a file of corrections.
import server/scenarios { CommandResult, read_file, write_file }
import ../fodt { change, end, file, region, sketch, start }
import ../main { page, publish, publish_corrected, refusal, slot_files, with_book }
import ../model { View }
import ./books { boat, boat_end, climb, climb_end, ship, ship_end, ship_start }
import ./lists { as_title, before_story, by_look, listed }

fn book_with_plain_heading() -> Text {
  part = "/^Part Two|The sea has no memory.|It keeps no list of ships."
  sketch("/^Chapter One|{boat}|Landfall|{climb}|{part}|/^Chapter Two|{ship}")
}

const heading_and_scene = "[Landfall]: chapter\n[It keeps no list of ships.]: scene\n"

test "a number and a row of question marks can be corrected to text" with scenarios {
  outline = "/^Chapter One|{boat}|The timer read:|^10|{climb}|^???|{ship}|/^Chapter Two|{boat}"
  with_book(sketch(outline), () => {
    expect publish_corrected("[10]: text\n[???]: text\n", "--words 70")
      == listed("67 of the 70 words allowed, in 1 chapter", "a chapter: {ship_end}")

    expect page("chapter-1").contains("<p class=\"centered\">???</p>")
    expect not page("chapter-1").contains("<hr")
  })
}

test "a letter that's corrected to the same scene is part of it" with scenarios {
  letter = "She unfolded the letter.||_Dear Ida,_ do not light the lamp, whatever you hear."
  fixes = "# The letter is part of the scene.\n\n"
    + "  [Dear Ida, do not light the lamp, whatever …]: same scene\n"

  with_book(sketch("/^Chapter One|{boat}|^* * *|{climb}|{ship}|{letter}"), () => {
    expect publish_corrected(fixes, "--words 70")
      == listed("22 of the 70 words allowed, in 1 chapter", "a scene: {boat_end}")
  })
}

test "an ornament can have letters, and a scene can follow a short one" with scenarios {
  outline = "/^Chapter One|{boat}|^oOo|{climb}|^oOo|{ship}|Morning came.|Morning came again."
  with_book(sketch(outline), () => {
    expect publish_corrected("[Morning came.]: scene\n[oOo] all: ornament\n", "--words 62")
      == listed("62 of the 62 words allowed, in 1 chapter", "a scene: {ship_end}")

    expect page("chapter-1").count("<hr") == 2 and not page("chapter-1").contains("oOo")
  })
}

test "the sample doesn't stop at a corrected scene on a short part's page" with scenarios {
  with_book(book_with_plain_heading(), () => {
    expect publish_corrected(heading_and_scene, "--words 60")
      == listed("43 of the 60 words allowed, in 2 chapters", "a chapter: {climb_end}")

    expect page("chapter-2").contains("<h1>Landfall</h1>")
  })
}

test "an omitted note leaves no gap and isn't counted" with scenarios {
  note = "[NOTE TO SELF: Tom is the killer, so plant a clue here.]"
  outline = "/^Chapter One|{boat}||{climb}||{note}||{ship}||She lit the lamp.||It was too late."
  with_book(sketch(outline), () => {
    expect publish_corrected("[[NOTE TO SELF: Tom is the killer, so …]: omit\n", "--words 70")
      == listed("70 of the 70 words allowed, in 1 chapter", "the manuscript: [It was too late.]", [
        (
          before_story,
          "Most paragraphs have 1 blank line between them, so only a longer gap ends a scene",
        ),
      ])

    expect not page("chapter-1").contains("killer") and not page("chapter-1").contains("<hr")
  })
}

test "omitting the whole story leaves nothing to publish" with scenarios {
  with_book(sketch("Go.|Go."), () => {
    expect publish_corrected("[Go.] all: omit", "--words 9")
      == refusal("the manuscript has no text to publish")
  })
}

test "a subtitle heads its chapter once the heading above it is omitted" with scenarios {
  with_book(sketch("/^+Landfall|^Spring|{boat}|/^+Tom Dies|^Autumn|{ship}"), () => {
    expect publish_corrected("[Tom Dies]: omit\n", "--words 100")
      == listed("43 of the 100 words allowed, in 2 chapters", "the manuscript: {ship_end}", [
        ("Landfall · Spring", "[Landfall]: {by_look}"),
        ("Landfall · Spring", "[Spring]: taken as part of the heading above it"),
        ("Autumn", "[Autumn]: {by_look}"),
      ])

    expect not (page("chapter-1") + page("chapter-2") + page("index")).contains("Tom Dies")
  })
}

test "an emptied paragraph is listed, unless a correction settles the gap" with scenarios {
  (rain, snow) = ("{start("a")}It rained.{end("a")}", "{start("b")}It snowed.{end("b")}")
  body = region("a", change("insertion", "Ed"))
    + region("b", change("insertion", "Ed"))
    + sketch("/^Chapter One|{boat}|{rain}|{climb}|{snow}|{ship}")

  with_book(body, () => {
    expect publish_corrected("[She climbed the path …]: same scene\n", "--words 100 --edits reject")
      == listed("62 of the 100 words allowed, in 1 chapter", "the manuscript: {ship_end}", [
        (
          "Chapter One",
          "{ship_start}: settling the edits emptied the paragraph before this, which wasn't taken as a gap",
        ),
      ])
  })
}

test "a later start keeps her synopsis off the pages" with scenarios {
  spoiler = "Tom is the killer, and Ida only finds it out on the night that the lamp fails for the last time."
  front = "^The Unlit Lamp|12 Harbor St.|/^Synopsis|{spoiler}|{"{climb}|".repeat(4)}/^Contents|Chapter One|Chapter Two"
  with_book(sketch("{front}|/^Chapter One|{boat}|/^Chapter Two|{ship}"), () => {
    expect publish_corrected("[Chapter One] 2 of 2: start\n", "--words 30")
      == listed("25 of the 30 words allowed, in 1 chapter", "a chapter: {boat_end}", [
        (before_story, "[The Unlit Lamp]: {as_title}"),
      ])

    expect View.of(page("chapter-1")).main == model.words_of("Chapter One {boat}")
    expect View.of(page("index")).main == model.words_of("The Unlit Lamp Chapter One")
  })
}

test "an earlier start publishes a short opening" with scenarios {
  opening = "The night the lamp went out I was nine years old."
  with_book(sketch("^The Unlit Lamp|/{opening}|/^Chapter One|{boat}"), () => {
    expect publish_corrected("[The night the lamp …]: start\n", "--words 50")
      == listed("36 of the 50 words allowed, in 2 chapters", "the manuscript: {boat_end}", [
        (before_story, "[The Unlit Lamp]: {as_title}"),
      ])

    expect page("chapter-1").contains(opening)
  })
}

test "corrections that can't be read or kept safe change nothing" with scenarios {
  with_book(sketch("^Chapter 1|P|^Chapter 2|P"), () => {
    expect publish("--words 12").exit_code == 0
    before = slot_files()
    fixes = "[Chapter 2]: text"
    write_file("site/fixes.txt", fixes)
    write_file("latin.txt", [u8('#'), 0xe9])

    expect publish("--words 99 --corrections none.txt")
      == refusal("\"none.txt\": no such file or folder")

    expect publish("--words 99 --corrections latin.txt")
      == refusal("\"latin.txt\": it isn't UTF-8 text")

    expect publish("--words 99 --corrections site/fixes.txt")
      == refusal("--corrections is private, so it can't be in the folder for the pages")

    expect publish_corrected(fixes, "--words 99 --review ./fixes.txt")
      == refusal("--review would replace the corrections")

    expect slot_files() == before and read_file("fixes.txt") == fixes
  })
}

test "stale corrections are all named, and leave the last pages and list alone" with scenarios {
  with_book(book_with_plain_heading(), () => {
    expect publish_corrected(heading_and_scene, "--words 60").exit_code == 0
    before = slot_files()
    write_file("list.txt", "the last list")
    write_file("book.fodt", file(sketch("/^Chapter One|{boat}|^oOo|{climb}|^oOo|{ship}")))
    fixes = "[Chapter One]: start\n[Landfall]: chapter\n[oOo]: ornament\n"
    stderr = """
      sample-chapters: corrections, line 2: it has 0 matches, and needs exactly 1
      sample-chapters: corrections, line 3: it has 2 matches, and needs exactly 1

      """

    expect publish_corrected(fixes, "--words 99 {each("", "--review list.txt")}")
      == CommandResult { exit_code: 1, stderr }
    expect slot_files() == before and read_file("list.txt") == "the last list"
  })
}

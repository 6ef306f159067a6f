// Runs the real main on a simulated machine, for the tests here and those in command/.
import server/scenarios { CommandResult, read_file, read_file_bytes, run_command, write_file }
import ./command/books { shop_address }
import ./fodt { file }
import ./model { Opening, Person, Step, View }

// Runs a test's commands on a machine where book.fodt has this body.
pub fn with_book(body: Str, scene: fn()) {
  source = file(body)
  files: List<(Str, [u8])> = [("book.fodt", source), ("other", "<a/>"), ("site/cover.png", "hers")]
  scenarios.run(main, autostart: false, files: files, scene)
}

pub fn publish(options: Str) -> CommandResult { run_command("book.fodt --out site {options}") }

pub fn publish_corrected(fixes: Str, options: Str) -> CommandResult {
  write_file("fixes.txt", fixes)
  publish("{options} --corrections fixes.txt")
}

pub fn refusal(message: Str) -> CommandResult {
  CommandResult { exit_code: 1, stderr: "sample-chapters: {message}\n" }
}

pub fn page(name: Str) -> Text { read_file("site/{name}.html") else "" }

pub fn chapters_present() -> List<Bool> {
  [1, 2, 3].map(number => read_file("site/chapter-{number}.html") is not none)
}

// The files that she works on, in the order that pages are written. A run that publishes at least
// `needed_from` chapters writes a page of that name.
pub table Slot | file_name: Str   | needed_from: Int {
  first        | "chapter-1.html" | 1
  second       | "chapter-2.html" | 2
  third        | "chapter-3.html" | 3
  bonus        | "chapter-9.html" | 9
  index        | "index.html"     | 1
}

pub fn Slot.path(self) -> Text { "site/{@file_name}" }

pub fn slot_files() -> List<(Slot, List<u8>)> {
  Slot.all.filter_map(slot => (slot, try read_file_bytes(slot.path())))
}

// Every file on the machine, and whether each of the folders for the pages is there.
pub fn disk_contents() -> (Map<Text, List<u8>>, List<Bool>) {
  scenarios.main_host().edit_disk(disk => {
    (copy disk.files, ["web", "web/pages"].map(name => disk.is_folder(name)))
  })
}

// The allowance is a share of the manuscript, so that it usually ends partway through.
type Percent = Int where 0 <= it <= 110

test "the pages are what a plain model says" (
  opening: Opening,
  steps: List<Step>,
  accepted: List<Person>,
  share: Percent,
  is_for_sale: Bool,
) with scenarios {
  draft = model.write(opening, steps, accepted)
  allowance = 1 + (draft.title.size + draft.tokens.size) * share / 100
  sample = draft.excerpt(allowance)
  offer: model.Offer? = if is_for_sale {
    draft.offer(sample, allowance, shop_address)
  } else {
    none
  }

  expected = draft.views(sample, offer)
  directions = draft.editors.map(person => {
    "--{if accepted.has(person) { "accept" } else { "reject" }} '{person.full_name}'"
  })

  with_book(draft.body, () => {
    buy = if is_for_sale { "--buy {shop_address}" } else { "" }
    options = "--words {allowance} {directions.join(" ")} {buy}"
    outcome = if draft.corrections.is_empty() {
      publish(options)
    } else {
      publish_corrected(draft.corrections.reversed().join("\n"), options)
    }

    expect outcome.exit_code == if expected.is_empty() { 1 } else { 0 }

    names = List.filled_by(steps.size + 1, at => "chapter-{at + 1}") + ["index"]
    published = names.filter_map(name => read_file("site/{name}.html"))
    expect published.map(html => View.of(html)) == expected

    expect outcome.stdout.contains("The link") == (is_for_sale and not expected.is_empty())
    if offer is some(link) and not expected.is_empty() {
      summary = outcome.stdout.cut_text("\n\n").0
      expect summary.starts_with("Published {link.word_count.with_commas()} of")
      expect model.words_of(summary.cut_last('\n').1 else "")
        == model.words_of("The link to the shop reads:") + model.in_roman(link.wording)
    }

    everything = published.join("")
    expect not (everything + outcome.stdout + outcome.stderr).contains("secret")
    expect not everything.contains("Jane") and not everything.contains("Elm")
  })
}

// sample-chapters MANUSCRIPT --words N --out FOLDER
import cli
import error
import io
import ./book { Book }
import ./corrections { Refused }
import ./document { Document }
import ./edits { Directions, Verdict }
import ./excerpt { Allowance, Excerpt }
import ./lines
import ./pages
import ./paragraphs
import ./pieces
import ./review
import ./routes
import ./shop { Address }
import ./site
import ./strikes

// Publishes the opening of a manuscript (.fodt) as web pages, ending at a scene or chapter break.
data Options {
  manuscript: cli.File,
  words: Allowance,        // the most words that may be published
  out: cli.File,           // the folder for the pages
  review: cli.File?,       // save the list of uncertain decisions here, and don't print it
  corrections: cli.File?,  // a file of corrections that overrule the guesses
  title: Text?,            // the book's title, in place of the one on its title page
  buy: Address?,           // end the sample with a link to this page in a shop
  edits: Verdict?,         // what to do with the tracked edits of anyone who isn't named
  accept: List<Text>,      // accept this person's tracked edits
  reject: List<Text>,      // reject this person's tracked edits
  keep_formatting: Bool,   // keep tracked changes of formatting, whoever made them
}

Options is cli.Cli {
  manuscript as "MANUSCRIPT",
  words as "--words N",
  out as "--out FOLDER",
  review as "--review FILE",
  corrections as "--corrections FILE",
  title as "--title TITLE",
  buy as "--buy ADDRESS",
  edits as "--edits CHOICE",
  accept as "--accept NAME",
  reject as "--reject NAME"
}

fn read_book(options: Options) -> Book {
  // Paragraphs are made only of what's left once the edits are settled by her options.
  claim before paragraphs.gather(kept) {
    last strikes.part_words(_) returned parted and identical(kept, parted)
  }

  claim before strikes.part_words(kept) {
    last edits.settle(_, given) returned left
      and identical(kept, left)
      and given.accepted == options.accept
      and given.rejected == options.reject
      and given.others == options.edits
      and given.keeps_formatting == options.keep_formatting
  }

  // What's settled is the parsed file, once its comments are cut out.
  claim before edits.settle(all, _) {
    last pieces.of_document(source) returned found
      and identical(all, found)
      and last Document.parse(_) returned parsed
      and identical(source, parsed)
  }

  // The book is made of those paragraphs and no others.
  claim if succeeds {
    last Book.of(all, _, _) returned made
      and identical(result, made)
      and last lines.describe(given) returned described
      and identical(all, described)
      and last paragraphs.gather(_) returned gathered
      and identical(given, gathered)
  }

  // It's corrected by all of her file, and by nothing if she gave none.
  claim before Book.of(_, _, fixes) {
    if options.corrections is some(named) {
      last io.read_text(path, _) returned held and path == named.path() and fixes == held
    } else {
      fixes == ""
    }
  }

  directions = Directions {
    accepted: options.accept,
    rejected: options.reject,
    others: options.edits,
    keeps_formatting: options.keep_formatting,
  }

  corrections_file = if options.corrections is some(file) { io.read_text(file.path()) } else { "" }
  source = Document.parse(io.read(options.manuscript.path()))
  settled = edits.settle(pieces.of_document(source), directions)
  Book.of(
    lines.describe(paragraphs.gather(strikes.part_words(settled))),
    options.title,
    corrections_file,
  )
}

// The review quotes her title page and unpublished text, so it mustn't be uploaded with the pages.
fn check_review_path(path: Path, options: Options) {
  if io.is_within(path, options.out.path()) {
    fail error.other("--review is private, so it can't be in the folder for the pages")
  }

  if routes.could_end_up_in(path, options.out.path()) {
    fail error.other("--review goes through a missing folder, or a link that leads nowhere yet")
  }

  if io.is_same_file(path, options.manuscript.path()) {
    fail error.other("--review would replace the manuscript")
  }
}

// The corrections quote what she omits, and she keeps them between drafts.
fn check_corrections_path(path: Path, options: Options) {
  if io.is_within(path, options.out.path()) {
    fail error.other("--corrections is private, so it can't be in the folder for the pages")
  }

  if options.review is some(list) and io.is_same_file(list.path(), path) {
    fail error.other("--review would replace the corrections")
  }
}

// Nothing is written but the pages and the review, and only `run` publishes.
claim never uses files except [files.read, site.publish, io.save_or_print]
claim never uses site.publish except [run]

fn run(options: Options) {
  // What's published is the pages of an excerpt of her book, within the allowance that she gave.
  claim before site.publish(_, published) {
    last pages.render(rendered) returned all
      and identical(all, published)
      and rendered.link?.address == options.buy
      and rendered.word_count <= options.words
      and excerpt.total_words(rendered.title, rendered.blocks + excerpt.named_by(rendered.link))
        <= options.words
      and any read_book(_) returned found {
        rendered.title == found.title
          and rendered.blocks.is_prefix_of(found.blocks)
          and excerpt.named_by(rendered.link)
            .is_prefix_of(excerpt.headings_after(found.blocks, rendered.blocks.size))
          and excerpt.ends_at_boundary(found.blocks, rendered.blocks.size)
          and not excerpt.ends_on_short_part(found.blocks, rendered.blocks.size)
      }
  }

  claim if succeeds { site.publish returned _ }

  review_path = options.review?.path()
  if review_path is some(path) { check_review_path(path, options) }
  if options.corrections is some(file) { check_corrections_path(file.path(), options) }

  whole = read_book(options)
  sample = Excerpt.of(whole.title, whole.blocks, options.words, options.buy)
  site.publish(options.out.path(), pages.render(sample))
  io.save_or_print(review_path, add => add(review.write(whole, sample)))
}

fn main() -> u8 {
  options = cli.read<Options>("sample-chapters", reject_repeats: true) catch e {
    return cli.report(e)
  }

  run(options) catch e {
    Refused(refused) = e else return io.report(1, "sample-chapters: {e}")
    for reason in refused.reasons() { io.print_error("sample-chapters: corrections, {reason}") }
    return 1
  }

  0
}

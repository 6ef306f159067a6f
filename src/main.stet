// sample-chapters MANUSCRIPT --words N --out FOLDER
import cli
import io
import ./book { Book }
import ./document { Document }
import ./edits { Directions, Verdict }
import ./excerpt { Allowance, Excerpt }
import ./lines
import ./pages
import ./paragraphs
import ./pieces
import ./site

// Publishes the opening of a manuscript (.fodt) as web pages, ending at a scene or chapter break.
data Options {
  manuscript: cli.File,
  words: Allowance,       // the most words that may be published
  out: cli.File,          // the folder for the pages
  edits: Verdict?,        // what to do with the tracked edits of anyone who isn't named
  accept: List<Text>,     // accept this person's tracked edits
  reject: List<Text>,     // reject this person's tracked edits
  keep_formatting: Bool,  // keep tracked changes of formatting, whoever made them
}

Options is cli.Cli {
  manuscript as "MANUSCRIPT",
  words as "--words N",
  out as "--out FOLDER",
  edits as "--edits",
  accept as "--accept NAME",
  reject as "--reject NAME"
}

fn read_book(options: Options) -> Book {
  directions = Directions {
    accepted: options.accept,
    rejected: options.reject,
    others: options.edits,
    keeps_formatting: options.keep_formatting,
  }

  source = Document.parse(io.read(options.manuscript.path()))
  settled = edits.settle(pieces.of_document(source), directions)
  Book.of(lines.describe(paragraphs.gather(settled)))
}

fn run(options: Options) {
  whole = read_book(options)
  sample = Excerpt.of(whole.title, whole.blocks, options.words)
  site.publish(options.out.path(), pages.render(sample))
}

fn main() -> u8 {
  options = cli.read<Options>("sample-chapters") catch e { return cli.report(e) }
  run(options) catch e { return io.report(1, "sample-chapters: {e}") }
  0
}

// sample-chapters MANUSCRIPT
import cli
import io
import ./book { Book }
import ./document { Document }
import ./edits { Directions, Verdict }
import ./excerpt { Allowance, Excerpt }
import ./lines
import ./paragraphs
import ./pieces

// Prints a manuscript's paragraphs.
data Options {
  manuscript: cli.File,   // a flat OpenDocument text (.fodt)
  words: Allowance,       // the most words that may be published
  edits: Verdict?,        // what to do with the tracked edits of anyone who isn't named
  accept: List<Text>,     // accept this person's tracked edits
  reject: List<Text>,     // reject this person's tracked edits
  keep_formatting: Bool,  // keep tracked changes of formatting, whoever made them
}

Options is cli.Cli {
  manuscript as "MANUSCRIPT",
  words as "--words N",
  edits as "--edits",
  accept as "--accept NAME",
  reject as "--reject NAME"
}

fn run(options: Options) {
  source = Document.parse(io.read(options.manuscript.path()))
  directions = Directions {
    accepted: options.accept,
    rejected: options.reject,
    others: options.edits,
    keeps_formatting: options.keep_formatting,
  }

  settled = edits.settle(pieces.of_document(source), directions)
  whole = Book.of(lines.describe(paragraphs.gather(settled)))
  for block in Excerpt.of(whole.title, whole.blocks, options.words).blocks {
    Console.print(paragraphs.plain_text(block.glyphs))
  }
}

fn main() -> u8 {
  options = cli.read<Options>("sample-chapters") catch e { return cli.report(e) }
  run(options) catch e { return io.report(1, "sample-chapters: {e}") }
  0
}

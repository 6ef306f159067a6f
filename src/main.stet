// sample-chapters MANUSCRIPT
import cli
import io
import ./document { Document }
import ./paragraphs
import ./pieces

// Prints a manuscript's paragraphs.
data Options {
  manuscript: cli.File,  // a flat OpenDocument text (.fodt)
}

Options is cli.Cli { manuscript as "MANUSCRIPT" }

fn run(options: Options) {
  source = Document.parse(io.read(options.manuscript.path()))
  for paragraph in paragraphs.gather(pieces.of_document(source)) {
    Console.print(paragraphs.plain_text(paragraph.glyphs))
  }
}

fn main() -> u8 {
  options = cli.read<Options>("sample-chapters") catch e { return cli.report(e) }
  run(options) catch e { return io.report(1, "sample-chapters: {e}") }
  0
}

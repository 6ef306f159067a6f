// sample-chapters MANUSCRIPT
import cli
import io
import ./document { Document }

// Prints a manuscript's paragraphs.
data Options {
  manuscript: cli.File,  // a flat OpenDocument text (.fodt)
}

Options is cli.Cli { manuscript as "MANUSCRIPT" }

fn run(options: Options) {
  source = Document.parse(io.read(options.manuscript.path()))
  for node in source.body().children {
    if node is :element(paragraph) { Console.print(paragraph.text()) }
  }
}

fn main() -> u8 {
  options = cli.read<Options>("sample-chapters") catch e { return cli.report(e) }
  run(options) catch e { return io.report(1, "sample-chapters: {e}") }
  0
}

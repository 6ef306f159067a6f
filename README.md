# Manuscript to Sample Chapters

Turns a novelist's hand-formatted manuscript into sample chapters for her website. It infers the chapters, scene breaks and emphasis, settles tracked edits, and stops at the last scene or chapter boundary within her publisher's word allowance. It writes linked web pages, and a list of the decisions that it wasn't sure of.

## Running it
Save the manuscript as a Flat XML ODF Text Document (.fodt), which LibreOffice can do. Building needs Python 3.11 or later and a C compiler, and the program needs the folder main.foreign beside it.

    stet build
    tmp/main examples/lighthouse.fodt --words 120 --out tmp/site --edits accept --reject "Ed Marsh"

That writes index.html, chapter-1.html and chapter-2.html to tmp/site, and prints the list, which begins:

    Published 94 of the 120 words allowed, in 2 chapters.
    It stops at the end of a scene: [Ida stood with the matches in her hand.]

| Option | What it does |
|-|-|
| `--words N` | Sets the allowance. It's required. |
| `--out FOLDER` | Says where the pages go. It's required. An earlier run's pages are replaced, even if you've edited them. |
| `--accept NAME`, `--reject NAME` | Settles one person's tracked edits. Each can be repeated. |
| `--edits accept`, `--edits reject` | Settles everyone else's. If any edit is left unsettled, nothing is published. |
| `--keep-formatting` | Keeps tracked changes of formatting. The file can't undo those, so rejecting one is an error. |
| `--title TITLE` | Sets the title, in place of the one found on the title page. |
| `--review FILE` | Saves the list instead of printing it. It's private, so it can't go in the pages' folder. |

It exits with 0 if it published, 2 for a mistake in the options, and 1 for any other failure.

## How it reads a manuscript
- **Chapters** start at a label such as "Chapter One", "Part II" or "Prologue", or at short lines that share the look of the manuscript's headings: centered, large, bold or on a new page.
- **Scenes** start after an ornament such as `* * *` or `#`, a page break, or more blank lines than you usually leave. Blank lines or a page break end a scene only if it has at least 40 words.
- **Italics** come from italic type, underlining, `*asterisks*` and `_underscores_`.
- **Left out** are comments, the title page apart from its title, hidden or struck-through text, footnotes and pictures.

To correct a guess, make the manuscript plainer: center a "Chapter 3", or type `* * *` at a scene break.

### Datelines, epigraphs and short scenes
The 40 words are counted as for the allowance, from the scene's start, without the book's title or any heading. A gap that comes sooner, as under a dateline or a narrator's name, draws no scene break and doesn't restart the count. The text before it is published as ordinary paragraphs, and the gap is listed. An ornament, a heading or the manuscript's end ends a scene of any length.

The rule has two limits:
- **A shorter scene needs an ornament** after it, or it runs on into the next.
- **A longer epigraph needs indenting,** or at 40 words it's taken for a scene. Indent the whole paragraph, and not just its first line. Follow it with blank lines, since a page break ends a scene even after indented text.

## What's proved
- The excerpt's title and paragraphs never count to more than the allowance, and the count is never below the number of words between spaces.
- The excerpt is the story's first paragraphs, unchanged and in order. It ends at the last boundary that was found and that fits, and it's only refused as too long if none fits. Dividing it into chapters keeps each paragraph once, in order.
- Within the story, a scene of under 40 words is only ever ended by a line that was taken for an ornament or a heading, and never by blank lines or a page break alone. Recognizing those lines is only tested.
- Once the file is parsed, no comment in the margin is left in it.
- Settling keeps exactly the text that your directions keep, in order, and never settles an edit that they don't cover.
- Reading typed emphasis removes nothing but asterisks and underscores, moves nothing, and loses no italics.
- Writing the pages overwrites no file, and removes only files that passed the test for being a generated page.

## What's only tested
- Python's XML parsing, working out styles, and finding which text each tracked edit covers.
- Leaving out hidden text, and remarks attached to tracked edits.
- Inferring the headings, scene breaks and title page, which is guesswork, and assembling paragraphs.
- That a gap does end a scene of 40 words or more, and that one which comes sooner is listed.
- The HTML, its links, the list of decisions, and telling a generated page from one of yours.

The whole command is compared with a plain model on generated manuscripts, and run on one of a million words, which takes about 2 seconds. The test manuscripts were written to the OpenDocument format by hand or by script, and none was saved by a word processor.

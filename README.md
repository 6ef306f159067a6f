# Manuscript to Sample Chapters

Turns a novelist's hand-formatted manuscript into sample chapters for her website. It infers the chapters, scene breaks and emphasis, settles tracked edits, and stops at the last scene or chapter boundary within her publisher's word allowance. It writes linked web pages, and a list of the decisions that it wasn't sure of.

## Running it
Save the manuscript as a Flat XML ODF Text Document (.fodt), which LibreOffice can do. Building needs Python 3.11 or later and a C compiler, and the program needs the folder main.foreign beside it.

    stet build
    tmp/main examples/lighthouse.fodt --words 120 --out tmp/site --edits accept --reject "Ed Marsh"

That writes index.html, chapter-1.html and chapter-2.html to tmp/site, and prints the list, which begins:

    Published 94 of the 120 words allowed, in 2 chapters.
    It stops at the end of a scene: [Ida stood with the matches in her hand.]

| Option | What it does |
|-|-|
| `--words N` | Sets the allowance. It's required. |
| `--out FOLDER` | Says where the pages go. It's required. An earlier run's pages are replaced, unless you've changed them. |
| `--accept NAME`, `--reject NAME` | Settles one person's tracked edits. Each can be repeated. |
| `--edits accept`, `--edits reject` | Settles everyone else's. If any edit is left unsettled, nothing is published. |
| `--keep-formatting` | Keeps tracked changes of formatting. The file can't undo those, so rejecting one is an error. |
| `--title TITLE` | Sets the title, in place of the one found on the title page. |
| `--buy ADDRESS` | Ends the sample with [a link to the book's page in a shop](#linking-to-a-shop). |
| `--corrections FILE` | Overrules the guesses, as [described below](#correcting-the-guesses). |
| `--review FILE` | Saves the list instead of printing it. It replaces any file of that name. It's private, so it can't go in the pages' folder by any route. A link that leads nowhere yet is refused. Where your shell redirects a printed list isn't checked. |

It exits with 0 if it published, 2 for a mistake in the options, and 1 for any other failure. Repeating an option that takes a value, other than `--accept` and `--reject`, is a mistake, even with the same value. The list is written last, so if only that fails, the new pages are already in place.

### Linking to a shop
With `--buy ADDRESS`, the last chapter's page has a link under "End of the sample", and the index has a "Buy the book" link under its chapters. The address begins with `https://` or `http://`, goes on after that, and has no spaces or control characters. It isn't visited or changed.

If the sample stops at a chapter's end, the last page's link names the next chapter's headings, as the index would show them. Otherwise it reads "Buy the book". The list gives its wording:

    The link to the shop reads: Continue with Chapter Two · The Ship

**Those headings count toward the allowance,** and are in the list's count. If they don't all fit in what the excerpt leaves, the link reads "Buy the book". The excerpt stops in the same place either way. Read that line before you upload, since it's all that the list says of those headings, even if one is a guess or has a typed note.

### Publishing again
Each page ends with a checksum of its name and its contents. If a page that the run would replace or remove isn't byte for byte what the command wrote under that name, nothing in the folder changes, no list is written, and it exits with 1. The message names each such file, for you to move or delete. Pages from a version that wrote no checksums are refused too, and so are those whose line endings another program has changed. You can move the folder or delete pages freely. To keep a page of your own beside them, give it a name other than index.html or chapter-N.html.

## How it reads a manuscript
- **Chapters** start at a label such as "Chapter One", "Part II" or "Prologue", or at short lines that share the look of the manuscript's headings: centered, large, bold or on a new page.
- **Scenes** start after an ornament such as `* * *` or `#`, a page break, or more blank lines than you usually leave. Blank lines or a page break end a scene only if it has at least 40 words.
- **Italics** come from italic type, underlining, `*asterisks*` and `_underscores_`.
- **Raised and lowered text** stays so on the pages, in the index and in the link to the shop. Counts, quotations and the list read it as ordinary text, so 10⁶ typed that way is quoted as `106`.
- **Left out** are comments, the title page apart from its title, hidden or struck-through text, footnotes and pictures. Struck-through words with a space at each end leave one space, if a letter or a digit is directly on each side.

All of this section is about the guesses. To overrule one, [write a correction](#correcting-the-guesses), or make the manuscript plainer: center a "Chapter 3", or type `* * *` at a scene break. The allowance and the rule for a part's page still apply.

### The title page
If the sample's first page would have **under 100 words**, counted as for [a part's page](#a-parts-page), it belongs to the title page, and the story starts at the next page's first heading. It stays in any of these cases:
- One of its headings has a Chapter, Part, Prologue, Epilogue or Interlude label. Book or a bare number won't do.
- Its first heading starts a page of the manuscript, by a page break or a page style.
- No allowance would publish a page after it.

This is decided once, before any correction, and a `start` overrules it. The lines that it leaves out are listed. It's a guess, with two limits:
- **A real first chapter that short is left out,** if it has no such label and no page break before it, even at the very top of the manuscript. Its heading may then be taken for the title. Give it a `start`.
- **A title page can still be published,** with your address, if it has 100 words or is one of those cases. "Part One" under the title is enough, and so is a page break before a title that's taken for a heading. If it would fill two of the sample's pages, only the first is left out. Give a `start` then too.

### After a colon
After a paragraph of text that ends with a colon, the next line is text, and not a heading or an ornament, even with blank lines between them. If it would have been one, it's listed:

    [10]: kept as text, since a colon comes before it

The exceptions are a line that starts a page, is your word processor's own heading, has a Chapter, Part or Book label, or has only asterisks or `#`. The guess has three limits:
- **A real break after a colon is missed** unless it's one of those, even `~ ~ ~`, "Prologue" or a numbered chapter. The scene then runs on. Correct the line with `ornament` or `chapter`.
- **One of the exceptions can still end the sample on the colon,** even if it's only a sign in the story. Correct it with `text` or `same scene`.
- **Only the next line is covered, and only after `:`,** which closing quotes, brackets or emphasis may follow. The second line of a signal, or a line after "The timer read—", is guessed as any other is.

### Long titles
A line of **13 to 40 words** is a heading if it begins with a label other than a bare number, a colon, period, dash or line break sets the label off from its title, and it's centered, large or bold, or starts a page. It's then treated and listed as a shorter heading is. Tabs don't center a line that long. Any other line of over 12 words is text, unless you make it a heading in your word processor. So a plainly typed table of contents can be published, if its long entries come to 100 words, or it mixes short and long ones with blank lines between them.

### Datelines, epigraphs and short scenes
The 40 words are counted as for the allowance, from the scene's start, without the book's title or any heading. A gap that comes sooner, as under a dateline or a narrator's name, draws no scene break and doesn't restart the count. The text before it is published as ordinary paragraphs, and the gap is listed. An ornament, a heading or the manuscript's end ends a scene of any length.

The rule has two limits:
- **A shorter scene needs an ornament** after it, or it runs on into the next.
- **A longer epigraph needs indenting,** or at 40 words it's taken for a scene. Indent the whole paragraph, and not just its first line. Follow it with blank lines, since a page break ends a scene even after indented text.

### A part's page
A part's page has a Part or Book label in its headings, and no other label or bare number. If it has **under 100 words**, counted as for the allowance but without its headings, the sample doesn't stop on it, even at an ornament, except at the manuscript's very end. So even as the manuscript's last page, it's published whole or not at all. The sample stops at the boundary before, or is refused if there's none. A sample that goes further publishes the page. With 100 words or more it's an ordinary chapter, even if it's all epigraph.

### Scripts without spaces
Each Chinese, Japanese, Thai, Lao, Khmer or Burmese character counts as a word. For the last four, that's **several times a publisher's count**, so the sample is shorter than it could be. Every limit on this page is counted that way. So a title of over 12 characters needs `--title`, an unlabeled heading that long needs your word processor's heading style, and a title page whose longer lines come to 100 characters is published as the opening, with any address on it.

### Other limits
Read the list before you upload the pages, since it's written after them.
- **A typed note is published and listed,** such as [fix this] or TK, since brackets can be part of a story. Keep private notes in comments, or `omit` them.
- **A long cover letter is taken for the opening.** With 100 words of prose, it or a synopsis is published, along with any address after it. If the story has no heading, so is a sentence under the title, such as one that names your agent. A `start` prevents both.
- **The sample may stop at a guess,** such as one blank line or a centered sign, and so in the middle of a scene. The list then says so at its top.
- **A page break ends a scene after a chapter's epigraph of 40 words or more,** even an indented one. The sample can stop there, and the list calls that a guess.

## Correcting the guesses
`--corrections FILE` reads a UTF-8 file that you keep between drafts. Its lines can come in any order. Spaces around a line, blank lines and lines that begin with `#` are ignored.

    [Chapter One] 2 of 2: start
    [Dear Ida, do not light the lamp, whatever …]: same scene
    [oOo] all: ornament

The quotation runs from the first `[` to the last `]`, and you can copy it from the list's decisions. It's a whole paragraph, or its first whole words if it ends with ` …`. It's compared exactly, apart from asterisks, underscores and the width of spaces, with the whole manuscript as settled, without comments or hidden or struck text. It has to match one paragraph. `2 of 3` picks the second of exactly three matches, and `all` takes every match, and needs at least one.

| Correction | What it means |
|-|-|
| `start` | The story starts here. All before it is the title page, of which only the title is published or listed. |
| `chapter` | It's a chapter's heading, of any length or look. Headings in a row still head one page. |
| `text` | It's text, and not a heading or an ornament. Gaps beside it are read as for any text. |
| `scene` | It's text, and starts a scene, however short the last one was. Under a heading or at the story's start, there's no break to add. |
| `same scene` | It's text, and no gap or ornament before it makes a break or restarts the 40 words. That ornament isn't published. |
| `ornament` | It's read as `* * *` would be, even if it has letters. |
| `omit` | It's left out, isn't counted or listed, and can't be the title. Only the longer run of blank lines on its two sides counts. A page break or an ornament beside it stays. |

Corrections never change which other lines are headings or ornaments, and only `start` moves the story's start. The list drops each guess that a correction settles.

It exits with 1, changes no file and gives no list if any of these is so. The message names every faulty line, with a reason.
- A line is malformed, quotes nothing, or has the wrong number of matches, even beyond the sample's end.
- There are two starts, or a paragraph has two corrections besides `start`.
- `chapter`, `text`, `scene` or `same scene` names a paragraph before the story's start.
- The file can't be read, is in the pages' folder, or would be replaced by `--review`.

Corrections have two limits:
- **`[* * *]` quotes nothing,** since asterisks are ignored. To undo that break, put `same scene` on the paragraph after it. The exception is a manuscript with such a line on the title page, in a table or kept as text after a colon, where the list can quote it. Then it matches every line that has only asterisks and underscores. A paragraph whose first eight words are all asterisks or underscores has to be quoted by its other words.
- **A subtitle is still a heading** once the chapter's heading above it is omitted or made text. It heads that chapter's page, until you correct it too.

## What's proved
Each rule below holds for every manuscript. Three gaps apply to many of them, and [the next section](#whats-only-tested) lists all that's only tested.
- **Reading the file is only tested.** The proofs start from the text, its italics and positions, and the tracked edits that were read from it.
- **No guess is proved right.** Here a heading, an ornament, a label or a boundary is whatever was taken for one, and the story starts where it was taken to. So it isn't proved that the sample ends where you meant a scene to, that a line dropped as an ornament was one, or, without a `start`, that your title page and address stay off the pages.
- **The rules on pages cover the body of each page that this run writes.** They don't cover the browser's tab, or anything else in the folder, such as a chapter left from an earlier run.

**The allowance**
- The excerpt never counts to more than `--words`. That includes its title, its headings, and any that the link to the shop names.
- That count is never below the number of words between spaces, or the number of Chinese, Japanese, Thai, Lao, Khmer and Burmese characters.
- A chapter's page shows exactly that chapter's part of the excerpt, with its scene breaks. Its only other words are Previous, Contents, Next, "End of the sample" and, with `--buy`, the last page's link to the shop.
- The index shows exactly the title and the published chapters' headings, with "Sample chapters" or "Opening" for one that's missing, and then "Buy the book" if you gave `--buy`.
- A run that succeeds saves all of those pages, each one whole and followed by its checksum.

**Where it stops**
- The excerpt is the story's first paragraphs. It ends at a scene or chapter boundary, and never on a heading.
- It never ends on a part's page of under 100 words, unless the manuscript does.
- Of the boundaries that are left, it ends at the last that fits the allowance, and it's only refused as too long if none fits. That this choice is given the whole book and all of your `--words` is only tested.
- Between two passages of text, a heading, an ornament or a `scene` correction always starts a scene or a chapter. Nothing else can, except a gap once the scene has 40 words. But none ever starts at a line corrected with `same scene`.
- A gap is a page break, or more blank lines than were found to be usual. A paragraph that settling emptied isn't a blank line.
- Unless you correct it, a line is only taken for a heading in these cases:
  - You made it one in your word processor.
  - It has at most 12 words, and stands out, has a label or starts a page.
  - It has at most 40 words, stands out or starts a page, and has a label set off from a title. A bare number won't do as that label.
- Unless you correct it, a line that has a letter or a digit is never taken for an ornament.
- A line that a colon was found to introduce is never guessed to be a heading or an ornament. Finding those lines is only tested.

**The link to the shop**
- If the excerpt ends just before a chapter whose headings fit the allowance too, the last page's link reads "Continue with " and all of those headings, with their italics and any raised or lowered text. Otherwise it reads "Buy the book". Without `--buy`, no page shows either.
- The last chapter's page and the index each have a link to exactly your address. Nothing in the address shows on the page or is read as markup. That the wording is inside that link, and that there's no other link to the shop, are only tested.

**Corrections**
- Each correction goes to just the paragraphs that it names, or nothing is published. Reading the file's lines and comparing a quotation with a paragraph are only tested.
- Nothing is published if a correction has the wrong number of matches, if there are two different starts, or if a paragraph has two different corrections besides `start`. Nor is it if `chapter`, `text`, `scene` or `same scene` names a paragraph before the story's start.
- A paragraph corrected with `chapter` is a heading, one with `ornament` is an ornament, and one with `text`, `scene` or `same scene` is neither. Every other line is what it was guessed to be, and the story starts at your `start`, or else where it was guessed to.
- A paragraph that you omit is never published, even as the title. Nothing before your start is published but the title.
- Omitted paragraphs leave just the longest run of blank lines beside them, and any page break.

**Comments and edits**
- Every comment in the margin is cut out before the chapters are made. A note typed into the text isn't a comment.
- Settling keeps exactly the text that your options keep, in order, and never settles an edit that they don't cover. Paragraphs are made only of what it kept.

**Order, italics, and raised or lowered text**
- Each paragraph has the words that settling kept in it, in order, with their italics, and raised or lowered as they were. No word is split or joined to the next. Only spacing and invisible characters can change.
- Of struck-through text, nothing but a space is ever put back. When one is, and so that words aren't split or joined there, is only tested.
- From the story's start, each paragraph that has text and isn't an ornament or omitted becomes one paragraph or heading, in order. A title that was found has the words of one of your lines.
- Reading typed emphasis removes nothing but asterisks and underscores, moves nothing, loses no italic type, and doesn't change what's raised or lowered. A paragraph with no asterisk, underscore or underlining is left alone.
- On the chapters' pages and the index, each character is in its place, and is italic, raised or lowered just if it's so in the excerpt. Nothing that you typed is read as markup.

**Your files**
- Writing the pages overwrites no file. It removes only old pages that have just passed the checksum's test, and the hidden files of unfinished saves. That a changed page fails that test is only tested.
- Nothing else is written but the list, which replaces any file that `--review` names. That the list never replaces your manuscript, or goes in the pages' folder, is only tested.
- A run that's refused for a file in the way saves and removes nothing in the folder.

What a page "shows" is worked out from the bytes of its body by a small model of a browser, in src/screen.stet. That knows tags, character references, `<em>`, `<sup>`, `<sub>` and `<hr>`. It knows nothing of attributes or the style sheet. The shop's address is decoded by the standard library's model of a quoted attribute.

## What's only tested
- Python's XML parsing, and reading text out of the XML: its order, its styles and so what's italic, raised or lowered, whether a paragraph had text, and which text each tracked edit covers. So keeping a discarded edit off the pages is only proved from there on.
- Leaving out hidden or struck-through text, and remarks attached to tracked edits.
- The guesswork: how a line looks, what label it has, which lines that could be headings or ornaments are, the usual spacing, where the story starts, and which line is the title.
- That a short first page is left out as the title page, with each exception, and that a line kept as text after a colon is listed.
- That a long title is taken for a heading, and is read and listed as a short one is.
- That a gap does end a scene of 40 words or more, and that one which comes sooner is listed.
- Which asterisks and underscores are emphasis, that underlining becomes italics, and bold.
- Counting both halves of `wait—no`, `wait--no` or `wait…no`, and the other words in a line that has a script without spaces, and that the count isn't too high.
- That settling succeeds when your options cover every edit. That's only proved for a plain `--edits accept`.
- That a chapter's heading, guessed or corrected, starts a new page, and not just a new scene.
- Reading the file of corrections, which paragraphs a quotation matches, and that the list's own quotations do. So obeying a correction is only proved from there on.
- That sound corrections are accepted, that a repeated one is refused, that every faulty line is named, and keeping the file out of the pages' folder and safe from `--review`.
- A page's head, including the title in the browser's tab, which tags mark its headings, and where the links between pages lead.
- That a repeated option is refused.
- Which addresses `--buy` accepts, and that without it the pages have no tag for the shop.
- The list of decisions, with its count and its line on the link, and where it's saved.
- That the checksum's test passes an untouched page and fails any other, and that each page that fails it is named and stops the run.
- Removing all of the earlier excerpt, and what a failed run, a killed one or two at once leave behind.

The whole command is compared with a plain model on generated manuscripts, which reads back each page's text, italics, raised and lowered words, tab and links, with and without `--buy`. Those manuscripts have title pages, parts, corrections of each kind, deletions of both forms, edits on top of another person's, and comments, hidden text and edits in their titles and headings. It's also run on one of a million words, which takes 2 to 3 seconds, with no corrections or with 2,000. Python's HTML parser reads those pages back, and a shop's address that has every punctuation mark. The test manuscripts were written to the OpenDocument format by hand or by script, and none was saved by a word processor. No test opens a page in a browser.

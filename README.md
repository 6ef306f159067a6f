# Manuscript to Sample Chapters

This command turns the opening of your novel into web pages for your site. You give it the manuscript, and the number of words that your publisher allows. It works out the chapters, scene breaks and emphasis from your hand formatting, and stops at the last end of a scene or a chapter that fits. It also gives you a private list of the guesses that it wasn't sure of.

## Try it
You need Stet, a C compiler and Python 3.11 or later. From this folder, build the program and run it on the example:

    stet build
    tmp/main examples/lighthouse.fodt --words 120 --out tmp/site --edits accept --reject "Ed Marsh"

That rejects Ed Marsh's tracked edits and accepts everyone else's. It writes index.html, chapter-1.html and chapter-2.html to tmp/site, and prints the list, which begins:

    Published 94 of the 120 words allowed, in 2 chapters.
    It stops at the end of a scene: [Ida stood with the matches in her hand.]

    6 decisions to check.

    Before the story
      [The Unlit Lamp]: taken as the title. --title sets another
      [Nora Vale]: left out, as part of the title page

For your own book, save it as a Flat XML ODF Text Document (.fodt), which LibreOffice can do. **Read the list and the pages before you upload them,** since the guesses have [limits](#limits). If one is wrong, [correct it](#corrections) and run the command again. If you move the program, keep the folder main.foreign beside it.

## Options
| Option | What it does |
|-|-|
| `--words N` | Sets the allowance. It's required. |
| `--out FOLDER` | Says where the pages go. It's required. |
| `--accept NAME`, `--reject NAME` | Settles one person's tracked edits. Each can be repeated. |
| `--edits accept`, `--edits reject` | Settles everyone else's. If any edit is left unsettled, nothing is published. |
| `--keep-formatting` | Keeps tracked changes of formatting. The file can't undo those, so rejecting one is an error. |
| `--title TITLE` | Replaces the title that was found. |
| `--buy ADDRESS` | Adds [a link to a shop](#the-link-to-a-shop). |
| `--corrections FILE` | Overrules the guesses. |
| `--review FILE` | Saves the list instead of printing it, and replaces any file of that name. It can't be the manuscript, be in the pages' folder, or go through a link that leads nowhere yet. |

The command exits with 0 if it published, 2 for a mistake in the options, and 1 for any other failure. Repeating any other option that takes a value is a mistake. The list is written last, so if only that fails, the new pages are already in place.

## The rules

### What's published and counted
Comments, hidden or struck-through text, footnotes and pictures are left out, and all but the comments are listed. Struck words with a space at each end leave one space, if a letter or a digit is directly on each side. Italics come from italic type, underlining, `*asterisks*` and `_underscores_`. Raised and lowered text stays so on the pages, but is counted and quoted as ordinary text, so 10⁶ is `106` in the list.

Words are counted on the high side. The title and the headings count, and so do both halves of `wait—no`, `wait--no` or `wait…no`. Each Chinese, Japanese, Thai, Lao, Khmer or Burmese character is a word, in every rule on this page.

### Chapters and scenes
- **A chapter** starts at a label such as "Chapter One", "Part II" or "Prologue", or at a line of up to 12 words that shares the look of your headings: centered, large, bold or on a new page. Headings in a row head one page.
- **A longer heading** needs your word processor's heading style. Or it can have up to 40 words and one of those looks, if it begins with a label other than a bare number, set off by a colon, period, dash or line break.
- **A scene** ends at an ornament such as `* * *` or `#`, or at a heading. Once it has 40 words, without headings, it also ends at a gap, which is a page break or more blank lines than you usually leave. An earlier gap, as under a dateline, is listed, and doesn't restart the count.
- **After a paragraph of text that ends with a colon,** the next line is text, even across blank lines, and is listed if it would have been a heading or an ornament. Closing quotes, brackets or emphasis may follow the colon. The exceptions are a line that starts a page, is your word processor's own heading, has a Chapter, Part or Book label, or has only asterisks or `#`.
- **A part's page** has a Part or Book label in its headings, and no other label or bare number. If it has under 100 words without them, the sample doesn't stop anywhere on it, except at the manuscript's very end.

If there's nowhere to stop within the allowance, nothing is published.

### The title page
What comes before the first chapter is the title page, unless it has 100 words of prose, which are then published as an opening. Only its title is published, and the rest is listed.

If the sample's first page would still have under 100 words without its headings, that belongs to the title page too. It stays in any of these cases:
- One of its headings has a Chapter, Part, Prologue, Epilogue or Interlude label. Book or a bare number won't do.
- Its first heading has a page break or a page style. Being the manuscript's first line isn't enough.
- No allowance would publish a page after it.

### The link to a shop
With `--buy`, the last chapter's page and the index each have a link that reads "Buy the book". The address begins with `https://` or `http://`, goes on after that, and has no spaces or control characters. It isn't visited or changed.

If the sample stops at a chapter's end, the last page's link names the next chapter's headings instead, as in "Continue with Chapter Two · The Ship". They count toward the allowance, and are only named if they all fit in what the excerpt leaves. The list gives the link's wording.

### Publishing again
A run replaces an earlier run's pages. Each page ends with a checksum of its name and contents. If one that would be replaced or removed isn't byte for byte as it was written, or has no checksum, the run names it, changes nothing and gives no list. You can move the folder or delete pages freely. Give a page of your own a name other than index.html or chapter-N.html.

### Corrections
`--corrections` reads a UTF-8 file that you keep between drafts. Its lines can come in any order. Spaces around a line, blank lines and lines that begin with `#` are ignored.

    [Chapter One] 2 of 2: start
    [Dear Ida, do not light the lamp, whatever …]: same scene
    [oOo] all: ornament

The quotation runs from the first `[` to the last `]`, and you can copy it from the list's decisions. It's a whole paragraph, or its first whole words if it ends with ` …`. It's compared exactly, apart from asterisks, underscores and the width of spaces, with the whole manuscript as settled, without what's left out. It has to match one paragraph. `2 of 3` picks the second of exactly three matches, and `all` takes every match, and needs at least one.

| Correction | What it means |
|-|-|
| `start` | The story starts here. Of all before it, only the title is published or listed. |
| `chapter` | It's a chapter's heading, of any length or look. |
| `text` | It's text, and not a heading or an ornament. |
| `scene` | It's text, and starts a scene, however short the last one was. Under a heading or at the story's start, there's no break to add. |
| `same scene` | It's text, and no gap or ornament before it makes a break or restarts the 40 words. That ornament isn't published. |
| `ornament` | It's read as `* * *` would be, even if it has letters. |
| `omit` | It's left out, isn't counted or listed, and can't be the title. Only the longer run of blank lines on its two sides counts. A page break or an ornament beside it stays. |

The guesses are made first, so a correction never changes what another line is, and only `start` moves the story's start. A subtitle whose heading you omit therefore heads its page. The list drops each guess that a correction settles.

`[* * *]` quotes nothing, so to undo that break, put `same scene` on the next paragraph. The exception is a manuscript with such a line on the title page, in a table or kept as text after a colon. Then it matches every line that has only asterisks and underscores. If a paragraph's first eight words are all like that, quote its other words.

The run changes no file, gives no list and names every faulty line if any of these is so:
- A line is malformed, quotes nothing, or has the wrong number of matches, even beyond the sample's end.
- There are two starts, or a paragraph has two corrections besides `start`.
- `chapter`, `text`, `scene` or `same scene` names a paragraph before the story's start.
- The file can't be read, is in the pages' folder, or would be replaced by `--review`.

## Limits

### The list doesn't warn of these
- White or blacked-out text is published, and so is an address under THE END.
- `——` as an answer is taken for an ornament, and an ornament beside a heading is dropped.
- A ruled line, extra space, an uncentered `★ ★ ★` or an automatic number makes no break.
- The sample can end on a two-line title above an ornament, or on the epigraph of a "Volume Two" or a "Part the Second".
- An old page whose generator's tag was reformatted stays in the folder. A manuscript in that folder isn't refused, and nor is a printed list that your shell redirects there.
- The link can read "Continue with The End", or name a wrong guess or a typed note.
- Right-to-left direction is lost.
- **A title page can be published, with your address,** if it has 100 words, would fill two pages, or is one of the cases that stay, as with "Part One" under the title. So can a long cover letter or a synopsis, or any sentence under the title if the story has no heading. A `start` prevents all of these.
- The sample can end on a colon, if one of that rule's exceptions follows it. The rule doesn't cover a signal's second line, or a line after a dash.
- Thai, Lao, Khmer and Burmese count to several times a publisher's figure, so the sample is shorter than it could be. In a script without spaces, a title of over 12 characters needs `--title`.

### The list shows these
- **A typed note is published,** such as [fix this] or TK. Keep private notes in comments, or `omit` them.
- The sample can stop in mid-scene at a guess, such as one blank line, a centered sign, a typed page number, an epigraph's "—C. S. Lewis", or the blank lines around a struck-through paragraph.
- An epigraph of 40 words is taken for a scene, unless the whole paragraph is indented and no page break follows it.
- A scene of under 40 words runs on unless an ornament follows it, and a picture isn't one. A real break after a colon is missed, even `~ ~ ~` or "Prologue".
- A first chapter can be left out as the title page if it's short and unlabeled, is in verse, or has three lines of heading. Give it a `start`.
- A typed table of contents can be published, or its last entries, if they're long or have blank lines between them.
- The wrong line can become the title, even your address, if the real one ends with a period or a later `start` skips a larger line.
- Some chapters are missed: a plain `ONE` or `I`, two unlabeled lines that look alike, a name that ends with a period, "1942" or "SOS" among titles in lowercase, a label next to another line that begins with one, and a style based on Title.
- Two short blanks, as in `___shire` and `18___`, can be read as emphasis. Emphasis within italics doesn't show.

## What's proved and what's only tested
What's proved holds for every manuscript, within three bounds:
- **Reading the file is only tested.** That's the XML, its text and styles, which text each edit covers, and leaving out hidden or struck text and remarks on edits. The proofs start from what was read.
- **No guess is proved right.** A heading, an ornament, a label, the usual spacing, the title and the story's start are whatever was taken for one, and those guesses are only tested. So it isn't proved that the sample ends where you meant a scene to or, without a `start`, that your address stays off the pages.
- **A page means its body, as this run writes it.** What it shows is worked out by a small model of a browser, in src/screen.stet, which knows tags and character references, but no attributes or styles. The head, the headings' tags and the links between pages are only tested.

### The allowance and the stop
These are proved:
- The excerpt never counts to more than `--words`, with its title, its headings and any that the link names. That count is never below the number of words between spaces, or of characters in the six scripts.
- The excerpt is the story's first paragraphs, and ends at a scene or chapter boundary. It never ends on a heading, or on a short part's page before the manuscript's end. Of the boundaries that are left, it takes the last that fits, and is only refused as too long if none does.
- Between two passages of text, a heading, an ornament or a `scene` correction always starts a scene or a chapter. Nothing else can but a gap after 40 words, and none starts at a `same scene`. A paragraph that settling emptied isn't a blank line.
- Unless you correct it, a line is only a heading if it's your word processor's own, or has at most 12 words and a label or one of the looks, or meets the rule for a longer heading. It's never an ornament if it has a letter or a digit, and it's neither if a colon was found to introduce it.

The rest of the count is only tested. So is that the choice of a stop is given the whole book and all of `--words`, that a gap does end a scene of 40 words, and that a chapter's heading starts a new page.

### Your words
These are proved:
- Every comment in the margin is cut out. Settling keeps exactly the text that your options keep, and never settles an edit that they don't cover.
- From the story's start, each paragraph that has text, and isn't an ornament or omitted, becomes one paragraph or heading, in order. It has the words that settling kept, with their italics, raised or lowered as they were, and none split or joined. Only spacing and invisible characters can change, and of struck text only a space is ever put back. A title that was found has the words of one of your lines.
- Reading typed emphasis removes only asterisks and underscores, and leaves alone a paragraph that has neither and no underlining.
- A chapter's page shows exactly its part of the excerpt, with its scene breaks, italics and raised or lowered text. Its only other words are Previous, Contents, Next, "End of the sample" and the link to the shop. The index shows exactly the title, the published chapters' headings and its own link to the shop, with "Sample chapters" or "Opening" for what's missing. Nothing that you typed is read as markup.

Which marks are emphasis, bold, and when a struck space is put back are only tested. So is that settling succeeds when your options cover every edit, except for a plain `--edits accept`.

### The link, corrections and your files
These are proved:
- The link's wording follows [its rule](#the-link-to-a-shop), and no page shows it without `--buy`. Both pages have a link to exactly your address, none of which shows or is read as markup.
- Each correction goes to just the paragraphs that it names, and makes them what it says, or nothing is published. The run is refused for a wrong number of matches, two different starts, two different corrections of a paragraph besides `start`, or one that can't apply before the start. Every other line stays as it was guessed.
- Nothing that you omit is published, nor anything before your start but the title. Omitted paragraphs leave just the longest run of blank lines beside them, and any page break.
- A run that succeeds saves every page whole, with its checksum. That overwrites no file, and removes only pages that have just passed the checksum's test, and the hidden files of unfinished saves. A run that's refused for a file in the way saves and removes nothing. Nothing else is written but the list.

These are only tested:
- Which addresses are accepted, that the wording is inside the link, and that there's no other link to the shop.
- Reading the corrections, matching their quotations, accepting sound ones, refusing a repeated one, and naming every faulty line.
- That a changed page fails the checksum's test, that all of an earlier excerpt is removed, and what a failed run, a killed one or two at once leave behind.
- All of the list, where it and the corrections may be kept, and refusing a repeated option.

## For programmers
`read_book` and `run` in src/main.stet show the stages in order, and NOTES.md has the finer rules. A change has to pass `stet prove --thorough`, and then `stet test --thorough --scripts`.

A module's own tests are beside it, and those of the whole command are in src/command, by subject. src/main.tests compares the command with a plain model on generated manuscripts. test/large.py publishes one of a million words, in about 2 seconds a run, and reads the pages back with Python's HTML parser. No test manuscript was saved by a word processor, and no test opens a page in a browser.

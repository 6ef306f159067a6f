# Notes

## Rules that must always hold
1. The excerpt never has more words than my publisher allows, even with the headings that the link to the shop names.
2. The excerpt ends at the last permitted end of a scene or a chapter that's within the allowance. Blank lines or a page break alone never end a scene of under 40 words, and the excerpt never ends on a part's page of under 100 words, unless the manuscript does.
3. Nothing private reaches the pages: no comment, no edit that I discarded, nothing that I omit, and nothing before my start but the title. The list is never saved among them.
4. No edit is settled without my say.
5. Published words keep their order and their italics, and stay raised or lowered.
6. Publishing again leaves nothing of the earlier excerpt, and never harms a file of my own, or a page that I've changed or renamed.
7. Every correction is obeyed on just the paragraphs that it names, or nothing is published.
8. Both links to the shop lead to exactly the address that I gave, and nothing in it is read as markup.
9. Without a `start`, the sample never opens with a short page that the title page's rule in README.md leaves out.

## Other rules

### The file and its edits
- A file is refused as damaged if its change marks don't match, or its elements nest more than 100 deep.
- A name after `--accept` or `--reject` has to be spelled exactly as the file has it, and has to have edits. A comment isn't one. Edits with no author belong to "Unknown Author".
- Text that one person inserted and another deleted is published only if the insertion is accepted and the deletion is rejected.
- When a deletion joins two paragraphs, each one's words keep their italics, however it's settled.
- Struck-through text is left out even where it's meant as an effect, and so are struck or hidden spaces and line breaks. In telling whether struck words leave a space, a tab or a line break is a space, any other character makes a word, and an accent goes with its letter. That goes by the settled text, and looks past anything else that's left out.

### Headings and scenes
- Labels are recognized in English. Headings in other languages are found by their look.
- If chapters are labeled, a bare number between them heads a scene, and a line that's merely centered stays text.
- Three tabs or 15 spaces before a line of up to 12 words center it. They only indent a longer one, even a labeled title.
- Plainly typed long chapter titles in a row on one page are a table of contents, even with blank lines between them.
- Blank lines don't end a scene if they're beside centered or indented text, or in the middle of a sentence. They're ordinary spacing if at least three gaps, and more than half of them, have the same number.
- A heading that has only an automatic number is a blank line, unless the file spells the number out. A paragraph that's emptied by leaving out its text isn't one, and nor is a line break within a paragraph.
- A heading that's only a guess ends a scene of any length. A plainly typed chapter title that's kept as text counts toward its scene's 40 words.
- A line that a colon keeps as text has no subtitle, and can end with a colon itself.

### The title page and a part's page
- A first page of under 100 words is left out whole, even a "Book One" or "Part One" on it, if it has a title or a byline with no chapter and no sentence of 8 words under them.
- In telling a short first page or a part's page, all of its headings count, even a scene's, and a heading's label is the one that it begins with.
- No allowance publishes an empty last chapter, or a short part's page just before one. So neither is a page that follows a short first page, and a manuscript that has nothing else is refused.

### The pages
- A title or a heading counts once, though the index and the browser's tab repeat it. A vowel sign or a tone mark counts as a character. Ornaments and the pages' own words, which are English, don't count.
- Pages are numbered by position, so a prologue is chapter-1.html.
- Bold is kept outside headings, and `**this**` becomes bold. Underlining in a heading or a link isn't emphasis. An asterisk with no partner is published as typed.
- Raised or lowered text has the browser's usual height and size, whatever percentage the file gives. The browser's tab has it level.
- A span takes only a text style, so a paragraph's style doesn't make it italic.
- A table's cells and a list's items are published as paragraphs.
- The link to the shop names the headings of whatever page would come next, even a part's, or a chapter's that has no text yet. It never names a scene's heading in the middle of a chapter.
- The shop's address has its `https://` or `http://` in lowercase, and is all UTF-8. Any of Unicode's spaces or control characters is refused.
- If a name that the run needs is taken by a file without the generator's tag, nothing is changed, and the file is named along with any changed pages. Under a name that it doesn't need, that file is left alone.
- A run that fails while writing may leave only the first chapters of the old excerpt or the new one, with no index.

### The list
- It covers the title page, the excerpt, what was left out just after it, and breaks that may have been missed between its end and the allowance. It says so if the whole manuscript was published, and gives the link's wording on one line, with a space for a line break.
- A labeled heading is listed as a guess if its number isn't the next one, or words run on from it, unless it starts a page or is the word processor's own heading.
- A gap is only listed as coming before 40 words if nothing else kept it from ending the scene.
- While the pages' folder doesn't exist, the list's own folder has to, unless it's above the pages' folder and spelled as in `--out`. Any other missing folder is refused before anything is written, since it could be a link to the new one.

### Corrections
- A line of corrections begins with its `[`, and its other words are in lowercase. The file may have a byte-order mark, and any system's line endings.
- A quotation that ends with ` …` also matches a paragraph that has just those words. The list's � stands for the control character or direction mark that it replaced.
- The same correction twice is two corrections, and `all: start` with several matches is two starts. Each line in a clash is named, and a line with several faults is given one reason. While a `start` finds no paragraph, no line is blamed for coming before it.
- A `start` on an ornament or an omitted paragraph starts the story at whatever is published next. A line that's corrected to an ornament can't be the title.
- The usual spacing is found from the corrected story, without the gaps beside a line that's corrected to a heading or an ornament.
- `chapter`, `scene` and `same scene` settle every guess about the gap before them, even an emptied paragraph. `text` settles only what the line is, and `start` doesn't settle that.
- A footnote or anything else that was left out of an omitted paragraph isn't listed. What was left out beside it still is.

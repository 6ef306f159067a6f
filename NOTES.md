# Notes

## Open questions
- **Does the manuscript's very first line start a page?** Only if it has a page break or a page style of its own, as any other line would need. That's where a title stands, and a title that looks like the chapters' headings would otherwise publish the address under it. The cost is that a first chapter of under 100 words, at the very top and with no label but a number, is left out until she gives a `start`.

## Rules that must always hold
1. The excerpt never has more words than my publisher allows, even with the headings that the link to the shop names.
2. The excerpt always ends where a scene or a chapter ends, at the last such place that is permitted and within the allowance.
3. My private comments never reach the pages.
4. An edit that I discarded never reaches the pages, and no edit is settled without my say.
5. Published words keep their order and their italics, and stay raised or lowered.
6. Publishing again leaves nothing of the earlier excerpt, and never harms a file of my own.
7. Blank lines or a page break alone never end a scene of under 40 words.
8. The excerpt never ends on a part's page of under 100 words, unless the manuscript does.
9. Publishing never replaces or removes a page that I've changed or renamed.
10. Every correction is obeyed on just the paragraphs that it names, or nothing is published.
11. Nothing that I omit reaches the pages, nor anything before my start but the title.
12. Both links to the shop lead to exactly the address that I gave, and nothing in it is read as markup.
13. Without `--buy`, the pages and the list are as they'd be if there were no such option: nothing in them links to a shop or comes from the link.
14. Without a `start`, the sample never opens with a short page that the title page's rule in README.md leaves out.
15. The list is never saved among the pages.

## Other rules
- Words are counted on the high side. The title and the headings count toward the allowance, and so do both halves of `wait—no`, `wait--no` or `wait…no`, and each Chinese, Japanese, Thai, Lao, Khmer or Burmese character, even a vowel sign or a tone mark. A title or a heading counts once, though the index and the browser's tab repeat it. Ornaments, the links between pages, "Continue with" and "Buy the book" don't count.
- A labeled heading is listed as a guess if its number isn't the next one, or words run on from it, unless it starts a page or is the word processor's own heading.
- Text that she struck through by hand is left out and listed, even where it's meant as an effect. Spaces and line breaks that are struck through or hidden are left out too, with the one exception in README.md.
- In that exception, a tab or a line break is a space, any other character makes a word, and an accent goes with its letter. It looks at the text once the edits are settled, and past anything else that's left out.
- If the whole manuscript fits the allowance, all of it is published, and the list says so.
- A name after `--accept` or `--reject` has to be spelled exactly as the file has it, and has to have edits. A comment isn't one. Edits with no author belong to "Unknown Author".
- Text that one person inserted and another deleted is published only if the insertion is accepted and the deletion is rejected.
- When a deletion joins two paragraphs, each one's words keep their italics, however it's settled.
- A paragraph that's left empty by settling, or by leaving out its text, isn't a blank line.
- A file is refused as damaged if its change marks don't match, or its elements nest more than 100 deep.
- Labels are recognized in English. Headings in other languages are found by their look, and the pages' own words are English.
- Headings in a row, such as a part's and its first chapter's, head one page. Pages are numbered by position, so a prologue is chapter-1.html.
- In telling a part's page, all of its headings count, even a scene's, and a heading's label is the one that it begins with. A manuscript that has only short parts' pages and then an empty chapter is refused, since it has nowhere to stop.
- If chapters are labeled, a bare number between them heads a scene, and a line that's merely centered stays text.
- Three tabs or 15 spaces before a line of up to 12 words center it. They only indent a longer one, even a labeled title.
- Plainly typed long chapter titles in a row on one page are a table of contents, even with blank lines between them.
- Blank lines don't end a scene if they're beside centered or indented text, or in the middle of a sentence. They're ordinary spacing if at least three gaps, and more than half of them, have the same number.
- Line breaks within a paragraph never end a scene. A heading that has only an automatic number is a blank line, unless the file spells the number out.
- A gap is only listed as coming before 40 words if nothing else kept it from ending the scene.
- A heading that's only a guess, such as a short line on a new page, still ends a scene of any length. A plainly typed chapter title that's kept as text counts toward its scene's 40 words.
- What comes before the first chapter is the title page, unless it has 100 words of prose, which are then published as an opening.
- A first page of under 100 words is left out whole, even a "Book One" or "Part One" on it, if it has a title or a byline with no chapter and no sentence of 8 words under them.
- In telling a short first page from the title page, all of its headings count, even a scene's. An empty last chapter isn't a page that follows it, and nor is a short part's page before one, since no allowance would publish them.
- Bold is kept outside headings, and `**this**` becomes bold. Underlining in a heading or a link isn't emphasis. An asterisk with no partner is published as typed. Two short blanks in a paragraph, as in `___shire` and `18___`, can be read as a pair, which is listed.
- Raised or lowered text has the browser's usual height and size, whatever percentage the file gives. The browser's tab has it level.
- A span takes only a text style, so a paragraph's style doesn't make it italic.
- A table's cells and a list's items are published as paragraphs.
- The list covers the title page, the excerpt, what was left out just after it, and breaks that may have been missed between its end and the allowance.
- If a name that the run needs is taken by a file without the generator's tag, nothing is changed, and the file is named along with any changed pages. Under a name that it doesn't need, that file is left alone.
- While the pages' folder doesn't exist, the list's own folder has to, unless it's above the pages' folder and spelled as in `--out`. Any other missing folder is refused before anything is written, since it could be a link to the new one.
- A run that fails while writing may leave only the first chapters of the old excerpt or the new one, with no index.
- The rule on a colon goes by the uncorrected manuscript, so omitting or correcting the paragraph with the colon doesn't change the next line. A line that it keeps as text has no subtitle, and can end with a colon itself.
- A correction overrules the guesses above on headings, ornaments, gaps and the story's start.
- A line of corrections begins with its `[`, and its other words are in lowercase. The file may have a byte-order mark, and any system's line endings.
- A quotation that ends with ` …` also matches a paragraph that has just those words. The list's � stands for the control character or direction mark that it replaced.
- The same correction twice is two corrections, and `all: start` with several matches is two starts. Each line in a clash is named, and a line with several faults is given one reason. While a `start` finds no paragraph, no line is blamed for coming before it.
- A `start` on an ornament or an omitted paragraph starts the story at whatever is published next. A line that's corrected to an ornament can't be the title.
- The usual spacing is found from the corrected story, without the gaps beside a line that's corrected to a heading or an ornament.
- `chapter`, `scene` and `same scene` settle every guess about the gap before them, even an emptied paragraph. `text` settles only what the line is, and `start` doesn't settle that.
- A footnote or anything else that was left out of an omitted paragraph isn't listed. What was left out beside it still is.
- The shop's address begins with `https://` or `http://` in lowercase. Any of Unicode's spaces or control characters is refused, and so are bytes that aren't UTF-8, which no page could hold. Nothing else about it is checked or tidied.
- The link to the shop names the headings of whatever page would come next, even a part's, or a chapter's that has no text yet. It never names a scene's heading in the middle of a chapter.
- The list gives the link's wording on one line, with a space for a line break. The guesses about the headings that it names aren't among the decisions.

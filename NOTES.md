# Notes

## Open questions
- **Should indenting also protect a long epigraph that has a page to itself?** Indenting only keeps blank lines from ending a scene. A page break after 40 words or more still ends one, so the excerpt can stop after such an epigraph, and the list then calls that break a guess.

## Rules that must always hold
1. The excerpt never has more words than my publisher allows.
2. The excerpt always ends where a scene or a chapter ends.
3. My private comments never reach the pages.
4. An edit that I discarded never reaches the pages, and no edit is settled without my say.
5. Published words keep their order and their italics.
6. Publishing again leaves nothing of the earlier excerpt, and never harms a file of my own.
7. Blank lines or a page break alone never end a scene of under 40 words.

## Other rules
- Words are counted on the high side. The title and the headings count toward the allowance, and so do both halves of `wait—no` and each Chinese or Japanese character. A title or a heading counts once, though the index and the browser's tab repeat it. Ornaments and the links between pages don't count.
- The excerpt may stop at a break that's only a guess, such as one blank line. The list then says so at its top.
- Text that she struck through by hand is left out and listed, even where it's meant as an effect.
- If the whole manuscript fits the allowance, all of it is published, and the list says so.
- A name after `--accept` or `--reject` has to be spelled exactly as the file has it, and has to have edits. Edits with no author belong to "Unknown Author".
- Text that one person inserted and another deleted is published only if the insertion is accepted and the deletion is rejected.
- A paragraph that's left empty by settling, or by leaving out its text, isn't a blank line.
- A file is refused as damaged if its change marks don't match, or its elements nest more than 100 deep.
- Labels are recognized in English. Headings in other languages are found by their look, and the pages' own words are English.
- Headings in a row, such as a part's and its first chapter's, head one page. Pages are numbered by position, so a prologue is chapter-1.html.
- If chapters are labeled, a bare number between them heads a scene, and a line that's merely centered stays text.
- Three tabs or 15 spaces before a line of up to 12 words center it.
- Blank lines don't end a scene if they're beside centered or indented text, or in the middle of a sentence. They're ordinary spacing if at least three gaps, and more than half of them, have the same number.
- A gap is only listed as coming before 40 words if nothing else kept it from ending the scene.
- A heading that's only a guess, such as a short line on a new page, still ends a scene of any length. A plainly typed chapter title that's kept as text counts toward its scene's 40 words.
- What comes before the first chapter is the title page, unless it has 100 words of prose, which are then published as an opening.
- A first page of under 100 words is left out whole, even a "Book One" or "Part One" on it, if it has a title or a byline with no chapter and no sentence of 8 words under them.
- Bold is kept outside headings, and `**this**` becomes bold. Underlining in a heading or a link isn't emphasis. An asterisk with no partner is published as typed.
- A note typed into the text, as in [fix this] or TK, is published and listed.
- A table's cells and a list's items are published as paragraphs.
- The list covers the title page, the excerpt, and breaks that may have been missed between its end and the allowance.
- If a page's name is taken by a file that this command didn't write, nothing is changed. A run that fails while writing may leave only the first chapters of the old excerpt or the new one, with no index.

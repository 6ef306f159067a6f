# Reviews

## 2027-01-07, at commit 05357a6

### What was tried
The built program was run on about 120 made-up manuscripts: title pages, tables of contents, text that resembles a heading or an ornament, edits across paragraphs, emphasis, corrections and `--buy`. It was also given odd addresses, links, damaged files, its own output, and eight runs at once. In 4,000 random manuscripts, run again with corrections quoted from their own lists, nothing panicked, overran the allowance, or published a comment or a discarded edit. 162 MB of pictures, 60,000 edits and 3,000 chapters each took under 5 seconds. No file was saved by a word processor, and no page was opened in a browser.

In the inputs below, each line is a paragraph, with its format in parentheses. PROSE is a plain paragraph of 50 words, in 12 point. The options are `--words 1000 --out site` unless others are given.

### Bugs, worst first

**1. A short title page is published, with her address, and the list doesn't warn of it.**

    The Unlit Lamp    (centered, 18 point)
    Book One          (centered)
                      (1 blank line)
    By Nora Vale      (centered)
    12 Harbor St.
                      (20 blank lines, and no page break)
    Chapter One       (centered)
    PROSE

- Right: the pages start at Chapter One, as they do if the byline is `by Nora Vale`. README.md leaves out "the title page apart from its title", and this one has no sentence, let alone 100 words of prose.
- Did: chapter-1.html has "Book One", "By Nora Vale" and "12 Harbor St.". The list's only decision is the title.
- The same happens with a bare `Nora Vale`, and with real page breaks if a page with just the title comes first. Without "Book One", and with Chapter One in 18 point, the address is still published, under the title as a chapter's heading. That heading is listed as a guess.

**2. The private list is saved among the pages, through a link to something that doesn't exist yet.** With no folder `site`:

    ln -s site www
    tmp/main examples/lighthouse.fodt --words 120 --edits accept --out site --review www/list.txt

- Right: exit with 1 and write nothing, as a second run of that command does. README.md says that the list "can't go in the pages' folder".
- Did: exited with 0 and wrote site/list.txt, which quotes "12 Harbor St.".
- The same happens if `site` exists and `--review` names a link to a missing site/list.txt. With a link to a missing site/index.html, the list replaces the new index.

**3. A line of the story that has only signs is dropped, and the sample stops there in mid-scene, with nothing to check.** With `--words 70`:

    Chapter One       (centered, on a new page)
    PROSE
    The lamp blinked out its message:
    · · · — — — · · ·
    PROSE

- Right: the SOS is text, or at the least the break is listed as a guess. SPEC.md has the excerpt end at a boundary, and has uncertain decisions listed. This line isn't centered, and follows a colon.
- Did: the sample ends on "The lamp blinked out its message:", and the list says "0 decisions to check". With a larger allowance, the SOS is published as a scene break, still unlisted.
- The same happens with `——` as the answer to “What was his name?”, and with `______________` under "Sign here:". `[______________]: text` is refused as quoting nothing, so no correction publishes that line.

**4. The sample ends on the next chapter's title, if that takes two lines and has an ornament under it.** With `--words 70`:

    Chapter One       (centered, on a new page)
    PROSE
    Chapter Two       (centered, on a new page)
    What She Saw      (centered)
    From the Tower    (centered)
    * * *             (centered)
    PROSE

- Right: it ends with Chapter One. The place under a chapter's title isn't the end of a scene.
- Did: chapter-2.html has just those three lines and "End of the sample". The list says "It stops at the end of a scene", and doesn't call that a guess. Further down, it has "What She Saw" as "kept as text".

**5. Some plainly labeled chapters aren't found.** README.md says that chapters start at a label such as "Chapter One", and gives none of these exceptions. So in each case, every heading should head a page. The list does show the misread lines.
- `Chapter One`, PROSE, `Chapter Two`, PROSE, with each heading on a new page, in a style based on the word processor's Title. Did: one page, called "Opening", with "Chapter One" as the book's title and "Chapter Two" as text.
- `Chapter Two` as a left-aligned heading of the word processor's own, directly above the paragraph `Chapter 11 was the only hope that the firm had left, and everyone knew it.` Did: "Chapter Two" is bold text in the middle of Chapter One's page.
- `Chapter Two` directly above `Chapter Three`, both such headings, after a first chapter. Did: both are bold text on Chapter One's page. NOTES.md says that headings in a row head one page.

**6. A first chapter with three lines of heading loses two of them.** All four headings are centered, in 18 point:

    Chapter One       (on a new page)
                      (1 blank line)
    Landfall
                      (1 blank line)
    London, 1888
    PROSE
    Chapter Two       (on a new page)
    PROSE

- Right: all three head the first page. NOTES.md says that headings in a row head one page, and that the title page is what comes before the first chapter.
- Did: "Chapter One" is left out as part of the title page, "Landfall" becomes the book's title, and the chapter is called "London, 1888". All of that is listed.

**7. The end of a typed table of contents is published as the first chapter.**

    The Lamp          (centered, 18 point)
    Contents          (centered, on a new page)
    Chapter One       (plain, after 1 blank line)
    Chapter Two       (the same)
    Acknowledgments   (the same)
    Chapter One       (centered, on a new page)
    PROSE
    Chapter Two       (centered, on a new page)
    PROSE

- Right: the pages start at the real Chapter One. README.md's limit on a table of contents covers only one that has long entries.
- Did: chapter-1.html is "Chapter Two", with the text "Acknowledgments". The index reads Chapter Two, Chapter One, Chapter Two. That heading is listed as a guess.

**8. The link reads "Continue with The End".** The input is `Chapter One`, PROSE, `Chapter Two`, PROSE, `The End`, all three being the word processor's Heading 1, with `--buy https://s.example/x`.
- Right: "Buy the book", which the ticket gives for the manuscript's end. NOTES.md says that if the whole manuscript fits, the list says so.
- Did: the link reads "Continue with The End", and the list says "It stops at the end of a chapter", with nothing to check.

### For the owner to decide
Each of these was seen, and could hurt. Most follow from a rule or a limit in README.md or NOTES.md.
- **Should an old chapter stay in the folder without a word?** If a formatter changes the generator's tag in chapter-5.html to end with ` />`, a run with `--words 60` leaves that page and exits with 0. The folder then holds more than the allowance.
- **Should one sentence on a title page publish it?** With the title, "Book One", "Represented by Jane Doe of the Smith Agency, New York." and her address on a first page of their own, all but the title is published. The list has only the title.
- **Should a typed note go into the link to the shop?** A centered `[retitle: Tom is the killer]` under the next chapter's heading is published in the link. The list shows the link's wording, but says "0 decisions to check".
- **Should a heading that has only an automatic number be listed?** It counts as a blank line. If she leaves one between all her paragraphs, the chapters run together with no break, and the list doesn't mention it.
- **Should a label with no number always be certain?** A centered "Prologue", after "She opened her father’s manuscript and read:", ends the sample in mid-scene with nothing to check.
- **Should underlining within a heading be italics?** "Aboard the Marguerite", with only the ship underlined, is published in roman and isn't listed.
- **Should a picture be an ornament?** Two scenes with only a centered picture between them run together. The list says only that a picture was left out.
- **Should two blanks be read as emphasis?** `In ___shire, in the year 18___, he came.` is published as "In shire, in the year 18, he came.", partly in bold italics. It's listed, but no correction undoes it.
- **Should a later `start` take the title from skipped chapters?** With `[Chapter Two]: start`, a large sign in Chapter One, KEEP OUT, replaced the real title, which was only centered. It's listed.
- **Should `--review` replace any file?** Given another draft's name, it replaced that .fodt. Only the manuscript being read and the corrections are protected.
- **Should a manuscript in the pages' folder be refused?** The list and the corrections are, as private, but the whole book, with its comments, isn't.

The owner has already chosen to keep three more, and they behave as README.md says: a typed note is published, a long cover letter is published with any address after it, and the sample can stop at a guess, even just after a long epigraph.

## 2027-01-08, at commit a19e7b0

### What was tried
The code is the same as above, so this review looked elsewhere: chapters with no label, names that resemble numbers, text late in the book that changes its start, verse, other languages, formatting besides emphasis, and repeated options. That took about 100 made-up manuscripts, which are written as in the review above.

These were found sound:
- About 1,500 random books gave the same pages and list when their text was cut up at random by spans, links, sections, comments, and edits that settle to the same text. In each that was published, the stop held at exactly its own word count, and not at one less.
- A run after a killed one left just its own pages. A piped manuscript, one in UTF-16, paths with `../`, and editors' names with commas or accents all worked.
- 100,000 blank lines, 60,000 lines of verse, 50,000 comments and one paragraph of 500,000 words each took under 3 seconds.

Again, no file was saved by a word processor, and no page was opened in a browser.

### Bugs, worst first

**1. With `--corrections` given twice, the first file is ignored, and what it omits is published.** The input is `Chapter One`, PROSE, `Tom is the killer.`, `Fix this.`

    echo '[Tom is the killer.]: omit' > a.txt
    echo '[Fix this.]: omit' > b.txt
    tmp/main m.fodt --words 100 --out site --corrections a.txt --corrections b.txt

- Right: obey both files, or exit with 2. Rules 10 and 11 in NOTES.md say that every correction is obeyed or nothing is published, and that nothing she omits reaches the pages.
- Did: exited with 0, published "Tom is the killer.", and said "0 decisions to check".
- Likewise, `--edits reject --edits accept` publishes the insertions with no warning, though `--accept` and `--reject` may not contradict each other.

**2. An author whose first initial is "I." has her title page published, with her address, and the list doesn't warn of it.**

    The Unlit Lamp    (centered, 18 point)
    I. M. Vale        (centered)
    12 Harbor St.
    Landfall          (centered, on a new page)
    PROSE
    The Ship          (centered, on a new page)
    PROSE

- Right: the pages start at Landfall, as they do for `N. M. Vale`. README.md leaves out the title page apart from its title.
- Did: chapter-1.html is headed "I. M. Vale", and its text is "12 Harbor St.". The list mentions neither line.

**3. An EPILOGUE at the book's end gets its title page published.**

    The Unlit Lamp    (centered, 18 point)
    Represented by Jane Doe of the Smith Agency, New York.
    12 Harbor St.
    Landfall          (centered, on a new page)
    PROSE
    The Ship          (centered, on a new page)
    PROSE
    EPILOGUE          (centered, on a new page)
    PROSE

- Right: the pages start at Landfall, as they do if it's typed `Epilogue`. README.md says that such a sentence is published "if the story has no heading", and this story has one.
- Did: chapter-1.html, "Opening", has her agent and her address, even when the sample stops long before the epilogue. The list calls the agent's line the start of the story, and doesn't quote the address.
- With no agent or address, and the dateline `London, 1888` under Landfall, it goes wrong the other way. That heading and the dateline are left out as the title page, and listed.

**4. A title that ends with a period is replaced by her address.**

    Murder, Inc.      (centered, 18 point)
                      (1 blank line)
    by Nora Vale      (centered)
    12 Harbor Street  (centered)
    Chapter One       (centered, on a new page)
    PROSE

- Right: the title is the one large line, as it is for `Murder, Inc`.
- Did: the index is headed "12 Harbor Street". That's listed as a guess.

**5. A numbered line in the story ends the sample in mid-scene, and isn't called a guess.** With `--words 70 --buy https://s.example/x`:

    Landfall                 (bold, on a new page)
    PROSE
    She wrote out the rules:
    1. Never light the lamp  (bold)
    PROSE
    The Ship                 (bold, on a new page)
    PROSE

- Right: the line is text, or at the least the list says "That break is a guess", as it does without the `1.`. Her chapters have no numbers and each starts a page, and this line follows a colon.
- Did: the sample ends on "She wrote out the rules:", and the list calls that the end of a chapter, with no doubt. The link reads "Continue with 1. Never light the lamp".

**6. A raised figure is published as an ordinary one, which changes her meaning, with nothing to check.** The input is `Chapter One`, and then "The odds were one in 10⁶, she said.", where the 6 is an ordinary digit in a span with `style:text-position="super 58%"`.
- Right: it stays raised, or the loss is listed. Neither README.md nor NOTES.md gives this limit.
- Did: published "one in 106", and said "0 decisions to check".

**7. An epigraph by C. S. Lewis is cut off from its author, and the sample ends on it.** With `--words 80`:

    Chapter One       (centered, on a new page)
    PROSE
    Chapter Two       (centered, on a new page)
    No one ever told me about the sea.    (the whole paragraph indented)
    —C. S. Lewis      (centered)
    PROSE

- Right: it ends with Chapter One, as it does for `—T. S. Eliot`. The epigraph is both short and indented, which README.md says keeps it from being a scene.
- Did: chapter-2.html has just its heading and the epigraph. The name is taken for a scene's heading, and the list calls that a guess. So is `—I. B. Singer`.
- On a "Part Two" page, that name heads the next chapter, and the index reads "—C. S. Lewis · Chapter Two". If a second epigraph follows it, the sample ends on that part's page of under 100 words, against rule 8, and the stop isn't called a guess.

**8. A first chapter in verse is left out whole, as the title page.**

    The Lamp          (centered, 18 point)
    Landfall          (the word processor's heading, on a new page)
    the boat came in at dusk    (30 such lines, 180 words)
    The Ship          (the word processor's heading, on a new page)
    PROSE

- Right: the pages start at Landfall, as they do if the headings are `Chapter One` and `Chapter Two`. NOTES.md says that the title page is what comes before the first chapter.
- Did: the sample starts at The Ship. Each dropped line is listed.

**9. Some chapters that share the look of the others aren't found.** README.md says that chapters start at short lines that are "centered, large, bold or on a new page", and gives none of these exceptions. So each should head a page. PROSE follows each heading, and the list does show the misread lines.
- `Kapitel 1` directly above `Die Ankunft`, and `Kapitel 2` above `Das Schiff`, all centered, bold and 14 point, each pair on a new page. Did: one page, "Opening", without the first pair. Without the second lines, both are found.
- `ONE`, `TWO`, `THREE`, plain, each on a new page. Did: one page, "Opening". The same goes for `I`, `II`, `III` and `1.`, `2.`, `3.`, though `1`, `2`, `3` work. Of the narrators `Ida`, `Liv` and `Tom`, Liv alone gets no chapter.
- `London`, `Washington, D.C.`, `Paris`, all centered, bold, 14 point and on a new page. Did: "Washington, D.C." is text on London's page.
- `Landfall`, `1942`, `SOS`, `The Ship`, `The Wreck`, all in one heading style of the word processor's. Did: "1942" and "SOS" are scenes of Landfall, and aren't in the index.

### For the owner to decide
Each of these was seen, and could hurt.
- **Should text that she made unreadable be published?** A name in black on a black highlight, and a note in white, were both published in plain sight, with nothing to check.
- **Should what follows THE END be published?** If the whole manuscript fits, her name and address under a centered THE END are published. The list quotes only "THE END".
- **Should a dropped ornament be listed when it's beside a heading?** A centered 💔 that ends a chapter, after "His whole answer was:", vanishes unlisted. So does a chapter whose whole text is a centered "…", and its heading joins the next one's.
- **Should a ruled line, extra space or `★ ★ ★` end a scene?** A paragraph's bottom border, half an inch of space above a paragraph, and `★ ★ ★` at the left margin each made no break, and none was listed.
- **Should a struck-through paragraph make a gap?** If she leaves one blank line between paragraphs, the two beside it add up to a scene break, where the sample can stop. That's called a guess. With `omit`, they don't add up.
- **Should a typed page number end the sample in mid-sentence?** A centered `- 1 -`, or `Vale / THE LAMP / 2` at the top of a page, ended it on "and then he". That's called a guess.
- **Should "Volume Two" and "Part the Second" be parts?** The sample ends on their five-word epigraph, and that stop isn't called a guess.
- **Should emphasis within italics show?** In an italic paragraph, `*never*` loses its asterisks and an underlined word its line, so neither stands out. The list says that both were taken as emphasis or italics.
- **Should a right-to-left manuscript keep its direction?** A Hebrew paragraph with `style:writing-mode="rl-tb"` is published with no direction, and that isn't listed.

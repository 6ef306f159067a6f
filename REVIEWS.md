# Reviews

## 2027-01-07, at commit 05357a6

### What was tried
The built program was run on about 120 made-up manuscripts: title pages, tables of contents, text that resembles a heading or an ornament, edits across paragraphs, emphasis, corrections and `--buy`. It was also given odd addresses, links, damaged files, its own output, and eight runs at once. In 4,000 random manuscripts, run again with corrections quoted from their own lists, nothing panicked, overran the allowance, or published a comment or a discarded edit. 162 MB of pictures, 60,000 edits and 3,000 chapters each took under 5 seconds. No file was saved by a word processor, and no page was opened in a browser.

In the inputs below, each line is a paragraph, with its format in parentheses. PROSE is a plain paragraph of 50 words, in 12 point. The options are `--words 1000 --out site` unless others are given.

### Bugs, worst first

**1. A short title page is published, with her address, and the list doesn't warn of it.**

    The Unlit Lamp    (centered, 18 point)
    Book One          (centered)
                      (1 blank line)
    By Nora Vale      (centered)
    12 Harbor St.
                      (20 blank lines, and no page break)
    Chapter One       (centered)
    PROSE

- Right: the pages start at Chapter One, as they do if the byline is `by Nora Vale`. README.md leaves out "the title page apart from its title", and this one has no sentence, let alone 100 words of prose.
- Did: chapter-1.html has "Book One", "By Nora Vale" and "12 Harbor St.". The list's only decision is the title.
- The same happens with a bare `Nora Vale`, and with real page breaks if a page with just the title comes first. Without "Book One", and with Chapter One in 18 point, the address is still published, under the title as a chapter's heading. That heading is listed as a guess.

**2. The private list is saved among the pages, through a link to something that doesn't exist yet.** With no folder `site`:

    ln -s site www
    tmp/main examples/lighthouse.fodt --words 120 --edits accept --out site --review www/list.txt

- Right: exit with 1 and write nothing, as a second run of that command does. README.md says that the list "can't go in the pages' folder".
- Did: exited with 0 and wrote site/list.txt, which quotes "12 Harbor St.".
- The same happens if `site` exists and `--review` names a link to a missing site/list.txt. With a link to a missing site/index.html, the list replaces the new index.

**3. A line of the story that has only signs is dropped, and the sample stops there in mid-scene, with nothing to check.** With `--words 70`:

    Chapter One       (centered, on a new page)
    PROSE
    The lamp blinked out its message:
    · · · — — — · · ·
    PROSE

- Right: the SOS is text, or at the least the break is listed as a guess. SPEC.md has the excerpt end at a boundary, and has uncertain decisions listed. This line isn't centered, and follows a colon.
- Did: the sample ends on "The lamp blinked out its message:", and the list says "0 decisions to check". With a larger allowance, the SOS is published as a scene break, still unlisted.
- The same happens with `——` as the answer to “What was his name?”, and with `______________` under "Sign here:". `[______________]: text` is refused as quoting nothing, so no correction publishes that line.

**4. The sample ends on the next chapter's title, if that takes two lines and has an ornament under it.** With `--words 70`:

    Chapter One       (centered, on a new page)
    PROSE
    Chapter Two       (centered, on a new page)
    What She Saw      (centered)
    From the Tower    (centered)
    * * *             (centered)
    PROSE

- Right: it ends with Chapter One. The place under a chapter's title isn't the end of a scene.
- Did: chapter-2.html has just those three lines and "End of the sample". The list says "It stops at the end of a scene", and doesn't call that a guess. Further down, it has "What She Saw" as "kept as text".

**5. Some plainly labeled chapters aren't found.** README.md says that chapters start at a label such as "Chapter One", and gives none of these exceptions. So in each case, every heading should head a page. The list does show the misread lines.
- `Chapter One`, PROSE, `Chapter Two`, PROSE, with each heading on a new page, in a style based on the word processor's Title. Did: one page, called "Opening", with "Chapter One" as the book's title and "Chapter Two" as text.
- `Chapter Two` as a left-aligned heading of the word processor's own, directly above the paragraph `Chapter 11 was the only hope that the firm had left, and everyone knew it.` Did: "Chapter Two" is bold text in the middle of Chapter One's page.
- `Chapter Two` directly above `Chapter Three`, both such headings, after a first chapter. Did: both are bold text on Chapter One's page. NOTES.md says that headings in a row head one page.

**6. A first chapter with three lines of heading loses two of them.** All four headings are centered, in 18 point:

    Chapter One       (on a new page)
                      (1 blank line)
    Landfall
                      (1 blank line)
    London, 1888
    PROSE
    Chapter Two       (on a new page)
    PROSE

- Right: all three head the first page. NOTES.md says that headings in a row head one page, and that the title page is what comes before the first chapter.
- Did: "Chapter One" is left out as part of the title page, "Landfall" becomes the book's title, and the chapter is called "London, 1888". All of that is listed.

**7. The end of a typed table of contents is published as the first chapter.**

    The Lamp          (centered, 18 point)
    Contents          (centered, on a new page)
    Chapter One       (plain, after 1 blank line)
    Chapter Two       (the same)
    Acknowledgments   (the same)
    Chapter One       (centered, on a new page)
    PROSE
    Chapter Two       (centered, on a new page)
    PROSE

- Right: the pages start at the real Chapter One. README.md's limit on a table of contents covers only one that has long entries.
- Did: chapter-1.html is "Chapter Two", with the text "Acknowledgments". The index reads Chapter Two, Chapter One, Chapter Two. That heading is listed as a guess.

**8. The link reads "Continue with The End".** The input is `Chapter One`, PROSE, `Chapter Two`, PROSE, `The End`, all three being the word processor's Heading 1, with `--buy https://s.example/x`.
- Right: "Buy the book", which the ticket gives for the manuscript's end. NOTES.md says that if the whole manuscript fits, the list says so.
- Did: the link reads "Continue with The End", and the list says "It stops at the end of a chapter", with nothing to check.

### For the owner to decide
Each of these was seen, and could hurt. Most follow from a rule or a limit in README.md or NOTES.md.
- **Should an old chapter stay in the folder without a word?** If a formatter changes the generator's tag in chapter-5.html to end with ` />`, a run with `--words 60` leaves that page and exits with 0. The folder then holds more than the allowance.
- **Should one sentence on a title page publish it?** With the title, "Book One", "Represented by Jane Doe of the Smith Agency, New York." and her address on a first page of their own, all but the title is published. The list has only the title.
- **Should a typed note go into the link to the shop?** A centered `[retitle: Tom is the killer]` under the next chapter's heading is published in the link. The list shows the link's wording, but says "0 decisions to check".
- **Should a heading that has only an automatic number be listed?** It counts as a blank line. If she leaves one between all her paragraphs, the chapters run together with no break, and the list doesn't mention it.
- **Should a label with no number always be certain?** A centered "Prologue", after "She opened her father’s manuscript and read:", ends the sample in mid-scene with nothing to check.
- **Should underlining within a heading be italics?** "Aboard the Marguerite", with only the ship underlined, is published in roman and isn't listed.
- **Should a picture be an ornament?** Two scenes with only a centered picture between them run together. The list says only that a picture was left out.
- **Should two blanks be read as emphasis?** `In ___shire, in the year 18___, he came.` is published as "In shire, in the year 18, he came.", partly in bold italics. It's listed, but no correction undoes it.
- **Should a later `start` take the title from skipped chapters?** With `[Chapter Two]: start`, a large sign in Chapter One, KEEP OUT, replaced the real title, which was only centered. It's listed.
- **Should `--review` replace any file?** Given another draft's name, it replaced that .fodt. Only the manuscript being read and the corrections are protected.
- **Should a manuscript in the pages' folder be refused?** The list and the corrections are, as private, but the whole book, with its comments, isn't.

The owner has already chosen to keep three more, and they behave as README.md says: a typed note is published, a long cover letter is published with any address after it, and the sample can stop at a guess, even just after a long epigraph.

# Notes

## Open questions
- **What is a word to the publisher?** The spec doesn't say, so the count errs on the high side. The title and the headings count, and so do both halves of `wait—no`.
- **Can a tracked change of formatting be rejected?** The file doesn't record the earlier formatting, so it can't be put back. The command refuses, unless she says to keep such changes.

## Rules that must always hold
1. The excerpt never has more words than my publisher allows.
2. The excerpt always ends where a scene or a chapter ends.
3. My private comments never reach the pages.
4. An edit that I discarded never reaches the pages, and no edit is settled without my say.
5. Published words keep their order and their italics.
6. Publishing again leaves nothing of the earlier excerpt, and never harms a file of my own.

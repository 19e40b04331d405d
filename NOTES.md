# Notes

## Open questions about the spec
The spec is a short brief, so these were decided here. The owner may want them otherwise.
- **Which lines are ambiguous?** One whose typist said that they were unsure, or kept it though it
  doesn't match its check value. One that was repaired when several repairs fitted. And one that
  the check value can't vouch for: it would match with a look-alike too, or with one space more or
  fewer inside quotation marks. If the recipe skips those spaces, that's every line with a string.
- **Should other mistakes that the recipe can't notice make a matching line ambiguous?** They don't,
  so one typist can settle each of these with no mark. Doubting the first would send nearly every
  line under a plain sum to a second typist.
  - A swap, such as `GOTO 210` for `GOTO 120` or `"AB C"` for `"A BC"` under a plain sum.
  - A character typed too often or too seldom, where the sum happens to come out the same.
  - A count of quoted spaces that's out by more than one, such as by 8 under a plain sum modulo 256.
  - A space outside quotation marks that the recipe skips, as in `DATA NEWYORK` for `DATA NEW YORK`.
    Two typists who differ only in that are taken to agree.
- **What clears a doubt?** Only a second typist who agrees, on a text that matches the check
  value, when at least one of the two was sure. Any disagreement stays marked, even if just one of
  the readings matches, and so do the doubts of the reading that's used.
- **When does the club get the text?** The text shows first readings, so volunteers get it only
  when the librarian releases the listing, which ends its typing for good. The librarian can read
  it at any time, and so may not type.
- **Who is a volunteer?** Whoever the librarian adds. With open sign-up, a first typist could be
  their own second.

## Rules that must always hold
1. Every repair that I'm offered matches the printed check value.
2. No repair is made to my line until I confirm it against the page.
3. Spaces inside quotation marks stay exactly as I typed them.
4. As a second typist, I never see the first reading before I've submitted my own.
5. Nobody is both typists of a line, and nobody can alter a reading that has been submitted. The
   librarian can only discard it, along with the rest of that line's work.
6. Every doubt that remains is marked in the text that the club receives.
7. Every ambiguous line waits for a second typist. Only a line with no doubts is settled, and only
   its corrections rank questions.
8. Once a listing is released, its text never changes.

## Other rules
- A volunteer holds one line of a listing at a time, and is given the lowest that's open to them.
  After 30 minutes of silence it may go to someone else, and their draft is then dropped.
- A line that matches is submitted at once, and can't be taken back. Each try says afresh whether
  the typist is unsure.
- A repair undoes one mistake: a look-alike, two neighbors swapped, or a character typed once too
  often or too seldom. The look-alikes are a fixed list, in src/repairs.stet. A line with two
  mistakes, or a miscounted space in quotation marks, has to be typed again.
- Typing out a repair of the latest try counts as confirming it. Its rivals send the line to a second
  typist even if the first ruled them out.
- A look-alike or a rival repair makes a line ambiguous even where it could never be offered, as with
  `'` for a `"` that has a space after it, or a miscounted space in quotation marks.
- Five questions come at once. They're ranked by how many lines had the same correction, then by how
  many had one of its kind, then by kind, and then from left to right. That counts the settled lines
  of every listing.
- Each `"` opens or closes a string, even in a REM, and the line's end closes the last.
- Spaces outside quotation marks are kept as typed too, but two readings may differ in them unless
  the recipe counts all spaces.
- Of two readings, the club gets the first, unless only the second matches. A draft that was never
  submitted isn't in the text.
- Check values are whole numbers, so the librarian converts any that are printed as hex or letters.
- A listing has at most 10,000 lines, numbered up to 999,999,999. A line has 1 to 500 characters, and
  no control characters.
- A dismissed volunteer's readings stay. There's no password reset, so the librarian dismisses the
  old account and adds a new one. Nothing can tell that two accounts are one person.

# Notes

## Open questions about the spec
None.

## Rules that must always hold
1. Every repair that I'm offered matches the printed check value.
2. No repair is made to my line until I confirm it against the page.
3. Spaces inside quotation marks stay exactly as I typed them.
4. As a second typist, I never see the first reading, or a ruling, before I've submitted my own.
5. Nobody is both typists of a line, and nobody can alter a reading that has been submitted. The
   librarian can only discard it, along with the rest of that line's work.
6. Every doubt that remains is marked in the text that the club receives.
7. Every ambiguous line waits for a second typist. Only a line with no doubts is settled. A
   correction ranks questions only if its line is settled, or is ruled to be just the text that it gave.
8. Once a listing is released, its text never changes, even if an earlier version released it. The
   owner has accepted the marks that an earlier fix added to disputed lines.
9. A ruling never alters a reading or replaces an awaited second typist. Withdrawing it leaves the
   line exactly as it would be had the librarian never ruled.
10. Every line in the club's text matches its check value or is marked.
11. A query can't be taken back, and outlasts correcting the check value or entering the line again.
12. Correcting a check value never loses a reading or changes what was typed, and touches no other
    line.
13. If the librarian corrects a check value and then puts it back, with nothing done in between, the
    club's text is exactly as it was.
14. Resetting a password never lets a volunteer type a line twice, and changes no reading.
15. One typist can't settle a line with a matching text after several repairs have fitted one of their
    tries, while their draft lasts.

## Other rules
- A line is ambiguous if its typist said that they were unsure, or it doesn't match its present check
  value, or several repairs fitted one of their tries and they didn't keep the text. So is one that
  the check value can't vouch for: it would match with a look-alike too, or with one space more or
  fewer inside quotation marks. If the recipe skips those spaces, that's every line with a string.
  Other mistakes that the recipe can't notice don't make a line ambiguous.
- A queried line has the doubt `queried` from its first reading until a second typist agrees, even if
  they agree on a text that doesn't match. Querying a listing queries the lines entered later too.
  A removed line's own query goes with it.
- While the check value stands, only a ruling clears the other doubts, or a second typist who agrees,
  on a text that matches it, when at least one of the two was sure. Until a ruling, any disagreement
  stays marked, even if just one of the readings matches, and so do the doubts of the reading that's
  used.
- Correcting a check value keeps the line's readings and its query, and judges them by the new value.
  A reading that matches only now is ambiguous if that value can't vouch for it, whatever the old one
  could. One that matched when it was submitted has the doubts that it had then, whenever it matches.
- A correction of the check value ends the line's hold, and drops the draft. A ruled line is refused,
  even for the value that it has. On any other line, that value changes nothing.
- The librarian may rule on a line that's settled, in doubt or already ruled. The text has to match
  the check value, or else come with the reason for a misprint, and not both. The club gets just that
  text, with a mark only for a misprint. Nobody types a ruled line, and a query on it takes effect
  only if the ruling is withdrawn. Entering or removing the line discards the ruling.
- The text shows first readings, so volunteers get it only when the librarian releases the listing,
  which ends its typing for good. The librarian can read it at any time, and so may not type.
- A volunteer is whoever the librarian adds, since with open sign-up a first typist could be their own
  second. The librarian is trusted with their first passwords, and with any that are reset.
- A volunteer holds one line of a listing at a time, and is given the lowest that's open to them.
  After 30 minutes of silence it may go to someone else, and their draft is then dropped.
- A line that matches is submitted at once, and can't be taken back. Each try says afresh whether
  the typist is unsure.
- A repair undoes one mistake: a look-alike, two neighbors swapped, or a character typed once too
  often or too seldom. The look-alikes are a fixed list, in src/repairs.stet. A line with two
  mistakes, or a miscounted space in quotation marks, has to be typed again.
- Typing out a repair of the latest try counts as confirming it, when questions are ranked.
- Repairs are counted for each try by itself, so two tries with one repair each aren't rivals. One
  that the typist ruled out still counts.
- A look-alike or a rival repair makes a line ambiguous even where it could never be offered, as with
  `'` for a `"` that has a space after it, or a miscounted space in quotation marks.
- Five questions come at once. They're ranked by how many lines had the same correction, then by how
  many had one of its kind, then by kind, and then from left to right. That counts the settled and
  ruled lines of every listing, as rule 7 says.
- Each `"` opens or closes a string, even in a REM, and the line's end closes the last.
- Spaces outside quotation marks are kept as typed too, but two readings may differ in them unless
  the recipe counts all spaces.
- Of two readings with no ruling, the club gets the first, unless only the second matches, or they
  agree and only the second typist was sure. Being sure doesn't count in a listing that an earlier
  version released, even if it's released again.
- A draft that was never submitted isn't in the text.
- Check values are whole numbers, so the librarian converts any that are printed as hex or letters.
- A listing has at most 10,000 lines, numbered up to 999,999,999. A line has 1 to 500 characters, and
  no control characters.
- A dismissed volunteer's readings stay.
- A librarian can't reset another librarian's password, any more than their own.

# Notes

## Open questions about the spec
None.

## Rules that must always hold
1. Every repair that a volunteer is offered matches the printed check value.
2. No repair is made to a line until its typist confirms it against the page.
3. Spaces inside quotation marks stay exactly as they were typed.
4. A second typist never sees the first reading, or a ruling, before submitting their own.
5. Nobody is both typists of a line, even after their password is reset.
6. Nothing alters a reading that has been submitted. The librarian can only discard it, along with
   the rest of that line's work.
7. Every doubt that remains is marked in the text that the club receives. So every line there
   matches its check value or is marked.
8. Every ambiguous line waits for a second typist, and only a line with no doubts is settled.
9. One typist can't settle a line by submitting a matching text after several repairs have fitted one
   of their tries, while their draft lasts. Each try's repairs are counted by themselves, including
   any that were ruled out or could never be offered. Each different text is one repair, so a
   miscounted quoted space that would fit in two places is two.
10. A typist's correction ranks questions only if its line is settled, or is ruled to be just the text
    that it gave.
11. A query can't be taken back. It outlasts amending the check value or entering the line again,
    and goes only when its line is removed.
12. A ruling never replaces an awaited typist. Withdrawing it leaves the line exactly as it would be
    had the librarian never ruled.
13. Amending a check value loses no reading and touches no other line. If the value is then put
    back, with nothing done in between, the club's text is exactly as it was.
14. Once a listing is released, its text never changes, even if an earlier version released it. The
    one exception is the extra marks on disputed lines under README.md's known limits.

## Other rules
**Typing**
- Asking for the line again, a try and an answer each start a hold's 30 minutes again.
- A submitted reading can't be taken back. Each try says afresh whether the typist is unsure.
- A mistake is a look-alike, two neighbors swapped, or a character typed once too often or too
  seldom. The look-alikes are a fixed list, in src/mistakes.stet. A line with two mistakes, or a
  miscounted space in quotation marks, has to be typed again.
- A typist may confirm a repair that they had ruled out, and a new try brings such questions back.
- Five questions come at once. They're ranked by how many lines had the same correction, then by how
  many had one of its kind, then by kind, and then from left to right. The lines of every listing
  count, and typing out a repair of the latest try counts as confirming it.
- Each `"` opens or closes a string, even in a REM, and the line's end closes the last.

**Doubts**
- A look-alike makes a line ambiguous even where it could never be offered as a repair, as with `'`
  for a `"` that has a space after it.
- If the recipe skips the spaces inside quotation marks, every line with a string is ambiguous.
- Spaces outside quotation marks are kept as typed, but two readings that differ only in them agree,
  unless the recipe counts all spaces.
- A second typist who agrees clears every doubt but two: that the text doesn't match, and that
  neither of them was sure. Until a ruling, a disagreement stays marked, even if just one of the
  readings matches.
- Of two readings that disagree, the club gets the first, unless only the second matches.
- After a check value is amended, a reading that matches only now is judged by what the new value
  can vouch for. One that matched when it was submitted has the doubts that it had then, whenever it
  matches.

**Listings and accounts**
- Check values are whole numbers, so the librarian converts any that are printed as hex or letters.
- A listing has at most 10,000 lines, numbered up to 999,999,999. A line has 1 to 500 characters, and
  no control characters.
- Removing a line discards its readings and its ruling.
- The librarian is trusted with volunteers' first passwords, and with any that are reset.
- A librarian can't reset another librarian's password.
- A dismissed volunteer's readings stay.

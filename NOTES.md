# Notes

## Open questions about the spec
The spec is a short brief, so these were decided here. The owner may want them otherwise.
- **Which lines are ambiguous?** One whose typist said that they were unsure, or kept it though it
  doesn't match its check value. One that was repaired when several repairs fitted. And one that
  the check value can't vouch for: a look-alike would match too, or the line has spaces in
  quotation marks and the recipe skips those.
- **What clears a doubt?** Only a second typist who agrees, on a text that matches the check
  value, when at least one of the two was sure. Any disagreement stays marked, even if just one of
  the readings matches.
- **When does the club get the text?** The text shows first readings, so volunteers get it only
  when the librarian releases the listing, which ends its typing for good. The librarian can read
  it at any time, and so may not type.
- **Who is a volunteer?** Whoever the librarian adds. With open sign-up, a first typist could be
  their own second.

## Rules that must always hold
1. Every repair that I'm offered matches the printed check value.
2. No repair is made to my line until I confirm it against the page.
3. Spaces inside quotation marks stay exactly as I typed them.
4. As a second typist, I never see the first reading before I've submitted my own.
5. Nobody is both typists of a line, and nobody can alter a reading that has been submitted. The
   librarian can only discard it, along with the rest of that line's work.
6. Every doubt that remains is marked in the text that the club receives.

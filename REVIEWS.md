# Reviews

## 2027-01-09, at 2453275
The examples use the recipe `{"weights":[1],"modulus":65536,"spaces":"quoted"}`, unless they say
otherwise.

### Bug: a wrong repair settles its line, unmarked, if it's typed with other spacing
- **Input.** Line 10 has check 653, and the page has `POKE 53280,0`. Ann types `POKE 53230,0`, and is
  asked about two repairs, `POKE 58230,0` and `POKE 53280,0`. She takes the wrong one, and types it
  out as `POKE58230,0`. A space after the comma, or a stray one at the end, does the same.
- **Right answer.** The line is `needs_second`, and marked "more than one repair matched the check
  value", as it is when she types `POKE 58230,0`. NOTES.md calls a line ambiguous if it was repaired
  when several repairs fitted, and counts typing out a repair as confirming it. README.md says that
  one typist can't settle a line by taking the wrong repair. Under this recipe, texts that differ
  only in those spaces are the same reading.
- **What it did.** The line is `settled`, Bob has nothing to type, and the club gets
  `10 POKE58230,0` with no mark.

### Gaps for the owner to decide
1. **Rival repairs are forgotten after another try.** As above, but Ann next types `POKE 58230`, which
   doesn't match, and then `POKE 58230,0`. The wrong line is settled with no mark. So it is if she
   loses her draft in between, as when the check value is corrected and put back. NOTES.md counts
   only the latest try. Should a line stay ambiguous once its typist has been shown several repairs?
2. **An unsure typist's spacing beats a sure one's.** Line 10 has check 841. Ann types `DATA NEWYORK`
   and is unsure, and Bob types `DATA NEW YORK` and is sure. The line is settled as Ann's, with no
   mark and no `differs_at`, so nothing prompts the ruling that would mend it.
3. **`keep` ignores its body.** Line 10 has check 216. Ann types `END`, and keeps it with
   `{"unsure":true}`, which gets 200. Once the check is corrected to 215, she has settled the line
   alone. README.md gives `keep` no body, but routes that take one refuse a field they don't know.
4. **A corrected check value can reopen a line that has hinted at its reading.** Line 10 has check
   203, and Ann settles it by repairing `X=5` to `X=6`. On another line, with check 184, Bob's
   questions about `E=5` then put `E=6` before `F=5`. Correct line 10 to 202, and he's its second
   typist. README.md says so.
5. **A line that an early version settled wrongly stays settled.** With modulus 32 and check 20, the
   build at d56820d settled `PRINT "A B"` for `PRINT "A  B"`. Today's gives that to the club with no
   mark, until it's queried. Should old listings be queried before their release?
6. **Mistakes that the recipe can't notice go unmarked,** as the owner has accepted. One typist settled
   `POKE 52380,0` for `POKE 53280,0`, and, with modulus 256, a string that was eight spaces short.

### Tried, with nothing found
- 24,500 random requests over 350 listings and recipes, against a separate model of the questions
  and their ranking, the doubts, stages, queries, rulings and corrected check values.
- A stranger and a volunteer on the librarian's routes, a dismissed volunteer, repeated requests,
  another list's `from`, malformed numbers and recipes, and odd or invisible characters.
- Six clients typing at once while check values were corrected and the server was killed. All 3,000
  acknowledged readings were kept, once each. A hold ran out after 30 minutes, across a restart, and
  the next typist saw nothing of the draft.
- A data file cut short, damaged or missing, and a second server on the same data: each refuses to
  start. Data reached through a link opens.
- Data from the build at d56820d. Correcting each of its 800 lines and putting it back changed no text.
- 10,000 lines, each with two 500-character readings, under the largest recipe. The club's text took
  0.4 s, querying the listing 0.1 s and removing it 0.3 s. The hardest line took about 20 ms to type.

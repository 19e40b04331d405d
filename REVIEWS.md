# Reviews

## 2027-01-09, at 2453275
The examples use the recipe `{"weights":[1],"modulus":65536,"spaces":"quoted"}`, unless they say
otherwise.

### Bug: a wrong repair settles its line, unmarked, if it's typed with other spacing
- **Input.** Line 10 has check 653, and the page has `POKE 53280,0`. Ann types `POKE 53230,0`, and is
  asked about two repairs, `POKE 58230,0` and `POKE 53280,0`. She takes the wrong one, and types it
  out as `POKE58230,0`. A space after the comma, or a stray one at the end, does the same.
- **Right answer.** The line is `needs_second`, and marked "more than one repair matched the check
  value", as it is when she types `POKE 58230,0`. NOTES.md calls a line ambiguous if it was repaired
  when several repairs fitted, and counts typing out a repair as confirming it. README.md says that
  one typist can't settle a line by taking the wrong repair. Under this recipe, texts that differ
  only in those spaces are the same reading.
- **What it did.** The line is `settled`, Bob has nothing to type, and the club gets
  `10 POKE58230,0` with no mark.

### Gaps for the owner to decide
1. **Rival repairs are forgotten after another try.** As above, but Ann next types `POKE 58230`, which
   doesn't match, and then `POKE 58230,0`. The wrong line is settled with no mark. So it is if she
   loses her draft in between, as when the check value is corrected and put back. NOTES.md counts
   only the latest try. Should a line stay ambiguous once its typist has been shown several repairs?
2. **An unsure typist's spacing beats a sure one's.** Line 10 has check 841. Ann types `DATA NEWYORK`
   and is unsure, and Bob types `DATA NEW YORK` and is sure. The line is settled as Ann's, with no
   mark and no `differs_at`, so nothing prompts the ruling that would mend it.
3. **`keep` ignores its body.** Line 10 has check 216. Ann types `END`, and keeps it with
   `{"unsure":true}`, which gets 200. Once the check is corrected to 215, she has settled the line
   alone. README.md gives `keep` no body, but routes that take one refuse a field they don't know.
4. **A corrected check value can reopen a line that has hinted at its reading.** Line 10 has check
   203, and Ann settles it by repairing `X=5` to `X=6`. On another line, with check 184, Bob's
   questions about `E=5` then put `E=6` before `F=5`. Correct line 10 to 202, and he's its second
   typist. README.md says so.
5. **A line that an early version settled wrongly stays settled.** With modulus 32 and check 20, the
   build at d56820d settled `PRINT "A B"` for `PRINT "A  B"`. Today's gives that to the club with no
   mark, until it's queried. Should old listings be queried before their release?
6. **Mistakes that the recipe can't notice go unmarked,** as the owner has accepted. One typist settled
   `POKE 52380,0` for `POKE 53280,0`, and, with modulus 256, a string that was eight spaces short.

### Tried, with nothing found
- 24,500 random requests over 350 listings and recipes, against a separate model of the questions
  and their ranking, the doubts, stages, queries, rulings and corrected check values.
- A stranger and a volunteer on the librarian's routes, a dismissed volunteer, repeated requests,
  another list's `from`, malformed numbers and recipes, and odd or invisible characters.
- Six clients typing at once while check values were corrected and the server was killed. All 3,000
  acknowledged readings were kept, once each. A hold ran out after 30 minutes, across a restart, and
  the next typist saw nothing of the draft.
- A data file cut short, damaged or missing, and a second server on the same data: each refuses to
  start. Data reached through a link opens.
- Data from the build at d56820d. Correcting each of its 800 lines and putting it back changed no text.
- 10,000 lines, each with two 500-character readings, under the largest recipe. The club's text took
  0.4 s, querying the listing 0.1 s and removing it 0.3 s. The hardest line took about 20 ms to type.

## 2027-01-09, a second review, at 918a284
The code hasn't changed, so the bug and gaps above still stand. The default recipe is the same.

### Bug: a wrong repair settles its line, unmarked, if it's one that's never offered
- **Input.** Line 10 has check 1023, and the page has `PRINT "No way"`. Ann types `PRINT "NO way"`.
  She's asked about `PRINT "No way"`, and advised to count the spaces inside quotation marks. She
  takes the advice, miscounts, and types `PRINT "NO  way"`, with two spaces.
- **Right answer.** The line is `needs_second`, and marked "more than one repair matched the check
  value". That's what she gets for the *right* repair of the same try, confirmed or typed out, and
  its only rival is the text above. NOTES.md calls a line ambiguous if it was repaired when several
  repairs fitted, counts typing out a repair of the latest try as confirming it, and counts a repair
  that could never be offered, such as a miscounted quoted space.
- **What it did.** The line is `settled`, Bob has nothing to type, and the club gets
  `10 PRINT "NO  way"` with no mark. Unlike the bug above, she typed a repair of her latest try exactly.
- **The same happened** in these two cases:

  | Recipe | Check | The page | First try | Second try, settled with no mark |
  |-|-|-|-|-|
  | The default | 759 | `PRINT "A  B C"` | `PRINT "A B C"` | `PRINT "A B  C"` |
  | With step 1 and modulus 256 | 136 | `PRINT "LEVEL 1"` | `PRINT "LEEVL 1"` | `PRINT "LEEVL1 "` |

### Gaps for the owner to decide
7. **A dropped character is never a rival.** Line 10 has check 522, and the page has `DATA 10,21`.
   Ann types `DATA 10,2`, and confirms the only question, `DATA 110,2`. That's settled with no mark.
   README.md says that a wrong repair "for a single mistake" can't settle a line, and NOTES.md lists
   "a character typed once … too seldom". But that counts only where the page has it twice running.
   Should the rule be widened, or those words narrowed?
8. **A forgotten password makes a volunteer their own second typist.** Ann types `END` for check 215,
   and is unsure. The librarian replaces her account, as NOTES.md says to. The new account's first
   line is that one, and typing `END` settles it. Nobody has to cheat, and the list of readings names
   no typists, so the librarian can't find such lines. Should there be a password reset?
9. **Curly quotation marks don't make a string.** Take `"spaces":"skipped"`, with `codes` that give
   `“` and `”` the code 34, as for volunteers whose keyboards curl them. The page has `PRINT "A  B"`,
   with check 596. Ann types `PRINT “A B”`, a space short, and settles it alone. Once it's queried,
   Bob types `PRINT “A  B”`. They're taken to agree, and the club gets hers with no mark.
10. **A volunteer can't pass on a line that they can't read.** They're asked for it until they submit
    something or someone takes it over. If Ann keeps `?` to move on, she has used up one of its two
    readings. Bob's sure, matching `GOTO 20` is then marked as a disagreement, until a ruling.

### Tried, with nothing found
- Data from the builds at 7dd177c and 50b5274, killed with holds and drafts open, and for the later
  one with queries and rulings. Texts and open questions were the same after the upgrade, and 3,600
  random requests to each left every unruled line settled just if it had no doubts. Both old builds
  refuse the newer data and leave it whole.
- A limit on file size, in place of a full disk: writes get 507, and all 1,243 acknowledged readings
  were kept. If the data folder is removed or swapped while in use, writes get 503, though one reading
  was still taken just after the swap. Copying an old backup over the files in use goes unnoticed
  until the next start, which refuses them as damaged.
- Idempotency keys: one shared by two typists, one reused for another text, and entering a line again
  with the same key after a kill, which doesn't discard the new reading.
- Pages of lines and readings while lines were removed between them. Repeated or mistyped JSON fields,
  invalid UTF-8, `HEAD`, and paths that could turn a withdrawal into a removal.
- Odd and clashing account names, the librarian dismissing themselves, and README.md's example as written.
- 10,000 lines, each read twice, corrected and ruled on, in 500 four-byte characters: the text, the
  query and the removal each took about 0.2 s or less. One volunteer working alone through 10,000
  queried lines waited 11 ms at most for a line's three requests. With 1,000,000 lines, it starts in 1 s.

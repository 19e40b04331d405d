# Magazine Listing Typing Guide

This is an HTTP service for a club that rescues programs which survive only on faded magazine pages.
The magazines printed a *check value* beside each line of a listing, so that readers could tell
whether they had typed it right. The service uses those values to lead volunteers through retyping
a listing, asks them about their likeliest mistakes, and gives the club the text with every
remaining doubt marked.

## How a listing gets typed
1. **The librarian enters the listing.** That takes its line numbers, its check values, and the
   *recipe* by which the magazine calculated them. The librarian also adds the volunteers.
2. **A volunteer asks for a line.** They're given the lowest that's open to them, and they then
   *hold* it. They hold one line of a listing at a time, and after 30 minutes of silence it may go
   to someone else.
3. **They type it, and say so if they're unsure.** Each text that they type is a *try*. A try that
   matches the check value is submitted at once.
4. **A try that doesn't match is saved as their *draft*,** which is dropped if the line goes to
   someone else. They're asked about *repairs*, each of which undoes one misread, swapped or doubled
   character and makes the line match. They can confirm one against the page, try again, or *keep*
   the draft, which submits it as it is. A confirmed repair is a *correction*, and later questions
   are ranked by earlier corrections.
5. **The text that they submit is their *reading*.** If it has none of the doubts below, the line is
   *settled*. Otherwise the line is ambiguous, and goes to a second typist, who isn't shown the first
   reading. If a doubt is still left after that, the line is *in doubt*.
6. **The librarian may proofread.** They can *query* a line to ask for a second typist, *rule* on
   what the page shows, or *amend* a check value that they copied wrongly.
7. **The librarian *releases* the listing.** Every member can then read its text, and nobody can
   change it.

| Doubt | What it means |
|-|-|
| `not_typed` | Nobody has submitted a reading. |
| `mismatch` | The text doesn't match the check value. |
| `unsure` | No typist was sure of the text. |
| `look_alike` | The line would also match with a look-alike for one character, such as O for 0. |
| `unchecked_spaces` | It would also match with one space more or fewer inside quotation marks. |
| `rival_repairs` | More than one repair fitted one of the typist's tries, so they may have taken the wrong one. Any matching text that they then type or confirm has this doubt. |
| `queried` | The librarian asked for a second typist, and none has agreed yet. |
| `disagreement` | The two readings differ. The club is given both. |
| `misprint` | The librarian ruled that the magazine printed the wrong check value. |

## Running it
Build the server and start it, with a name and a password for the librarian:

    stet build
    LIBRARIAN_NAME=librarian LIBRARIAN_PASSWORD='a long password' tmp/main

It listens on 127.0.0.1:8080 and keeps its data in data/. `HOST`, `PORT` and `DATA` change those, and
`HOSTS` lists the names that it answers to. Run this in another shell, to take a listing of two lines
from the page to the club. The comments after a call show part of what it prints.

```sh
call() { curl -s -w '\n' -H "Authorization: Bearer $1" "127.0.0.1:8080$2" ${3:+--json "$3"}; }
field() { sed "s/.*\"$1\":\"\([^\"]*\)\".*/\1/"; }
log_in() { curl -s 127.0.0.1:8080/login --json "{\"name\":\"$1\",\"password\":\"$2\"}" | field token; }

# The librarian adds two volunteers, and enters the listing.
LIB=$(log_in librarian 'a long password')
call $LIB /members '{"name":"ann","password":"another password"}'
call $LIB /members '{"name":"bob","password":"a third password"}'
MAZE=/listings/$(call $LIB /listings '{"title":"Maze",
  "recipe":{"weights":[1],"step":1,"modulus":1000,"spaces":"quoted"},
  "lines":[{"number":10,"check":335},{"number":20,"check":468}]}' | field id)

# Ann misreads line 10, and confirms the repair that she's asked about.
ANN=$(log_in ann 'another password')
call $ANN $MAZE/next '{}'
call $ANN $MAZE/lines/10/text '{"text":"GOTO 2O"}'
# You typed the capital letter O at column 7. Is it the digit zero on the page?
call $ANN $MAZE/lines/10/answer '{"repair":"GOTO 20","on_page":true}'

# She's unsure of line 20, so it's marked.
call $ANN $MAZE/next '{}'
call $ANN $MAZE/lines/20/text '{"text":"CLS","unsure":true}'
call $LIB $MAZE/text
# 10 GOTO 20
# ?? 20: no typist was sure of it
# 20 CLS

# Bob is asked for line 20, without seeing what Ann typed. He agrees with her, which settles it.
BOB=$(log_in bob 'a third password')
call $BOB $MAZE/next '{}'
# Type line 20 as it's printed, without its number or its check value.
call $BOB $MAZE/lines/20/text '{"text":"CLS"}'

# The librarian releases the listing, and now any member can read it.
call $LIB $MAZE/release '{}'
call $ANN $MAZE/text
# 10 GOTO 20
# 20 CLS
```

## Routes
Bodies are JSON. An error has an `error` code and a `message`. A list takes `?limit=`, and `?from=`
with the `next` of the page before.

| Route | Who | What it does |
|-|-|-|
| `POST /login` | anyone | Takes `name` and `password`, and returns a bearer `token` |
| `POST /logout` | any member | Ends the session |
| `POST /password` | any member | Takes `password` and `new_password`, and returns a new `token` |
| `POST /members` | librarian | Adds a volunteer, with a `name` and a `password` |
| `PUT /members/:id/password` | librarian | Resets a volunteer's `password` |
| `GET /members`, `DELETE /members/:id` | librarian | Lists members, or dismisses a volunteer |
| `POST /check-value` | librarian | Tries a `recipe` on a line's `number` and `text` |
| `POST /listings` | librarian | Takes a `title`, a `recipe` and `lines`, each a `number` and a `check` |
| `PUT /listings/:id/lines/:number` | librarian | Takes a `check`, and adds the line or **discards its readings and its ruling** to start afresh |
| `PUT /listings/:id/lines/:number/check` | librarian | Takes a `check`, and amends the line's check value, **keeping its readings** |
| `DELETE /listings/:id/lines/:number`, `DELETE /listings/:id` | librarian | Removes a line or a listing |
| `GET /listings/:id/readings` | librarian | Lists the `lines` with their readings, or just those at one `?stage=` |
| `POST /listings/:id/lines/:number/query` | librarian | Asks for a second typist on a line |
| `POST /listings/:id/query` | librarian | The same for all of its lines, including those entered later |
| `PUT /listings/:id/lines/:number/ruling` | librarian | Takes the `text` that's on the page, and a `misprint` if that doesn't match |
| `DELETE /listings/:id/lines/:number/ruling` | librarian | Withdraws the ruling |
| `POST /listings/:id/release` | librarian | Gives the text to the club, and ends all changes to it |
| `GET /listings`, `GET /listings/:id` | any member | Shows how many lines are at each stage: `untyped`, `needs_second`, `settled`, `in_doubt` or `ruled` |
| `POST /listings/:id/next` | volunteer | Returns the line to type, or 204 if there's none for them now |
| `POST /listings/:id/lines/:number/text` | volunteer | Takes the `text`, without the line's number, and `unsure` if they are. A match is submitted, and a mismatch returns `questions` |
| `POST /listings/:id/lines/:number/answer` | volunteer | Takes a question's `repair`, and whether it's `on_page` |
| `POST /listings/:id/lines/:number/keep` | volunteer | Submits the text although it doesn't match |
| `GET /listings/:id/text` | librarian, or any member once released | The listing as text. Each doubt is a line that starts with `??` |
| `GET /listings/:id/lines` | the same | The same as JSON. A ruled line has `ruled: true`, and any `misprint` |
| `GET /healthz` | anyone | Says whether the server is ready |

## Recipes
A check value is `start`, plus each counted character's code times its weight, modulo `modulus`.

| Field | Default | Meaning |
|-|-|-|
| `weights` | | One for each counted character in turn, starting over when they run out |
| `step` | 0 | Added to the weights each time that they start over. So `[1]` with a step of 1 weights by position |
| `start` | 0 | What the sum starts from |
| `modulus` | | From 2 to 2³² |
| `spaces` | `"all"` | Which spaces count: `"all"`, only the `"quoted"` ones, or none if `"skipped"` |
| `counts_number` | false | Whether the line's number and a space come before its text |
| `codes` | `[]` | The machine's codes where they aren't Unicode's, as in `[["£", 96]]` |

## Proofreading
**The list of readings** shows each line's `number`, `check`, `stage` and `doubts`, and any `ruling`
as it was sent. Its `readings` are in the order submitted, each with `text`, `unsure` and `matches`.
Where the typists disagree, even on a ruled line, `differs_at` is the column in the first reading of
the first difference that matters. It counts characters from 1, and is one past the end of a first
reading that stops short.

**A query** gives a line the doubt `queried`, from its first reading until a second typist agrees.
It can't be taken back. A line that one typist had settled waits again, and its corrections stop
ranking questions.

**A ruling** gives the club exactly the librarian's text, without the earlier doubts. A line that
awaits a typist is refused with 409. A text that doesn't match the check value needs `misprint`, a
reason of 1 to 200 characters, which is marked above the line. One that matches may not have one. A
query on a ruled line takes effect only if the ruling is withdrawn.

**A wrong check value** has three remedies:

| If | Then |
|-|-|
| You copied the number wrongly. | **Amend it,** with `PUT …/lines/:number/check`. Nobody who has typed the line is asked for it again. |
| You want the line typed from scratch, as when volunteers read the wrong line of the page. | **Enter it again,** with `PUT …/lines/:number`. Its readings and its ruling are discarded. |
| The magazine printed the number wrongly. | **Rule on the line,** with a `misprint`. |

Amending keeps the line's readings and any query, and judges the readings by the new value at once.
One that now matches loses its mark for not matching. It still needs a second typist if the new value
can't vouch for it, as when a look-alike would match too. A line that one typist had settled no longer
matches, so it waits for a second.

Whoever is in the middle of the line loses their hold and their draft, and asks for a line again. A
ruled line is refused with 409 until you withdraw the ruling. On any other, giving the value that it
already has changes nothing.

## A forgotten password
Reset it, and never give one person a second account. The new password has the same limits as a new
volunteer's. The old one and its sessions stop working, and the volunteer keeps their readings, holds
and drafts. A reset is refused with 403 for your own account, and with 409 for a dismissed one.

## Known limits
**Some mistakes reach the club with no mark,** because one typist can settle a line that the recipe
accepts. Queries and rulings are the remedy for these:
- A swap may leave the sum alone, as `POKE 52380,0` for `POKE 53280,0` or `"AB C"` for `"A BC"` does
  under a plain sum.
- So may a character that's typed too often or too seldom, or a count of quoted spaces that's out by
  more than one, such as by 8 under a plain sum modulo 256.
- The recipe may skip a space outside quotation marks, as in `DATA NEWYORK` for `DATA NEW YORK`. Two
  typists who differ only in that are taken to agree. The club gets the first one's spacing, unless
  only the second was sure, and only a ruling changes that.
- Curly quotation marks don't make a string, even if `codes` gives them the code 34. So the spaces
  between them are treated like any others outside quotation marks.
- Nothing searches for a character that's left out altogether, unless it's one of a run, or a quoted
  space. If the page has `DATA 10,21` and the typist has `DATA 10,2`, the only repair under a plain
  sum is `DATA 110,2`, and confirming it settles the line.
- Rival repairs are forgotten when the typist's draft is dropped, as when someone else takes the line
  over, or you amend its check value or enter it again. They don't count against a text that's kept,
  even if you then amend the check value to match.

**A typist has two things to watch for:**
- `keep` ignores any body, so a typist has to say `unsure` with their try.
- A volunteer can't pass on a line that they can't read, and keeping a placeholder uses up one of its
  two readings.

**A second typist may not be independent of the first:**
- Nothing can tell that two accounts are one person. Someone with two could be their own second
  typist, and settle their own doubtful lines with no mark.
- While a line is settled or ruled, its corrections help to order everyone's questions. If a query or
  an amendment then sends it to a second typist, that order may have hinted at its reading. To avoid
  that, query a line before it's typed.

**Data from an earlier version isn't checked again:**
- A line that one typist settled stays settled, even if that version missed a look-alike for a
  quotation mark before a space, a quoted space that the check value couldn't count, or rival
  repairs. Query the line to have it typed again.
- Of a draft that an earlier version saved, only the latest try is known.
- A listing that an earlier version released keeps the first typist's spacing, whoever was sure, and
  even if it's released again. Marks aren't saved, so its disputed lines may now have more of them.

## What's proved, and what's only tested
`stet prove` checks the statements below for every input, and `stet test --scripts` runs the tests.
The proofs are about calls that return, and they trust the library's store and sign-in. They take a
line's check value and recipe as they're stored.

### Proved
**Repairs**
- Every repair that's offered matches the printed check value, by the formula above. Each undoes one
  mistake, and the search finds every such repair that leaves the quoted spaces alone.
- No repair adds, drops or moves a space inside quotation marks. Readings that differ in such a space
  are judged to disagree.
- No repair is applied unconfirmed. What's saved is exactly what the volunteer typed, or said was on
  the page. A text that doesn't match is submitted only by `keep`. Only the three routes for typing
  make a draft or a reading, and whoever holds a line can type it.

**Doubts**
- A line has each doubt that applies, and no other. A typist who disagrees clears no doubt of the text
  that's used. A ruled line's only doubt is a misprint, which it has just when its text doesn't match.
- One typist can't settle a line if they were unsure, if it's queried, or if it would also match with
  a look-alike or with one quoted space more or fewer. That also holds for an amended check value,
  and a reading that matches one is flagged for a look-alike or a space just if that would match too.
- So if the check value is right, one typist can't settle a line that's one quoted space short or
  over, under any recipe.
- Once several repairs have fitted a try, its typist can't settle the line alone by submitting a
  matching text, whatever they type or answer in between, while their draft lasts. No other new
  reading gets the doubt `rival_repairs`.
- A line with no ruling is settled just when it has no doubts. With any, it waits for a typist or has
  had two.
- A correction ranks questions only if its line is settled, or is ruled to be exactly the text that
  it gave.

**The second typist**
- One account is never both typists of a line.
- A second typist is shown nothing of the first reading, or of a ruling. The line that they're
  offered, their questions, any refusal of their text or answer, and a listing's counts don't depend
  on what anyone else typed or ruled, except in two ways. They show what stage a line has reached, and
  questions are ordered by the corrections of settled and ruled lines.
- No volunteer is told that there's nothing to type while a line that they haven't typed waits and
  isn't held, and none is offered a ruled line.

**Proofreading**
- Only the librarian queries or rules, and a query stays while its line does.
- A ruling is accepted just when the line awaits nobody, and the text either matches or comes with a
  misprint, but not both.
- Withdrawing a ruling leaves the line as it would be had there been none, even if the ruling was
  replaced or the line was queried meanwhile. It touches no other line.
- In an unreleased listing, a line with no ruling can be amended to any value below the modulus. That
  loses no reading and touches no other line. The line keeps its typists and its query, and loses its
  hold and its draft. The value that it already has changes nothing.
- Amending a check value and putting it back leaves the club's text as it was, even for a reading
  that an earlier version saved.
- `differs_at` finds the first difference that matters, and finds none if there's none.

**The club's text**
- It has every line once, in order, and nothing else. A line's text is its ruling's, or else one of
  its readings, unchanged. It has a mark for each of its doubts, and the other reading if the typists
  disagree. A line in the JSON has the same text and doubts.
- Every line in it matches its check value or is marked, whoever typed it or ruled on it.
- Of two readings that agree, it has the first, unless only the second typist was sure. That changes
  none of the line's doubts. So a reading with no mark for being unsure is one that its own typist was
  sure of. This leaves out a listing that an earlier version released.
- Until it's released, only the librarian can read it, and the librarian can't type.

**The stored data**
- No route alters a submitted reading, or takes a typist off a line without discarding all of the
  line's work.
- No route keeps a draft or a ruling under a new check value, or changes a listing's recipe.
- No route changes a released listing's lines, readings or rulings, undoes a release, or changes
  whose spacing a listing uses.

The server also checks those last three as it runs, for the rows that each change edits. It checks
too that a line has two different typists at most, and that its stage and corrections follow from its
readings and its ruling, except that a query trusts the stage that the line had.

### Only tested
- **Requests:** Each path reaches its handler, and JSON is read and written correctly. The recipe,
  line numbers and check values are stored as the librarian entered them. A query, a ruling or a
  withdrawal is for the line that it names, and a ruling has the text and the reason that were sent.
- **Questions:** The table of look-alikes and the wording are right, and every repair that's found
  comes up as a question. Corrections are counted, and questions are ranked by the counts.
- **Holds:** The lowest open line is handed out first, a hold runs out when it should, and asking for
  the line again keeps the draft.
- **Queries:** A query takes effect, both for one line and for a listing's present and later lines.
- **Lists:** Their pages miss no line. The list of readings has the right readings and `differs_at`,
  and its filter works.
- **Secrecy:** The other routes give nothing away to a second typist, and only the librarian lists the
  readings. Nothing checks what the time that a reply takes may give away.
- **Accounts:** They work as the routes say, and a reset password leaves a volunteer the same typist.
- **Faults:** Requests that race keep the rules, and an accepted reading survives a crash or a disk
  fault.
- **Earlier data:** It opens, and a listing that an earlier version released keeps its spacing.
  src/upgrade.tests tries that on data from one such version.

src/model.tests compares generated runs of readings, queries, rulings, amendments and resets on a
line with a plain model. test/run.stet puts the largest listing, recipe, line and ruling through the
built server.

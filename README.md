# Magazine Listing Typing Guide

An HTTP service that leads volunteers through retyping faded program listings. The librarian enters
a listing's line numbers, its printed check values and the recipe for them. Volunteers type the
lines that they're asked for, and a mismatch brings questions about misread, swapped or doubled
characters, ranked by earlier corrections. Ambiguous lines go to a second typist unseen, and the
club receives the text with every remaining doubt marked. Before releasing it, the librarian can
proofread: ask for a second typist on any line, rule on what the page shows, or amend a check value.

## Running it

    stet build
    LIBRARIAN_NAME=librarian LIBRARIAN_PASSWORD='a long password' tmp/main

It listens on 127.0.0.1:8080 and keeps its data in data/. `HOST`, `PORT` and `DATA` change those, and
`HOSTS` lists the names that it answers to. In another shell:

```sh
call() { curl -s -H "Authorization: Bearer $1" "127.0.0.1:8080$2" ${3:+--json "$3"}; }
field() { sed "s/.*\"$1\":\"\([^\"]*\)\".*/\1/"; }
log_in() { curl -s 127.0.0.1:8080/login --json "{\"name\":\"$1\",\"password\":\"$2\"}" | field token; }

LIB=$(log_in librarian 'a long password')
call $LIB /members '{"name":"ann","password":"another password"}'
MAZE=/listings/$(call $LIB /listings '{"title":"Maze",
  "recipe":{"weights":[1],"step":1,"modulus":1000,"spaces":"quoted"},
  "lines":[{"number":10,"check":335},{"number":20,"check":468}]}' | field id)

ANN=$(log_in ann 'another password')
call $ANN $MAZE/next '{}'
call $ANN $MAZE/lines/10/text '{"text":"GOTO 2O"}'
# … "You typed the capital letter O at column 7. Is it the digit zero on the page?" …
call $ANN $MAZE/lines/10/answer '{"repair":"GOTO 20","on_page":true}'

call $LIB $MAZE/text
# 10 GOTO 20
# ?? 20: nobody has typed this line
```

## Routes
Bodies are JSON. An error has an `error` code and a `message`. A list takes `?limit=`, and `?from=`
with the `next` of the page before.

| Route | Who | What it does |
|-|-|-|
| `POST /login` | anyone | Takes `name` and `password`, and returns a bearer `token` |
| `POST /logout` | any member | Ends the session |
| `POST /password` | any member | Takes `password` and `new_password`, and returns a new `token` |
| `POST /members` | librarian | Adds a volunteer, with a `name` and a `password` |
| `PUT /members/:id/password` | librarian | Resets a volunteer's `password` |
| `GET /members`, `DELETE /members/:id` | librarian | Lists members, or dismisses a volunteer |
| `POST /check-value` | librarian | Tries a `recipe` on a line's `number` and `text` |
| `POST /listings` | librarian | Takes a `title`, a `recipe` and `lines`, each a `number` and a `check` |
| `PUT /listings/:id/lines/:number` | librarian | Takes a `check`, and adds the line or **discards its readings and its ruling** to start afresh |
| `PUT /listings/:id/lines/:number/check` | librarian | Takes a `check`, and amends the line's check value, **keeping its readings** |
| `DELETE /listings/:id/lines/:number`, `DELETE /listings/:id` | librarian | Removes a line or a listing |
| `GET /listings/:id/readings` | librarian | Lists the `lines` with their readings, or just those at one `?stage=` |
| `POST /listings/:id/lines/:number/query` | librarian | Asks for a second typist on a line |
| `POST /listings/:id/query` | librarian | The same for all of its lines, including those entered later |
| `PUT /listings/:id/lines/:number/ruling` | librarian | Takes the `text` that's on the page, and a `misprint` if that doesn't match |
| `DELETE /listings/:id/lines/:number/ruling` | librarian | Withdraws the ruling |
| `POST /listings/:id/release` | librarian | Gives the text to the club, and ends all changes to it |
| `GET /listings`, `GET /listings/:id` | any member | Shows how many lines are at each stage: `untyped`, `needs_second`, `settled`, `in_doubt` or `ruled` |
| `POST /listings/:id/next` | volunteer | Returns the line to type, or 204 if there's none for them now |
| `POST /listings/:id/lines/:number/text` | volunteer | Takes the `text`, without the line's number, and `unsure` if they are. A match is submitted, and a mismatch returns `questions` |
| `POST /listings/:id/lines/:number/answer` | volunteer | Takes a question's `repair`, and whether it's `on_page` |
| `POST /listings/:id/lines/:number/keep` | volunteer | Submits the text although it doesn't match |
| `GET /listings/:id/text` | librarian, or any member once released | The listing as text. Each doubt is a line that starts with `??` |
| `GET /listings/:id/lines` | the same | The same as JSON. A ruled line has `ruled: true`, and any `misprint` |
| `GET /healthz` | anyone | Says whether the server is ready |

## A forgotten password
**Reset it, and never give one person a second account.** Nothing can tell that two accounts are one
person, so they could be their own second typist, and settle their own doubtful lines with no mark.

The new password has the same limits as a new volunteer's. The old one and its sessions stop working,
and the volunteer keeps their readings, holds and drafts. A reset is refused with 403 for your own
account, and with 409 for a dismissed one.

## Rival repairs
Once more than one repair has fitted any of a typist's tries at a line, whatever matching text they
then submit has the doubt `rival_repairs`, typed or confirmed, right or wrong. A second typist who
agrees clears it, and so does a ruling. Repairs that are never offered count too. Each different text
is one repair, so a miscounted quoted space that would fit in two places is two. The rule has limits:
- **It forgets their tries when their draft is dropped,** as when someone else takes the line over,
  or you amend its check value or enter it again.
- **It doesn't apply to a text that they `keep`,** even if you then amend the check value to match.
- **A character that's left out altogether isn't a repair,** unless it's one of a run, or a quoted
  space. If the page has `DATA 10,21` and they type `DATA 10,2`, the only repair under a plain sum is
  `DATA 110,2`, and confirming it settles the line with no mark.

## Proofreading
**A mistake that the recipe can't notice doesn't make a line ambiguous,** so one typist can settle
each of these with no mark. Queries and rulings are the remedy.
- A swap, such as `POKE 52380,0` for `POKE 53280,0` or `"AB C"` for `"A BC"` under a plain sum.
- A character typed too often or too seldom, where the sum happens to come out the same.
- A count of quoted spaces that's out by more than one, such as by 8 under a plain sum modulo 256.
- A space outside quotation marks that the recipe skips, as in `DATA NEWYORK` for `DATA NEW YORK`.
  Two typists who differ only in that are taken to agree. The club gets the first one's spacing,
  unless only the second was sure, and only a ruling changes that.

**A query** gives a line the doubt `queried`, from its first reading until a second typist agrees.
It can't be taken back. A line that one typist had settled waits again, and its corrections stop
ranking questions. But they may have hinted at its reading while it was settled, or ruled to be that
reading, through the order of other volunteers' questions. To avoid that, query before it's typed.

**The readings** show each line's `number`, `check`, `stage`, `doubts`, any `ruling` as it was sent,
and `readings` in the order submitted, each with `text`, `unsure` and `matches`. Where the typists
disagree, even on a ruled line, `differs_at` is the column in the first reading of the first
difference that matters. It counts characters from 1, and is one past the end of a first reading
that stops short.

**A ruling** gives the club exactly the librarian's text, without the earlier doubts. A line that
awaits a typist is refused with 409. A text that doesn't match the check value needs `misprint`, a
reason of 1 to 200 characters, which is marked above the line. One that matches may not have one. A
query on a ruled line takes effect only if the ruling is withdrawn.

## A wrong check value
| If | Then |
|-|-|
| You copied the number wrongly | **Amend it,** with `PUT …/lines/:number/check`. Nobody who has typed the line is asked for it again |
| You want the line typed from scratch, as when volunteers read the wrong line of the page | **Enter it again,** with `PUT …/lines/:number`. Its readings and its ruling are discarded |
| The magazine printed the number wrongly | Rule on the line, with a `misprint` |

Amending keeps the line's readings and any query, and judges the readings by the new value at once.
One that now matches loses its mark for not matching. It still needs a second typist if the new value
can't vouch for it, as when a look-alike would match too. A line that one typist had settled no longer
matches, so it waits for a second. As with a query, its corrections may have hinted at its reading.

Whoever is in the middle of the line loses their hold and their draft, and asks for a line again. A
ruled line is refused with 409 until you withdraw the ruling. On any other, giving the value that it
already has changes nothing.

## Recipes
A check value is `start`, plus each counted character's code times its weight, modulo `modulus`.

| Field | Default | Meaning |
|-|-|-|
| `weights` | | One for each counted character in turn, starting over when they run out |
| `step` | 0 | Added to the weights each time that they start over. So `[1]` with a step of 1 weights by position |
| `start` | 0 | What the sum starts from |
| `modulus` | | From 2 to 2³² |
| `spaces` | `"all"` | Which spaces count: `"all"`, only the `"quoted"` ones, or none if `"skipped"` |
| `counts_number` | false | Whether the line's number and a space come before its text |
| `codes` | `[]` | The machine's codes where they aren't Unicode's, as in `[["£", 96]]` |

## What's proved, and what's only tested
The proofs are about calls that return, and trust the library's store and sign-in. They take a
line's check value and recipe as they're stored. These steps around them are only tested:
- Sending each path to its handler, and reading and writing JSON.
- Storing the recipe, line numbers and check values that the librarian enters.
- Passing on the line that a query, a ruling or a withdrawal names, and a ruling's text and reason.

**Typing**
- **Every repair that's offered matches the printed check value,** by the formula above. Each undoes
  one mistake, and the search finds every such repair that leaves the quoted spaces alone. The table
  of look-alikes is only tested, and so is that every repair that's found comes up as a question.
- **No repair is applied unconfirmed.** What's saved is exactly what the volunteer typed, or said
  was on the page. A text that doesn't match is submitted only by `keep`. No other route makes a
  draft or a reading, and whoever holds a line can type it.
- **No repair adds, drops or moves a space inside quotation marks.** Readings that differ in such a
  space are judged to disagree.

**Doubts**
- **A line has each doubt that applies, and no other.** One typist can't settle a line if they were
  unsure, if it's queried, or if it would also match with a look-alike or with one quoted space more
  or fewer. A typist who disagrees clears no doubt of the text that's used. A ruled line's only
  doubt is a misprint, which it has just when its text doesn't match.
- **One typist can't settle a line that's one quoted space short or over,** under any recipe, if the
  check value is right. Other mistakes can still match it and go unmarked, as Proofreading says.
- **One typist can't settle a line with a matching text once several repairs have fitted one of their
  tries,** whatever they type or answer in between, within the limits under Rival repairs. No other
  new reading gets that doubt. It's only tested that asking for the line again keeps their draft.
- **A line with no ruling is settled just when it has no doubts.** With any, it waits for a typist
  or has had two. No volunteer is told that there's nothing to type while a line that they haven't
  typed waits and isn't held, and none is offered a ruled line.
- **A typist's correction ranks questions only if its line is settled,** or is ruled to be exactly
  the text that it gave. Counting the corrections, and ranking by the counts, are only tested.

**Proofreading**
- **Only the librarian queries or rules, and a query stays while its line does.** That a query takes
  effect is only tested, both for one line and for a listing's present and later lines.
- **A ruling never alters a reading or replaces an awaited typist.** It's accepted just when the
  line awaits nobody, and the text either matches or comes with a misprint, but not both.
- **Withdrawing a ruling leaves the line as it would be had there been none,** even if it was
  replaced or the line was queried meanwhile, and touches no other line.
- **Amending a check value loses no reading, alters none, and touches no other line.** The line
  keeps its typists and its query, and loses its hold and its draft. The value that it already has
  changes nothing. In an unreleased listing, any value below the modulus is taken for a line with no
  ruling.
- **An amended check value lets one typist settle nothing ambiguous.** A reading that matches it is
  flagged for a look-alike or a quoted space just if that would match the new value too.
- **Amending a check value and putting it back leaves the club's text as it was,** even for a
  reading that an earlier version saved.
- **`differs_at` finds the first difference that matters,** and finds none if there's none. Putting
  it and the readings into the librarian's list, and that list's filter and pages, are only tested.

**The club's text**
- **It has every line once, in order, and nothing else.** A line's text is its ruling's, or else one
  of its readings, unchanged. It has a mark for each of its doubts, and the other reading if the
  typists disagree. A line in the JSON has the same text and doubts, but that the pages miss no line
  is only tested.
- **Of two readings that agree, it has the first, unless only the second typist was sure.** That
  changes none of the line's doubts. So a reading with no mark for being unsure is one that its own
  typist was sure of, except in a listing that an earlier version released.
- **Every line in it matches its check value or is marked,** whoever typed it or ruled on it.
- **Until it's released, only the librarian can read it,** and the librarian can't type.

**The second typist**
- **A second typist is shown nothing of the first reading, or of a ruling.** The line that they're
  offered, their questions, any refusal of their text or answer, and a listing's counts don't depend
  on what anyone else typed or ruled, except in two ways. They show what stage a line has reached.
  And while a line is settled or ruled, its corrections help to order everyone's questions, which
  can hint at its text, as Proofreading says.
- It's only tested that the other routes give nothing away, and that only the librarian lists the
  readings. Nothing checks how long a reply takes.

**What no route can do**
- **Let one account be both typists of a line, or alter a submitted reading.** Nothing can tell that
  two accounts are one person.
- Take a typist off a line without discarding all of its work, keep a draft or a ruling under a new
  check value, or change a listing's recipe.
- Change a released listing's lines, readings or rulings, or undo a release.
- Change whose spacing a listing uses, by releasing it or in any other way.

Those are also checked on every change, for the rows that it edits. So is that a line's stage and
corrections follow from its readings and its ruling, except that a query trusts the stage that the
line had.

**Data from an earlier version isn't checked again.** A line that one typist settled then stays
settled, even if that version missed a look-alike for a quotation mark before a space, a quoted
space that the check value couldn't count, or rival repairs. Query the line to have it typed again.
Of a draft that it saved, only the latest try is known. Marks aren't saved, so a disputed line that
an earlier version released may now have more of them. A listing that an earlier version released
keeps the first typist's spacing, whoever was sure. That's only tested, by src/upgrade.tests, on
data from one such version.

Also only tested: the wording of questions, that the lowest open line is handed out first, when a
hold runs out, accounts, that a reset password leaves a volunteer the same typist, races, and that an
accepted reading survives a crash or a disk fault. src/model.tests compares generated runs of
readings, queries, rulings, amended check values and resets on a line with a plain model, and
test/run.stet puts the largest listing, recipe, line and ruling through the built server.

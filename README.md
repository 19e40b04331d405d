# Magazine Listing Typing Guide

An HTTP service that leads volunteers through retyping faded program listings. The librarian enters
a listing's line numbers, its printed check values and the recipe for them. Volunteers type the
lines that they're asked for, and a mismatch brings questions about misread, swapped or doubled
characters, ranked by earlier corrections. Ambiguous lines go to a second typist unseen, and the
club receives the text with every remaining doubt marked.

## Running it

    stet build
    LIBRARIAN_NAME=librarian LIBRARIAN_PASSWORD='a long password' tmp/main

It listens on 127.0.0.1:8080 and keeps its data in data/. `HOST`, `PORT` and `DATA` change those, and
`HOSTS` lists the names that it answers to. In another shell:

```sh
call() { curl -s -H "Authorization: Bearer $1" "127.0.0.1:8080$2" ${3:+--json "$3"}; }
field() { sed "s/.*\"$1\":\"\([^\"]*\)\".*/\1/"; }
log_in() { curl -s 127.0.0.1:8080/login --json "{\"name\":\"$1\",\"password\":\"$2\"}" | field token; }

LIB=$(log_in librarian 'a long password')
call $LIB /members '{"name":"ann","password":"another password"}'
MAZE=/listings/$(call $LIB /listings '{"title":"Maze",
  "recipe":{"weights":[1],"step":1,"modulus":1000,"spaces":"quoted"},
  "lines":[{"number":10,"check":335},{"number":20,"check":468}]}' | field id)

ANN=$(log_in ann 'another password')
call $ANN $MAZE/next '{}'
call $ANN $MAZE/lines/10/text '{"text":"GOTO 2O"}'
# … "You typed the capital letter O at column 7. Is it the digit zero on the page?" …
call $ANN $MAZE/lines/10/answer '{"repair":"GOTO 20","on_page":true}'

call $LIB $MAZE/text
# 10 GOTO 20
# ?? 20: nobody has typed this line
```

## Routes
Bodies are JSON. An error has an `error` code and a `message`. A list takes `?limit=`, and `?from=`
with the `next` of the page before.

| Route | Who | What it does |
|-|-|-|
| `POST /login` | anyone | Takes `name` and `password`, and returns a bearer `token` |
| `POST /logout` | any member | Ends the session |
| `POST /password` | any member | Takes `password` and `new_password`, and returns a new `token` |
| `POST /members` | librarian | Adds a volunteer, with a `name` and a `password` |
| `GET /members`, `DELETE /members/:id` | librarian | Lists members, or dismisses a volunteer |
| `POST /check-value` | librarian | Tries a `recipe` on a line's `number` and `text` |
| `POST /listings` | librarian | Takes a `title`, a `recipe` and `lines`, each a `number` and a `check` |
| `PUT /listings/:id/lines/:number` | librarian | Takes a `check`, and adds the line or **discards its readings** to start afresh |
| `DELETE /listings/:id/lines/:number`, `DELETE /listings/:id` | librarian | Removes a line or a listing |
| `POST /listings/:id/release` | librarian | Gives the text to the club, and ends all changes to it |
| `GET /listings`, `GET /listings/:id` | any member | Shows how many lines are at each stage |
| `POST /listings/:id/next` | volunteer | Returns the line to type, or 204 if there's none for them now |
| `POST /listings/:id/lines/:number/text` | volunteer | Takes the `text`, without the line's number, and `unsure` if they are. A match is submitted, and a mismatch returns `questions` |
| `POST /listings/:id/lines/:number/answer` | volunteer | Takes a question's `repair`, and whether it's `on_page` |
| `POST /listings/:id/lines/:number/keep` | volunteer | Submits the text although it doesn't match |
| `GET /listings/:id/text` | librarian, or any member once released | The listing as text. Each doubt is a line that starts with `??` |
| `GET /listings/:id/lines` | the same | The same as JSON |
| `GET /healthz` | anyone | Says whether the server is ready |

## Recipes
A check value is `start`, plus each counted character's code times its weight, modulo `modulus`.

| Field | Default | Meaning |
|-|-|-|
| `weights` | | One for each counted character in turn, starting over when they run out |
| `step` | 0 | Added to the weights each time that they start over. So `[1]` with a step of 1 weights by position |
| `start` | 0 | What the sum starts from |
| `modulus` | | From 2 to 2³² |
| `spaces` | `"all"` | Which spaces count: `"all"`, only the `"quoted"` ones, or none if `"skipped"` |
| `counts_number` | false | Whether the line's number and a space come before its text |
| `codes` | `[]` | The machine's codes where they aren't Unicode's, as in `[["£", 96]]` |

## What's proved, and what's only tested
The proofs are about calls that return, and trust the library's store and sign-in. They start from a
handler's parsed inputs. That each path reaches its handler, and that JSON is read and written
rightly, is only tested.

- **Every repair that's offered matches the printed check value,** by the formula above, down to
  which characters and codes count. Each undoes one mistake, and the search misses none that matches
  and spares the quoted spaces. Building the table of look-alikes is only tested, and so is that
  every repair that's found comes up as a question.
- **No repair is applied unconfirmed.** The draft or reading that's saved has exactly the text that
  the request typed, or named and said was on the page, or else the draft's text as it was. One that
  doesn't match is submitted only by `keep`. No other route makes a draft or a reading, and whoever
  holds a line can type it.
- **No repair adds, drops or moves a space inside quotation marks.** Readings that differ in such a
  space are judged to disagree. A line's text is one of its readings, written out unchanged.
- **A line has each doubt that applies, and no other.** A reading records truly whether its typist
  was unsure, whether it would match with a look-alike or with one quoted space more or fewer, and
  whether its repair had rivals. So one typist can't settle such a line. A typist who disagrees
  clears no doubt of the text that's used.
- **Under any recipe, one typist can't settle a line that's one quoted space short or over.** Nor
  can they settle one by taking the wrong repair for a single mistake. Other mistakes can still
  match the check value and go unmarked, such as a swap under a plain sum. NOTES.md lists them.
- **A line is settled just when it has no doubts.** With any, it waits for a second typist or has
  had one. No volunteer is told that there's nothing to type while a line that they haven't typed
  waits and isn't held. Only a settled line's corrections are counted, and they're its typists' own.
  Counting them, and ranking questions by the counts, are only tested.
- **The club's text has every line once, in order, and nothing else.** Each has a mark for each of
  its doubts, and the other reading if the typists disagree. A line in the JSON has the same text
  and doubts, but that the pages miss no line is only tested.
- **A second typist learns nothing of the first reading.** Adding or changing someone else's reading
  or draft makes no difference to the line that a volunteer is offered, their questions, a refusal
  of their text or answer, or a listing's counts. A line that waits for a second typist records who
  the first was, and nothing that they typed. Only the librarian, who can't type, or anyone after a
  release, can read the result. Once a typist's own reading is in, the counts and the order of
  questions can show that the line was settled. That the other routes give nothing away is only
  tested, with each kind of doubt and with a draft left behind. Nothing checks how long a reply
  takes.
- **No route lets anyone be both typists of a line, or alter a submitted reading.** Nor can one take
  a typist off a line or change its check value without discarding all of its work, change a
  listing's recipe, change a released listing's lines or readings, or undo a release.

The last of those, and that a line's stage and corrections follow from its readings, are also
checked on every change, for the rows that it edits. Rows that an earlier version saved aren't
checked again. Such a reading may have missed a look-alike for a quotation mark before a space, a
quoted space that the check value couldn't count, or a rival repair that wasn't offered. Marks aren't
saved, so a disputed line that an earlier version released may now have more of them.

Also only tested: the wording of questions, that the lowest open line is handed out first, when a
hold runs out, accounts, races, and that an accepted reading survives a crash or a disk fault.
test/run.stet puts the largest listing, recipe and line through the built server.

# Magazine Listing Typing Guide

An HTTP service that leads volunteers through retyping faded program listings. The librarian enters
a listing's line numbers, its printed check values and the recipe for them. Volunteers type the
lines that they're asked for, and a mismatch brings questions about misread, swapped or doubled
characters, ranked by earlier corrections. Ambiguous lines go to a second typist unseen, and the
club receives the text with every remaining doubt marked.

## Running it

    stet build
    LIBRARIAN_NAME=librarian LIBRARIAN_PASSWORD='a long password' tmp/main

It listens on 127.0.0.1:8080 and keeps its data in data/. `HOST`, `PORT` and `DATA` change those, and
`HOSTS` lists the names that it answers to. In another shell:

```sh
call() { curl -s -H "Authorization: Bearer $1" "127.0.0.1:8080$2" ${3:+--json "$3"}; }
field() { sed "s/.*\"$1\":\"\([^\"]*\)\".*/\1/"; }
log_in() { curl -s 127.0.0.1:8080/login --json "{\"name\":\"$1\",\"password\":\"$2\"}" | field token; }

LIB=$(log_in librarian 'a long password')
call $LIB /members '{"name":"ann","password":"another password"}'
MAZE=/listings/$(call $LIB /listings '{"title":"Maze",
  "recipe":{"weights":[1],"step":1,"modulus":1000,"spaces":"quoted"},
  "lines":[{"number":10,"check":335},{"number":20,"check":468}]}' | field id)

ANN=$(log_in ann 'another password')
call $ANN $MAZE/next '{}'
call $ANN $MAZE/lines/10/text '{"text":"GOTO 2O"}'
# … "You typed the capital letter O at column 7. Is it the digit zero on the page?" …
call $ANN $MAZE/lines/10/answer '{"repair":"GOTO 20","on_page":true}'

call $LIB $MAZE/text
# 10 GOTO 20
# ?? 20: nobody has typed this line
```

## Routes
Bodies are JSON. An error has an `error` code and a `message`. A list takes `?limit=`, and `?from=`
with the `next` of the page before.

| Route | Who | What it does |
|-|-|-|
| `POST /login` | anyone | Takes `name` and `password`, and returns a bearer `token` |
| `POST /logout` | any member | Ends the session |
| `POST /password` | any member | Takes `password` and `new_password`, and returns a new `token` |
| `POST /members` | librarian | Adds a volunteer, with a `name` and a `password` |
| `GET /members`, `DELETE /members/:id` | librarian | Lists members, or dismisses a volunteer |
| `POST /check-value` | librarian | Tries a `recipe` on a line's `number` and `text` |
| `POST /listings` | librarian | Takes a `title`, a `recipe` and `lines`, each a `number` and a `check` |
| `PUT /listings/:id/lines/:number` | librarian | Takes a `check`, and adds the line or **discards its readings** to start afresh |
| `DELETE /listings/:id/lines/:number`, `DELETE /listings/:id` | librarian | Removes a line or a listing |
| `POST /listings/:id/release` | librarian | Gives the text to the club, and ends all changes to it |
| `GET /listings`, `GET /listings/:id` | any member | Shows how many lines are at each stage |
| `POST /listings/:id/next` | volunteer | Returns the line to type, or 204 if there's none for them now |
| `POST /listings/:id/lines/:number/text` | volunteer | Takes the `text`, without the line's number, and `unsure` if they are. A match is submitted, and a mismatch returns `questions` |
| `POST /listings/:id/lines/:number/answer` | volunteer | Takes a question's `repair`, and whether it's `on_page` |
| `POST /listings/:id/lines/:number/keep` | volunteer | Submits the text although it doesn't match |
| `GET /listings/:id/text` | librarian, or any member once released | The listing as text. Each doubt is a line that starts with `??` |
| `GET /listings/:id/lines` | the same | The same as JSON |
| `GET /healthz` | anyone | Says whether the server is ready |

## Recipes
A check value is `start`, plus each counted character's code times its weight, modulo `modulus`.

| Field | Default | Meaning |
|-|-|-|
| `weights` | | One for each counted character in turn, starting over when they run out |
| `step` | 0 | Added to the weights each time that they start over. So `[1]` with a step of 1 weights by position |
| `start` | 0 | What the sum starts from |
| `modulus` | | From 2 to 2³² |
| `spaces` | `"all"` | Which spaces count: `"all"`, only the `"quoted"` ones, or none if `"skipped"` |
| `counts_number` | false | Whether the line's number and a space come before its text |
| `codes` | `[]` | The machine's codes where they aren't Unicode's, as in `[["£", 96]]` |

## What's proved, and what's only tested
Proved, for calls that return, and trusting the library's store and sign-in:
- **Every repair that's offered matches the printed check value.** The weighted sum follows the
  formula above. Choosing the characters and codes that go into it is only tested, and so is that
  no repair is missed.
- **No repair is applied unconfirmed.** After each step, a typist's text is exactly what they typed
  or confirmed, and one that doesn't match is submitted only if they keep it. Turning a request into
  that step, and saving its result, are only tested.
- **No repair adds, drops or moves a space inside quotation marks.** Readings that differ in such a
  space are judged to disagree. The text that's chosen for a line is one of its readings, and it's
  written out unchanged.
- **A line is judged clear only if it matches and a typist was sure of it.** Each doubt that's found
  gets a mark in the text. Noticing rival repairs, look-alikes and spaces that a recipe skips is
  only tested, as is fetching a line's readings.
- **There are only three ways to read what was typed.** A volunteer can read their own draft. Their
  request can learn whether a line is settled, and by which corrections, once their own reading is
  in. And the librarian, who can't type, or anyone after a release, can read the result. That
  nothing else gives a first reading away, such as the order of questions, is only tested.
- **No route lets anyone be both typists of a line, alter a submitted reading, type in a released
  listing or undo a release.** These are also checked on every change.

Only tested: the ranking and wording of questions, who is handed which line, accounts, races, and
that an accepted reading survives a crash or a disk fault. test/run.stet puts the largest listing,
recipe and line through the built server.

// The routes by which the librarian proofreads a listing before releasing it.
import error
import json { Json }
import server/http { Request, Response, Staff }
import server/private_rows { Private }
import server/verbs { Verbs }
import ./access { Recipient }
import ./line_text { LineNumber, LineText }
import ./lines { Line, Stage }
import ./paging { Wanted }
import ./ruling { Reason, Ruling }
import ./state { database, LineKey, State }
import ./verdict { differs_at, Doubt }

pub fn add_routes(edit router: http.Router<Text>) {
  router.read("GET /listings/:id/readings", list_readings)
  router.write("POST /listings/:id/query", query_listing)
  router.write("POST /listings/:id/lines/:number/query", query_line)
  router.write("PUT /listings/:id/lines/:number/ruling", put_ruling)
  router.write("DELETE /listings/:id/lines/:number/ruling", delete_ruling)
}

data Filter is http.Query { stage: Stage? }

data ReadingReply { text: LineText, unsure: Bool, matches: Bool }

// A ruling, as the librarian sends it and reads it back.
data RulingBody is Json { text: LineText, misprint: Reason? = none }

data LineReply {
  number: LineNumber,
  check: Int,
  stage: Stage,
  doubts: List<Doubt>,
  ruling: RulingBody?,
  readings: List<ReadingReply>,
  differs_at: Int?,
}

data LinePage is Json { lines: List<LineReply>, next: Text? }

fn list_readings(
  librarian: Staff<Text>,
  request: Request,
  id: Str,
  wanted: Wanted,
  filter: Filter,
) -> LinePage {
  database.read(request, state => {
    proofreader = access.proofreader_for(state, librarian, id)
    page = match filter.stage {
      some(stage) => state.lines
        .all_with_key(it => it.stage, (id, stage.name))
        .page(wanted.from, wanted.limit, (key, line) => line_reply(state, proofreader, key.1, line))
      none => state.lines.all()
        .under(id)
        .page(wanted.from, wanted.limit, (key, line) => line_reply(state, proofreader, key.1, line))
    }

    LinePage { lines: page.items, next: page.next }
  })
}

fn line_reply(state: State, proofreader: Recipient, number: LineNumber, line: Line) -> LineReply {
  printed = state.printed_line((proofreader.listing, number))
  readings = access.readings_of(state, proofreader, number)
  LineReply {
    number,
    check: line.check,
    stage: line.stage,
    doubts: access.verdict_on(state, proofreader, number).doubts,
    ruling: access.ruling_on(state, proofreader, number)
      .map(it => RulingBody { text: it.text, misprint: it.misprint }),
    readings: readings.map(it => ReadingReply {
      text: it.text,
      unsure: it.is_unsure,
      matches: printed.matches(it.text),
    }),
    differs_at: if readings is [first, second] {
      differs_at(printed.recipe, first.text, second.text)
    } else {
      none
    },
  }
}

fn query_listing(librarian: Staff<Text>, request: Request, id: Str) -> Response {
  database.write(request, librarian, (state, _) => {
    state.check_unreleased(id)
    query_all(edit state, id)
    http.empty(204)
  })
}

fn query_all(edit state: State, id: Str) {
  _ = state.listings.update(id, listing => { listing.is_queried = true })
  for key in state.lines.all().under(id).keys() { query(edit state, key) }
}

fn query_line(librarian: Staff<Text>, request: Request, id: Str, number: LineNumber) -> Response {
  database.write(request, librarian, (state, _) => {
    state.check_unreleased(id)
    query(edit state, (id, number))
    http.empty(204)
  })
}

// Fails with 404 if there's no such line.
fn query(edit state: State, key: LineKey) {
  state.lines.put(key, error.found(state.lines.get(key)).queried())
}

fn put_ruling(
  librarian: Staff<Text>,
  request: Request,
  id: Str,
  number: LineNumber,
  new: RulingBody,
) -> Response {
  database.write(request, librarian, (state, _) => {
    state.check_unreleased(id)
    rule(edit state, librarian, (id, number), Ruling { text: new.text, misprint: new.misprint })
    http.empty(204)
  })
}

pub fn rule(edit state: State, librarian: Staff<Text>, key: LineKey, ruling: Ruling) {
  // A ruling never alters anyone's work.
  claim identical(state.readings, (old state).readings)
    and identical(state.drafts, (old state).drafts)

  line = error.found(state.lines.get(key))
  if line.wants_typist() {
    fail error.conflict("this line is waiting for a typist", code: "awaits_typist")
  }

  if not ruling.fits(state.printed_line(key)) {
    fail if ruling.misprint is none {
      error.bad_request(
        "that doesn't match the check value, so it needs a misprint's reason",
        code: "mismatch",
      )
    } else {
      error.bad_request("that matches the check value, so there's no misprint", code: "no_misprint")
    }
  }

  readings = access.readings_of(state, access.proofreader_for(state, librarian, key.0), key.1)
  corrections =
    readings.filter(it => it.text == ruling.text).filter_map(it => it.correction?.mistake)
  state.lines.put(key, Line { ..line, stage: :ruled, corrections })
  state.rulings.put(key, Private(librarian.id, ruling))
}

fn delete_ruling(
  librarian: Staff<Text>,
  request: Request,
  id: Str,
  number: LineNumber,
) -> Response {
  database.write(request, librarian, (state, _) => {
    state.check_unreleased(id)
    withdraw(edit state, librarian, (id, number))
    http.empty(204)
  })
}

// The line is judged afresh and not put back as it was, since it may have been queried meanwhile.
fn withdraw(edit state: State, librarian: Staff<Text>, key: LineKey) {
  line = error.found(state.lines.get(key))
  if line.stage is not :ruled { fail error.not_found() }

  state.rulings.remove(key)
  proofreader = access.proofreader_for(state, librarian, key.0)
  judged = if access.verdict_on(state, proofreader, key.1).doubts.is_empty() {
    corrections =
      access.readings_of(state, proofreader, key.1).filter_map(it => it.correction?.mistake)
    Line { ..line, stage: :settled, corrections }
  } else {
    stage: Stage = if line.typists.size == 1 { :needs_second } else { :in_doubt }
    Line { ..line, stage, corrections: [] }
  }

  state.lines.put(key, judged)
}

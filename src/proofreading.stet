// The routes by which the librarian proofreads a listing before releasing it.
import error
import json { Json }
import server/http { Request, Response, Staff }
import server/private_rows { Private }
import server/verbs { Verbs }
import ./access { Recipient }
import ./agreement { differs_at }
import ./judging
import ./line_text { LineNumber, LineText }
import ./lines { Line, Stage }
import ./listings { NewCheck }
import ./paging { Wanted }
import ./reading { is_recheck_of, Reading }
import ./recipe { CheckValue, PrintedLine }
import ./ruling { Reason, Ruling }
import ./state { database, fits_readings, LineKey, State, upheld }
import ./verdict { Doubt }

pub fn add_routes(edit router: http.Router<Text>) {
  router.read("GET /listings/:id/readings", list_readings)
  router.write("POST /listings/:id/query", query_listing)
  router.write("POST /listings/:id/lines/:number/query", query_line)
  router.write("PUT /listings/:id/lines/:number/ruling", put_ruling)
  router.write("DELETE /listings/:id/lines/:number/ruling", delete_ruling)
  router.write("PUT /listings/:id/lines/:number/check", put_check)
}

data Filter is http.Query { stage: Stage? }

data ReadingReply { text: LineText, unsure: Bool, matches: Bool }

// A ruling, as the librarian sends it and reads it back.
data RulingBody is Json { text: LineText, misprint: Reason? = none }

data LineReply {
  number: LineNumber,
  check: Int,
  stage: Stage,
  doubts: List<Doubt>,
  ruling: RulingBody?,
  readings: List<ReadingReply>,
  differs_at: Int?,
}

data LinePage is Json { lines: List<LineReply>, next: Text? }

fn list_readings(
  librarian: Staff<Text>,
  request: Request,
  id: Str,
  wanted: Wanted,
  filter: Filter,
) -> LinePage {
  database.read(request, state => {
    proofreader = access.proofreader_for(state, librarian, id)
    page = match filter.stage {
      some(stage) => state.lines
        .all_with_key(it => it.stage, (id, stage.name))
        .page(wanted.from, wanted.limit, (key, line) => line_reply(state, proofreader, key.1, line))
      none => state.lines.all()
        .under(id)
        .page(wanted.from, wanted.limit, (key, line) => line_reply(state, proofreader, key.1, line))
    }

    LinePage { lines: page.items, next: page.next }
  })
}

fn line_reply(state: State, proofreader: Recipient, number: LineNumber, line: Line) -> LineReply {
  printed = state.printed_line((proofreader.listing, number))
  readings = access.readings_of(state, proofreader, number)
  LineReply {
    number,
    check: line.check,
    stage: line.stage,
    doubts: access.verdict_on(state, proofreader, number).doubts,
    ruling: access.ruling_on(state, proofreader, number)
      .map(it => RulingBody { text: it.text, misprint: it.misprint }),
    readings: readings.map(it => ReadingReply {
      text: it.text,
      unsure: it.is_unsure,
      matches: printed.matches(it.text),
    }),
    differs_at: if readings is [first, second] {
      differs_at(printed.recipe, first.text, second.text)
    } else {
      none
    },
  }
}

fn query_listing(librarian: Staff<Text>, request: Request, id: Str) -> Response {
  database.write(request, librarian, (state, _) => {
    state.check_unreleased(id)
    query_all(edit state, id)
    http.empty(204)
  })
}

fn query_all(edit state: State, id: Str) {
  claim succeeds
  claim every key: LineKey {
    was = (old state).lines.row(key)
    identical(state.lines.row(key), if key.0 == id { was?.queried() } else { was })
  }

  claim if (old state).is_valid() { state.is_valid() }

  _ = state.listings.update(id, listing => { listing.is_queried = true })
  keys = state.lines.all().under(id).keys()
  for done, key in keys {
    invariant if (old state).is_valid() { state.is_valid() }
    invariant every other: LineKey {
      was = (old state).lines.row(other)
      identical(state.lines.row(other), if keys[..done].has(other) { was?.queried() } else { was })
    }

    query(edit state, key)
  }
}

fn query_line(librarian: Staff<Text>, request: Request, id: Str, number: LineNumber) -> Response {
  database.write(request, librarian, (state, _) => {
    state.check_unreleased(id)
    query(edit state, (id, number))
    http.empty(204)
  })
}

// Fails with 404 if there's no such line.
fn query(edit state: State, key: LineKey) {
  claim succeeds == ((old state).lines.row(key) is not none)
  claim identical(state.lines.row(key), (old state).lines.row(key)?.queried())
  claim touches_only(old state, state, key) and identical(state.rulings, (old state).rulings)
  claim if (old state).is_valid() { state.is_valid() }

  line = error.found(state.lines.get(key))
  proof verdict.query_needs_two(
    state.saved_line(key),
    state.nth_reading(key, line.typists, 0),
    state.nth_reading(key, line.typists, 1),
  )
  state.lines.put(key, line.queried())
}

fn put_ruling(
  librarian: Staff<Text>,
  request: Request,
  id: Str,
  number: LineNumber,
  new: RulingBody,
) -> Response {
  database.write(request, librarian, (state, _) => {
    state.check_unreleased(id)
    rule(edit state, librarian, (id, number), Ruling { text: new.text, misprint: new.misprint })
    http.empty(204)
  })
}

pub fn rule(edit state: State, librarian: Staff<Text>, key: LineKey, ruling: Ruling) {
  // A ruling never alters a reading.
  claim touches_only(old state, state, key)

  // It's taken just when no typist is awaited, and it names a misprint if and only if it doesn't
  // match.
  claim succeeds
    == ((old state).lines.row(key)?.stage is some(:settled | :in_doubt | :ruled)
      and (old state).saved_line(key) is some(printed)
      and printed.matches_by_formula(ruling.text) == (ruling.misprint is none))

  // It's saved as it was given, and the line keeps all but its stage and corrections.
  claim if succeeds {
    state.saved_ruling(key) == ruling
      and (old state).lines.row(key) is some(was)
      and state.lines.row(key) is some(now)
      and now == Line { ..was, stage: :ruled, hold: none, corrections: now.corrections }
      and now.corrections
        == upheld(state.nth_reading(key, was.typists, 0), ruling)
          + upheld(state.nth_reading(key, was.typists, 1), ruling)
  }

  line = error.found(state.lines.get(key))
  if line.wants_typist() {
    fail error.conflict("this line is waiting for a typist", code: "awaits_typist")
  }

  if not ruling.fits(state.printed_line(key)) {
    fail if ruling.misprint is none {
      error.bad_request(
        "that doesn't match the check value, so it needs a misprint's reason",
        code: "mismatch",
      )
    } else {
      error.bad_request("that matches the check value, so there's no misprint", code: "no_misprint")
    }
  }

  readings = access.readings_of(state, access.proofreader_for(state, librarian, key.0), key.1)
  state.lines.put(key, judging.by_ruling(line, ruling, readings))
  state.rulings.put(key, Private(librarian.id, ruling))
}

fn delete_ruling(
  librarian: Staff<Text>,
  request: Request,
  id: Str,
  number: LineNumber,
) -> Response {
  database.write(request, librarian, (state, _) => {
    state.check_unreleased(id)
    withdraw(edit state, librarian, (id, number))
    http.empty(204)
  })
}

fn withdraw(edit state: State, librarian: Staff<Text>, key: LineKey) {
  claim touches_only(old state, state, key)
  claim succeeds
    == ((old state).lines.row(key)?.stage == :ruled and (old state).saved_line(key) is not none)

  // Only the line's stage and corrections change, and those now follow from its readings.
  claim if succeeds {
    state.rulings.row(key) is none
      and (old state).lines.row(key) is some(was)
      and state.lines.row(key) is some(now)
      and now == Line { ..was, stage: now.stage, corrections: now.corrections }
      and state.saved_line(key) is some(printed)
      and fits_readings(
        now,
        printed,
        state.nth_reading(key, now.typists, 0),
        state.nth_reading(key, now.typists, 1),
      )
  }

  claim if succeeds { state.is_valid_at(key) }
  claim if succeeds and (old state).is_valid() { state.is_valid() }

  line = error.found(state.lines.get(key))
  if line.stage is not :ruled { fail error.not_found() }

  readings = access.readings_of(state, access.proofreader_for(state, librarian, key.0), key.1)

  // The line isn't just put back as it was, since it may have been queried meanwhile.
  state.lines.put(key, judging.by_readings(line, state.printed_line(key), readings))
  state.rulings.remove(key)
  prove state.is_valid_at(key)
}

// Nothing calls this. It proves that a withdrawn ruling leaves no trace, even if it replaced
// another or the line was queried meanwhile, by comparing with a state where the librarian never
// ruled.
pub fn withdrawing_leaves_no_trace(
  edit state: State,
  librarian: Staff<Text>,
  key: LineKey,
  ruling: Ruling,
  replacement: Ruling?,
  is_queried_meanwhile: Bool,
) -> ProofOnly<Bool> {
  proved require state.is_valid() and state.rulings.row(key) is none
  claim if succeeds { result }

  var never_ruled = copy state
  rule(edit state, librarian, key, ruling)
  if is_queried_meanwhile {
    query(edit state, key)

    // allow(lost-edit): this state is only compared with the other.
    query(edit never_ruled, key)
  }

  if replacement is some(later) { rule(edit state, librarian, key, later) }
  withdraw(edit state, librarian, key)
  prove never_ruled.is_valid_at(key)
  prove state.is_valid_at(key)
  prove identical(state.saved_line(key), never_ruled.saved_line(key))
  prove state.lines.row(key) is some(now)
    and never_ruled.lines.row(key) is some(was)
    and now.stage is not :ruled
    and was.stage is not :ruled
    and now == Line { ..was, stage: now.stage, corrections: now.corrections }
  prove state.lines.row(key)?.stage == never_ruled.lines.row(key)?.stage
  proof_only(
    identical(state.lines.row(key), never_ruled.lines.row(key))
      and state.rulings.row(key) is none
      and touches_only(never_ruled, state, key)
  )
}

fn put_check(
  librarian: Staff<Text>,
  request: Request,
  id: Str,
  number: LineNumber,
  new: NewCheck,
) -> Response {
  claim before amend_check(_, _, key, check) {
    key.0 == id and key.1 == number and check == new.check
  }

  database.write(request, librarian, (state, _) => {
    state.check_unreleased(id)
    amend_check(edit state, librarian, (id, number), new.check)
    http.empty(204)
  })
}

pub fn amend_check(edit state: State, librarian: Staff<Text>, key: LineKey, check: CheckValue) {
  // No reading is lost or altered, and no other line is touched.
  claim only_rechecks(old state, state, key)

  claim succeeds
    == ((old state).rulings.row(key) is none
      and (old state).saved_line(key) is some(printed)
      and check < printed.recipe.modulus)

  claim if fails or (old state).lines.row(key)?.check == check { identical(state, old state) }

  // The line keeps its typists and its query, and loses its hold and its draft.
  claim if succeeds and (old state).lines.row(key) is some(was) and was.check != check {
    state.lines.row(key) is some(now)
      and now == Line { ..was, check, hold: none, stage: now.stage, corrections: now.corrections }
      and now.stage is not :ruled
      and state.drafts.row(key) is none
      and every typist in was.typists { is_rechecked(old state, state, key, typist) }
  }

  // Its stage and corrections follow from its readings and the new value.
  claim if succeeds and (old state).lines.row(key)?.check != check {
    state.lines.row(key) is some(now)
      and state.saved_line(key) is some(printed)
      and if now.typists.is_empty() {
        now.stage is :untyped
      } else {
        fits_readings(
          now,
          printed,
          state.nth_reading(key, now.typists, 0),
          state.nth_reading(key, now.typists, 1),
        )
      }
  }

  claim if succeeds and (old state).is_valid() { state.is_valid() }

  line = error.found(state.lines.get(key))
  if state.rulings.has(key) {
    fail error.conflict("withdraw this line's ruling first", code: "ruled")
  }

  printed = state.printed_line(key)
  listings.check_possible(printed.recipe, key.1, check)
  if check == line.check { return }

  proofreader = access.proofreader_for(state, librarian, key.0)
  for nth, reading in access.readings_of(state, proofreader, key.1) {
    invariant only_rechecks(old state, state, key)
    invariant every typist in line.typists[..nth] { is_rechecked(old state, state, key, typist) }
    invariant every typist: Text {
      line.typists[..nth].has(typist)
        or identical(
          state.rechecks.row((key.0, key.1, typist)),
          (old state).rechecks.row((key.0, key.1, typist)),
        )
    }

    typist = line.typists[nth]
    if not state.rechecks.has((key.0, key.1, typist)) {
      prove (old state).saved_reading(key, typist) == reading
      recheck = reading.recheck(printed)
      prove is_recheck_of(recheck, reading, printed)
      state.rechecks.insert((key.0, key.1, typist), Private(typist, recheck))
    }
  }

  rechecked = access.readings_of(state, proofreader, key.1)
  amended = Line { ..line, check, hold: none }
  state.lines.put(key, judging.by_readings(amended, PrintedLine { ..printed, check }, rechecked))
  state.drafts.remove(key)
  prove state.is_valid_at(key)
}

// Nothing differs but this line, its draft, and first rechecks of its readings.
spec fn only_rechecks(before: State, after: State, key: LineKey) -> Bool {
  after.lines.differs_only_at(before.lines, key)
    and after.drafts.differs_only_at(before.drafts, key)
    and identical(after.listings, before.listings)
    and identical(after.readings, before.readings)
    and identical(after.rulings, before.rulings)
    and every other: (Text, LineNumber, Text) {
      identical(after.rechecks.row(other), before.rechecks.row(other))
        or ((other.0, other.1) == key
          and before.rechecks.row(other) is none
          and before.readings.row(other) is not none
          and after.rechecks.row(other)?.owner == other.2)
    }
}

// The typist's reading has a recheck. If that's new, it's from the check value that the line had.
spec fn is_rechecked(before: State, after: State, key: LineKey, typist: Text) -> Bool {
  after.rechecks.row((key.0, key.1, typist)) is not none
    and if before.rechecks.row((key.0, key.1, typist)) is none {
      before.saved_reading(key, typist) is some(reading)
        and before.saved_line(key) is some(typed_for)
        and after.saved_recheck(key, typist) is some(recheck)
        and is_recheck_of(recheck, reading, typed_for)
    }
}

// Nothing calls this. It proves that a check value that's amended and put back leaves the same
// lines, each with the verdict that it had. The club's text is made from nothing else.
pub fn putting_back_restores_the_text(
  edit state: State,
  librarian: Staff<Text>,
  key: LineKey,
  check: CheckValue,
  recipient: Recipient,
  number: LineNumber,
) -> Bool {
  claim if succeeds { result }
  claim every other: LineKey {
    (state.lines.row(other) is none) == ((old state).lines.row(other) is none)
  }

  before = access.verdict_on(state, recipient, number)
  original = error.found(state.lines.get(key))
  amend_check(edit state, librarian, key, check)
  amend_check(edit state, librarian, key, original.check)
  prove identical(state.saved_line(key), (old state).saved_line(key))
  prove state.saved_line(key) is some(printed) and every nth in 0..2 {
    verdict.is_judged_alike(
      printed,
      (old state).nth_reading(key, original.typists, nth),
      state.nth_reading(key, original.typists, nth),
    )
  }

  proof verdict.unmatched_flags_are_ignored(
    state.saved_line(key),
    (old state).nth_reading(key, original.typists, 0),
    (old state).nth_reading(key, original.typists, 1),
    state.nth_reading(key, original.typists, 0),
    state.nth_reading(key, original.typists, 1),
    original.is_queried,
    state.listings.row(key.0)?.tiebreak() else :sure_typist,
  )
  access.verdict_on(state, recipient, number) == before
}

// Nothing differs but this line and its ruling. So no reading or draft is made, altered or removed.
spec fn touches_only(before: State, after: State, key: LineKey) -> Bool {
  after.lines.differs_only_at(before.lines, key)
    and after.rulings.differs_only_at(before.rulings, key)
    and identical(after.listings, before.listings)
    and identical(after.readings, before.readings)
    and identical(after.rechecks, before.rechecks)
    and identical(after.drafts, before.drafts)
}

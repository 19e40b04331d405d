// An amendment changes a line's check value, and keeps its readings.
part of proofreading

fn put_check(
  librarian: Staff<Text>,
  request: Request,
  id: Str,
  number: LineNumber,
  new: NewCheck,
) -> Response {
  claim before amend_check(_, _, key, check) {
    key.0 == id and key.1 == number and check == new.check
  }

  database.write(request, librarian, (state, _) => {
    state.check_unreleased(id)
    amend_check(edit state, librarian, (id, number), new.check)
    http.empty(204)
  })
}

pub fn amend_check(edit state: State, librarian: Staff<Text>, key: LineKey, check: CheckValue) {
  // No reading is lost or altered, and no other line is touched.
  claim only_rechecks(old state, state, key)

  claim succeeds
    == ((old state).rulings.row(key) is none
      and (old state).saved_line(key) is some(printed)
      and check < printed.recipe.modulus)

  claim if fails or (old state).lines.row(key)?.check == check { identical(state, old state) }

  // The line keeps its typists and its query, and loses its hold and its draft.
  claim if succeeds and (old state).lines.row(key) is some(was) and was.check != check {
    state.lines.row(key) is some(now)
      and now == Line { ..was, check, hold: none, stage: now.stage, corrections: now.corrections }
      and now.stage is not :ruled
      and state.drafts.row(key) is none
      and every typist in was.typists { is_rechecked(old state, state, key, typist) }
  }

  // Its stage and corrections follow from its readings and the new value.
  claim if succeeds and (old state).lines.row(key)?.check != check {
    state.lines.row(key) is some(now)
      and state.saved_line(key) is some(printed)
      and if now.typists.is_empty() {
        now.stage is :untyped
      } else {
        fits_readings(
          now,
          printed,
          state.nth_reading(key, now.typists, 0),
          state.nth_reading(key, now.typists, 1),
        )
      }
  }

  claim if succeeds and (old state).is_valid() { state.is_valid() }

  line = error.found(state.lines.get(key))
  if state.rulings.has(key) {
    fail error.conflict("withdraw this line's ruling first", code: "ruled")
  }

  printed = state.printed_line(key)
  listings.check_possible(printed.recipe, key.1, check)
  if check == line.check { return }

  proofreader = access.proofreader_for(state, librarian, key.0)
  for nth, reading in access.readings_of(state, proofreader, key.1) {
    invariant only_rechecks(old state, state, key)
    invariant every typist in line.typists[..nth] { is_rechecked(old state, state, key, typist) }
    invariant every typist: Text {
      line.typists[..nth].has(typist)
        or identical(
          state.rechecks.row(reading_key(key, typist)),
          (old state).rechecks.row(reading_key(key, typist)),
        )
    }

    typist = line.typists[nth]
    if not state.rechecks.has(reading_key(key, typist)) {
      prove (old state).saved_reading(key, typist) == reading
      recheck = reading.recheck(printed)
      prove is_recheck_of(recheck, reading, printed)
      state.rechecks.insert(reading_key(key, typist), Private(typist, recheck))
    }
  }

  rechecked = access.readings_of(state, proofreader, key.1)
  amended = Line { ..line, check, hold: none }
  state.lines.put(key, judging.by_readings(amended, PrintedLine { ..printed, check }, rechecked))
  state.drafts.remove(key)
  prove state.is_valid_at(key)
}

// Nothing differs but this line, its draft, and first rechecks of its readings.
spec fn only_rechecks(before: State, after: State, key: LineKey) -> Bool {
  after.lines.differs_only_at(before.lines, key)
    and after.drafts.differs_only_at(before.drafts, key)
    and identical(after.listings, before.listings)
    and identical(after.readings, before.readings)
    and identical(after.rulings, before.rulings)
    and every other: ReadingKey {
      identical(after.rechecks.row(other), before.rechecks.row(other))
        or (line_of(other) == key
          and before.rechecks.row(other) is none
          and before.readings.row(other) is not none
          and after.rechecks.row(other)?.owner == typist_of(other))
    }
}

// The typist's reading has a recheck. If that's new, it's from the check value that the line had.
spec fn is_rechecked(before: State, after: State, key: LineKey, typist: Text) -> Bool {
  after.rechecks.row(reading_key(key, typist)) is not none
    and if before.rechecks.row(reading_key(key, typist)) is none {
      before.saved_reading(key, typist) is some(reading)
        and before.saved_line(key) is some(typed_for)
        and after.saved_recheck(key, typist) is some(recheck)
        and is_recheck_of(recheck, reading, typed_for)
    }
}

// A ruling gives the club the librarian's text for a line, until it's withdrawn.
part of proofreading

// A ruling, as the librarian sends it and reads it back.
data RulingBody is Json { text: LineText, misprint: Reason? = none }

fn put_ruling(
  librarian: Staff<Text>,
  request: Request,
  id: Str,
  number: LineNumber,
  new: RulingBody,
) -> Response {
  database.write(request, librarian, (state, _) => {
    state.check_unreleased(id)
    rule(edit state, librarian, (id, number), Ruling { text: new.text, misprint: new.misprint })
    http.empty(204)
  })
}

pub fn rule(edit state: State, librarian: Staff<Text>, key: LineKey, ruling: Ruling) {
  // A ruling never alters a reading.
  claim touches_only(old state, state, key)

  // It's taken just when no typist is awaited, and it names a misprint if and only if it doesn't
  // match.
  claim succeeds
    == ((old state).lines.row(key)?.stage is some(:settled | :in_doubt | :ruled)
      and (old state).saved_line(key) is some(printed)
      and printed.matches_by_formula(ruling.text) == (ruling.misprint is none))

  // It's saved as it was given, and the line keeps all but its stage and corrections.
  claim if succeeds {
    state.saved_ruling(key) == ruling
      and (old state).lines.row(key) is some(was)
      and state.lines.row(key) is some(now)
      and now == Line { ..was, stage: :ruled, hold: none, corrections: now.corrections }
      and now.corrections
        == upheld(state.nth_reading(key, was.typists, 0), ruling)
          + upheld(state.nth_reading(key, was.typists, 1), ruling)
  }

  line = error.found(state.lines.get(key))
  if line.wants_typist() {
    fail error.conflict("this line is waiting for a typist", code: "awaits_typist")
  }

  if not ruling.fits(state.printed_line(key)) {
    fail if ruling.misprint is none {
      error.bad_request(
        "that doesn't match the check value, so it needs a misprint's reason",
        code: "mismatch",
      )
    } else {
      error.bad_request("that matches the check value, so there's no misprint", code: "no_misprint")
    }
  }

  readings = access.readings_of(state, access.proofreader_for(state, librarian, key.0), key.1)
  state.lines.put(key, judging.by_ruling(line, ruling, readings))
  state.rulings.put(key, Private(librarian.id, ruling))
}

fn delete_ruling(
  librarian: Staff<Text>,
  request: Request,
  id: Str,
  number: LineNumber,
) -> Response {
  database.write(request, librarian, (state, _) => {
    state.check_unreleased(id)
    withdraw(edit state, librarian, (id, number))
    http.empty(204)
  })
}

fn withdraw(edit state: State, librarian: Staff<Text>, key: LineKey) {
  claim touches_only(old state, state, key)
  claim succeeds
    == ((old state).lines.row(key)?.stage == :ruled and (old state).saved_line(key) is not none)

  // Only the line's stage and corrections change, and those now follow from its readings.
  claim if succeeds {
    state.rulings.row(key) is none
      and (old state).lines.row(key) is some(was)
      and state.lines.row(key) is some(now)
      and now == Line { ..was, stage: now.stage, corrections: now.corrections }
      and state.saved_line(key) is some(printed)
      and fits_readings(
        now,
        printed,
        state.nth_reading(key, now.typists, 0),
        state.nth_reading(key, now.typists, 1),
      )
  }

  claim if succeeds { state.is_valid_at(key) }
  claim if succeeds and (old state).is_valid() { state.is_valid() }

  line = error.found(state.lines.get(key))
  if line.stage is not :ruled { fail error.not_found() }

  readings = access.readings_of(state, access.proofreader_for(state, librarian, key.0), key.1)

  // The line isn't just put back as it was, since it may have been queried meanwhile.
  state.lines.put(key, judging.by_readings(line, state.printed_line(key), readings))
  state.rulings.remove(key)
}

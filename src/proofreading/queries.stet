// A query asks for a second typist, on one line or on all of a listing's.
part of proofreading

fn query_listing(librarian: Staff<Text>, request: Request, id: Str) -> Response {
  database.write(request, librarian, (state, _) => {
    state.check_unreleased(id)
    query_all(edit state, id)
    http.empty(204)
  })
}

fn query_all(edit state: State, id: Str) {
  claim succeeds
  claim every key: LineKey {
    was = (old state).lines.row(key)
    identical(state.lines.row(key), if key.0 == id { was?.queried() } else { was })
  }

  claim if (old state).is_valid() { state.is_valid() }

  _ = state.listings.update(id, listing => { listing.is_queried = true })
  keys = state.lines.all().under(id).keys()
  for done, key in keys {
    invariant if (old state).is_valid() { state.is_valid() }
    invariant every other: LineKey {
      was = (old state).lines.row(other)
      identical(state.lines.row(other), if keys[..done].has(other) { was?.queried() } else { was })
    }

    query(edit state, key)
  }
}

fn query_line(librarian: Staff<Text>, request: Request, id: Str, number: LineNumber) -> Response {
  database.write(request, librarian, (state, _) => {
    state.check_unreleased(id)
    query(edit state, (id, number))
    http.empty(204)
  })
}

// Fails with 404 if there's no such line.
fn query(edit state: State, key: LineKey) {
  claim succeeds == ((old state).lines.row(key) is not none)
  claim identical(state.lines.row(key), (old state).lines.row(key)?.queried())
  claim touches_only(old state, state, key) and identical(state.rulings, (old state).rulings)
  claim if (old state).is_valid() { state.is_valid() }

  line = error.found(state.lines.get(key))
  proof verdict.query_needs_two(
    state.saved_line(key),
    state.nth_reading(key, line.typists, 0),
    state.nth_reading(key, line.typists, 1),
  )
  state.lines.put(key, line.queried())
}

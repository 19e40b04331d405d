// These tests break each rule in `State.rules` on purpose. The routes never do, so nothing else
// would notice if a rule were weakened or removed.

import ./line_text { LineText }
import ./lines { Hold }

// Returns whether the rules let `who` make this edit. The librarian is "lib".
fn is_allowed(before: State, who: Str, make_edit: fn(edit State)) -> Bool {
  role = if who == "lib" { librarian_role } else { 0 }
  var after = copy before, tx = saved_state.fake_tx(who, Moment.epoch(), role)
  make_edit(edit after)
  saved_state.run_rules(before, after, edit tx)
  tx.broken_rule is none
}

fn add_listing(edit state: State) {
  recipe = Recipe { weights: [1], modulus: 256 }
  state.listings.insert("maze", Listing { title: "Maze", recipe })
  state.lines.insert(("maze", 10), Line { check: 65 })
}

fn with_listing() -> State {
  var state = State {}
  add_listing(edit state)
  state
}

test "only the librarian changes a listing" {
  expect is_allowed(State {}, "lib", state => add_listing(edit state))
  expect not is_allowed(State {}, "ann", state => add_listing(edit state))
  expect not is_allowed(with_listing(), "ann", state => state.listings.remove("maze"))
}

test "only the librarian enters lines and their check values" {
  (who, number) = (each("lib", "ann"), each(10, 20))
  expect is_allowed(with_listing(), who, state => state.lines.put(("maze", number), Line {
    check: 1,
  })) == (who == "lib")
}

fn held_by(typist: Str) -> State {
  var state = with_listing()
  state.lines.put(("maze", 10), Line { check: 65, hold: Hold { typist, until: Moment.epoch() } })
  state
}

fn put_reading(edit state: State, typist: Str, owner: Str, text: LineText = "A") {
  state.readings.put(("maze", 10, typist), Private(owner, Reading { text }))
}

test "a draft belongs to the volunteer who typed it" {
  owner = each("ann", "bo")
  draft = Private(owner, Draft { text: "B", is_unsure: false })
  expect is_allowed(held_by("ann"), "ann", state => state.drafts.put(("maze", 10), draft))
    == (owner == "ann")
}

test "a reading comes from the volunteer who holds its line" {
  (holder, who, typist, owner) =
    (each("ann", "bo"), each("ann", "bo"), each("ann", "bo"), each("ann", "bo"))
  expect is_allowed(held_by(holder), who, state => put_reading(edit state, typist, owner))
    == (holder == who and typist == who and owner == who)
  expect not is_allowed(held_by("lib"), "lib", state => put_reading(edit state, "lib", "lib"))
}

test "a reading is never altered, and only the librarian discards one" {
  var before = held_by("ann")
  put_reading(edit before, "ann", "ann")
  expect not is_allowed(
    before,
    each("ann", "lib"),
    state => put_reading(edit state, "ann", "ann", "B"),
  )
  expect not is_allowed(before, "ann", state => state.readings.remove(("maze", 10, "ann")))
  expect is_allowed(before, "lib", state => state.readings.remove(("maze", 10, "ann")))
}

test "a line has two typists at most, who are different people" {
  names = each("ann bo", "ann ann", "ann bo cy")
  line = Line { check: 65, typists: names.words().map(it => Text(it)) }
  expect is_allowed(with_listing(), "ann", state => state.lines.put(("maze", 10), line))
    == (names == "ann bo")
}

fn set_released(edit state: State, is_released: Bool) {
  _ = state.listings.update("maze", listing => { listing.is_released = is_released })
}

test "the readings of a released listing never change, and a release is final" {
  var before = held_by("ann")
  expect is_allowed(before, "lib", state => set_released(edit state, true))
  set_released(edit before, true)
  expect not is_allowed(before, "ann", state => put_reading(edit state, "ann", "ann"))
  expect not is_allowed(before, "lib", state => set_released(edit state, false))
  expect not is_allowed(before, "lib", state => state.listings.remove("maze"))

  put_reading(edit before, "ann", "ann")
  expect not is_allowed(before, "lib", state => state.readings.remove(("maze", 10, "ann")))
}

test "removing a line leaves nothing of it" {
  var state = with_listing()
  state.lines.put(("maze", 10), Line { check: 65, typists: ["ann"] })
  put_reading(edit state, "ann", "ann")
  state.drafts.put(("maze", 10), Private("bo", Draft { text: "B", is_unsure: false }))
  state.remove_line(("maze", 10))
  expect state.lines.size() + state.readings.size() + state.drafts.size() == 0
}

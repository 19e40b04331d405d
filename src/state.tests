// These tests break each rule in `State.rules` on purpose. The routes never do, so nothing else
// would notice if a rule were weakened or removed.

// Returns whether the rules let `who` make this edit. The librarian is "lib".
fn is_allowed(before: State, who: Str, make_edit: fn(edit State)) -> Bool {
  role = if who == "lib" { librarian_role } else { 0 }
  var after = copy before, tx = saved_state.fake_tx(who, Moment.epoch(), role)
  make_edit(edit after)
  saved_state.run_rules(before, after, edit tx)
  tx.broken_rule is none
}

fn add_listing(edit state: State) {
  recipe = Recipe { weights: [1], modulus: 256 }
  state.listings.insert("maze", Listing { title: "Maze", recipe })
  state.lines.insert(("maze", 10), Line { check: 65 })
}

fn with_listing() -> State {
  var state = State {}
  add_listing(edit state)
  state
}

test "only the librarian changes a listing" {
  expect is_allowed(State {}, "lib", state => add_listing(edit state))
  expect not is_allowed(State {}, "ann", state => add_listing(edit state))
  expect not is_allowed(with_listing(), "ann", state => state.listings.remove("maze"))
}

test "only the librarian enters lines and their check values" {
  (who, number) = (each("lib", "ann"), each(10, 20))
  expect is_allowed(with_listing(), who, state => state.lines.put(("maze", number), Line {
    check: 1,
  })) == (who == "lib")
}

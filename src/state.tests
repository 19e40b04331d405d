// These tests break each rule in `State.rules` on purpose. The routes never do, so nothing else
// would notice if a rule were weakened or removed.

// Returns whether the rules let `who` make this edit. The librarian is "lib".
fn is_allowed(before: State, who: Str, make_edit: fn(edit State)) -> Bool {
  role = if who == "lib" { librarian_role } else { 0 }
  var after = copy before, tx = saved_state.fake_tx(who, Moment.epoch(), role)
  make_edit(edit after)
  saved_state.run_rules(before, after, edit tx)
  tx.broken_rule is none
}

fn add_listing(edit state: State) { state.listings.insert("maze", Listing { title: "Maze" }) }

test "only the librarian changes a listing" {
  expect is_allowed(State {}, "lib", state => add_listing(edit state))
  expect not is_allowed(State {}, "ann", state => add_listing(edit state))
}

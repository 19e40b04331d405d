// These tests break each rule in `State.rules` on purpose. The routes never do, so nothing else
// would notice if a rule were weakened or removed.

import ./line_text { LineText }
import ./lines { Hold, Stage }
import ./reading { Correction }

// Returns the first rule that `who` would break by this edit. The librarian is "lib".
fn broken_rule(before: State, who: Str, make_edit: fn(edit State)) -> Text? {
  role = if who == "lib" { librarian_role } else { 0 }
  var after = copy before, tx = saved_state.fake_tx(who, Moment.epoch(), role)
  make_edit(edit after)
  saved_state.run_rules(before, after, edit tx)
  tx.broken_rule.map(it => Text(it.text()))
}

fn is_allowed(before: State, who: Str, make_edit: fn(edit State)) -> Bool {
  broken_rule(before, who, make_edit) is none
}

// An edit may break several rules, so each test names its own.
fn unless(is_fair: Bool, rule: Str) -> Text? {
  if is_fair { none } else { Text(rule) }
}

fn add_listing(edit state: State) {
  recipe = Recipe { weights: [1], modulus: 256 }
  state.listings.insert("maze", Listing { title: "Maze", recipe })
  state.lines.insert(("maze", 10), Line { check: 65 })
}

fn with_listing() -> State {
  var state = State {}
  add_listing(edit state)
  state
}

test "only the librarian changes a listing" {
  rule = "only the librarian changes a listing"
  expect is_allowed(State {}, "lib", state => add_listing(edit state))
  expect broken_rule(State {}, "ann", state => add_listing(edit state)) == rule
  expect broken_rule(with_listing(), "ann", state => state.listings.remove("maze")) == rule
}

test "only the librarian enters lines and their check values" {
  (who, number) = (each("lib", "ann"), each(10, 20))
  expect broken_rule(with_listing(), who, state => state.lines.put(("maze", number), Line {
    check: 1,
  })) == unless(who == "lib", "only the librarian enters lines and their check values")
}

fn edit_line(edit state: State, change: fn(edit Line)) {
  _ = state.lines.update(("maze", 10), change)
}

fn hold(edit state: State, typist: Str) {
  edit_line(edit state, line => { line.hold = Hold { typist, until: Moment.epoch() } })
}

fn held_by(typist: Str) -> State {
  var state = with_listing()
  hold(edit state, typist)
  state
}

fn put_reading(edit state: State, typist: Str, owner: Str, text: LineText = "B") {
  state.readings.put(("maze", 10, typist), Private(owner, Reading { text }))
}

fn left_in_doubt(line: Line, typist: Str) -> Line {
  stage: Stage = if line.typists.is_empty() { :needs_second } else { :in_doubt }
  Line { ..line.submitted_by(typist), stage }
}

// Adds a reading that doesn't match, and lists its typist.
fn submit(edit state: State, typist: Str, owner: Str) {
  put_reading(edit state, typist, owner)
  edit_line(edit state, line => { line = left_in_doubt(line, typist) })
}

fn typed_by(typists: [Str]) -> State {
  var state = with_listing()
  for typist in typists { submit(edit state, typist, typist) }
  state
}

fn put_draft(edit state: State, owner: Str) {
  state.drafts.put(("maze", 10), Private(owner, Draft { text: "B", is_unsure: false }))
}

test "a draft belongs to the volunteer who typed it" {
  owner = each("ann", "bob")
  expect broken_rule(held_by("ann"), "ann", state => put_draft(edit state, owner))
    == unless(owner == "ann", "a draft belongs to the volunteer who typed it")
}

test "a reading comes from the volunteer who holds its line" {
  rule = "a reading comes from the volunteer who holds its line"
  (holder, who, typist, owner) =
    (each("ann", "bob"), each("ann", "bob"), each("ann", "bob"), each("ann", "bob"))
  expect broken_rule(held_by(holder), who, state => submit(edit state, typist, owner))
    == unless(holder == who and typist == who and owner == who, rule)
  expect broken_rule(held_by("lib"), "lib", state => submit(edit state, "lib", "lib")) == rule
}

test "a reading is never altered, and only the librarian discards one" {
  rule = "a reading is never altered, and only the librarian discards one"
  (before, who) = (typed_by(["ann"]), each("ann", "lib"))
  expect broken_rule(before, who, state => put_reading(edit state, "ann", "ann", "C")) == rule
  expect broken_rule(before, who, state => {
    state.remove_line(("maze", 10))
    state.lines.insert(("maze", 10), Line { check: 65 })
  }) == unless(who == "lib", rule)
}

test "a line has two typists at most, who are different people" {
  names = each("ann bob", "ann ann", "ann bob cy")
  var before = typed_by(["ann"])
  hold(edit before, "bob")
  expect broken_rule(before, "bob", state => {
    submit(edit state, "bob", "bob")
    edit_line(edit state, line => { line.typists = names.words().map(it => Text(it)) })
  }) == unless(names == "ann bob", "a line has two typists at most, who are different people")
}

fn set_released(edit state: State, is_released: Bool) {
  _ = state.listings.update("maze", listing => {
    listing = Listing { ..listing.released(), is_released }
  })
}

test "the readings of a released listing never change, and a release is final" {
  rule = "the readings of a released listing never change"
  var before = held_by("ann")
  expect is_allowed(before, "lib", state => set_released(edit state, true))
  set_released(edit before, true)
  expect broken_rule(before, "ann", state => submit(edit state, "ann", "ann")) == rule
  expect broken_rule(before, "lib", state => set_released(edit state, false))
    == "a release is final"
  expect broken_rule(before, "lib", state => state.remove_listing("maze")) == "a release is final"

  submit(edit before, "ann", "ann")
  expect broken_rule(before, "lib", state => state.remove_line(("maze", 10))) == rule
}

test "a release never changes whose spacing is used, even if an earlier version made the first" {
  rule = "a release never changes whose spacing is used"
  (was, now) = (each(none, some(each(Tiebreak.all))), each(Tiebreak.all))
  var before = with_listing()
  if was is some(tiebreak) { release_with(edit before, tiebreak) }
  expect broken_rule(before, "lib", state => release_with(edit state, now))
    == unless(now == (was else :sure_typist), rule)
  expect broken_rule(State {}, "lib", state => {
    add_listing(edit state)
    release_with(edit state, now)
  }) == unless(now is :sure_typist, rule)
}

fn release_with(edit state: State, tiebreak_at_release: Tiebreak) {
  _ = state.listings.update("maze", listing => {
    listing = Listing { ..listing, is_released: true, tiebreak_at_release }
  })
}

test "the lines of a released listing never change" {
  rule = "the lines of a released listing never change"
  var before = with_listing()
  set_released(edit before, true)
  key: LineKey = ("maze", each(10, 20))
  expect broken_rule(before, "lib", state => state.lines.put(key, Line { check: 1 })) == rule
  expect broken_rule(before, "lib", state => state.remove_line(("maze", 10))) == rule
}

test "a line lists just those who typed it" {
  rule = "a line lists just those who typed it"
  expect broken_rule(held_by("ann"), "ann", state => put_reading(edit state, "ann", "ann")) == rule
  expect broken_rule(typed_by(["ann"]), "lib", state => state.readings.remove(("maze", 10, "ann")))
    == rule
}

test "a line's work is kept, or else discarded whole" {
  rule = "a line's work is kept, or else discarded whole"
  before = typed_by(["ann", "bob"])
  typists = each("", "ann", "bob ann").words().map(it => Text(it))
  expect broken_rule(before, "bob", state => edit_line(edit state, line => {
    line.typists = typists
  })) == rule

  expect broken_rule(before, "lib", state => edit_line(edit state, line => { line.check = 66 }))
    == rule
  expect broken_rule(before, "lib", state => state.lines.remove(("maze", 10))) == rule
  expect broken_rule(before, "lib", state => {
    state.readings.remove(("maze", 10, "bob"))
    state.lines.put(("maze", 10), Line { check: 65, stage: :needs_second, typists: ["ann"] })
  }) == rule

  var drafted = held_by("ann")
  put_draft(edit drafted, "ann")
  expect broken_rule(drafted, "lib", state => edit_line(edit state, line => { line.check = 66 }))
    == rule
}

test "a listing keeps its recipe while it has lines" {
  rule = "a listing keeps its recipe while it has lines"
  before = typed_by(["ann"])
  expect broken_rule(before, "lib", state => {
    _ = state.listings.update("maze", listing => { listing.recipe.start = 1 })
  }) == rule

  expect broken_rule(before, "lib", state => state.listings.remove("maze")) == rule
  expect is_allowed(before, "lib", state => state.remove_listing("maze"))
}

test "only the librarian queries a line, and nobody takes that back" {
  rule = "only the librarian queries a line, and nobody takes that back"
  var state = with_listing()
  who = each("lib", "ann")
  expect broken_rule(state, who, after => edit_line(edit after, line => { line = line.queried() }))
    == unless(who == "lib", rule)

  edit_line(edit state, line => { line = line.queried() })
  expect broken_rule(state, who, after => after.lines.put(("maze", 10), Line { check: 65 })) == rule
}

fn set_queried(edit state: State, is_queried: Bool) {
  _ = state.listings.update("maze", listing => { listing.is_queried = is_queried })
}

test "a listing's query is never taken back, and covers a line that's added" {
  var before = with_listing()
  set_queried(edit before, true)
  expect broken_rule(before, "lib", state => set_queried(edit state, false))
    == "a listing's query is never taken back"

  line = Line { check: 65, is_queried: each(false, true) }
  expect broken_rule(before, "lib", state => state.lines.insert(("maze", 20), line))
    == unless(line.is_queried, "a line that's added to a queried listing is queried")
}

const stage_rule = "a line's stage follows from its readings"

// Returns the rule that's broken if Bob's reading leaves the line at this stage.
fn judging(earlier: [Str], reading: Reading, stage: Stage, corrections: [Mistake] = []) -> Text? {
  var before = typed_by(earlier)
  hold(edit before, "bob")
  broken_rule(before, "bob", state => {
    state.readings.put(("maze", 10, "bob"), Private("bob", reading))
    edit_line(edit state, line => {
      line = Line { ..left_in_doubt(line, "bob"), stage, corrections: copy corrections }
    })
  })
}

test "a line's stage follows from its readings" {
  stage = each(Stage.all)
  expect judging([], Reading { text: "A" }, stage) == unless(stage is :settled, stage_rule)
  expect judging(["ann"], Reading { text: "A" }, stage) == unless(stage is :in_doubt, stage_rule)

  doubtful = each(
    Reading { text: "B" },
    Reading { text: "A", is_unsure: true },
    Reading { text: "A", has_look_alike: true },
  )

  expect judging([], doubtful, stage) == unless(stage is :needs_second, stage_rule)
}

test "a line's stage and typists don't change without a reading" {
  stage = each(Stage.all)
  if stage is not :ruled {  // The type Line doesn't allow a ruled line with no typist.
    restaged = Line { check: 65, stage }
    expect broken_rule(with_listing(), "bob", state => state.lines.put(("maze", 10), restaged))
      == unless(stage is :untyped, stage_rule)
  }

  expect broken_rule(typed_by(["ann"]), "bob", state => {
    edit_line(edit state, line => { line.stage = stage })
  }) == unless(stage is :needs_second, stage_rule)

  expect broken_rule(typed_by(["ann"]), "bob", state => {
    edit_line(edit state, line => { line = Line { ..left_in_doubt(line, "bob"), stage } })
  }) == stage_rule
}

test "a line that one typist settled doesn't stay settled once it's queried" {
  var before = with_listing()
  put_reading(edit before, "ann", "ann", "A")
  edit_line(edit before, line => { line = Line { ..line.submitted_by("ann"), stage: :settled } })
  stage = each(Stage.all)
  expect broken_rule(before, "lib", state => {
    edit_line(edit state, line => { line = Line { ..line, is_queried: true, stage } })
  }) == unless(stage is :needs_second, stage_rule)
}

test "a settled line has its typists' corrections, and no others" {
  mistake = Mistake { kind: :misread, typed: ['4'], printed: ['A'] }
  repaired = Reading { text: "A", correction: Correction { mistake, had_rivals: false } }
  count = each(0..3)
  corrections = List.filled(count, mistake)
  expect judging([], repaired, :settled, corrections) == unless(count == 1, stage_rule)
  expect judging([], Reading { text: "A" }, :settled, corrections) == unless(count == 0, stage_rule)
}

test "removing a line leaves nothing of it" {
  var state = with_listing()
  state.lines.put(("maze", 10), Line { check: 65, typists: ["ann"] })
  put_reading(edit state, "ann", "ann")
  put_recheck(edit state)
  state.drafts.put(("maze", 10), Private("bob", Draft { text: "B", is_unsure: false }))
  state.remove_line(("maze", 10))
  expect state.lines.size() + state.readings.size() + state.drafts.size() == 0
  expect state.rechecks.size() == 0
}

fn put_ruling(edit state: State, ruling: Ruling) {
  state.rulings.put(("maze", 10), Private("lib", ruling))
}

fn rule_on_line(edit state: State, ruling: Ruling = Ruling { text: "A" }) {
  put_ruling(edit state, ruling)
  edit_line(edit state, line => { line.stage = :ruled })
}

test "only the librarian changes a ruling, and only before the release" {
  (who, is_released) = (each("lib", "ann"), each(false, true))
  rule = if is_released {
    "the rulings of a released listing never change"
  } else {
    "only the librarian changes a ruling"
  }

  var before = typed_by(["ann", "bob"])
  rule_on_line(edit before)
  set_released(edit before, is_released)
  expect broken_rule(before, who, state => put_ruling(edit state, Ruling {
    text: " A",
    misprint: "torn",
  })) == unless(who == "lib" and not is_released, rule)
}

test "a ruling never replaces an awaited typist" {
  expect is_allowed(typed_by(["ann", "bob"]), "lib", state => rule_on_line(edit state))
  expect broken_rule(typed_by(["ann"]), "lib", state => rule_on_line(edit state))
    == "a ruling never replaces an awaited typist"
}

test "a line is ruled just when it has a ruling that fits it" {
  rule = "a line is ruled just when it has a ruling that fits it"
  var before = typed_by(["ann", "bob"])
  expect broken_rule(before, "lib", state => put_ruling(edit state, Ruling { text: "A" })) == rule

  rule_on_line(edit before)
  unfit = each(Ruling { text: "B" }, Ruling { text: "A", misprint: "torn" })
  expect broken_rule(before, "lib", state => put_ruling(edit state, unfit)) == rule
  expect broken_rule(before, "lib", state => state.rulings.remove(("maze", 10))) == rule
  expect broken_rule(before, "lib", state => edit_line(edit state, line => {
    line.stage = :in_doubt
  })) == rule

  expect is_allowed(before, "lib", state => state.remove_listing("maze"))
}

test "a ruled line has no correction but those that gave its text" {
  mistake = Mistake { kind: :misread, typed: ['4'], printed: ['A'] }
  expect broken_rule(typed_by(["ann", "bob"]), "lib", state => {
    rule_on_line(edit state)
    edit_line(edit state, line => { line.corrections = [mistake] })
  }) == stage_rule
}

fn put_recheck(edit state: State, typist: Str = "ann", owner: Str = "ann", is_open: Bool = false) {
  recheck = Recheck { has_look_alike: is_open, has_unchecked_space: false }
  state.rechecks.put(("maze", 10, typist), Private(owner, recheck))
}

// No reading matches the new value, so the line's stage is still right.
fn change_check(edit state: State) {
  edit_line(edit state, line => { line = Line { ..line, check: 67, hold: none } })
}

test "a check value changes only with every reading rechecked, and no hold, draft or ruling left" {
  rule = "a line's work is kept, or else discarded whole"
  var drafted = typed_by(["ann"])
  hold(edit drafted, "bob")
  put_draft(edit drafted, "bob")
  left = each("nothing", "reading", "hold", "draft")
  expect broken_rule(drafted, "lib", state => {
    change_check(edit state)
    if left != "reading" { put_recheck(edit state) }
    if left != "draft" { state.drafts.remove(("maze", 10)) }
    if left == "hold" { hold(edit state, "bob") }
  }) == unless(left == "nothing", rule)

  var ruled = typed_by(["ann", "bob"])
  rule_on_line(edit ruled, Ruling { text: "B", misprint: "torn" })
  expect broken_rule(ruled, "lib", state => {
    change_check(edit state)
    for typist in ["ann", "bob"] { put_recheck(edit state, typist, typist) }
  }) == rule
}

test "a recheck comes with an amended check value, and lasts as long as its reading" {
  rule = "a recheck comes with an amended check value, and lasts as long as its reading"
  var before = typed_by(["ann"])
  expect broken_rule(before, "lib", state => put_recheck(edit state)) == rule
  expect broken_rule(before, "lib", state => {
    change_check(edit state)
    put_recheck(edit state, owner: "lib")
  }) == rule

  put_recheck(edit before)
  expect broken_rule(before, "lib", state => state.rechecks.remove(("maze", 10, "ann"))) == rule
  typist = each("ann", "bob")
  expect broken_rule(before, "lib", state => {
    change_check(edit state)
    put_recheck(edit state, typist, typist, is_open: true)
  }) == rule

  expect is_allowed(before, "lib", state => state.remove_line(("maze", 10)))
  expect broken_rule(before, "lib", state => {
    state.remove_line(("maze", 10))
    put_recheck(edit state)
  }) == "a line's work is kept, or else discarded whole"
}

test "a rechecked reading is judged by its recheck" {
  (is_open, stage) = (each(false, true), each(Stage.settled, Stage.needs_second))
  expect broken_rule(typed_by(["ann"]), "lib", state => {
    put_recheck(edit state, is_open: is_open)
    edit_line(edit state, line => { line = Line { ..line, check: 66, stage } })
  }) == unless(is_open == (stage is :needs_second), stage_rule)
}

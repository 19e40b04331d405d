// Shows that the librarian can undo a ruling or an amendment. Nothing calls this code.
part of proofreading

// A withdrawn ruling leaves no trace, even if it replaced another or the line was queried
// meanwhile. This compares with a state where the librarian never ruled.
pub fn withdrawing_leaves_no_trace(
  edit state: State,
  librarian: Staff<Text>,
  key: LineKey,
  ruling: Ruling,
  replacement: Ruling?,
  is_queried_meanwhile: Bool,
) -> ProofOnly<Bool> {
  proved require state.is_valid() and state.rulings.row(key) is none
  claim if succeeds { result }

  var never_ruled = copy state
  rule(edit state, librarian, key, ruling)
  if is_queried_meanwhile {
    query(edit state, key)

    // allow(lost-edit): this state is only compared with the other.
    query(edit never_ruled, key)
  }

  if replacement is some(later) { rule(edit state, librarian, key, later) }
  withdraw(edit state, librarian, key)
  prove never_ruled.is_valid_at(key)
  prove state.is_valid_at(key)
  prove identical(state.saved_line(key), never_ruled.saved_line(key))
  prove state.lines.row(key) is some(now)
    and never_ruled.lines.row(key) is some(was)
    and now.stage is not :ruled
    and was.stage is not :ruled
    and now == Line { ..was, stage: now.stage, corrections: now.corrections }
  prove state.lines.row(key)?.stage == never_ruled.lines.row(key)?.stage
  proof_only(
    identical(state.lines.row(key), never_ruled.lines.row(key))
      and state.rulings.row(key) is none
      and touches_only(never_ruled, state, key)
  )
}

// A check value that's amended and put back leaves the same lines, each with the verdict that it
// had. The club's text is made from nothing else.
pub fn putting_back_restores_the_text(
  edit state: State,
  librarian: Staff<Text>,
  key: LineKey,
  check: CheckValue,
  recipient: Recipient,
  number: LineNumber,
) -> Bool {
  claim if succeeds { result }
  claim every other: LineKey {
    (state.lines.row(other) is none) == ((old state).lines.row(other) is none)
  }

  before = access.verdict_on(state, recipient, number)
  original = error.found(state.lines.get(key))
  amend_check(edit state, librarian, key, check)
  amend_check(edit state, librarian, key, original.check)
  prove identical(state.saved_line(key), (old state).saved_line(key))
  prove state.saved_line(key) is some(printed) and every nth in 0..2 {
    verdict.is_judged_alike(
      printed,
      (old state).nth_reading(key, original.typists, nth),
      state.nth_reading(key, original.typists, nth),
    )
  }

  proof verdict.unmatched_flags_are_ignored(
    state.saved_line(key),
    (old state).nth_reading(key, original.typists, 0),
    (old state).nth_reading(key, original.typists, 1),
    state.nth_reading(key, original.typists, 0),
    state.nth_reading(key, original.typists, 1),
    original.is_queried,
    state.listings.row(key.0)?.tiebreak() else :sure_typist,
  )
  access.verdict_on(state, recipient, number) == before
}

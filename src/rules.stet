// The rules that every change to the stored data has to pass, by subject. `State.rules` calls each
// group, and state.tests breaks each rule.
part of state

inline fn rules_on_listings(before: State, after: State, edit tx: Tx) {
  State { listings, lines, .. } = after
  by_librarian = tx.role >= librarian_role

  only_librarian = listings.all_changes(before.listings, (_, _, _) => by_librarian)
  kept_only_librarian = tx.keeps_rule("only the librarian changes a listing", only_librarian)
  proved require kept_only_librarian

  same_checks =
    lines.all_changes(before.lines, (_, was, now) => by_librarian or was?.check == now?.check)
  kept_same_checks =
    tx.keeps_rule("only the librarian enters lines and their check values", same_checks)
  proved require kept_same_checks

  same_recipe = listings.all_changes(before.listings, (id, was, now) => match (was, now) {
    (some(earlier), some(later)) => earlier.recipe == later.recipe
    (some(_), none) => lines.count_under(id) == 0
    (none, _) => true
  })

  kept_same_recipe = tx.keeps_rule("a listing keeps its recipe while it has lines", same_recipe)
  proved require kept_same_recipe
}

inline fn rules_on_releases(before: State, after: State, edit tx: Tx) {
  State { listings, lines, readings, rulings, .. } = after

  stays_released = listings.all_changes(before.listings, (_, was, now) => {
    was?.is_released != true or now?.is_released == true
  })

  kept_stays_released = tx.keeps_rule("a release is final", stays_released)
  proved require kept_stays_released

  same_tiebreak = listings.all_changes(before.listings, (_, was, now) => match (was, now) {
    (some(earlier), some(later)) => earlier.tiebreak() == later.tiebreak()
    (none, some(added)) => added.tiebreak() is :sure_typist
    (_, none) => true
  })

  kept_same_tiebreak = tx.keeps_rule("a release never changes whose spacing is used", same_tiebreak)
  proved require kept_same_tiebreak

  readings_before_release = readings.all_changes(before.readings, ((id, _, _), _, _) => {
    before.listings.get(id)?.is_released == false
  })

  kept_readings_before_release =
    tx.keeps_rule("the readings of a released listing never change", readings_before_release)
  proved require kept_readings_before_release

  lines_before_release = lines.all_changes(before.lines, ((id, _), _, _) => {
    before.listings.get(id)?.is_released != true
  })

  kept_lines_before_release =
    tx.keeps_rule("the lines of a released listing never change", lines_before_release)
  proved require kept_lines_before_release

  rulings_before_release = rulings.all_changes(before.rulings, ((id, _), _, _) => {
    before.listings.get(id)?.is_released == false
  })

  kept_rulings_before_release =
    tx.keeps_rule("the rulings of a released listing never change", rulings_before_release)
  proved require kept_rulings_before_release
}

inline fn rules_on_typing(before: State, after: State, edit tx: Tx) {
  State { lines, drafts, readings, .. } = after
  by_librarian = tx.role >= librarian_role

  own_drafts =
    drafts.all_changes(before.drafts, (_, _, now) => now is none or now?.owner == tx.user_id)
  kept_own_drafts = tx.keeps_rule("a draft belongs to the volunteer who typed it", own_drafts)
  proved require kept_own_drafts

  own_readings = readings.all_changes(before.readings, ((id, number, typist), was, now) => {
    was is not none
      or (not by_librarian
        and typist == tx.user_id
        and now?.owner == typist
        and before.lines.get((id, number))?.is_held_by(typist) == true)
  })

  kept_own_readings =
    tx.keeps_rule("a reading comes from the volunteer who holds its line", own_readings)
  proved require kept_own_readings

  readings_are_final = readings.all_changes(before.readings, (_, was, now) => {
    was is none or (now is none and by_librarian)
  })

  kept_readings_are_final = tx.keeps_rule(
    "a reading is never altered, and only the librarian discards one",
    readings_are_final,
  )
  proved require kept_readings_are_final

  two_typists = lines.all_new_values(
    before.lines,
    line => line.typists,
    typists => {
      typists.size < 2 or (typists.size == 2 and typists[0] != typists[1])
    },
  )
  kept_two_typists =
    tx.keeps_rule("a line has two typists at most, who are different people", two_typists)
  proved require kept_two_typists

  // A reading that its line didn't list would be left out of the verdict.
  readings_listed = readings.all_changes(before.readings, ((id, number, typist), _, now) => {
    (now is not none) == (lines.get((id, number))?.typists.has(typist) == true)
  })

  kept_readings_listed = tx.keeps_rule("a line lists just those who typed it", readings_listed)
  proved require kept_readings_listed
}

// What becomes of a line's work when its check value is amended, or it's entered again or removed.
inline fn rules_on_amendments(before: State, after: State, edit tx: Tx) {
  State { lines, readings, rechecks, .. } = after

  work_kept_whole = lines.all_changes(before.lines, (key, was, now) => match was {
    some(earlier) => after.keeps_work(key, earlier, now) or after.has_discarded(key, earlier)
    none => true
  })

  kept_work_whole = tx.keeps_rule("a line's work is kept, or else discarded whole", work_kept_whole)
  proved require kept_work_whole

  rechecks_follow = rechecks.all_changes(before.rechecks, (key, was, now) => match now {
    some(recheck) => was is none
      and recheck.owner == typist_of(key)
      and readings.has(key)
      and before.lines.get(line_of(key))?.check != lines.get(line_of(key))?.check
    none => not readings.has(key)
  })

  kept_rechecks_follow = tx.keeps_rule(
    "a recheck comes with an amended check value, and lasts as long as its reading",
    rechecks_follow,
  )
  proved require kept_rechecks_follow
}

fn State.keeps_work(self, key: LineKey, was: Line, now: Line?) -> Bool {
  now is some(line)
    and (line.check == was.check or @suits_new_check(key, line))
    and line.typists.first_items(was.typists.size) == was.typists
}

// Drafts and rulings were guided by the check value, so they can't outlast it. A reading can, once
// it's rechecked.
fn State.suits_new_check(self, key: LineKey, line: Line) -> Bool {
  line.hold is none
    and not @drafts.has(key)
    and not @rulings.has(key)
    and line.typists.all(typist => @rechecks.has(reading_key(key, typist)))
}

fn State.has_discarded(self, key: LineKey, was: Line) -> Bool {
  not @drafts.has(key)
    and not @rulings.has(key)
    and was.typists.all(typist => not @readings.has(reading_key(key, typist)))
    and was.typists.all(typist => not @rechecks.has(reading_key(key, typist)))
}

inline fn rules_on_queries(before: State, after: State, edit tx: Tx) {
  State { listings, lines, .. } = after
  by_librarian = tx.role >= librarian_role

  queries_stay = lines.all_changes(before.lines, (_, was, now) => match now {
    some(line) => line.is_queried == (was?.is_queried == true) or (line.is_queried and by_librarian)
    none => true
  })

  kept_queries_stay =
    tx.keeps_rule("only the librarian queries a line, and nobody takes that back", queries_stay)
  proved require kept_queries_stay

  stays_queried = listings.all_changes(before.listings, (_, was, now) => {
    was?.is_queried != true or now?.is_queried != false
  })

  kept_stays_queried = tx.keeps_rule("a listing's query is never taken back", stays_queried)
  proved require kept_stays_queried

  later_lines_queried = lines.all_changes(before.lines, ((id, _), was, now) => {
    was is not none or now?.is_queried != false or listings.get(id)?.is_queried != true
  })

  kept_later_lines_queried =
    tx.keeps_rule("a line that's added to a queried listing is queried", later_lines_queried)
  proved require kept_later_lines_queried
}

inline fn rules_on_stages(before: State, after: State, edit tx: Tx) {
  State { lines, .. } = after

  stages_follow = lines.all_changes(before.lines, (key, was, now) => match now {
    some(line) =>
      only_hold_differs(was, line) or is_just_queried(was, line) or after.has_right_stage(key, line)
    none => true
  })

  kept_stages_follow = tx.keeps_rule("a line's stage follows from its readings", stages_follow)
  proved require kept_stages_follow
}

inline fn rules_on_rulings(before: State, after: State, edit tx: Tx) {
  State { lines, rulings, .. } = after
  by_librarian = tx.role >= librarian_role

  librarian_rules = rulings.all_changes(before.rulings, (_, _, _) => by_librarian)
  kept_librarian_rules = tx.keeps_rule("only the librarian changes a ruling", librarian_rules)
  proved require kept_librarian_rules

  no_typist_replaced = rulings.all_changes(before.rulings, (key, _, now) => {
    now is none or before.lines.get(key)?.stage is some(:settled | :in_doubt | :ruled)
  })

  kept_no_typist_replaced =
    tx.keeps_rule("a ruling never replaces an awaited typist", no_typist_replaced)
  proved require kept_no_typist_replaced

  rulings_fit = rulings.all_changes(before.rulings, (key, _, _) => after.agrees_with_ruling(key))
    and lines.all_changes(before.lines, (key, was, now) => {
      (was?.stage == :ruled) == (now?.stage == :ruled) or after.agrees_with_ruling(key)
    })

  kept_rulings_fit =
    tx.keeps_rule("a line is ruled just when it has a ruling that fits it", rulings_fit)
  proved require kept_rulings_fit
}

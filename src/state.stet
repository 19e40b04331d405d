// The stored data, and the rules that every change to it has to pass.
part stages

import error
import server/private_rows { Private }
import server/saved_state { Tx }
import server/store
import ./earlier_versions { Tiebreak }
import ./line_text { LineNumber }
import ./lines { Line }
import ./mistakes { Mistake }
import ./reading { Draft, Reading, Recheck }
import ./recipe { PrintedLine, Recipe }
import ./repairs { Precedent }
import ./ruling { Ruling }
import ./verdict

// Volunteers have role 0.
pub const librarian_role = 1

pub type Title = Text where 1 <= it.char_count() <= 200

// Releasing a listing gives its text to every member, and ends its typing. Querying it queries each
// line that it has, and `is_queried` is kept for those that are entered later.
pub data Listing {
  title: Title,
  recipe: Recipe,
  is_released: Bool = false,
  is_queried: Bool = false,

  // This version always releases with `sure_typist`. The default is the allowance for a listing
  // that an earlier version released.
  tiebreak_at_release: Tiebreak = :first_typist,
}

pub fn Listing.tiebreak(self) -> Tiebreak {
  if @is_released { @tiebreak_at_release } else { :sure_typist }
}

pub fn Listing.released(self) -> Listing {
  Listing { ..self, is_released: true, tiebreak_at_release: @tiebreak() }
}

// A listing's id and a line's number.
pub type LineKey = (Text, LineNumber)

pub data LineIndexes {
  waiting: store.Index<Text>,          // by listing
  holder: store.Index<(Text, Text)>,   // by listing and typist
  stage: store.Index<(Text, Text)>,    // by listing and the stage's name
  mistake: store.Index<(Text, Text)>,  // by what was typed and what was printed
  mistake_kind: store.Index<Text>,     // by the kind's name
}

pub LineIndexes is store.Indexes<LineKey, Line> {
  fn add_keys(edit self, key: LineKey, line: Line) {
    claim every id: Text {
      @waiting.has(id)
        == ((old @waiting).has(id) or (id == key.0 and line.stage is :untyped | :needs_second))
    }

    claim every held: (Text, Text) {
      @holder.has(held)
        == ((old @holder).has(held) or (held.0 == key.0 and line.hold?.typist == held.1))
    }

    // Only a settled or a ruled line's corrections rank questions.
    claim if line.stage is not :settled and line.stage is not :ruled {
      identical(@mistake, old @mistake) and identical(@mistake_kind, old @mistake_kind)
    }

    (listing, _) = key
    if line.wants_typist() { @waiting.add(listing) }
    if line.hold is some(hold) { @holder.add_unique((listing, hold.typist)) }
    @stage.add((listing, line.stage.name))
    for mistake in line.corrections {
      @mistake.add(index_key(mistake))
      @mistake_kind.add(mistake.kind.name)
    }
  }
}

fn index_key(mistake: Mistake) -> (Text, Text) {
  (Text.from_chars(mistake.typed), Text.from_chars(mistake.printed))
}

pub type State {
  pub listings: store.Table<Text, Listing> = store.Table(),
  pub lines: store.Table<LineKey, Line, store.InMemory, LineIndexes> = store.Table(),

  // These belong to their typists, and only access.stet and the rules can look inside them. A
  // draft is that of whoever holds the line. A reading's key is its listing, its line's number and
  // its typist.
  pub drafts: store.Table<LineKey, Private<Draft>> = store.Table(),
  pub readings: store.Table<(Text, LineNumber, Text), Private<Reading>> = store.Table(),

  // A reading is never altered, so its recheck is kept beside it, under the same key. It's made
  // when the line's check value is first amended. A reading with none was typed for the present
  // value.
  pub rechecks: store.Table<(Text, LineNumber, Text), Private<Recheck>> = store.Table(),

  // A ruling is hidden in the same way, since it would tell a typist as much as a reading does.
  pub rulings: store.Table<LineKey, Private<Ruling>> = store.Table(),
}

pub State is store.Tables

pub const database = saved_state.Database<State>.new()

// These say what's saved, for claims. A claim never runs, so it may look at anyone's work. A
// proof's text has no limit on its size and a key's does, hence the tests of that.
pub spec fn State.saved_line(self, key: LineKey) -> PrintedLine? {
  if key.0.size > Size.max_items() { return none }
  PrintedLine {
    recipe: (try @listings.row(key.0)).recipe,
    number: key.1,
    check: (try @lines.row(key)).check,
  }
}

pub spec fn State.saved_draft(self, key: LineKey, typist: Text) -> Draft? {
  (try @drafts.row(key)).read(private_rows.read_as(typist))
}

pub spec fn State.saved_reading(self, key: LineKey, typist: Text) -> Reading? {
  if max(key.0.size, typist.size) > Size.max_items() { return none }
  (try @readings.row((key.0, key.1, typist))).read(private_rows.read_as(typist))
}

pub spec fn State.saved_recheck(self, key: LineKey, typist: Text) -> Recheck? {
  if max(key.0.size, typist.size) > Size.max_items() { return none }
  (try @rechecks.row((key.0, key.1, typist))).read(private_rows.read_as(typist))
}

pub spec fn State.judged_reading(self, key: LineKey, typist: Text) -> Reading? {
  (try @saved_reading(key, typist)).with_recheck(@saved_recheck(key, typist))
}

pub spec fn State.saved_ruling(self, key: LineKey) -> Ruling? {
  stored = try @rulings.row(key)
  stored.read(private_rows.read_as(stored.owner))
}

// The reading of a line's first or second typist, as it's judged.
pub spec fn State.nth_reading(self, key: LineKey, typists: [Text], nth: Int) -> Reading? {
  @judged_reading(key, try typists.get(nth))
}

// Fails with 404 if there's no such line.
pub fn State.printed_line(self, key: LineKey) -> PrintedLine {
  claim if succeeds { identical(some(result), @saved_line(key)) } else { @saved_line(key) is none }

  (id, number) = key
  recipe = error.found(@listings.get(id)).recipe
  PrintedLine { recipe, number, check: error.found(@lines.get(key)).check }
}

// Fails with 404 if there's no such listing, and with 409 if it has been released.
pub fn State.check_unreleased(self, id: Str) {
  if error.found(@listings.get(id)).is_released {
    fail error.conflict("this listing has been released", code: "released")
  }
}

// Removes a line, if it's there, with all that was typed for it, and its ruling.
pub fn State.remove_line(edit self, key: LineKey) {
  claim @lines.row(key) is none
  claim if (old self).lines.row(key) is some(line) { @has_nothing_of(key, line) }
  claim @has_same_readings_but_for(old self, key) and @only_removes_readings_under(old self, key.0)
  claim if (old self).is_valid() { @is_valid() }

  line = @lines.get(key) else return
  for done, typist in line.typists {
    invariant every earlier in line.typists[..done] {
      @readings.row((key.0, key.1, earlier)) is none
        and @rechecks.row((key.0, key.1, earlier)) is none
    }

    @readings.remove((key.0, key.1, typist))
    @rechecks.remove((key.0, key.1, typist))
  }

  @drafts.remove(key)
  @rulings.remove(key)
  @lines.remove(key)
}

pub fn State.remove_listing(edit self, id: Str) {
  claim every key: LineKey {
    if key.0 == id {
      @lines.row(key) is none
        and if (old self).lines.row(key) is some(line) { @has_nothing_of(key, line) }
    } else {
      identical(@lines.row(key), (old self).lines.row(key))
    }
  }

  claim @only_removes_readings_under(old self, id)

  keys = @lines.all().under(id).keys()
  for done, key in keys {
    invariant @only_removes_readings_under(old self, id)
    invariant every other: LineKey {
      if keys[..done].has(other) {
        @lines.row(other) is none
          and if (old self).lines.row(other) is some(line) { @has_nothing_of(other, line) }
      } else {
        identical(@lines.row(other), (old self).lines.row(other))
      }
    }

    @remove_line(key)
  }

  @listings.remove(id)
}

spec fn State.only_removes_readings_under(self, before: State, id: Str) -> Bool {
  every key: (Text, LineNumber, Text) {
    @has_same_reading(before, key)
      or (key.0 == id and @readings.row(key) is none and @rechecks.row(key) is none)
  }
}

spec fn State.has_same_readings_but_for(self, before: State, line_key: LineKey) -> Bool {
  every key: (Text, LineNumber, Text) {
    (key.0, key.1) == line_key or @has_same_reading(before, key)
  }
}

spec fn State.has_same_reading(self, before: State, key: (Text, LineNumber, Text)) -> Bool {
  identical(@readings.row(key), before.readings.row(key))
    and identical(@rechecks.row(key), before.rechecks.row(key))
}

spec fn State.has_nothing_of(self, key: LineKey, line: Line) -> Bool {
  @drafts.row(key) is none and @rulings.row(key) is none and every typist in line.typists {
    @readings.row((key.0, key.1, typist)) is none and @rechecks.row((key.0, key.1, typist)) is none
  }
}

pub type Lines = store.Table<LineKey, Line, store.InMemory, LineIndexes>

// Counts the corrections in all of the club's listings.
pub fn precedent(lines: Lines, mistake: Mistake) -> Precedent {
  Precedent {
    same: lines.count_by(it => it.mistake, index_key(mistake)),
    same_kind: lines.count_by(it => it.mistake_kind, mistake.kind.name),
  }
}

pub State is saved_state.Stored {
  keeps_members = true

  fn rules(before: State, after: State, edit tx: Tx) {
    // A new table won't compile until it's listed here.
    State { listings, lines, drafts, readings, rechecks, rulings } = after
    by_librarian = tx.role >= librarian_role

    only_librarian = listings.all_changes(before.listings, (_, _, _) => by_librarian)
    kept_only_librarian = tx.keeps_rule("only the librarian changes a listing", only_librarian)
    proved require kept_only_librarian

    same_checks =
      lines.all_changes(before.lines, (_, was, now) => by_librarian or was?.check == now?.check)
    kept_same_checks =
      tx.keeps_rule("only the librarian enters lines and their check values", same_checks)
    proved require kept_same_checks

    own_drafts =
      drafts.all_changes(before.drafts, (_, _, now) => now is none or now?.owner == tx.user_id)
    kept_own_drafts = tx.keeps_rule("a draft belongs to the volunteer who typed it", own_drafts)
    proved require kept_own_drafts

    own_readings = readings.all_changes(before.readings, ((id, number, typist), was, now) => {
      was is not none
        or (not by_librarian
          and typist == tx.user_id
          and now?.owner == typist
          and before.lines.get((id, number))?.is_held_by(typist) == true)
    })

    kept_own_readings =
      tx.keeps_rule("a reading comes from the volunteer who holds its line", own_readings)
    proved require kept_own_readings

    readings_are_final = readings.all_changes(before.readings, (_, was, now) => {
      was is none or (now is none and by_librarian)
    })

    kept_readings_are_final = tx.keeps_rule(
      "a reading is never altered, and only the librarian discards one",
      readings_are_final,
    )
    proved require kept_readings_are_final

    before_release = readings.all_changes(before.readings, ((id, _, _), _, _) => {
      before.listings.get(id)?.is_released == false
    })

    kept_before_release =
      tx.keeps_rule("the readings of a released listing never change", before_release)
    proved require kept_before_release

    stays_released = listings.all_changes(before.listings, (_, was, now) => {
      was?.is_released != true or now?.is_released == true
    })

    kept_stays_released = tx.keeps_rule("a release is final", stays_released)
    proved require kept_stays_released

    same_tiebreak = listings.all_changes(before.listings, (_, was, now) => match (was, now) {
      (some(earlier), some(later)) => earlier.tiebreak() == later.tiebreak()
      (none, some(added)) => added.tiebreak() is :sure_typist
      (_, none) => true
    })

    kept_same_tiebreak =
      tx.keeps_rule("a release never changes whose spacing is used", same_tiebreak)
    proved require kept_same_tiebreak

    two_typists = lines.all_new_values(
      before.lines,
      line => line.typists,
      typists => {
        typists.size < 2 or (typists.size == 2 and typists[0] != typists[1])
      },
    )
    kept_two_typists =
      tx.keeps_rule("a line has two typists at most, who are different people", two_typists)
    proved require kept_two_typists

    // A reading that its line didn't list would be left out of the verdict.
    readings_listed = readings.all_changes(before.readings, ((id, number, typist), _, now) => {
      (now is not none) == (lines.get((id, number))?.typists.has(typist) == true)
    })

    kept_readings_listed = tx.keeps_rule("a line lists just those who typed it", readings_listed)
    proved require kept_readings_listed

    work_kept_whole = lines.all_changes(before.lines, (key, was, now) => match was {
      some(earlier) => after.keeps_work(key, earlier, now) or after.has_discarded(key, earlier)
      none => true
    })

    kept_work_whole =
      tx.keeps_rule("a line's work is kept, or else discarded whole", work_kept_whole)
    proved require kept_work_whole

    rechecks_follow = rechecks.all_changes(before.rechecks, (key, was, now) => match now {
      some(recheck) => was is none
        and recheck.owner == key.2
        and readings.has(key)
        and before.lines.get((key.0, key.1))?.check != lines.get((key.0, key.1))?.check
      none => not readings.has(key)
    })

    kept_rechecks_follow = tx.keeps_rule(
      "a recheck comes with an amended check value, and lasts as long as its reading",
      rechecks_follow,
    )
    proved require kept_rechecks_follow

    same_recipe = listings.all_changes(before.listings, (id, was, now) => match (was, now) {
      (some(earlier), some(later)) => earlier.recipe == later.recipe
      (some(_), none) => lines.count_under(id) == 0
      (none, _) => true
    })

    kept_same_recipe = tx.keeps_rule("a listing keeps its recipe while it has lines", same_recipe)
    proved require kept_same_recipe

    lines_before_release = lines.all_changes(before.lines, ((id, _), _, _) => {
      before.listings.get(id)?.is_released != true
    })

    kept_lines_before_release =
      tx.keeps_rule("the lines of a released listing never change", lines_before_release)
    proved require kept_lines_before_release

    queries_stay = lines.all_changes(before.lines, (_, was, now) => match now {
      some(line) =>
        line.is_queried == (was?.is_queried == true) or (line.is_queried and by_librarian)
      none => true
    })

    kept_queries_stay =
      tx.keeps_rule("only the librarian queries a line, and nobody takes that back", queries_stay)
    proved require kept_queries_stay

    stays_queried = listings.all_changes(before.listings, (_, was, now) => {
      was?.is_queried != true or now?.is_queried != false
    })

    kept_stays_queried = tx.keeps_rule("a listing's query is never taken back", stays_queried)
    proved require kept_stays_queried

    later_lines_queried = lines.all_changes(before.lines, ((id, _), was, now) => {
      was is not none or now?.is_queried != false or listings.get(id)?.is_queried != true
    })

    kept_later_lines_queried =
      tx.keeps_rule("a line that's added to a queried listing is queried", later_lines_queried)
    proved require kept_later_lines_queried

    stages_follow = lines.all_changes(before.lines, (key, was, now) => match now {
      some(line) => only_hold_differs(was, line)
        or is_just_queried(was, line)
        or after.has_right_stage(key, line)
      none => true
    })

    kept_stages_follow = tx.keeps_rule("a line's stage follows from its readings", stages_follow)
    proved require kept_stages_follow

    librarian_rules = rulings.all_changes(before.rulings, ((id, _), _, _) => {
      by_librarian and before.listings.get(id)?.is_released == false
    })

    kept_librarian_rules = tx.keeps_rule(
      "only the librarian changes a ruling, and only before the release",
      librarian_rules,
    )
    proved require kept_librarian_rules

    no_typist_replaced = rulings.all_changes(before.rulings, (key, _, now) => {
      now is none or before.lines.get(key)?.stage is some(:settled | :in_doubt | :ruled)
    })

    kept_no_typist_replaced =
      tx.keeps_rule("a ruling never replaces an awaited typist", no_typist_replaced)
    proved require kept_no_typist_replaced

    rulings_fit = rulings.all_changes(before.rulings, (key, _, _) => after.agrees_with_ruling(key))
      and lines.all_changes(before.lines, (key, was, now) => {
        (was?.stage == :ruled) == (now?.stage == :ruled) or after.agrees_with_ruling(key)
      })

    kept_rulings_fit =
      tx.keeps_rule("a line is ruled just when it has a ruling that fits it", rulings_fit)
    proved require kept_rulings_fit

    if not tx.skips_proof {
      proved require if before.is_valid() { after.is_valid() }
    }
  }
}

fn State.keeps_work(self, key: LineKey, was: Line, now: Line?) -> Bool {
  now is some(line)
    and (line.check == was.check or @suits_new_check(key, line))
    and line.typists.first_items(was.typists.size) == was.typists
}

// Drafts and rulings were guided by the check value, so they can't outlast it. A reading can, once
// it's rechecked.
fn State.suits_new_check(self, key: LineKey, line: Line) -> Bool {
  line.hold is none
    and not @drafts.has(key)
    and not @rulings.has(key)
    and line.typists.all(typist => @rechecks.has((key.0, key.1, typist)))
}

fn State.has_discarded(self, key: LineKey, was: Line) -> Bool {
  not @drafts.has(key)
    and not @rulings.has(key)
    and was.typists.all(typist => not @readings.has((key.0, key.1, typist)))
    and was.typists.all(typist => not @rechecks.has((key.0, key.1, typist)))
}

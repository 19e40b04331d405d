// The stored data, and the rules that every change to it has to pass.
part rules, stages

import error
import server/private_rows { Private }
import server/saved_state { Tx }
import server/store
import ./earlier_versions { Tiebreak }
import ./line_text { LineNumber }
import ./lines { Line }
import ./mistakes { Mistake }
import ./reading { Draft, Reading, Recheck }
import ./recipe { PrintedLine, Recipe }
import ./repairs { Precedent }
import ./ruling { Ruling }
import ./verdict

// Volunteers have role 0.
pub const librarian_role = 1

pub type Title = Text where 1 <= it.char_count() <= 200

// Releasing a listing gives its text to every member, and ends its typing. Querying it queries each
// line that it has, and `is_queried` is kept for those that are entered later.
pub data Listing {
  title: Title,
  recipe: Recipe,
  is_released: Bool = false,
  is_queried: Bool = false,

  // This version always releases with `sure_typist`. The default is the allowance for a listing
  // that an earlier version released.
  tiebreak_at_release: Tiebreak = :first_typist,
}

pub fn Listing.tiebreak(self) -> Tiebreak {
  if @is_released { @tiebreak_at_release } else { :sure_typist }
}

pub fn Listing.released(self) -> Listing {
  Listing { ..self, is_released: true, tiebreak_at_release: @tiebreak() }
}

// A listing's id and a line's number.
pub type LineKey = (Text, LineNumber)

// A line's key and then its typist's id. A reading's recheck has the same key.
pub type ReadingKey = (Text, LineNumber, Text)

pub fn reading_key(line: LineKey, typist: Str) -> ReadingKey {
  claim line_of(result) == line and typist_of(result) == typist

  (line.0, line.1, typist)
}

pub fn line_of(key: ReadingKey) -> LineKey { (key.0, key.1) }

pub fn typist_of(key: ReadingKey) -> Str { key.2 }

pub data LineIndexes {
  waiting: store.Index<Text>,          // by listing
  holder: store.Index<(Text, Text)>,   // by listing and typist
  stage: store.Index<(Text, Text)>,    // by listing and the stage's name
  mistake: store.Index<(Text, Text)>,  // by what was typed and what was printed
  mistake_kind: store.Index<Text>,     // by the kind's name
}

pub LineIndexes is store.Indexes<LineKey, Line> {
  fn add_keys(edit self, key: LineKey, line: Line) {
    claim every id: Text {
      @waiting.has(id)
        == ((old @waiting).has(id) or (id == key.0 and line.stage is :untyped | :needs_second))
    }

    claim every held: (Text, Text) {
      @holder.has(held)
        == ((old @holder).has(held) or (held.0 == key.0 and line.hold?.typist == held.1))
    }

    // Only a settled or a ruled line's corrections rank questions.
    claim if line.stage is not :settled and line.stage is not :ruled {
      identical(@mistake, old @mistake) and identical(@mistake_kind, old @mistake_kind)
    }

    (listing, _) = key
    if line.wants_typist() { @waiting.add(listing) }
    if line.hold is some(hold) { @holder.add_unique((listing, hold.typist)) }
    @stage.add((listing, line.stage.name))
    for mistake in line.corrections {
      @mistake.add(index_key(mistake))
      @mistake_kind.add(mistake.kind.name)
    }
  }
}

fn index_key(mistake: Mistake) -> (Text, Text) {
  (Text.from_chars(mistake.typed), Text.from_chars(mistake.printed))
}

pub type State {
  pub listings: store.Table<Text, Listing> = store.Table(),
  pub lines: store.Table<LineKey, Line, store.InMemory, LineIndexes> = store.Table(),

  // These belong to their typists, and only access.stet and the rules can look inside them. A
  // draft is that of whoever holds the line.
  pub drafts: store.Table<LineKey, Private<Draft>> = store.Table(),
  pub readings: store.Table<ReadingKey, Private<Reading>> = store.Table(),

  // A reading is never altered, so its recheck is kept beside it, under the same key. It's made
  // when the line's check value is first amended. A reading with none was typed for the present
  // value.
  pub rechecks: store.Table<ReadingKey, Private<Recheck>> = store.Table(),

  // A ruling is hidden in the same way, since it would tell a typist as much as a reading does.
  pub rulings: store.Table<LineKey, Private<Ruling>> = store.Table(),
}

pub State is store.Tables

pub const database = saved_state.Database<State>.new()

// These say what's saved, for claims. A claim never runs, so it may look at anyone's work. A
// proof's text has no limit on its size and a key's does, hence the tests of that.
pub spec fn State.saved_line(self, key: LineKey) -> PrintedLine? {
  if key.0.size > Size.max_items() { return none }
  PrintedLine {
    recipe: (try @listings.row(key.0)).recipe,
    number: key.1,
    check: (try @lines.row(key)).check,
  }
}

pub spec fn State.saved_draft(self, key: LineKey, typist: Text) -> Draft? {
  (try @drafts.row(key)).read(private_rows.read_as(typist))
}

pub spec fn State.saved_reading(self, key: LineKey, typist: Text) -> Reading? {
  if max(key.0.size, typist.size) > Size.max_items() { return none }
  (try @readings.row(reading_key(key, typist))).read(private_rows.read_as(typist))
}

pub spec fn State.saved_recheck(self, key: LineKey, typist: Text) -> Recheck? {
  if max(key.0.size, typist.size) > Size.max_items() { return none }
  (try @rechecks.row(reading_key(key, typist))).read(private_rows.read_as(typist))
}

pub spec fn State.judged_reading(self, key: LineKey, typist: Text) -> Reading? {
  (try @saved_reading(key, typist)).with_recheck(@saved_recheck(key, typist))
}

pub spec fn State.saved_ruling(self, key: LineKey) -> Ruling? {
  stored = try @rulings.row(key)
  stored.read(private_rows.read_as(stored.owner))
}

// The reading of a line's first or second typist, as it's judged.
pub spec fn State.nth_reading(self, key: LineKey, typists: [Text], nth: Int) -> Reading? {
  @judged_reading(key, try typists.get(nth))
}

// Fails with 404 if there's no such line.
pub fn State.printed_line(self, key: LineKey) -> PrintedLine {
  claim if succeeds { identical(some(result), @saved_line(key)) } else { @saved_line(key) is none }

  (id, number) = key
  recipe = error.found(@listings.get(id)).recipe
  PrintedLine { recipe, number, check: error.found(@lines.get(key)).check }
}

// Fails with 404 if there's no such listing, and with 409 if it has been released.
pub fn State.check_unreleased(self, id: Str) {
  if error.found(@listings.get(id)).is_released {
    fail error.conflict("this listing has been released", code: "released")
  }
}

// Removes a line, if it's there, with all that was typed for it, and its ruling.
pub fn State.remove_line(edit self, key: LineKey) {
  claim @lines.row(key) is none
  claim if (old self).lines.row(key) is some(line) { @has_nothing_of(key, line) }

  // `remove_listing` needs a long search without these three.
  claim @lines.differs_only_at((old self).lines, key)
  claim @drafts.differs_only_at((old self).drafts, key)
  claim @rulings.differs_only_at((old self).rulings, key)

  claim @has_same_readings_but_for(old self, key) and @only_removes_readings_under(old self, key.0)
  claim if (old self).is_valid() { @is_valid() }

  line = @lines.get(key) else return
  for typist in line.typists {
    @readings.remove(reading_key(key, typist))
    @rechecks.remove(reading_key(key, typist))
  }

  @drafts.remove(key)
  @rulings.remove(key)
  @lines.remove(key)
}

pub fn State.remove_listing(edit self, id: Str) {
  claim every key: LineKey {
    if key.0 == id {
      @lines.row(key) is none
        and if (old self).lines.row(key) is some(line) { @has_nothing_of(key, line) }
    } else {
      identical(@lines.row(key), (old self).lines.row(key))
    }
  }

  claim @only_removes_readings_under(old self, id)

  keys = @lines.all().under(id).keys()
  for done, key in keys {
    invariant @only_removes_readings_under(old self, id)
    invariant every other: LineKey {
      if keys[..done].has(other) {
        @lines.row(other) is none
          and if (old self).lines.row(other) is some(line) { @has_nothing_of(other, line) }
      } else {
        identical(@lines.row(other), (old self).lines.row(other))
      }
    }

    @remove_line(key)
  }

  @listings.remove(id)
}

spec fn State.only_removes_readings_under(self, before: State, id: Str) -> Bool {
  every key: ReadingKey {
    @has_same_reading(before, key)
      or (key.0 == id and @readings.row(key) is none and @rechecks.row(key) is none)
  }
}

spec fn State.has_same_readings_but_for(self, before: State, line_key: LineKey) -> Bool {
  every key: ReadingKey { line_of(key) == line_key or @has_same_reading(before, key) }
}

spec fn State.has_same_reading(self, before: State, key: ReadingKey) -> Bool {
  identical(@readings.row(key), before.readings.row(key))
    and identical(@rechecks.row(key), before.rechecks.row(key))
}

spec fn State.has_nothing_of(self, key: LineKey, line: Line) -> Bool {
  @drafts.row(key) is none and @rulings.row(key) is none and every typist in line.typists {
    @readings.row(reading_key(key, typist)) is none
      and @rechecks.row(reading_key(key, typist)) is none
  }
}

pub type Lines = store.Table<LineKey, Line, store.InMemory, LineIndexes>

// Counts the corrections in all of the club's listings.
pub fn precedent(lines: Lines, mistake: Mistake) -> Precedent {
  Precedent {
    same: lines.count_by(it => it.mistake, index_key(mistake)),
    same_kind: lines.count_by(it => it.mistake_kind, mistake.kind.name),
  }
}

pub State is saved_state.Stored {
  keeps_members = true

  fn rules(before: State, after: State, edit tx: Tx) {
    // A new table won't compile until it's listed here, as a reminder to give it rules.
    State { listings: _, lines: _, drafts: _, readings: _, rechecks: _, rulings: _ } = after

    rules_on_listings(before, after, edit tx)
    rules_on_releases(before, after, edit tx)
    rules_on_typing(before, after, edit tx)
    rules_on_amendments(before, after, edit tx)
    rules_on_queries(before, after, edit tx)
    rules_on_stages(before, after, edit tx)
    rules_on_rulings(before, after, edit tx)

    if not tx.skips_proof {
      proved require if before.is_valid() { after.is_valid() }
    }
  }
}

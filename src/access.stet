// Who may type, and who may see what was typed. Routes have no other way into a draft, a reading
// or a ruling.
import error
import server/http { SignedIn, Staff }
import server/private_rows
import server/saved_state { Tx }
import ./earlier_versions { Tiebreak }
import ./judging
import ./line_text { LineNumber }
import ./lines { Line }
import ./reading { Draft, Reading }
import ./recipe { PrintedLine }
import ./ruling { Ruling }
import ./state { librarian_role, LineKey, reading_key, State }
import ./verdict { Verdict }

// The volunteer that a change is made for, who may type in the listing that it's about.
pub check Typist { pub readonly id: Text }

// The librarian can see every reading, so could never be a second typist who hasn't.
// Nor could anyone, once the listing is released.
pub fn typist_for(state: State, tx: Tx, listing: Str) -> Typist {
  claim if succeeds { result.id == tx.user_id and tx.role < librarian_role }
  claim if succeeds { state.listings.row(listing)?.is_released == false }

  if tx.role >= librarian_role {
    fail error.forbidden("a librarian can't type", code: "not_a_volunteer")
  }

  state.check_unreleased(listing)
  Typist { id: tx.user_id }
}

pub fn own_draft(state: State, typist: Typist, key: LineKey) -> Draft? {
  claim if result is not none { state.drafts.row(key)?.owner == typist.id }

  stored = try state.drafts.get(key)
  stored.read(private_rows.read_as(typist.id))
}

// Returns the line with the stage and corrections that its typists' readings give it. That's all
// that a typist's request learns of another's reading, and only once their own is in.
pub fn judged_line(state: State, typist: Typist, key: LineKey, line: Line) -> Line {
  proved require state.readings.row(reading_key(key, typist.id)) is not none
  claim if succeeds {
    result == Line { ..line, stage: result.stage, corrections: result.corrections }
  }

  claim if succeeds and not line.typists.is_empty() {
    (first, second) =
      (state.nth_reading(key, line.typists, 0), state.nth_reading(key, line.typists, 1))
    (every id in line.typists { state.saved_reading(key, id) is not none })
      and line.typists.size <= 2
      and state.saved_line(key) is some(printed)
      and judging.is_judged(result, printed, first, second)
  }

  readings = line.typists.map(it => any_reading(state, key, it))
  judging.by_readings(line, state.printed_line(key), readings)
}

// Someone who may see all of a listing's readings, because they can't type in it.
pub check Recipient { pub readonly listing: Text }

pub fn recipient_for(state: State, caller: SignedIn<Text>, listing: Str) -> Recipient {
  claim if succeeds {
    caller.role >= librarian_role or state.listings.row(result.listing)?.is_released == true
  }

  claim if succeeds { result.listing == listing }
  claim if state.listings.row(listing)?.is_released == true { succeeds }

  is_released = error.found(state.listings.get(listing)).is_released
  if not is_released and caller.role < librarian_role {
    fail error.forbidden("the librarian hasn't released this listing yet", code: "not_released")
  }

  Recipient { listing }
}

// The librarian may see a listing's readings at any time.
pub fn proofreader_for(state: State, _: Staff<Text>, listing: Str) -> Recipient {
  claim if succeeds { result.listing == listing }

  _ = error.found(state.listings.get(listing))
  Recipient { listing }
}

// A line's readings as they're judged, in the order that they were submitted.
pub fn readings_of(state: State, recipient: Recipient, number: LineNumber) -> List<Reading> {
  claim succeeds == (state.lines.row((recipient.listing, number)) is not none)
  claim if succeeds {
    state.lines.row((recipient.listing, number)) is some(line)
      and result.size == line.typists.size
      and every nth, reading in result {
        state.nth_reading((recipient.listing, number), line.typists, nth) == reading
      }
  }

  key: LineKey = (recipient.listing, number)
  error.found(state.lines.get(key)).typists.map(it => any_reading(state, key, it))
}

pub fn ruling_on(state: State, recipient: Recipient, number: LineNumber) -> Ruling? {
  stored = try state.rulings.get((recipient.listing, number))
  stored.read(private_rows.read_as(stored.owner))
}

pub fn verdict_on(state: State, recipient: Recipient, number: LineNumber) -> Verdict {
  claim if succeeds { saved_verdict(state, (recipient.listing, number)) == result }

  // Whoever typed it or ruled on it, a text that doesn't match its check value has a doubt.
  claim if succeeds and result.doubts.is_empty() {
    result.text is some(text)
      and state.saved_line((recipient.listing, number)) is some(printed)
      and printed.matches_by_formula(text)
  }

  key: LineKey = (recipient.listing, number)
  match ruling_on(state, recipient, number) {
    some(ruling) => verdict.ruled_verdict(state.printed_line(key), ruling)
    none => verdict_on_readings(state, key, readings_of(state, recipient, number))
  }
}

// The verdict on a line's saved ruling, or else on the readings of its first and second typists.
pub spec fn saved_verdict(state: State, key: LineKey) -> Verdict? {
  if key.0.size > Size.max_items() { return none }
  Line { typists, is_queried, .. } = try state.lines.row(key)
  (first, second) = (state.nth_reading(key, typists, 0), state.nth_reading(key, typists, 1))
  tiebreak = (try state.listings.row(key.0)).tiebreak()
  known_verdict(
    try state.saved_line(key),
    first,
    second,
    is_queried,
    tiebreak,
    state.saved_ruling(key),
  )
}

// A spec may call code that isn't proved to return, if its result is optional.
fn known_verdict(
  line: PrintedLine,
  first: Reading?,
  second: Reading?,
  is_queried: Bool,
  tiebreak: Tiebreak,
  ruling: Ruling?,
) -> Verdict? {
  if ruling is some(given) { return verdict.ruled_verdict(line, given) }
  verdict.verdict(line, first, second, is_queried, tiebreak)
}

fn verdict_on_readings(state: State, key: LineKey, readings: [Reading]) -> Verdict {
  is_queried = error.found(state.lines.get(key)).is_queried
  tiebreak = error.found(state.listings.get(key.0)).tiebreak()
  verdict.verdict(state.printed_line(key), readings.get(0), readings.get(1), is_queried, tiebreak)
}

fn any_reading(state: State, key: LineKey, typist: Str) -> Reading {
  claim state.judged_reading(key, typist) == result

  stored = state.readings.get(reading_key(key, typist)) else panic("a line's typist has no reading")
  reader = private_rows.read_as(typist)
  reading = stored.read(reader) else panic("a reading isn't its typist's")
  reading.with_recheck(state.rechecks.get(reading_key(key, typist))?.read(reader))
}

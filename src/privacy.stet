// Proves that what a volunteer is told doesn't depend on what anyone else has typed, or on a
// ruling. Nothing calls this code. Each proof answers one request twice, and changes someone else's
// work in between.
import error
import server/private_rows { Private }
import ./access { Typist }
import ./listings
import ./prompts { Prompt }
import ./reading { Act, Draft, Reading, Recheck }
import ./ruling { Ruling }
import ./state { LineKey, Listing, reading_key, State }
import ./typing

pub type Work =
  | reading(Private<Reading>)
  | recheck(Private<Recheck>)
  | draft(Private<Draft>)
  | ruling(Private<Ruling>)

// Adds this work to a line, in place of any that's there. The typist's own is left alone.
fn put_others_work(edit state: State, typist: Typist, key: LineKey, work: Work) {
  match work {
    :reading(reading) => if reading.owner != typist.id {
      state.readings.put(reading_key(key, reading.owner), reading)
    }
    :recheck(recheck) => if recheck.owner != typist.id {
      state.rechecks.put(reading_key(key, recheck.owner), recheck)
    }
    :draft(draft) => if draft.owner != typist.id and state.drafts.get(key)?.owner != typist.id {
      state.drafts.put(key, draft)
    }
    :ruling(ruling) => state.rulings.put(key, ruling)
  }
}

type Outcome = prompted(Prompt) | nothing_to_type | refused(error.Error)

fn ask_for_line(edit state: State, typist: Typist, id: Str, now: Moment) -> Outcome {
  prompt = typing.offer(edit state, typist, id, now) catch refusal { return :refused(refusal) }
  :prompted(prompt else return :nothing_to_type)
}

fn take_act(edit state: State, typist: Typist, key: LineKey, act: Act, now: Moment) -> Outcome {
  :prompted(typing.apply(edit state, typist, key, act, now) catch refusal {
    return :refused(refusal)
  })
}

// The lines are left the same too, so a later request learns no more than this one.
pub fn work_is_hidden_from_next(
  edit state: State,
  typist: Typist,
  secret_key: LineKey,
  secret: Work,
  id: Str,
  now: Moment,
) -> ProofOnly<Bool> fails nothing {
  claim result

  var other = copy state

  // allow(lost-edit): the second run is only compared with the first.
  put_others_work(edit other, typist, secret_key, secret)
  in_one = ask_for_line(edit state, typist, id, now)
  in_other = ask_for_line(edit other, typist, id, now)
  proof_only(identical(in_one, in_other) and identical(state.lines, other.lines))
}

// Here the lines are left the same unless the typist has now submitted their own reading.
pub fn work_is_hidden_from_typing(
  edit state: State,
  typist: Typist,
  secret_key: LineKey,
  secret: Work,
  key: LineKey,
  act: Act,
  now: Moment,
) -> ProofOnly<Bool> fails nothing {
  claim result

  var other = copy state

  // allow(lost-edit): the second run is only compared with the first.
  put_others_work(edit other, typist, secret_key, secret)
  in_one = take_act(edit state, typist, key, act, now)
  in_other = take_act(edit other, typist, key, act, now)
  has_submitted = state.readings.has(reading_key(key, typist.id))
  proof_only(identical(in_one, in_other) and (has_submitted or identical(state.lines, other.lines)))
}

pub fn work_is_hidden_from_browsing(
  edit state: State,
  typist: Typist,
  secret_key: LineKey,
  secret: Work,
  id: Str,
  listing: Listing,
) -> ProofOnly<Bool> fails nothing {
  claim result

  before = listings.describe(state, id, listing)
  put_others_work(edit state, typist, secret_key, secret)
  after = listings.describe(state, id, listing)
  proof_only(identical(before, after))
}

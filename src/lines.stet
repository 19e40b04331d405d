// How far a line has got, and whose turn it is to type it.
import ./mistakes { Mistake }
import ./recipe { CheckValue }

// How long a volunteer can be silent before their line may be given to someone else.
pub const hold_time = 30m

// A line that's `in_doubt` has had both of its typists. One that's `ruled` has the librarian's
// text.
pub type Stage = untyped | needs_second | settled | in_doubt | ruled

pub data Hold { typist: Text, until: Moment }

// `typists` are those who have submitted a reading, in order. `corrections` rank everyone's
// questions, so they wait until the line is settled or ruled, or they'd hint at its first reading.
pub data Line {
  check: CheckValue,
  stage: Stage = :untyped,
  typists: List<Text> = [],
  hold: Hold? = none,
  corrections: List<Mistake> = [],
  is_queried: Bool = false,  // Whether the librarian has asked for a second typist.
}
  where (stage is :settled | :ruled or corrections.is_empty())
    and may_hold(hold, typists)
    and (stage is not :ruled or (hold is none and 1 <= typists.size <= 2))

// A line is only ever held for a first typist, or for a second who is someone else.
fn may_hold(hold: Hold?, typists: [Text]) -> Bool {
  if hold is some(held) { typists.size < 2 and not typists.has(held.typist) } else { true }
}

pub fn Line.wants_typist(self) -> Bool { @stage is :untyped | :needs_second }

// A hold that has run out still counts until someone else takes the line, so no work is lost.
pub fn Line.is_held_by(self, typist: Str) -> Bool { @hold is some(hold) and hold.typist == typist }

pub fn Line.is_open_to(self, typist: Str, now: Moment) -> Bool {
  is_free = match @hold {
    none => true
    some(hold) => hold.typist == typist or hold.until <= now
  }

  is_free and @wants_typist() and not @typists.has(typist)
}

// The line once its holder has submitted a reading. It has yet to be judged.
pub fn Line.submitted_by(self, typist: Str) -> Line {
  Line { ..self, typists: @typists + [Text(typist)], hold: none }
}

// A line that one typist had settled waits again. Any other stays at its stage. That's what judging
// it would give, but a whole listing is queried in one change, which hasn't the time for that.
pub fn Line.queried(self) -> Line {
  if @stage is :settled and @typists.size == 1 {
    Line { ..self, is_queried: true, stage: :needs_second, corrections: [] }
  } else {
    Line { ..self, is_queried: true }
  }
}

pub fn Line.held_for(self, typist: Str, now: Moment) -> Line {
  Line { ..self, hold: Hold { typist, until: now + hold_time } }
}

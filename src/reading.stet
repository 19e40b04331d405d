// How one typist gets from their first try at a line to the reading that they submit.
import ./ambiguity { has_rival_candidates, matches_with_look_alike, matches_with_miscounted_space }
import ./line_text { LineText }
import ./mistakes { Mistake }
import ./recipe { PrintedLine }
import ./repairs { fitting_repairs, Repair, spares_quoted_spaces }

// A try that doesn't match the check value. `ruled_out` has the repairs that aren't on the page.
//
// Here and in a reading, `follows_rivals` says that several repairs fitted one of the typist's
// tries before this text. It passes from each try to the next, and to any reading that isn't kept.
pub data Draft {
  text: LineText,
  is_unsure: Bool,
  ruled_out: List<(Size, Mistake)> = [],
  follows_rivals: Bool = false,
}

// A repair that its typist confirmed. The word means only that: when the librarian changes a check
// value, it's an amendment.
pub data Correction {
  mistake: Mistake,
  had_rivals: Bool = false,  // Only earlier versions set this. See earlier_versions.stet.
}

// The text that a typist submitted for a line.
pub data Reading {
  text: LineText,
  is_unsure: Bool = false,
  correction: Correction? = none,
  has_look_alike: Bool = false,       // Whether it would match with a look-alike for one character.
  has_unchecked_space: Bool = false,  // Whether it would with one quoted space more or fewer.
  follows_rivals: Bool = false,
}

// A recheck stands in for a reading's two flags of the same names, once the librarian has amended
// its line's check value. The reading's own are about the value that it was typed for, and it's
// never altered. The flags only count while the text matches, so these are for the one value that
// it can match, and they serve for any later value too.
pub data Recheck { has_look_alike: Bool, has_unchecked_space: Bool }

// If the text matched when it was submitted, its flags are kept and not worked out again. That's an
// allowance for earlier versions, which may have answered differently: putting a check value back
// mustn't change a mark.
pub fn Reading.recheck(self, typed_for: PrintedLine) -> Recheck {
  if typed_for.matches(@text) {
    return Recheck { has_look_alike: @has_look_alike, has_unchecked_space: @has_unchecked_space }
  }

  line = PrintedLine { ..typed_for, check: typed_for.recipe.check_value(typed_for.number, @text) }
  Recheck {
    has_look_alike: matches_with_look_alike(line, @text),
    has_unchecked_space: matches_with_miscounted_space(line, @text),
  }
}

// It's what `recheck` makes, which leaves a reading as it was if that matched.
pub spec fn is_recheck_of(recheck: Recheck, reading: Reading, typed_for: PrintedLine) -> Bool {
  opaque

  claim if result and typed_for.matches_by_formula(reading.text) {
    reading.with_recheck(recheck) == reading
  }

  known_recheck(reading, typed_for) == recheck
}

// A spec may call code that isn't proved to return, if its result is optional.
fn known_recheck(reading: Reading, typed_for: PrintedLine) -> Recheck? {
  reading.recheck(typed_for)
}

// The reading as it's judged.
pub fn Reading.with_recheck(self, recheck: Recheck?) -> Reading {
  Recheck { has_look_alike, has_unchecked_space } = recheck else return self
  Reading { ..self, has_look_alike, has_unchecked_space }
}

// A repair is named by the whole line that it gives, so an answer to an old question can't be taken
// for an answer to a new one.
pub type Act =
  | type_in(text: LineText, is_unsure: Bool)
  | confirm(LineText)
  | rule_out(LineText)
  | keep

pub type Progress = asking(Draft) | finished(Reading)

pub type Refusal = nothing_typed | not_offered

// The repairs that the typist has yet to be asked about.
pub fn Draft.open_repairs(self, line: PrintedLine) -> List<Repair> {
  claim every repair in result { line.matches(repair.text) }
  claim every repair in result { spares_quoted_spaces(@text.char_list(), repair) }

  fitting_repairs(line, @text).filter(it => not @ruled_out.has((it.at, it.mistake)))
}

// `follows_rivals` for the text that comes after this try. Repairs that were ruled out still count.
fn Draft.next_follows_rivals(self, line: PrintedLine) -> Bool {
  @follows_rivals or has_rival_candidates(line, @text)
}

pub fn advance(line: PrintedLine, draft: Draft?, act: Act) -> Progress {
  // The text is only ever what the typist typed or confirmed, character for character.
  claim if succeeds {
    match act {
      :type_in(text, _) | :confirm(text) => text_of(result) == text
      :rule_out(_) | :keep => draft is some(earlier) and text_of(result) == earlier.text
    }
  }

  // Only a repair can be confirmed, so confirming never disturbs a space in quotation marks.
  claim if succeeds and act is :confirm(text) {
    draft is some(earlier) and fitting_repairs(line, earlier.text).any(it => it.text == text)
  }

  // Any repair of the draft can be confirmed, and any draft can be kept.
  claim if draft is some(earlier) {
    match act {
      :confirm(text) | :rule_out(text) => {
        succeeds == fitting_repairs(line, earlier.text).any(it => it.text == text)
      }
      :type_in(_, _) | :keep => succeeds
    }
  }

  // A line that doesn't match is submitted only if the typist says to keep it.
  claim if succeeds and result is :finished(reading) { line.matches(reading.text) or act is :keep }
  claim if act is :type_in(text, _) { succeeds and (result is :finished(_)) == line.matches(text) }

  // A reading says truly whether a look-alike would match too, and whether a miscounted
  // quoted space would.
  claim if succeeds and result is :finished(reading) {
    reading.has_look_alike == matches_with_look_alike(line, reading.text)
      and reading.has_unchecked_space == matches_with_miscounted_space(line, reading.text)
  }

  // It has a correction just when it's a repair of the draft, however the typist got to it. That
  // says truly what was corrected.
  claim if succeeds and result is :finished(reading) and draft is some(earlier) {
    repairs = fitting_repairs(line, earlier.text)
    match reading.correction {
      some(Correction { mistake, .. }) => {
        repairs.any(it => it.text == reading.text and it.mistake == mistake)
      }
      none => act is :keep or repairs.all(it => it.text != reading.text)
    }
  }

  claim if succeeds and result is :finished(reading) and (draft is none or act is :keep) {
    reading.correction is none
  }

  // Rivals are remembered from try to try, and stay with any reading but one that's kept.
  claim if succeeds {
    after_rivals = draft is some(earlier)
      and (earlier.follows_rivals or has_rival_candidates(line, earlier.text))
    match result {
      :asking(later) => later.follows_rivals
        == if act is :rule_out(_) { draft?.follows_rivals } else { after_rivals }
      :finished(reading) => reading.follows_rivals == (after_rivals and act is not :keep)
        and reading.correction?.had_rivals != true
    }
  }

  // A typist is as unsure as they said at their latest try.
  claim if succeeds {
    is_unsure_in(result) == if act is :type_in(_, said) { said } else { draft?.is_unsure }
  }

  match (act, draft) {
    (:type_in(text, is_unsure), _) => {
      follows_rivals = draft?.next_follows_rivals(line) == true
      if not line.matches(text) { return :asking(Draft { text, is_unsure, follows_rivals }) }

      // Typing a repair out is the same as confirming it.
      correction = draft?.correction_to(line, text)
      finish(line, text, is_unsure, correction, follows_rivals)
    }
    (_, none) => fail Refusal.nothing_typed
    (:confirm(text), some(earlier)) => {
      correction = earlier.correction_to(line, text) else fail Refusal.not_offered
      finish(line, text, earlier.is_unsure, correction, earlier.next_follows_rivals(line))
    }
    (:rule_out(text), some(earlier)) => :asking(earlier.ruling_out(line, text))
    (:keep, some(earlier)) =>
      finish(line, earlier.text, earlier.is_unsure, none, follows_rivals: false)
  }
}

fn finish(
  line: PrintedLine,
  text: LineText,
  is_unsure: Bool,
  correction: Correction?,
  follows_rivals: Bool,
) -> Progress {
  has_look_alike = matches_with_look_alike(line, text)
  has_unchecked_space = matches_with_miscounted_space(line, text)
  :finished(Reading {
    text,
    is_unsure,
    correction,
    has_look_alike,
    has_unchecked_space,
    follows_rivals,
  })
}

spec fn text_of(progress: Progress) -> Str {
  match progress {
    :asking(draft) => draft.text
    :finished(reading) => reading.text
  }
}

spec fn is_unsure_in(progress: Progress) -> Bool {
  match progress {
    :asking(draft) => draft.is_unsure
    :finished(reading) => reading.is_unsure
  }
}

// Returns none unless `text` is one of the draft's repairs. A typist may change their mind, so it
// may be one that they had ruled out.
fn Draft.correction_to(self, line: PrintedLine, text: Str) -> Correction? {
  repairs = fitting_repairs(line, @text)
  repair = try repairs.first_where(it => it.text == text)
  Correction { mistake: repair.mistake }
}

fn Draft.ruling_out(self, line: PrintedLine, text: Str) -> Draft {
  repairs = fitting_repairs(line, @text)
  repair = repairs.first_where(it => it.text == text) else fail Refusal.not_offered
  var ruled_out = @ruled_out
  ruled_out.push_unique((repair.at, repair.mistake))
  Draft { ..self, ruled_out }
}

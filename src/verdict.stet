// What a line's readings come to: the text to use, and the doubts that remain.
import ./agreement { agree }
import ./earlier_versions { Tiebreak }
import ./line_text { differ_by_a_quoted_space, essence, LineText, quotes_a_space }
import ./reading { Act, advance, Draft, Reading }
import ./recipe { CheckValue, PrintedLine, Recipe }
import ./repairs {
  fitting_repairs, is_one_slip_from, matches_with_look_alike, matches_with_miscounted_space,
}
import ./ruling { Reason, Ruling }

pub table Doubt    | explanation: Str {
  not_typed        | "nobody has typed this line"
  mismatch         | "it doesn't match its printed check value"
  unsure           | "no typist was sure of it"
  rival_repairs    | "more than one repair matched the check value"
  look_alike       | "a look-alike character would match the check value too"
  unchecked_spaces | "the check value doesn't cover its spaces in quotation marks"
  queried          | "the librarian asked for a second typist"
  disagreement     | "the two typists disagree"
  misprint         | "the printed check value is wrong"
}

// `other_text` is the reading that wasn't used, if the typists disagree. `misprint` is the
// librarian's reason for the doubt of that name.
pub data Verdict {
  text: LineText?,
  other_text: LineText? = none,
  doubts: List<Doubt>,
  is_ruled: Bool = false,
  misprint: Reason? = none,
}

// A ruling takes the place of all that the readings come to.
pub fn ruled_verdict(line: PrintedLine, ruling: Ruling) -> Verdict {
  claim result.text == ruling.text and result.other_text is none
  claim result.is_ruled and result.misprint == ruling.misprint
  claim result.doubts == if line.matches_by_formula(ruling.text) { [] } else { [Doubt.misprint] }

  doubts: List<Doubt> = if line.matches(ruling.text) { [] } else { [:misprint] }
  Verdict { text: ruling.text, doubts, is_ruled: true, misprint: ruling.misprint }
}

// A line has two typists at most, and `second` is none if `first` is.
pub fn verdict(
  line: PrintedLine,
  first: Reading?,
  second: Reading?,
  is_queried: Bool = false,
  tiebreak: Tiebreak = :sure_typist,
) -> Verdict {
  // The text is a typist's own, character for character.
  claim result.text == first?.text or (second is some(other) and result.text == other.text)

  // A line is clear only if it matches its check value, and a typist was sure of it.
  claim if result.doubts.is_empty() {
    result.text is some(text)
      and line.matches(text)
      and (first?.is_unsure == false or second?.is_unsure == false)
  }

  // Unless it's marked as unsure, the text is one that its own typist was sure of.
  claim if tiebreak is :sure_typist and result.text is not none and not result.doubts.has(:unsure) {
    (first?.text == result.text and first?.is_unsure == false)
      or (second?.text == result.text and second?.is_unsure == false)
  }

  // One typist can't settle a line that the check value leaves open.
  claim if result.doubts.is_empty() and first is some(only) and second is none {
    not only.has_look_alike and not only.follows_rivals and not earlier_versions.noted_rivals(only)
  }

  // Two can't settle one if they differ in anything but spaces outside quotation marks.
  claim if first is some(one) and second is some(other) {
    essence(one.text.char_list()) == essence(other.text.char_list())
      or (result.doubts.has(:disagreement) and result.other_text is not none)
  }

  // Nor can one typist settle a line with a space in quotation marks, if the recipe skips those.
  claim if result.doubts.is_empty() and first is some(only) and second is none {
    line.recipe.spaces is not :skipped or not quotes_a_space(only.text.char_list())
  }

  // Nor can one typist settle a line that the librarian has queried.
  claim if is_queried and second is none { not result.doubts.is_empty() }

  // It has each doubt that applies and no other, so a line that's clear isn't typed twice.
  claim every doubt: Doubt {
    result.doubts.has(doubt) == applies(doubt, line, first, second, is_queried)
  }

  // The first reading is used unless only the second matches, or they agree and the tiebreak is for
  // a second who alone was sure. If they disagree, the other is kept.
  claim match (first, second) {
    (some(one), some(other)) => {
      wins_tie = tiebreak is :sure_typist and one.is_unsure and not other.is_unsure
      uses_second = (line.matches(other.text) and not line.matches(one.text))
        or (wins_tie and not differ(line.recipe, one.text, other.text))
      (used, unused) = if uses_second { (other, one) } else { (one, other) }
      result.text == used.text
        and if result.doubts.has(:disagreement) {
          result.other_text == unused.text
        } else {
          result.other_text is none
        }
    }
    else => result.text == first?.text and result.other_text is none
  }

  match (first, second) {
    (none, _) => Verdict { text: none, doubts: [:not_typed] }
    (some(only), none) => Verdict {
      text: only.text,
      doubts: doubts_without_agreement(line, only, is_queried),
    }
    (some(one), some(other)) => verdict_on_two(line, one, other, is_queried, tiebreak)
  }
}

fn verdict_on_two(
  line: PrintedLine,
  first: Reading,
  second: Reading,
  is_queried: Bool,
  tiebreak: Tiebreak,
) -> Verdict {
  proof recipe.agreeing_texts_match_alike(line, first.text, second.text)

  is_agreed = agree(line.recipe, first.text, second.text)
  uses_second = if is_agreed {
    tiebreak is :sure_typist and first.is_unsure and not second.is_unsure
  } else {
    line.matches(second.text) and not line.matches(first.text)
  }

  (used, unused) = if uses_second { (second, first) } else { (first, second) }
  if is_agreed {
    return Verdict { text: used.text, doubts: doubts_despite_agreement(line, used, unused) }
  }

  doubts = doubts_without_agreement(line, used, is_queried) + [:disagreement]
  Verdict { text: used.text, other_text: unused.text, doubts }
}

// The doubts of a reading that the other typist agrees with.
fn doubts_despite_agreement(line: PrintedLine, reading: Reading, other: Reading) -> List<Doubt> {
  var doubts = List<Doubt>()
  if reading.is_unsure and other.is_unsure { doubts.push(:unsure) }
  if not line.matches(reading.text) { doubts.push(:mismatch) }
  doubts
}

// The doubts of a reading that's the only one, or that the other typist disagrees with.
fn doubts_without_agreement(line: PrintedLine, reading: Reading, is_queried: Bool) -> List<Doubt> {
  var doubts = List<Doubt>()
  if reading.is_unsure { doubts.push(:unsure) }
  if line.matches(reading.text) {
    if reading.follows_rivals or earlier_versions.noted_rivals(reading) {
      doubts.push(:rival_repairs)
    }

    if reading.has_look_alike { doubts.push(:look_alike) }
    if reading.has_unchecked_space or earlier_versions.doubted_a_space(line.recipe, reading) {
      doubts.push(:unchecked_spaces)
    }
  } else {
    doubts.push(:mismatch)
  }

  if is_queried { doubts.push(:queried) }
  doubts
}

pub spec fn has_no_doubt(
  line: PrintedLine,
  first: Reading?,
  second: Reading?,
  is_queried: Bool,
) -> Bool {
  opaque
  every doubt: Doubt { not applies(doubt, line, first, second, is_queried) }
}

// A query leaves a line clear only if two typists had cleared it.
pub proof fn query_needs_two(printed: PrintedLine?, first: Reading?, second: Reading?) {
  claim if printed is some(line) {
    has_no_doubt(line, first, second, true)
        == (has_no_doubt(line, first, second, false) and second is not none)
      and (first is not none or not has_no_doubt(line, first, second, false))
  }
}

// When a line has each doubt, as NOTES.md gives it.
spec fn applies(
  doubt: Doubt,
  line: PrintedLine,
  first: Reading?,
  second: Reading?,
  is_queried: Bool,
) -> Bool {
  one = first else return doubt is :not_typed
  other = second else one
  is_backed = second is not none and not differ(line.recipe, one.text, other.text)
  uses_second = line.matches_by_formula(other.text) and not line.matches_by_formula(one.text)
  used = if uses_second { other } else { one }
  is_lone_match = not is_backed and line.matches_by_formula(used.text)

  // These two are the allowances for readings that earlier versions saved.
  had_rivals = used.correction?.had_rivals == true
  skips_a_space = line.recipe.spaces is :skipped and quotes_a_space(used.text.chars.remaining())
  match doubt {
    :not_typed | :misprint => false
    :mismatch => not line.matches_by_formula(used.text)
    :unsure => if is_backed { one.is_unsure and other.is_unsure } else { used.is_unsure }
    :rival_repairs => is_lone_match and (used.follows_rivals or had_rivals)
    :look_alike => is_lone_match and used.has_look_alike
    :unchecked_spaces => is_lone_match and (used.has_unchecked_space or skips_a_space)
    :queried => is_queried and not is_backed
    :disagreement => second is not none and not is_backed
  }
}

spec fn differ(recipe: Recipe, one: Str, other: Str) -> Bool {
  essence(one.chars.remaining()) != essence(other.chars.remaining())
    or (recipe.spaces is :all and one != other)
}

// What a reading's flags are for: a line that one typist settles has no other likely reading.
pub proof fn one_typist_settles_nothing_ambiguous(line: PrintedLine, draft: Draft?, act: Act) {
  claim if advance(line, draft, act) returns :finished(only) {
    if verdict(line, only, none).doubts.is_empty() {
      line.matches(only.text)
        and not matches_with_look_alike(line, only.text)
        and if draft is some(earlier) and act is not :keep {
          repairs = fitting_repairs(line, earlier.text)
          repairs.all(it => it.text == only.text) or repairs.all(it => it.text != only.text)
        }
    }
  }
}

// Whatever the recipe, a typist who is one space out in quotation marks can't settle the line.
pub proof fn miscounted_space_settles_nothing(
  line: PrintedLine,
  on_page: LineText,
  draft: Draft?,
  act: Act,
) {
  require line.matches(on_page)
  claim if advance(line, draft, act) returns :finished(only) {
    if differ_by_a_quoted_space(only.text.char_list(), on_page.char_list()) {
      not verdict(line, only, none).doubts.is_empty()
    }
  }
}

// A typist who made one mistake, and then took the wrong repair for it, can't settle the line.
pub proof fn wrong_repair_settles_nothing(
  line: PrintedLine,
  on_page: LineText,
  draft: Draft,
  act: Act,
) {
  spec typed = draft.text.char_list()

  require line.matches(on_page)
  require is_one_slip_from(typed, on_page.char_list())

  claim if advance(line, draft, act) returns :finished(only) {
    is_repair = only.correction is not none
      or (act is not :keep and is_one_slip_from(typed, only.text.char_list()))
    if is_repair and only.text != on_page { not verdict(line, only, none).doubts.is_empty() }
  }
}

// Nothing calls this. It proves that once two repairs have fitted a try, whatever its typist
// does next and however often, any text that they submit but by `keep` has that doubt.
pub fn rivals_outlast_later_tries(
  line: PrintedLine,
  tried: Draft,
  one: Text,
  other: Text,
  acts: [Act],
) -> Bool {
  spec typed = tried.text.char_list()

  proved require one != other and line.matches(one) and line.matches(other)
  proved require is_one_slip_from(typed, one.char_list())
    and is_one_slip_from(typed, other.char_list())
  claim if succeeds { result }

  var draft = copy tried
  for act in acts {
    invariant draft.follows_rivals or draft.text == tried.text

    match advance(line, draft, act) {
      :asking(later) => draft = later
      :finished(only) => return act is :keep or verdict(line, only, none).doubts.has(:rival_repairs)
    }
  }

  true
}

// Whatever value a reading was typed for, it's flagged just if the amended one can't vouch for
// it. So an amendment lets one typist settle no line that has another likely reading.
pub proof fn amended_check_settles_nothing_ambiguous(
  typed_for: PrintedLine,
  check: CheckValue,
  draft: Draft?,
  act: Act,
) {
  spec line = PrintedLine { ..typed_for, check }

  claim if advance(typed_for, draft, act) returns :finished(only)
      and only.recheck(typed_for) returns recheck {
    judged = only.with_recheck(recheck)
    (if line.matches(only.text) {
      judged.has_look_alike == matches_with_look_alike(line, only.text)
        and judged.has_unchecked_space == matches_with_miscounted_space(line, only.text)
    })
      and if verdict(line, judged, none).doubts.is_empty() {
        line.matches(only.text)
          and not only.is_unsure
          and not only.follows_rivals
          and not earlier_versions.noted_rivals(only)
          and not matches_with_look_alike(line, only.text)
          and not matches_with_miscounted_space(line, only.text)
      }
  }
}

// The two readings are the same, but for flags that don't count since the text doesn't match.
pub spec fn is_judged_alike(line: PrintedLine, one: Reading?, other: Reading?) -> Bool {
  one == other
    or (one is some(was)
      and other is some(now)
      and not line.matches_by_formula(was.text)
      and was.text == now.text
      and was.is_unsure == now.is_unsure)
}

pub proof fn unmatched_flags_are_ignored(
  printed: PrintedLine?,
  first: Reading?,
  second: Reading?,
  first_now: Reading?,
  second_now: Reading?,
  is_queried: Bool,
  tiebreak: Tiebreak,
) {
  claim if printed is some(line)
      and is_judged_alike(line, first, first_now)
      and is_judged_alike(line, second, second_now) {
    verdict(line, first, second, is_queried, tiebreak)
      == verdict(line, first_now, second_now, is_queried, tiebreak)
  }
}

// A typist who disagrees never makes the text that's used look safer than it would alone.
pub proof fn disagreeing_clears_no_doubt(
  line: PrintedLine,
  first: Reading,
  second: Reading,
  is_queried: Bool,
) {
  claim if verdict(line, first, second, is_queried) returns both
      and both.doubts.has(:disagreement) {
    used = if both.text == first.text { first } else { second }
    every doubt in verdict(line, used, none, is_queried).doubts { both.doubts.has(doubt) }
  }
}

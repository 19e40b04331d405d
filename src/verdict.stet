// What a line's readings come to: the text to use, and the doubts that remain.
part proofs/verdict

import ./agreement { agree }
import ./ambiguity { is_candidate, matches_with_look_alike, matches_with_miscounted_space }
import ./earlier_versions { Tiebreak }
import ./line_text { differ_by_a_quoted_space, essence, LineText, quotes_a_space }
import ./reading { Act, advance, Draft, Reading }
import ./recipe { CheckValue, PrintedLine, Recipe }
import ./ruling { Reason, Ruling }

pub table Doubt    | explanation: Str {
  not_typed        | "nobody has typed this line"
  mismatch         | "it doesn't match its printed check value"
  unsure           | "no typist was sure of it"
  rival_repairs    | "more than one repair matched the check value"
  look_alike       | "a look-alike character would match the check value too"
  unchecked_spaces | "the check value doesn't cover its spaces in quotation marks"
  queried          | "the librarian asked for a second typist"
  disagreement     | "the two typists disagree"
  misprint         | "the printed check value is wrong"
}

// `other_text` is the reading that wasn't used, if the typists disagree. `misprint` is the
// librarian's reason for the doubt of that name.
pub data Verdict {
  text: LineText?,
  other_text: LineText? = none,
  doubts: List<Doubt>,
  is_ruled: Bool = false,
  misprint: Reason? = none,
}

// A ruling takes the place of all that the readings come to.
pub fn ruled_verdict(line: PrintedLine, ruling: Ruling) -> Verdict {
  claim result.text == ruling.text and result.other_text is none
  claim result.is_ruled and result.misprint == ruling.misprint
  claim result.doubts == if line.matches_by_formula(ruling.text) { [] } else { [Doubt.misprint] }

  doubts: List<Doubt> = if line.matches(ruling.text) { [] } else { [:misprint] }
  Verdict { text: ruling.text, doubts, is_ruled: true, misprint: ruling.misprint }
}

// A line has two typists at most, and `second` is none if `first` is.
pub fn verdict(
  line: PrintedLine,
  first: Reading?,
  second: Reading?,
  is_queried: Bool = false,
  tiebreak: Tiebreak = :sure_typist,
) -> Verdict {
  // The text is a typist's own, character for character.
  claim result.text == first?.text or (second is some(other) and result.text == other.text)

  // A line is clear only if it matches its check value, and a typist was sure of it.
  claim if result.doubts.is_empty() {
    result.text is some(text)
      and line.matches(text)
      and (first?.is_unsure == false or second?.is_unsure == false)
  }

  // Unless it's marked as unsure, the text is one that its own typist was sure of.
  claim if tiebreak is :sure_typist and result.text is not none and not result.doubts.has(:unsure) {
    (first?.text == result.text and first?.is_unsure == false)
      or (second?.text == result.text and second?.is_unsure == false)
  }

  // One typist can't settle a line that the check value leaves open.
  claim if result.doubts.is_empty() and first is some(only) and second is none {
    not only.has_look_alike and not only.follows_rivals and only.correction?.had_rivals != true
  }

  // Two can't settle one if they differ in anything but spaces outside quotation marks.
  claim if first is some(one) and second is some(other) {
    essence(one.text.char_list()) == essence(other.text.char_list())
      or (result.doubts.has(:disagreement) and result.other_text is not none)
  }

  // Nor can one typist settle a line with a space in quotation marks, if the recipe skips those.
  claim if result.doubts.is_empty() and first is some(only) and second is none {
    line.recipe.spaces is not :skipped or not quotes_a_space(only.text.char_list())
  }

  // Nor can one typist settle a line that the librarian has queried.
  claim if is_queried and second is none { not result.doubts.is_empty() }

  // It has each doubt that applies and no other, so a line that's clear isn't typed twice.
  claim every doubt: Doubt {
    result.doubts.has(doubt) == applies(doubt, line, first, second, is_queried)
  }

  // The first reading is used unless only the second matches, or they agree and the tiebreak is for
  // a second who alone was sure. If they disagree, the other is kept.
  claim match (first, second) {
    (some(one), some(other)) => {
      wins_tie = tiebreak is :sure_typist and one.is_unsure and not other.is_unsure
      uses_second = (line.matches_by_formula(other.text) and not line.matches_by_formula(one.text))
        or (wins_tie and not differ(line.recipe, one.text, other.text))
      (used, unused) = if uses_second { (other, one) } else { (one, other) }
      result.text == used.text
        and if result.doubts.has(:disagreement) {
          result.other_text == unused.text
        } else {
          result.other_text is none
        }
    }
    else => result.text == first?.text and result.other_text is none
  }

  match (first, second) {
    (none, _) => Verdict { text: none, doubts: [:not_typed] }
    (some(only), none) => Verdict {
      text: only.text,
      doubts: doubts_without_agreement(line, only, is_queried),
    }
    (some(one), some(other)) => {
      proof recipe.agreeing_texts_match_alike(line, one.text, other.text)
      verdict_on_two(line, one, other, is_queried, tiebreak)
    }
  }
}

fn verdict_on_two(
  line: PrintedLine,
  first: Reading,
  second: Reading,
  is_queried: Bool,
  tiebreak: Tiebreak,
) -> Verdict {
  is_agreed = agree(line.recipe, first.text, second.text)
  uses_second = if is_agreed {
    tiebreak is :sure_typist and first.is_unsure and not second.is_unsure
  } else {
    line.matches(second.text) and not line.matches(first.text)
  }

  (used, unused) = if uses_second { (second, first) } else { (first, second) }
  if is_agreed {
    return Verdict { text: used.text, doubts: doubts_despite_agreement(line, used, unused) }
  }

  doubts = doubts_without_agreement(line, used, is_queried) + [:disagreement]
  Verdict { text: used.text, other_text: unused.text, doubts }
}

// The doubts of a reading that the other typist agrees with.
fn doubts_despite_agreement(line: PrintedLine, reading: Reading, other: Reading) -> List<Doubt> {
  var doubts = List<Doubt>()
  if reading.is_unsure and other.is_unsure { doubts.push(:unsure) }
  if not line.matches(reading.text) { doubts.push(:mismatch) }
  doubts
}

// The doubts of a reading that's the only one, or that the other typist disagrees with.
fn doubts_without_agreement(line: PrintedLine, reading: Reading, is_queried: Bool) -> List<Doubt> {
  var doubts = List<Doubt>()
  if reading.is_unsure { doubts.push(:unsure) }
  if line.matches(reading.text) {
    if reading.follows_rivals or earlier_versions.noted_rivals(reading) {
      doubts.push(:rival_repairs)
    }

    if reading.has_look_alike { doubts.push(:look_alike) }
    if reading.has_unchecked_space or earlier_versions.doubted_a_space(line.recipe, reading) {
      doubts.push(:unchecked_spaces)
    }
  } else {
    doubts.push(:mismatch)
  }

  if is_queried { doubts.push(:queried) }
  doubts
}

pub spec fn has_no_doubt(
  line: PrintedLine,
  first: Reading?,
  second: Reading?,
  is_queried: Bool,
) -> Bool {
  opaque
  every doubt: Doubt { not applies(doubt, line, first, second, is_queried) }
}

// When a line has each doubt. It checks the code above, so the two share no helper.
spec fn applies(
  doubt: Doubt,
  line: PrintedLine,
  first: Reading?,
  second: Reading?,
  is_queried: Bool,
) -> Bool {
  one = first else return doubt is :not_typed
  other = second else one
  is_backed = second is not none and not differ(line.recipe, one.text, other.text)
  uses_second = line.matches_by_formula(other.text) and not line.matches_by_formula(one.text)
  used = if uses_second { other } else { one }
  is_lone_match = not is_backed and line.matches_by_formula(used.text)

  // These two are the allowances for readings that earlier versions saved.
  had_rivals = used.correction?.had_rivals == true
  skips_a_space = line.recipe.spaces is :skipped and quotes_a_space(used.text.chars.remaining())
  match doubt {
    :not_typed | :misprint => false
    :mismatch => not line.matches_by_formula(used.text)
    :unsure => if is_backed { one.is_unsure and other.is_unsure } else { used.is_unsure }
    :rival_repairs => is_lone_match and (used.follows_rivals or had_rivals)
    :look_alike => is_lone_match and used.has_look_alike
    :unchecked_spaces => is_lone_match and (used.has_unchecked_space or skips_a_space)
    :queried => is_queried and not is_backed
    :disagreement => second is not none and not is_backed
  }
}

spec fn differ(recipe: Recipe, one: Str, other: Str) -> Bool {
  essence(one.chars.remaining()) != essence(other.chars.remaining())
    or (recipe.spaces is :all and one != other)
}

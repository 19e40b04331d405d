// What a line's readings come to: the text to use, and the doubts that remain.
import ./line_text { essence, is_quoted_space, LineText, without_unquoted_spaces }
import ./reading { Reading }
import ./recipe { PrintedLine, Recipe }

pub table Doubt    | explanation: Str {
  not_typed        | "nobody has typed this line"
  mismatch         | "it doesn't match its printed check value"
  unsure           | "no typist was sure of it"
  rival_repairs    | "more than one repair matched the check value"
  look_alike       | "a look-alike character would match the check value too"
  unchecked_spaces | "the check value doesn't cover its spaces in quotation marks"
  disagreement     | "the two typists disagree"
}

// `other_text` is the reading that wasn't used, if the typists disagree.
pub data Verdict { text: LineText?, other_text: LineText? = none, doubts: List<Doubt> }

// A line has two typists at most, and `second` is none if `first` is.
pub fn verdict(line: PrintedLine, first: Reading?, second: Reading?) -> Verdict {
  // The text is a typist's own, character for character.
  claim result.text == first?.text or (second is some(other) and result.text == other.text)

  // A line is clear only if it matches its check value, and a typist was sure of it.
  claim if result.doubts.is_empty() {
    result.text is some(text)
      and line.matches(text)
      and (first?.is_unsure == false or second?.is_unsure == false)
  }

  // One typist can't settle a line that the check value leaves open.
  claim if result.doubts.is_empty() and first is some(only) and second is none {
    not only.has_look_alike and only.correction?.had_rivals != true
  }

  // Two can't settle one if they differ in anything but spaces outside quotation marks.
  claim if first is some(one) and second is some(other) {
    essence(one.text.char_list()) == essence(other.text.char_list())
      or (result.doubts.has(:disagreement) and result.other_text is not none)
  }

  match (first, second) {
    (none, _) => Verdict { text: none, doubts: [:not_typed] }
    (some(only), none) => Verdict { text: only.text, doubts: doubts_of_one(line, only) }
    (some(one), some(other)) => compare(line, one, other)
  }
}

fn doubts_of_one(line: PrintedLine, reading: Reading) -> List<Doubt> {
  var doubts = List<Doubt>()
  if reading.is_unsure { doubts.push(:unsure) }
  if not line.matches(reading.text) { return doubts + [:mismatch] }
  if reading.correction?.had_rivals == true { doubts.push(:rival_repairs) }
  if reading.has_look_alike { doubts.push(:look_alike) }
  if line.recipe.spaces is :skipped and has_quoted_space(reading.text) {
    doubts.push(:unchecked_spaces)
  }

  doubts
}

fn has_quoted_space(text: Str) -> Bool {
  chars = text.char_list()
  for at in 0..chars.size {
    if is_quoted_space(chars, at) { return true }
  }

  false
}

fn compare(line: PrintedLine, first: Reading, second: Reading) -> Verdict {
  prefers_second = line.matches(second.text) and not line.matches(first.text)
  (text, other_text) = if prefers_second {
    (second.text, first.text)
  } else {
    (first.text, second.text)
  }

  var doubts = List<Doubt>()
  if first.is_unsure and second.is_unsure { doubts.push(:unsure) }
  if not line.matches(text) { doubts.push(:mismatch) }
  if agree(line.recipe, text, other_text) { return Verdict { text, doubts } }
  Verdict { text, other_text, doubts: doubts + [:disagreement] }
}

// Spaces outside quotation marks matter only if the recipe counts them.
fn agree(recipe: Recipe, one: Str, other: Str) -> Bool {
  if recipe.spaces is :all { return one == other }
  without_unquoted_spaces(one.char_list()) == without_unquoted_spaces(other.char_list())
}

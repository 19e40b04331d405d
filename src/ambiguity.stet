// Searches for other texts that the check value would accept, which make a line ambiguous.
//
// A *candidate* is a text that the page may have in place of a try. It undoes one mistake, or has
// one space more or fewer inside quotation marks. Every repair gives a candidate that matches, but
// a candidate needn't be a repair, since it may disturb those spaces.
import ./line_text { differ_by_a_quoted_space, differ_by_quoted_space_at, has_odd_quotes, spelled }
import ./mistakes { is_mistake_at, look_alikes_of, Mistake, mistakes_at }
import ./recipe { PrintedLine }

// Whether `text` would match with a look-alike in place of one character. That covers a quotation
// mark which no repair may touch, since the check value can't vouch for that one either.
pub fn matches_with_look_alike(line: PrintedLine, text: Str) -> Bool {
  claim result == any at, c in text.char_list() {
    any other in look_alikes_of(c) { line.matches(with_char(text.char_list(), at, other)) }
  }

  chars = text.char_list()
  for at, c in chars {
    if look_alikes_of(c).any(other => line.matches(with_char(chars, at, other))) { return true }
  }

  false
}

fn with_char(chars: [Char], at: Size, other: Char) -> Text {
  claim result.char_list() == chars.with_item_at(at, other)

  Text.from_chars(chars[..at] + [other] + chars[at + 1..])
}

// Whether `text` would match with one space more or fewer, anywhere inside quotation marks.
pub fn matches_with_miscounted_space(line: PrintedLine, text: Str) -> Bool {
  claim result == any other: Text {
    differ_by_a_quoted_space(text.char_list(), other.char_list()) and line.matches(other)
  }

  chars = text.char_list()
  any at in 0..=chars.size { matches_with_miscounted_space_at(line, chars, at) }
}

fn matches_with_miscounted_space_at(line: PrintedLine, chars: [Char], at: Size) -> Bool {
  claim result == any other: Text {
    differ_by_quoted_space_at(chars, other.char_list(), at) and line.matches(other)
  }

  space_candidates_at(chars, at).any(other => line.matches(spelled(other)))
}

fn space_candidates_at(chars: [Char], at: Size) -> List<List<Char>> {
  claim every other: List<Char> {
    result.has(other) == differ_by_quoted_space_at(chars, other, at)
  }

  (head, tail) = (chars[..at], chars[at..])
  if not has_odd_quotes(head) { return [] }
  longer = head + [' '] + tail
  if tail.first() == ' ' { [longer, head + tail[1..]] } else { [longer] }
}

// Whether more than one candidate matches. Users know those as rival repairs, even the ones that
// nobody is asked about.
pub fn has_rival_candidates(line: PrintedLine, typed: Str) -> Bool {
  claim result == any one: Text {
    is_candidate(typed.char_list(), one.char_list()) and line.matches(one) and any other: Text {
      is_candidate(typed.char_list(), other.char_list()) and line.matches(other) and other != one
    }
  }

  chars = typed.char_list()
  first = matching_candidate(line, chars, none) else return false
  matching_candidate(line, chars, first) is not none
}

// A candidate that matches, other than `known`.
fn matching_candidate(line: PrintedLine, chars: [Char], known: Text?) -> Text? {
  claim if result is some(text) {
    is_candidate(chars, text.char_list()) and line.matches(text) and text != known
  }

  claim if result is none {
    every text: Text {
      if is_candidate(chars, text.char_list()) and line.matches(text) { text == known }
    }
  }

  for at in 0..=chars.size {
    if matching_candidate_at(line, chars, at, known) is some(text) { return text }
  }

  none
}

fn matching_candidate_at(line: PrintedLine, chars: [Char], at: Size, known: Text?) -> Text? {
  claim if result is some(text) {
    is_candidate(chars, text.char_list()) and line.matches(text) and text != known
  }

  claim if result is none {
    every text: Text {
      if is_candidate_at(chars, text.char_list(), at) and line.matches(text) { text == known }
    }
  }

  for other in candidates_at(chars, at) {
    text = spelled(other)
    if text != known and line.matches(text) { return text }
  }

  none
}

fn candidates_at(chars: [Char], at: Size) -> List<List<Char>> {
  claim every other: List<Char> { result.has(other) == is_candidate_at(chars, other, at) }

  if at == chars.size { return space_candidates_at(chars, at) }
  space_candidates_at(chars, at)
    + mistakes_at(chars, at).map(it => chars[..at] + it.printed + chars[at + it.typed.size..])
}

spec fn is_candidate_at(typed: [Char], other: [Char], at: Int) -> Bool {
  differ_by_quoted_space_at(typed, other, at) or any mistake: Mistake {
    is_mistake_at(typed, at, mistake)
      and other == typed[..at] + mistake.printed + typed[at + mistake.typed.size..]
  }
}

// Whether `other` is a candidate for the try `typed`.
pub spec fn is_candidate(typed: [Char], other: [Char]) -> Bool {
  is_one_mistake_from(typed, other) or differ_by_a_quoted_space(typed, other)
}

// Undoing one mistake in `typed` gives `other`, even if no repair may do that.
spec fn is_one_mistake_from(typed: [Char], other: [Char]) -> Bool {
  any at in 0..typed.size {
    any mistake: Mistake {
      is_mistake_at(typed, at, mistake)
        and other == typed[..at] + mistake.printed + typed[at + mistake.typed.size..]
    }
  }
}

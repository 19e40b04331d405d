// The text of a program's line, and which of its spaces are inside quotation marks.

pub const max_line_length = 500

pub type LineNumber = Int where 0 <= it <= 999_999_999

// What's printed after a line's number. It's never trimmed or tidied, since even a space at the end
// is part of a string whose closing quotation mark was left off.
pub type LineText = Text
  where is_line_text(it), "must be 1 to 500 characters, with no control characters"

fn is_line_text(text: Str) -> Bool {
  1 <= text.char_count() <= max_line_length and not text.chars.any(c => c.is_unsafe_to_print())
}

// It's `Text.from_chars`, with the fact that a search needs: a search tries lists of characters,
// and its claims are about texts, so it has to know that no other text has these characters.
pub fn spelled(chars: [Char]) -> Text {
  claim result.char_list() == chars
  claim every text: Text {
    if text.char_list() == chars { text == result }
  }

  whole = Text.from_chars(chars)

  // Two texts that decode to the same characters are the same bytes.
  prove every text: Text {
    if text.char_list() == chars { text == whole }
  } by {
    utf8_back(text, whole)
  }

  whole
}

// As in BASIC, each quotation mark opens or closes a string, and the line's end closes the last.
pub spec fn ends_in_string(chars: [Char]) -> Bool {
  claim result == (chars.count(c => c == '"') % 2 == 1)

  last = chars.last() else return false
  ends_in_string(chars[..chars.size - 1]) != (last == '"')
}

pub fn has_odd_quotes(chars: [Char]) -> Bool {
  claim result == ends_in_string(chars)

  chars.count(c => c == '"') % 2 == 1
}

pub fn is_quoted_space(chars: [Char], at: Int) -> Bool {
  claim result == (chars.get(at) == ' ' and ends_in_string(chars[..at]))

  0 <= at < chars.size and chars[at] == ' ' and has_odd_quotes(chars[..at])
}

pub fn has_quoted_space(text: Str) -> Bool {
  claim result == quotes_a_space(text.char_list())

  chars = text.char_list()
  for at in 0..chars.size {
    if is_quoted_space(chars, at) { return true }
  }

  false
}

pub spec fn quotes_a_space(chars: [Char]) -> Bool {
  any at, c in chars { c == ' ' and ends_in_string(chars[..at]) }
}

// The two lines are the same, but that one has a space more inside quotation marks.
pub spec fn differ_by_a_quoted_space(one: [Char], other: [Char]) -> Bool {
  any at in 0..=one.size { differ_by_quoted_space_at(one, other, at) }
}

pub spec fn differ_by_quoted_space_at(one: [Char], other: [Char], at: Int) -> Bool {
  has_extra_quoted_space(one, other, at) or has_extra_quoted_space(other, one, at)
}

spec fn has_extra_quoted_space(longer: [Char], shorter: [Char], at: Int) -> Bool {
  longer.get(at) == ' '
    and ends_in_string(longer[..at])
    and shorter == longer[..at] + longer[at + 1..]
}

pub fn without_unquoted_spaces(chars: [Char]) -> List<Char> {
  claim result == essence(chars)

  var kept = List<Char>(), is_quoted = false
  for at, c in chars {
    invariant is_quoted == has_odd_quotes(chars[..at])

    if c != ' ' or is_quoted { kept.push(c) }
    if c == '"' { is_quoted = not is_quoted }
  }

  kept
}

// Every character but the spaces outside quotation marks.
pub spec fn essence(chars: [Char]) -> [Char] {
  last = chars.last() else return []
  head = chars[..chars.size - 1]
  essence(head) + if last != ' ' or ends_in_string(head) { [last] } else { [] }
}

pub spec fn leads_to(start: [Char], whole: [Char]) -> Bool {
  start.size <= whole.size and whole[..start.size] == start
}

pub proof fn essence_grows(chars: [Char], end: Int) {
  require 0 <= end <= chars.size
  claim leads_to(essence(chars[..end]), essence(chars))

  if end < chars.size { essence_grows(chars[..chars.size - 1], end) }
}

pub proof fn essence_after(head: [Char], tail: [Char]) {
  require not ends_in_string(head)
  claim essence(head + tail) == essence(head) + essence(tail)

  if tail.size > 0 { essence_after(head, tail[..tail.size - 1]) }
}

pub proof fn essence_drops_only_spaces(chars: [Char]) {
  claim essence(chars).filter(c => c != ' ') == chars.filter(c => c != ' ')

  if chars.size > 0 { essence_drops_only_spaces(chars[..chars.size - 1]) }
}

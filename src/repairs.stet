// Finds the single mistakes that would explain why a line doesn't match its check value.
import ./line_text { has_odd_quotes, is_quoted_space, LineText }
import ./recipe { PrintedLine }

// In the order that they're asked about, until corrections show which are likelier.
// `doubled` was typed twice and printed once, and `undoubled` is the reverse.
pub type Kind = misread | swapped | doubled | undoubled

// The typist wrote `typed` where the page has `printed`.
pub data Mistake { kind: Kind, typed: List<Char>, printed: List<Char> }

// `at` counts the characters before the mistake, and `text` is the whole line without it.
pub data Repair { at: Size, mistake: Mistake, text: LineText }

// How many settled lines had the very same mistake corrected, and how many had one of its kind.
pub data Precedent { same: Int = 0, same_kind: Int = 0 }

// In faded print, any character of a group may be read as any other.
const look_alike_groups = """
  0ODQ 0Oo 08 38B 1Il| 1! 17 IT il 2Z 5S S$ 56 68 6G 89 8& 4A
  CG CO EF FP PR HMN MW UV VY KX ceo hn mn uv gq
  ., :; ,; -= -_ +* ([\{ )]} (< )> '" '`
  """

const look_alikes: Map<Char, List<Char>> = pair_up(look_alike_groups)

fn pair_up(groups: Str) -> Map<Char, List<Char>> {
  var pairs = Map<Char, List<Char>>()
  for group in groups.words() {
    for c in group.chars {
      for other in group.chars {
        if other != c { pairs.get_or_insert(c, []).push_unique(other) }
      }
    }
  }

  pairs
}

fn look_alikes_of(c: Char) -> [Char] { look_alikes.get(c) else [] }

// Whether `text` would match with a look-alike in place of one character. That covers a quotation
// mark which no repair may touch, since the check value can't vouch for that one either.
pub fn matches_with_look_alike(line: PrintedLine, text: Str) -> Bool {
  claim result == any at, c in text.char_list() {
    any other in look_alikes_of(c) { line.matches(with_char(text.char_list(), at, other)) }
  }

  chars = text.char_list()
  for at, c in chars {
    if look_alikes_of(c).any(other => line.matches(with_char(chars, at, other))) { return true }
  }

  false
}

fn with_char(chars: [Char], at: Size, other: Char) -> Text {
  claim result.char_list() == chars.with_item_at(at, other)

  Text.from_chars(chars[..at] + [other] + chars[at + 1..])
}

// Returns every repair of one mistake that makes `typed` match, from left to right.
pub fn fitting_repairs(line: PrintedLine, typed: Str) -> List<Repair> {
  claim every repair in result { line.matches(repair.text) }
  claim every repair in result { spares_quoted_spaces(typed.char_list(), repair) }

  chars = typed.char_list()
  var repairs = List<Repair>()
  for at in 0..chars.size {
    for mistake in mistakes_at(chars, at) {
      repair = repaired(chars, at, mistake) else continue
      if line.matches(repair.text) { repairs.push(repair) }
    }
  }

  repairs
}

// Puts the likeliest first. Repairs that tie keep their order.
pub fn ranked(repairs: [Repair], precedent_of: fn(Mistake) -> Precedent) -> List<Repair> {
  claim result.size == repairs.size and every repair in result { repairs.has(repair) }

  var scored = repairs.map(repair => (precedent_of(repair.mistake), repair))
  scored.sort_by(
    ((earlier, repair)) => (-earlier.same, -earlier.same_kind, Int(repair.mistake.kind))
  )
  scored.map(it => it.1)
}

fn mistakes_at(chars: [Char], at: Size) -> List<Mistake> {
  (c, next) = (chars[at], chars.get(at + 1))
  var mistakes = List<Mistake>()
  for other in look_alikes_of(c) {
    mistakes.push(Mistake { kind: :misread, typed: [c], printed: [other] })
  }

  if next is some(other) and other != c {
    mistakes.push(Mistake { kind: :swapped, typed: [c, other], printed: [other, c] })
  }

  // Lengthening or shortening a run gives the same line wherever it's done, so only its start is.
  if chars.get(at - 1) != c {
    if next == c {
      mistakes.push(Mistake { kind: :doubled, typed: [c, c], printed: [c] })
    }

    mistakes.push(Mistake { kind: :undoubled, typed: [c], printed: [c, c] })
  }

  mistakes
}

// Returns none if the repair would disturb a space in quotation marks, or make the line too long.
fn repaired(chars: [Char], at: Size, mistake: Mistake) -> Repair? {
  claim if result is some(repair) { spares_quoted_spaces(chars, repair) }

  (head, tail) = (chars[..at], chars[at + mistake.typed.size..])
  (typed, printed) = (chars[at..at + mistake.typed.size], mistake.printed[..])
  has_space = typed.has(' ') or printed.has(' ')
  has_quote = typed.has('"') or printed.has('"')
  if has_space and (has_quote or has_odd_quotes(head)) { return none }

  // With one quotation mark more or fewer, each later space would go into a string or out of one.
  if has_odd_quotes(typed) != has_odd_quotes(printed) and tail.has(' ') { return none }

  text = try LineText.of(Text.from_chars(head + printed + tail))
  proof quoted_spaces_by_part(head, typed, tail)
  proof quoted_spaces_by_part(head, printed, tail)
  Repair { at, mistake, text }
}

// Says where the quoted spaces are in a line of three parts, in terms of those parts.
proof fn quoted_spaces_by_part(head: [Char], middle: [Char], tail: [Char]) {
  require (head + middle + tail).size <= Size.max_items()

  spec line = head + middle + tail
  spec end = head.size + middle.size
  claim if not middle.has(' ') or not (middle.has('"') or has_odd_quotes(head)) {
    every at in head.size..end { not is_quoted_space(line, at) }
  }

  claim every at in end..line.size {
    is_quoted_space(line, at)
      == (tail[at - end] == ' '
        and (has_odd_quotes(head) != has_odd_quotes(middle)) != has_odd_quotes(tail[..at - end]))
  }
}

// The repair replaces one stretch of the line, which has no space in quotation marks before or
// after. Every other character stays, and no space among them goes into or out of quotation marks.
pub spec fn spares_quoted_spaces(before: [Char], repair: Repair) -> Bool {
  after = repair.text.char_list()
  (start, end) = (repair.at, repair.at + repair.mistake.typed.size)
  shift = after.size - before.size
  end <= before.size
    and start <= end + shift
    and after[..start] == before[..start]
    and after[end + shift..] == before[end..]
    and every at in start..end { not is_quoted_space(before, at) }
    and every at in start..end + shift { not is_quoted_space(after, at) }
    and every at in end..before.size {
      is_quoted_space(after, at + shift) == is_quoted_space(before, at)
    }
}

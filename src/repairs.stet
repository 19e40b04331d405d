// Finds the single mistakes that would explain why a line doesn't match its check value.
part proofs/repairs

import ./line_text {
  differ_by_a_quoted_space, differ_by_quoted_space_at, has_odd_quotes, is_quoted_space, LineText,
}
import ./recipe { PrintedLine }

// In the order that they're asked about, until corrections show which are likelier.
// `doubled` was typed twice and printed once, and `undoubled` is the reverse.
pub type Kind = misread | swapped | doubled | undoubled

// The typist wrote `typed` where the page has `printed`.
pub data Mistake { kind: Kind, typed: List<Char>, printed: List<Char> }

// `at` counts the characters before the mistake, and `text` is the whole line without it.
pub data Repair { at: Size, mistake: Mistake, text: LineText }

// How many settled lines had the very same mistake corrected, and how many had one of its kind.
pub data Precedent { same: Int = 0, same_kind: Int = 0 }

// In faded print, any character of a group may be read as any other.
const look_alike_groups = """
  0ODQ 0Oo 08 38B 1Il| 1! 17 IT il 2Z 5S S$ 56 68 6G 89 8& 4A
  CG CO EF FP PR HMN MW UV VY KX ceo hn mn uv gq
  ., :; ,; -= -_ +* ([\{ )]} (< )> '" '`
  """

const look_alikes: Map<Char, List<Char>> = pair_up(look_alike_groups)

fn pair_up(groups: Str) -> Map<Char, List<Char>> {
  var pairs = Map<Char, List<Char>>()
  for group in groups.words() {
    for c in group.chars {
      for other in group.chars {
        if other != c { pairs.get_or_insert(c, []).push_unique(other) }
      }
    }
  }

  pairs
}

fn look_alikes_of(c: Char) -> [Char] { look_alikes.get(c) else [] }

// Whether `text` would match with a look-alike in place of one character. That covers a quotation
// mark which no repair may touch, since the check value can't vouch for that one either.
pub fn matches_with_look_alike(line: PrintedLine, text: Str) -> Bool {
  claim result == any at, c in text.char_list() {
    any other in look_alikes_of(c) { line.matches(with_char(text.char_list(), at, other)) }
  }

  chars = text.char_list()
  for at, c in chars {
    if look_alikes_of(c).any(other => line.matches(with_char(chars, at, other))) { return true }
  }

  false
}

fn with_char(chars: [Char], at: Size, other: Char) -> Text {
  claim result.char_list() == chars.with_item_at(at, other)

  Text.from_chars(chars[..at] + [other] + chars[at + 1..])
}

// Whether `text` would match with one space more or fewer, anywhere inside quotation marks.
pub fn matches_with_miscounted_space(line: PrintedLine, text: Str) -> Bool {
  claim result == any other: Text {
    differ_by_a_quoted_space(text.char_list(), other.char_list()) and line.matches(other)
  }

  chars = text.char_list()
  any at in 0..=chars.size { matches_with_miscount_at(line, chars, at) }
}

fn matches_with_miscount_at(line: PrintedLine, chars: [Char], at: Size) -> Bool {
  claim result == any other: Text {
    differ_by_quoted_space_at(chars, other.char_list(), at) and line.matches(other)
  }

  miscounts_at(chars, at).any(other => spells_a_match(line, other))
}

fn miscounts_at(chars: [Char], at: Size) -> List<List<Char>> {
  claim every other: List<Char> {
    result.has(other) == differ_by_quoted_space_at(chars, other, at)
  }

  (head, tail) = (chars[..at], chars[at..])
  if not has_odd_quotes(head) { return [] }
  longer = head + [' '] + tail
  if tail.first() == ' ' { [longer, head + tail[1..]] } else { [longer] }
}

fn spells_a_match(line: PrintedLine, chars: [Char]) -> Bool {
  claim result == any text: Text { text.char_list() == chars and line.matches(text) }

  whole = Text.from_chars(chars)
  prove every text: Text {
    if text.char_list() == chars { text == whole }
  } by {
    utf8_back(text, whole)
  }

  line.matches(whole)
}

// Whether more than one text explains why `typed` doesn't match. That covers repairs that nobody is
// asked about, since they would disturb a space in quotation marks.
pub fn fits_several_repairs(line: PrintedLine, typed: Str) -> Bool {
  claim result == any one: Text {
    is_one_slip_from(typed.char_list(), one.char_list()) and line.matches(one) and any other: Text {
      is_one_slip_from(typed.char_list(), other.char_list())
        and line.matches(other)
        and other != one
    }
  }

  chars = typed.char_list()
  first = repair_besides(line, chars, none) else return false
  repair_besides(line, chars, first) is not none
}

fn repair_besides(line: PrintedLine, chars: [Char], known: Text?) -> Text? {
  claim if result is some(text) {
    is_one_slip_from(chars, text.char_list()) and line.matches(text) and text != known
  }

  claim if result is none {
    every text: Text {
      if is_one_slip_from(chars, text.char_list()) and line.matches(text) { text == known }
    }
  }

  for at in 0..=chars.size {
    if repair_at(line, chars, at, known) is some(text) { return text }
  }

  none
}

fn repair_at(line: PrintedLine, chars: [Char], at: Size, known: Text?) -> Text? {
  claim if result is some(text) {
    is_one_slip_from(chars, text.char_list()) and line.matches(text) and text != known
  }

  claim if result is none {
    every text: Text {
      if is_slip_at(chars, text.char_list(), at) and line.matches(text) { text == known }
    }
  }

  for other in slips_at(chars, at) {
    text = Text.from_chars(other)
    prove every same: Text {
      if same.char_list() == other { same == text }
    } by {
      utf8_back(same, text)
    }

    if text != known and line.matches(text) { return text }
  }

  none
}

// The lines that undo a mistake or a miscounted quoted space here.
fn slips_at(chars: [Char], at: Size) -> List<List<Char>> {
  claim every other: List<Char> { result.has(other) == is_slip_at(chars, other, at) }

  if at == chars.size { return miscounts_at(chars, at) }
  miscounts_at(chars, at)
    + mistakes_at(chars, at).map(it => chars[..at] + it.printed + chars[at + it.typed.size..])
}

spec fn is_slip_at(typed: [Char], other: [Char], at: Int) -> Bool {
  differ_by_quoted_space_at(typed, other, at) or any mistake: Mistake {
    is_mistake_at(typed, at, mistake)
      and other == typed[..at] + mistake.printed + typed[at + mistake.typed.size..]
  }
}

// Returns every repair of one mistake that makes `typed` match, from left to right.
pub fn fitting_repairs(line: PrintedLine, typed: Str) -> List<Repair> {
  claim every repair in result { line.matches(repair.text) }
  claim every repair in result { spares_quoted_spaces(typed.char_list(), repair) }
  claim every repair in result { undoes_one_mistake(typed.char_list(), repair) }

  // None is missed, so a repair that seems to be the only one is.
  claim every repair: Repair {
    if is_allowed_repair(typed.char_list(), repair) and line.matches(repair.text) {
      result.has(repair)
    }
  }

  chars = typed.char_list()
  var repairs = List<Repair>()
  for at in 0..chars.size {
    invariant every repair: Repair {
      if is_allowed_repair(chars, repair) and line.matches(repair.text) and repair.at < at {
        repairs.has(repair)
      }
    }

    mistakes = mistakes_at(chars, at)
    for done, mistake in mistakes {
      invariant every repair: Repair {
        if is_allowed_repair(chars, repair)
            and line.matches(repair.text)
            and (repair.at < at or (repair.at == at and mistakes[..done].has(repair.mistake))) {
          repairs.has(repair)
        }
      }

      repair = repaired(chars, at, mistake) else continue
      if line.matches(repair.text) { repairs.push(repair) }
    }
  }

  repairs
}

// Puts the likeliest first. Repairs that tie keep their order.
pub fn ranked(repairs: [Repair], precedent_of: fn(Mistake) -> Precedent) -> List<Repair> {
  claim result.size == repairs.size and every repair in result { repairs.has(repair) }

  var scored = repairs.map(repair => (precedent_of(repair.mistake), repair))
  scored.sort_by(
    ((earlier, repair)) => (-earlier.same, -earlier.same_kind, Int(repair.mistake.kind))
  )
  scored.map(it => it.1)
}

fn mistakes_at(chars: [Char], at: Size) -> List<Mistake> {
  claim every mistake: Mistake { result.has(mistake) == is_mistake_at(chars, at, mistake) }

  (c, next) = (chars[at], chars.get(at + 1))
  var mistakes = List<Mistake>()
  for other in look_alikes_of(c) {
    mistakes.push(Mistake { kind: :misread, typed: [c], printed: [other] })
  }

  if next is some(other) and other != c {
    mistakes.push(Mistake { kind: :swapped, typed: [c, other], printed: [other, c] })
  }

  // Lengthening or shortening a run gives the same line wherever it's done, so only its start is.
  if chars.get(at - 1) != c {
    if next == c {
      mistakes.push(Mistake { kind: :doubled, typed: [c, c], printed: [c] })
    }

    mistakes.push(Mistake { kind: :undoubled, typed: [c], printed: [c, c] })
  }

  mistakes
}

// Returns none if the repair would disturb a space in quotation marks, or make the line too long.
fn repaired(chars: [Char], at: Size, mistake: Mistake) -> Repair? {
  proved require is_mistake_at(chars, at, mistake)
  claim if result is some(repair) { spares_quoted_spaces(chars, repair) }
  claim if result is some(repair) { undoes_one_mistake(chars, repair) }
  claim every repair: Repair {
    if repair.at == at and repair.mistake == mistake and is_allowed_repair(chars, repair) {
      result == repair
    }
  }

  (head, tail) = (chars[..at], chars[at + mistake.typed.size..])
  (typed, printed) = (chars[at..at + mistake.typed.size], mistake.printed[..])
  whole = Text.from_chars(head + printed + tail)
  prove every repair: Repair {
    if repair.at == at and repair.mistake == mistake and undoes_one_mistake(chars, repair) {
      repair.text == whole
        and spares_quoted_spaces(chars, repair) == not disturbs_spaces(head, typed, printed, tail)
    }
  } by {
    utf8_back(repair.text, whole)
    spared_if_undisturbed(chars, repair)
    spared_only_if_undisturbed(chars, repair)
  }

  if disturbs_spaces(head, typed, printed, tail) { return none }
  made = Repair { at, mistake, text: try LineText.of(whole) }
  prove undoes_one_mistake(chars, made)
  made
}

fn disturbs_spaces(head: [Char], typed: [Char], printed: [Char], tail: [Char]) -> Bool {
  if has_quoted_space(head, typed) or has_quoted_space(head, printed) { return true }

  // With one quotation mark more or fewer, each later space would go into a string or out of one.
  has_odd_quotes(typed) != has_odd_quotes(printed) and tail.has(' ')
}

// Whether there's one in `stretch`, when it follows `head`.
fn has_quoted_space(head: [Char], stretch: [Char]) -> Bool {
  any at, c in stretch {
    c == ' ' and has_odd_quotes(head) != has_odd_quotes(stretch[..at])
  }
}

spec fn is_allowed_repair(chars: [Char], repair: Repair) -> Bool {
  undoes_one_mistake(chars, repair) and spares_quoted_spaces(chars, repair)
}

// Undoing one mistake or one miscounted quoted space in `typed` gives `other`.
pub spec fn is_one_slip_from(typed: [Char], other: [Char]) -> Bool {
  is_one_mistake_from(typed, other) or differ_by_a_quoted_space(typed, other)
}

// Undoing one mistake in `typed` gives `other`, even if no repair may do that.
spec fn is_one_mistake_from(typed: [Char], other: [Char]) -> Bool {
  any at in 0..typed.size {
    any mistake: Mistake {
      is_mistake_at(typed, at, mistake)
        and other == typed[..at] + mistake.printed + typed[at + mistake.typed.size..]
    }
  }
}

// The repair's text is `chars` with its mistake put right, and nothing else changed.
spec fn undoes_one_mistake(chars: [Char], repair: Repair) -> Bool {
  Repair { at, mistake, text } = repair
  is_mistake_at(chars, at, mistake)
    and text.char_list() == chars[..at] + mistake.printed + chars[at + mistake.typed.size..]
}

// The mistakes that NOTES.md lists. One in a run of the same character is put at the run's start.
spec fn is_mistake_at(chars: [Char], at: Int, mistake: Mistake) -> Bool {
  claim if result { 0 <= at < at + mistake.typed.size <= chars.size }

  Mistake { kind, typed, printed } = mistake
  c = chars.get(at) else return false
  starts_run = chars.get(at - 1) != c
  match kind {
    :misread => typed == [c] and printed.size == 1 and look_alikes_of(c).has(printed[0])
    :swapped => chars.get(at + 1) is some(d) and d != c and typed == [c, d] and printed == [d, c]
    :doubled => starts_run and chars.get(at + 1) == c and typed == [c, c] and printed == [c]
    :undoubled => starts_run and typed == [c] and printed == [c, c]
  }
}

// The repair replaces one stretch of the line, which has no space in quotation marks before or
// after. Every other character stays, and no space among them goes into or out of quotation marks.
pub spec fn spares_quoted_spaces(before: [Char], repair: Repair) -> Bool {
  after = repair.text.char_list()
  (start, end) = (repair.at, repair.at + repair.mistake.typed.size)
  shift = after.size - before.size
  end <= before.size
    and start <= end + shift
    and after[..start] == before[..start]
    and after[end + shift..] == before[end..]
    and every at in start..end { not is_quoted_space(before, at) }
    and every at in start..end + shift { not is_quoted_space(after, at) }
    and every at in end..before.size {
      is_quoted_space(after, at + shift) == is_quoted_space(before, at)
    }
}

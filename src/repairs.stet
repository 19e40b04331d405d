// The repairs that a typist is offered when a try doesn't match. A repair undoes one mistake, makes
// the line match, and leaves the spaces inside quotation marks alone.
part proofs/repairs

import ./line_text { has_odd_quotes, is_quoted_space, LineText }
import ./mistakes { is_mistake_at, Mistake, mistakes_at }
import ./recipe { PrintedLine }

// `at` counts the characters before the mistake, and `text` is the whole line without it.
pub data Repair { at: Size, mistake: Mistake, text: LineText }

// How many settled or ruled lines have the very same mistake among their corrections, and how many
// have one of its kind.
pub data Precedent { same: Int = 0, same_kind: Int = 0 }

// Returns every repair of one mistake that makes `typed` match, from left to right.
pub fn fitting_repairs(line: PrintedLine, typed: Str) -> List<Repair> {
  claim every repair in result { line.matches(repair.text) }
  claim every repair in result { spares_quoted_spaces(typed.char_list(), repair) }
  claim every repair in result { undoes_one_mistake(typed.char_list(), repair) }

  // None is missed, so a repair that seems to be the only one is.
  claim every repair: Repair {
    if is_allowed_repair(typed.char_list(), repair) and line.matches(repair.text) {
      result.has(repair)
    }
  }

  chars = typed.char_list()
  var repairs = List<Repair>()
  for at in 0..chars.size {
    invariant every repair: Repair {
      if is_allowed_repair(chars, repair) and line.matches(repair.text) and repair.at < at {
        repairs.has(repair)
      }
    }

    mistakes = mistakes_at(chars, at)
    for done, mistake in mistakes {
      invariant every repair: Repair {
        if is_allowed_repair(chars, repair)
            and line.matches(repair.text)
            and (repair.at < at or (repair.at == at and mistakes[..done].has(repair.mistake))) {
          repairs.has(repair)
        }
      }

      repair = repaired(chars, at, mistake) else continue
      if line.matches(repair.text) { repairs.push(repair) }
    }
  }

  repairs
}

// Puts the likeliest first. Repairs that tie keep their order.
pub fn ranked(repairs: [Repair], precedent_of: fn(Mistake) -> Precedent) -> List<Repair> {
  claim result.size == repairs.size and every repair in result { repairs.has(repair) }

  var scored = repairs.map(repair => (precedent_of(repair.mistake), repair))
  scored.sort_by(
    ((earlier, repair)) => (-earlier.same, -earlier.same_kind, Int(repair.mistake.kind))
  )
  scored.map(it => it.1)
}

// Returns none if the repair would disturb a space in quotation marks, or make the line too long.
fn repaired(chars: [Char], at: Size, mistake: Mistake) -> Repair? {
  proved require is_mistake_at(chars, at, mistake)
  claim if result is some(repair) { spares_quoted_spaces(chars, repair) }
  claim if result is some(repair) { undoes_one_mistake(chars, repair) }
  claim every repair: Repair {
    if repair.at == at and repair.mistake == mistake and is_allowed_repair(chars, repair) {
      result == repair
    }
  }

  (head, tail) = (chars[..at], chars[at + mistake.typed.size..])
  (typed, printed) = (chars[at..at + mistake.typed.size], mistake.printed[..])
  whole = Text.from_chars(head + printed + tail)
  prove every repair: Repair {
    if repair.at == at and repair.mistake == mistake and undoes_one_mistake(chars, repair) {
      repair.text == whole
        and spares_quoted_spaces(chars, repair) == not disturbs_spaces(head, typed, printed, tail)
    }
  } by {
    utf8_back(repair.text, whole)
    spared_if_undisturbed(chars, repair)
    spared_only_if_undisturbed(chars, repair)
  }

  if disturbs_spaces(head, typed, printed, tail) { return none }
  made = Repair { at, mistake, text: try LineText.of(whole) }
  prove undoes_one_mistake(chars, made)
  made
}

fn disturbs_spaces(head: [Char], typed: [Char], printed: [Char], tail: [Char]) -> Bool {
  if puts_space_in_string(head, typed) or puts_space_in_string(head, printed) { return true }

  // With one quotation mark more or fewer, each later space would go into a string or out of one.
  has_odd_quotes(typed) != has_odd_quotes(printed) and tail.has(' ')
}

// Whether `stretch` has a space inside quotation marks, when it follows `head`.
fn puts_space_in_string(head: [Char], stretch: [Char]) -> Bool {
  any at, c in stretch {
    c == ' ' and has_odd_quotes(head) != has_odd_quotes(stretch[..at])
  }
}

spec fn is_allowed_repair(chars: [Char], repair: Repair) -> Bool {
  undoes_one_mistake(chars, repair) and spares_quoted_spaces(chars, repair)
}

// The repair's text is `chars` with its mistake put right, and nothing else changed.
spec fn undoes_one_mistake(chars: [Char], repair: Repair) -> Bool {
  Repair { at, mistake, text } = repair
  is_mistake_at(chars, at, mistake)
    and text.char_list() == chars[..at] + mistake.printed + chars[at + mistake.typed.size..]
}

// The repair replaces one stretch of the line, which has no space in quotation marks before or
// after. Every other character stays, and no space among them goes into or out of quotation marks.
pub spec fn spares_quoted_spaces(before: [Char], repair: Repair) -> Bool {
  after = repair.text.char_list()
  (start, end) = (repair.at, repair.at + repair.mistake.typed.size)
  shift = after.size - before.size
  end <= before.size
    and start <= end + shift
    and after[..start] == before[..start]
    and after[end + shift..] == before[end..]
    and every at in start..end { not is_quoted_space(before, at) }
    and every at in start..end + shift { not is_quoted_space(after, at) }
    and every at in end..before.size {
      is_quoted_space(after, at + shift) == is_quoted_space(before, at)
    }
}

// The single mistakes that a typist is likely to make. A miscounted space inside quotation marks
// may be one too, but no repair touches it, so ambiguity.stet searches for that separately.

// In the order that they're asked about, until corrections show which are likelier.
// `doubled` was typed twice and printed once, and `undoubled` is the reverse.
pub type Kind = misread | swapped | doubled | undoubled

// The typist wrote `typed` where the page has `printed`.
pub data Mistake { kind: Kind, typed: List<Char>, printed: List<Char> }

// In faded print, any character of a group may be read as any other.
pub const look_alike_groups = """
  0ODQ 0Oo 08 38B 1Il| 1! 17 IT il 2Z 5S S$ 56 68 6G 89 8& 4A
  CG CO EF FP PR HMN MW UV VY KX ceo hn mn uv gq
  ., :; ,; -= -_ +* ([\{ )]} (< )> '" '`
  """

const look_alikes: Map<Char, List<Char>> = pair_up(look_alike_groups)

fn pair_up(groups: Str) -> Map<Char, List<Char>> {
  var pairs = Map<Char, List<Char>>()
  for group in groups.words() {
    for c in group.chars {
      for other in group.chars {
        if other != c { pairs.get_or_insert(c, []).push_unique(other) }
      }
    }
  }

  pairs
}

pub fn look_alikes_of(c: Char) -> [Char] { look_alikes.get(c) else [] }

pub fn mistakes_at(chars: [Char], at: Size) -> List<Mistake> {
  claim every mistake: Mistake { result.has(mistake) == is_mistake_at(chars, at, mistake) }

  (c, next) = (chars[at], chars.get(at + 1))
  var mistakes = List<Mistake>()
  for other in look_alikes_of(c) {
    mistakes.push(Mistake { kind: :misread, typed: [c], printed: [other] })
  }

  if next is some(other) and other != c {
    mistakes.push(Mistake { kind: :swapped, typed: [c, other], printed: [other, c] })
  }

  // Lengthening or shortening a run gives the same line wherever it's done, so only its start is.
  if chars.get(at - 1) != c {
    if next == c {
      mistakes.push(Mistake { kind: :doubled, typed: [c, c], printed: [c] })
    }

    mistakes.push(Mistake { kind: :undoubled, typed: [c], printed: [c, c] })
  }

  mistakes
}

// The mistakes that NOTES.md lists. One in a run of the same character is put at the run's start.
pub spec fn is_mistake_at(chars: [Char], at: Int, mistake: Mistake) -> Bool {
  claim if result { 0 <= at < at + mistake.typed.size <= chars.size }

  Mistake { kind, typed, printed } = mistake
  c = chars.get(at) else return false
  starts_run = chars.get(at - 1) != c
  match kind {
    :misread => typed == [c] and printed.size == 1 and look_alikes_of(c).has(printed[0])
    :swapped => chars.get(at + 1) is some(d) and d != c and typed == [c, d] and printed == [d, c]
    :doubled => starts_run and chars.get(at + 1) == c and typed == [c, c] and printed == [c]
    :undoubled => starts_run and typed == [c] and printed == [c, c]
  }
}

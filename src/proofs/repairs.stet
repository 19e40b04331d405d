// Shows that `disturbs_spaces` rules out just the repairs that wouldn't spare the quoted spaces.
part of repairs

spec fn is_disturbing(chars: [Char], repair: Repair) -> Bool {
  (at, end) = (repair.at, repair.at + repair.mistake.typed.size)
  end <= chars.size <= Size.max_items()
    and disturbs_spaces(chars[..at], chars[at..end], repair.mistake.printed, chars[end..])
}

proof fn spared_if_undisturbed(chars: [Char], repair: Repair) {
  require undoes_one_mistake(chars, repair)
  claim if not is_disturbing(chars, repair) { spares_quoted_spaces(chars, repair) }

  (at, end) = (repair.at, repair.at + repair.mistake.typed.size)
  quoted_spaces_by_part(chars[..at], chars[at..end], chars[end..])
  quoted_spaces_by_part(chars[..at], repair.mistake.printed, chars[end..])
}

proof fn spared_only_if_undisturbed(chars: [Char], repair: Repair) {
  require undoes_one_mistake(chars, repair)
  claim if spares_quoted_spaces(chars, repair) { not is_disturbing(chars, repair) }

  if not spares_quoted_spaces(chars, repair) { return }
  (at, end) = (repair.at, repair.at + repair.mistake.typed.size)
  (head, typed, printed, tail) = (chars[..at], chars[at..end], repair.mistake.printed, chars[end..])
  quoted_spaces_by_part(head, typed, tail)
  quoted_spaces_by_part(head, printed, tail)
}

// Says where the quoted spaces are in a line of three parts, in terms of those parts.
proof fn quoted_spaces_by_part(head: [Char], middle: [Char], tail: [Char]) {
  require (head + middle + tail).size <= Size.max_items()

  spec line = head + middle + tail
  spec end = head.size + middle.size
  claim every at, c in middle {
    is_quoted_space(line, head.size + at)
      == (c == ' ' and has_odd_quotes(head) != has_odd_quotes(middle[..at]))
  }

  claim puts_space_in_string(head, middle) == any at in head.size..end { is_quoted_space(line, at) }
  claim every at in end..line.size {
    is_quoted_space(line, at)
      == (tail[at - end] == ' '
        and (has_odd_quotes(head) != has_odd_quotes(middle)) != has_odd_quotes(tail[..at - end]))
  }
}

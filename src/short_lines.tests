// Helpers for the tests that draw short lines, and search them by brute force.
import ./mistakes { look_alike_groups }

pub type Symbol = u8 where it < 7
pub type Short = List<Symbol> where 1 <= it.size <= 12

// A few characters, so that runs, strings and look-alikes meet often.
pub fn spell(symbols: Short) -> List<Char> { symbols.map(it => `0OD :;"`.char_list()[it]) }

// Every line that's one mistake from this one, found by trying each mistake everywhere.
pub fn neighbors(chars: [Char]) -> Set<Text> {
  var lines = Set<Text>()
  for at, c in chars {
    (head, tail) = (Text.from_chars(chars[..at]), Text.from_chars(chars[at + 1..]))
    lines.add("{head}{c}{c}{tail}")
    if tail.starts_with("{c}") { lines.add(head + tail) }
    if chars.get(at + 1) is some(next) { lines.add("{head}{next}{c}{tail[1..]}") }
    for group in look_alike_groups.words().filter(it => it.contains("{c}")) {
      for other in group.chars { lines.add("{head}{other}{tail}") }
    }
  }

  lines.retain(it => it != Text.from_chars(chars))
  lines
}

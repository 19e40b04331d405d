import ./pages { printed_line }
import ./reading { advance, Draft }
import ./recipe { Recipe, Spaces }
import ./short_lines { neighbors, Short, spell }
import ./verdict { verdict }

// Every line that has one space more or fewer inside quotation marks.
fn space_candidates(text: Str) -> Set<Text> {
  var lines = Set<Text>()
  for at in 0..=text.size {
    (head, tail) = (text[..at], text[at..])
    if head.count(`"`) % 2 == 0 { continue }
    lines.add("{head} {tail}")
    if tail.starts_with(" ") { lines.add(head + tail[1..]) }
  }

  lines
}

type Tries = List<Short> where it.size <= 3
type WeakModulus = Int where 2 <= it <= 40

test "a line has rival repairs just if several texts fitted one of the tries before it" (
  tries: Tries,
  printed: Short,
  modulus: WeakModulus,
  step: u8,
  spaces: Spaces,
) {
  on_page = Text.from_chars(spell(printed))
  line = printed_line(on_page, Recipe { weights: [1], step, modulus, spaces })

  var draft: Draft? = none, had_several = false
  for typed in tries.map(it => Text.from_chars(spell(it))) + [on_page] {
    match advance(line, draft, :type_in(typed, false)) {
      :asking(later) => draft = later
      :finished(only) => {
        expect verdict(line, only, none).doubts.has(:rival_repairs) == had_several
        return
      }
    }

    fitting =
      neighbors(typed.char_list()).union(space_candidates(typed)).count(it => line.matches(it))
    if fitting > 1 { had_several = true }
  }
}

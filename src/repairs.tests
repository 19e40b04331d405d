import ./mistakes { Kind }
import ./pages { printed_line }
import ./recipe { Recipe }
import ./short_lines { neighbors, Short, spell }

// The line as it's printed, under a recipe that's strong enough to leave few coincidences.
fn page(text: Str) -> PrintedLine {
  printed_line(text, Recipe { weights: [251, 7919, 104], step: 3571, modulus: 1 << 32 })
}

fn found(printed: Str, typed: Str) -> List<(Kind, Int)> {
  fitting_repairs(page(printed), typed)
    .filter(it => it.text == printed)
    .map(it => (it.mistake.kind, Int(it.at)))
}

expect found("GOTO 100", "GOTO 1O0") == [(:misread, 6)]
expect found("£=1", "£=I") == [(:misread, 2)]
expect found("PRINT", "PIRNT") == [(:swapped, 1)]
expect found("GOTO 10", "GOTO1 0") == [(:swapped, 4)]
expect found(`?"A";`, `?"A;"`) == [(:swapped, 3)]
expect found("DATA 100", "DATA 1000") == [(:doubled, 6)]
expect found("DATA 100", "DATA 10") == [(:undoubled, 6)]
expect found("GOTO 10", "GOTO  10") == [(:doubled, 4)]
expect found(`?"HELLO THERE"`, `?"HELO THERE"`) == [(:undoubled, 4)]
expect found(`?"HI"`, `?'HI"`) == [(:misread, 1)]

test "no repair adds, drops or moves a space in quotation marks, even if the page has it so" {
  expect found(`?"A  B"`, `?"A B"`).is_empty()
  expect found(`?"A B"`, `?"A  B"`).is_empty()
  expect found(`?"A BC"`, `?"AB C"`).is_empty()
  expect found(`? "A"`, `?" A"`).is_empty()
  expect found(`?"A B"`, `?'A B"`).is_empty()
  expect found(`?"A  `, `?"A `).is_empty()
}

test "no repair makes a line too long" {
  expect found("A".repeat(500), "A".repeat(499)) == [(:undoubled, 0)]
  expect found("A".repeat(501), "A".repeat(500)).is_empty()
}

// How many spaces are in each run of them between quotation marks.
fn quoted_runs(text: Str) -> List<Int> {
  var runs = List<Int>()
  for index, part in text.split('"').list() {
    if index % 2 == 1 {
      runs.extend(part.bytes.split_where(b => b != ' ').map(run => Int(run.size)))
    }
  }

  runs.filter(it => it > 0)
}

test "the repairs are the lines one mistake away that match, once each" (
  symbols: Short,
  is_odd: Bool,
) {
  chars = spell(symbols)
  typed = Text.from_chars(chars)
  recipe = Recipe { weights: [1], step: 1, modulus: 2 }
  line = PrintedLine { recipe, number: 10, check: Int(is_odd) }
  offered = fitting_repairs(line, typed).map(it => Text(it.text))
  possible = neighbors(chars).filter(it => line.matches(it))

  expect Set.of(offered).size == offered.size
  expect possible.has_all(Set.of(offered))
  expect offered.all(it => quoted_runs(it) == quoted_runs(typed))
  if not (typed.contains(`"`) and typed.contains(" ")) { expect Set.of(offered) == possible }
}

test "repairs are ranked by precedent, then by kind, and then from left to right" {
  kinds: List<Kind> = [:swapped, :misread, :misread, :doubled, :undoubled]
  repairs = List.filled_by(kinds.size, at => {
    Repair { at, mistake: Mistake { kind: kinds[at], typed: [], printed: [] }, text: "A" }
  })

  expect ranked(repairs, _ => Precedent {}).map(it => Int(it.at)) == [1, 2, 0, 3, 4]

  order = ranked(repairs, mistake => match mistake.kind {
    :undoubled => Precedent { same: 1, same_kind: 1 }
    :doubled => Precedent { same_kind: 9 }
    :misread | :swapped => Precedent {}
  })

  expect order.map(it => Int(it.at)) == [4, 3, 1, 2, 0]
}

import ./pages { printed_line }
import ./recipe { Recipe }

// Under a plain sum, either O of "A=O+O" could be the zero.
fn page(text: Str) -> PrintedLine { printed_line(text, Recipe { weights: [1], modulus: 10_000 }) }

fn draft_of(text: LineText) -> Draft { Draft { text, is_unsure: false } }

fn offered(draft: Draft, line: PrintedLine) -> List<Text> {
  draft.open_repairs(line).map(it => Text(it.text))
}

const o_for_zero = Mistake { kind: :misread, typed: ['O'], printed: ['0'] }

test "a line that matches is submitted just as it was typed" {
  text = `  ?" A  B `
  expect advance(page(text), none, :type_in(text, true))
    == :finished(Reading { text, is_unsure: true })
}

test "even the only repair waits to be confirmed" {
  expect advance(page("A=0"), none, :type_in("A=O", false)) == :asking(draft_of("A=O"))
  expect offered(draft_of("A=O"), page("A=0")) == ["A=0"]
}

test "confirming a repair and typing it out both record the correction and its rivals" {
  (typed, printed, follows_rivals) = each(("A=O+1", "A=0+1", false), ("A=O+O", "A=0+O", true))
  act: Act = each(:confirm(printed), :type_in(printed, false))
  correction = Correction { mistake: o_for_zero }
  expect advance(page(printed), draft_of(typed), act)
    == :finished(Reading { text: printed, correction, follows_rivals })
}

test "a repair that's ruled out isn't asked about again, and the other still waits" {
  line = page("A=O+0")
  expect offered(draft_of("A=O+O"), line) == ["A=0+O", "A=O+0"]
  :asking(draft) =
    advance(line, draft_of("A=O+O"), :rule_out("A=0+O")) else panic("it was submitted")
  expect draft.text == "A=O+O" and offered(draft, line) == ["A=O+0"]
  expect advance(line, draft, :rule_out("A=0+O")) == :asking(draft)
}

test "a typist who was unsure still is after confirming or keeping" {
  draft = Draft { text: "A=O", is_unsure: true }
  expect advance(page("A=0"), draft, each(:confirm("A=0"), :keep))
    is :finished(Reading { is_unsure: true, .. })
}

test "an answer has to be to a question" {
  expect advance(
    page("A=0"),
    none,
    each(:confirm("A=0"), :rule_out("A=0"), :keep),
  ) fails :nothing_typed

  // This matches the check value, but it's two mistakes away.
  expect advance(
    page("A=0"),
    draft_of("A=O"),
    each(:confirm("0=A"), :rule_out("0=A")),
  ) fails :not_offered
}

test "a reading notes a look-alike that the check value can't tell from it" {
  // O and 0 are 31 apart.
  (text, has_look_alike) = each(("A=0", true), ("A=2", false))
  line = printed_line(text, Recipe { weights: [1], modulus: 31 })
  expect advance(line, none, :type_in(text, false)) == :finished(Reading { text, has_look_alike })
}

// No repair may make that change, since the space would go into a string or out of one.
test "a reading notes a look-alike for a quotation mark that comes before a space" {
  // The two marks are 5 apart.
  text: LineText = each(`?'# #`, `?"# #`)
  line = printed_line(`?"# #`, Recipe { weights: [1], modulus: 5 })
  expect advance(line, none, :type_in(text, false))
    == :finished(Reading { text, has_look_alike: true })
}

test "a reading notes a space that the check value can't count, only inside quotation marks" {
  (text, has_unchecked_space) = each((`?""`, true), (`?"`, true), (`?" "`, true), ("? 2", false))
  line = printed_line(text, Recipe { weights: [1], modulus: 32 })
  expect advance(line, none, :type_in(text, false))
    == :finished(Reading { text, has_unchecked_space })
}

fn submitted(line: PrintedLine, text: LineText) -> Reading {
  var progress = advance(line, none, :type_in(text, false))
  if progress is :asking(draft) { progress = advance(line, draft, :keep) }
  :finished(reading) = progress else panic("it wasn't submitted")
  reading
}

test "a rechecked reading is as if it were typed for the value that it matches, whatever it was for" {
  recipe = Recipe { weights: [1], modulus: each(31, 32) }
  text: LineText = each("A=0", "A=2", `?"A"`, `?"0 `)
  right = printed_line(text, recipe)
  for check in 0..recipe.modulus {
    typed_for = PrintedLine { ..right, check }
    reading = submitted(typed_for, text)
    expect reading.with_recheck(reading.recheck(typed_for)) == submitted(right, text)
  }
}

test "a reading that matched is rechecked as it was saved, even if that missed a look-alike" {
  line = printed_line("A=0", Recipe { weights: [1], modulus: 31 })
  saved = Reading { text: "A=0" }
  expect submitted(line, "A=0").has_look_alike
  expect saved.with_recheck(saved.recheck(line)) == saved
}

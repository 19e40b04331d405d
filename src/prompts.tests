import ./pages { printed_line }
import ./recipe { Recipe }

fn prompt_for(printed: Str, typed: LineText, step: u16 = 1) -> Prompt {
  line = printed_line(printed, Recipe { weights: [1], step, modulus: 65_536 })
  mismatch(line, Draft { text: typed, is_unsure: false }, _ => Precedent {})
}

fn asked(printed: Str, typed: LineText) -> List<Text> {
  prompt_for(printed, typed).questions.map(it => it.ask)
}

test "each kind of mistake has its question" {
  expect asked("A=0", "A=O")
    == ["You typed the capital letter O at column 3. Is it the digit zero on the page?"]
  expect asked("RUN", "RNU") == ["You typed “NU” at column 2. Is it “UN” on the page?"]
  expect asked("RUN", "RUUN") == ["Did you type “U” once too often at column 2?"]
  expect asked("A  B", "A B") == ["Does the page have a space once more at column 2?"]
}

test "five questions come at once, and the rest are counted" {
  prompt = prompt_for("OOOOOO0", "OOOOOOO", step: 0)
  expect prompt.questions.map(it => it.column) == [1, 2, 3, 4, 5] and prompt.more_questions == 2
}

test "a miscounted space in quotation marks gets advice and no question" {
  prompt = prompt_for(`?"A  B"`, `?"A B"`)
  expect prompt.questions.is_empty() and prompt.advice.contains("Count the spaces")
}

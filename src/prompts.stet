// What a volunteer is told and asked about the line that they're typing.
import json { Json }
import ./line_text { LineText }
import ./mistakes { Kind, Mistake }
import ./reading { Draft }
import ./recipe { PrintedLine }
import ./repairs { Precedent, ranked, Repair }

// The rest come up as these are ruled out.
const questions_at_once = 5

pub type Status = to_type | mismatch | submitted

// `repair` is the whole line as it would be, and `column` counts characters from 1.
pub data Question { ask: Text, kind: Kind, column: Int, repair: LineText }

// `text` is the volunteer's own.
pub data Prompt {
  number: Int,
  check: Int,
  status: Status,
  advice: Text,
  text: LineText? = none,
  questions: List<Question> = [],
  more_questions: Int = 0,
}

pub Prompt is Json

pub fn to_type(line: PrintedLine) -> Prompt {
  advice = "Type line {line.number} as it's printed, without its number or its check value."
  Prompt { number: line.number, check: line.check, status: :to_type, advice }
}

// It doesn't say how the line was judged, which would tell a second typist about the first reading.
pub fn submitted(line: PrintedLine, text: LineText) -> Prompt {
  advice = "Thank you. Ask for the next line."
  Prompt { number: line.number, check: line.check, status: :submitted, advice, text }
}

pub fn mismatch(line: PrintedLine, draft: Draft, precedent_of: fn(Mistake) -> Precedent) -> Prompt {
  claim every question in result.questions { line.matches(question.repair) }
  claim every question in result.questions {
    draft.open_repairs(line).any(it => it.text == question.repair)
  }

  repairs = ranked(draft.open_repairs(line), precedent_of)
  questions = repairs.first_items(questions_at_once).map(repair => question_about(repair))
  Prompt {
    number: line.number,
    check: line.check,
    status: :mismatch,
    advice: advice_on(draft, has_questions: not questions.is_empty()),
    text: draft.text,
    more_questions: repairs.size - questions.size,
    questions,
  }
}

fn advice_on(draft: Draft, has_questions: Bool) -> Text {
  var advice = "That doesn't match the check value. "
  advice.add(
    if has_questions {
      "Look at the page for each question, and say yes only to what you see there."
    } else {
      "Compare it with the page and type it again, or keep it as it is."
    }
  )

  // No question is ever about those.
  if draft.text.contains(`"`) { advice.add(" Count the spaces inside quotation marks too.") }
  advice
}

fn question_about(repair: Repair) -> Question {
  (kind, column) = (repair.mistake.kind, repair.at + 1)
  (typed, printed) =
    (Text.from_chars(repair.mistake.typed), Text.from_chars(repair.mistake.printed))
  ask = match kind {
    :misread => "You typed {named(typed)} at column {column}. Is it {named(printed)} on the page?"
    :swapped => "You typed “{typed}” at column {column}. Is it “{printed}” on the page?"
    :doubled => "Did you type {named(printed)} once too often at column {column}?"
    :undoubled => "Does the page have {named(typed)} once more at column {column}?"
  }

  Question { ask, kind, column, repair: repair.text }
}

// Some characters look as alike on a screen as they do on the page.
fn named(character: Str) -> Text {
  match character {
    "0" => "the digit zero"
    "1" => "the digit one"
    "O" => "the capital letter O"
    "o" => "the small letter o"
    "I" => "the capital letter I"
    "l" => "the small letter L"
    "|" => "a vertical bar"
    " " => "a space"
    else => "“{character}”"
  }
}

import ./mistakes { Mistake }
import ./pages { printed_line }
import ./reading { Correction }
import ./recipe { Spaces }

const printed = `? "A B"`

fn page(spaces: Spaces = :quoted) -> PrintedLine {
  printed_line(printed, Recipe { weights: [1], modulus: 10_000, spaces })
}

fn sure(text: LineText) -> Reading { Reading { text } }

fn unsure(text: LineText) -> Reading { Reading { text, is_unsure: true } }

fn repaired(had_rivals: Bool) -> Reading {
  mistake = Mistake { kind: :misread, typed: ['8'], printed: ['B'] }
  Reading { text: printed, correction: Correction { mistake, had_rivals } }
}

const clear = Verdict { text: printed, doubts: [] }

expect verdict(page(), none, none) == Verdict { text: none, doubts: [:not_typed] }

test "one typist settles a line that matches, with at most the only repair" {
  expect verdict(page(), each(sure(printed), repaired(false)), none) == clear
}

test "a line is in doubt after one typist, and clear if a second is sure of the same" {
  (spaces, first, doubt) = each(
    (Spaces.quoted, unsure(printed), Doubt.unsure),
    (Spaces.quoted, Reading { text: printed, follows_rivals: true }, Doubt.rival_repairs),
    (Spaces.quoted, repaired(true), Doubt.rival_repairs),  // As earlier versions saved it.
    (Spaces.quoted, Reading { text: printed, has_look_alike: true }, Doubt.look_alike),
    (Spaces.quoted, Reading { text: printed, has_unchecked_space: true }, Doubt.unchecked_spaces),
    (Spaces.skipped, sure(printed), Doubt.unchecked_spaces),
  )

  expect verdict(page(spaces), first, none).doubts == [doubt]
  expect verdict(page(spaces), first, sure(printed)) == clear
}

test "agreeing doesn't clear a mismatch, or a line that neither was sure of" {
  expect verdict(page(), sure("?"), each(none, some(sure("?")))).doubts == [:mismatch]
  expect verdict(page(), unsure(printed), unsure(printed)).doubts == [:unsure]
}

test "of two readings that differ, the one that matches is used, or else the first" {
  disputed = Verdict { text: printed, other_text: "?", doubts: [:disagreement] }
  expect verdict(page(), sure("?"), sure(printed)) == disputed
  expect verdict(page(), unsure("?"), sure(printed)) == disputed
  expect verdict(page(), unsure(printed), sure("?"))
    == Verdict { ..disputed, doubts: [:unsure, :disagreement] }
  expect verdict(page(), unsure(printed), sure(`? "B A"`))
    == Verdict { text: printed, other_text: `? "B A"`, doubts: [:unsure, :disagreement] }
  expect verdict(page(), sure("A"), sure("B"))
    == Verdict { text: "A", other_text: "B", doubts: [:mismatch, :disagreement] }
}

test "spaces always matter inside quotation marks, and outside only if the recipe counts them" {
  expect verdict(page(each(:quoted, :skipped)), unsure(printed), sure(`?"A B" `))
    == Verdict { ..clear, text: `?"A B" ` }
  expect verdict(page(:all), unsure(printed), sure(`?"A B" `)).doubts == [:unsure, :disagreement]
  expect verdict(page(:skipped), sure(printed), sure(`? "A  B"`)).doubts
    == [:unchecked_spaces, :disagreement]
}

test "of two readings that agree, the second is used just if its typist wins the tiebreak" {
  (first, second) = (each(sure(printed), unsure(printed)), each(sure(`?"A B"`), unsure(`?"A B"`)))
  tiebreak = each(Tiebreak.all)
  uses_second = tiebreak is :sure_typist and first.is_unsure and not second.is_unsure
  expect verdict(page(), first, second, tiebreak: tiebreak).text
    == if uses_second { second.text } else { first.text }
}

test "the sure typist's spacing is used even if neither matches, but not if they disagree" {
  expect verdict(page(), unsure("AB"), sure("A B")) == Verdict { text: "A B", doubts: [:mismatch] }
  expect verdict(page(:all), unsure("AB"), sure("A B")).text == "AB"
}

test "a query is a doubt from the first reading until a second typist agrees" {
  expect verdict(page(), none, none, is_queried: true).doubts == [:not_typed]
  expect verdict(page(), sure(printed), none, is_queried: true).doubts == [:queried]
  expect verdict(page(), sure("?"), none, is_queried: true).doubts == [:mismatch, :queried]
  expect verdict(page(), sure("?"), sure(printed), is_queried: true).doubts
    == [:queried, :disagreement]
  expect verdict(page(), sure("?"), sure("?"), is_queried: true).doubts == [:mismatch]
  expect verdict(page(), sure(printed), sure(printed), is_queried: true) == clear
}

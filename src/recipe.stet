// A magazine's recipe for the check value that it prints beside each line.
part proofs/recipe

import json { Json }
import ./line_text {
  essence, essence_after, essence_drops_only_spaces, LineNumber, LineText, without_unquoted_spaces,
}

pub type CheckValue = Int where 0 <= it < 1 << 32
pub type Modulus = Int where 2 <= it <= 1 << 32
pub type Weights = List<u16> where 1 <= it.size <= 256, "must have 1 to 256 weights"

// The codes that the listing's machine has for characters, where they aren't Unicode's.
pub type Codes = Map<Char, u16> where it.size <= 256, "must have at most 256 codes"

// Which spaces count toward the sum.
pub type Spaces = all | quoted | skipped

pub data Recipe {
  weights: Weights,  // One for each character in turn, starting over when they run out.
  step: u16 = 0,     // What's added to every weight each time that they start over.
  start: CheckValue = 0,
  modulus: Modulus,
  spaces: Spaces = :all,
  counts_number: Bool = false,  // Whether the line's number and a space are summed before its text.
  codes: Codes = Map(),
}

pub Recipe is Json

pub fn Recipe.check_value(self, number: LineNumber, text: Str) -> CheckValue {
  claim result < @modulus
  claim result == sum_by_formula(self, chars_to_sum(self, number, text)) % @modulus

  summed = if @counts_number { "{number} {text}".char_list() } else { text.char_list() }
  @weighted_sum(@counted(summed)) % @modulus
}

// The characters that count toward the sum. A skipped space doesn't use up a weight.
fn Recipe.counted(self, chars: [Char]) -> List<Char> {
  match @spaces {
    :all => copy chars
    :quoted => without_unquoted_spaces(chars)
    :skipped => chars.filter(c => c != ' ')
  }
}

fn Recipe.weighted_sum(self, chars: [Char]) -> Int {
  claim result >= 0
  claim result == sum_by_formula(self, chars)

  var sum: Int = @start
  for at, c in chars {
    weight = Int(@weights[at % @weights.size]) + Int(@step) * (at / @weights.size)
    sum += weight * @code_of(c)
  }

  sum
}

fn Recipe.code_of(self, character: Char) -> Int {
  if @codes.get(character) is some(code) { Int(code) } else { Int(character) }
}

// These two are the recipe as README.md gives it. They share nothing with the code above.
spec fn chars_to_sum(recipe: Recipe, number: LineNumber, text: Str) -> [Char] {
  chars = if recipe.counts_number {
    "{number} {text}".chars.remaining()
  } else {
    text.chars.remaining()
  }

  match recipe.spaces {
    :all => chars
    :quoted => essence(chars)
    :skipped => chars.filter(c => c != ' ')
  }
}

spec fn sum_by_formula(recipe: Recipe, chars: [Char]) -> Int {
  Recipe { weights, step, start, codes, .. } = recipe
  start + range_list(0, chars.size).sum(at => {
    code = if codes.has(chars[at]) { Int(codes[chars[at]]) } else { Int(chars[at]) }
    (weights[at % weights.size] + step * (at / weights.size)) * code
  })
}

// What's known of a line before anyone has typed it.
pub data PrintedLine { recipe: Recipe, number: LineNumber, check: CheckValue }

pub fn PrintedLine.matches(self, text: Str) -> Bool {
  claim result == @matches_by_formula(text)

  @recipe.check_value(@number, text) == @check
}

pub spec fn PrintedLine.matches_by_formula(self, text: Str) -> Bool {
  sum_by_formula(@recipe, chars_to_sum(@recipe, @number, text)) % @recipe.modulus == @check
}

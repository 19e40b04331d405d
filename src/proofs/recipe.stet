// Shows that a recipe which skips the spaces outside quotation marks is blind to them.
part of recipe

// So it makes no difference to a line's doubts which of two agreeing readings is used.
pub proof fn agreeing_texts_match_alike(line: PrintedLine, one: LineText, other: LineText) {
  claim if line.recipe.spaces is not :all
      and essence(one.chars.remaining()) == essence(other.chars.remaining()) {
    line.matches_by_formula(one) == line.matches_by_formula(other)
  }

  sums_just_the_essence(line.recipe, line.number, one)
  sums_just_the_essence(line.recipe, line.number, other)
}

proof fn sums_just_the_essence(recipe: Recipe, number: LineNumber, text: LineText) {
  spec head = if recipe.counts_number { "{number} ".chars.remaining() } else { [] }
  spec kept = essence(head) + essence(text.chars.remaining())

  claim if recipe.spaces is :quoted { chars_to_sum(recipe, number, text) == kept }
  claim if recipe.spaces is :skipped {
    chars_to_sum(recipe, number, text) == kept.filter(c => c != ' ')
  }

  prove not head.has('"')
  utf8_chars_join("{number} ", text)
  prove if recipe.counts_number {
    "{number} {text}".chars.remaining() == head + text.chars.remaining()
  }

  essence_after(head, text.chars.remaining())
  essence_drops_only_spaces(head + text.chars.remaining())
}

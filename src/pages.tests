// A helper for the tests that need a printed line and no server.
import ./recipe { PrintedLine, Recipe }

// Line 10 of a page that has this text, with its right check value.
pub fn printed_line(text: Str, recipe: Recipe) -> PrintedLine {
  PrintedLine { recipe, number: 10, check: recipe.check_value(10, text) }
}

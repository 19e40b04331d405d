// Whether two typists' texts agree, and where they differ if they don't.
import ./line_text { ends_in_string, essence, essence_grows, leads_to, without_unquoted_spaces }
import ./recipe { Recipe }

// Spaces outside quotation marks matter only if the recipe counts them.
pub fn agree(recipe: Recipe, one: Str, other: Str) -> Bool {
  if recipe.spaces is :all { return one == other }
  without_unquoted_spaces(one.char_list()) == without_unquoted_spaces(other.char_list())
}

// The column in `first`, counting from 1, of the first difference that matters, or one past its end
// if it stops short. It's none if the two agree.
pub fn differs_at(recipe: Recipe, first: Str, second: Str) -> Int? {
  spec one = first.char_list()
  spec other = second.char_list()

  claim (result is none) == (compared(recipe, one) == compared(recipe, other))

  // All that's before the column agrees, and the character there doesn't.
  claim if result is some(column) {
    1 <= column <= one.size + 1
      and leads_to(compared(recipe, one[..column - 1]), compared(recipe, other))
      and (column > one.size
        or not leads_to(compared(recipe, one[..column]), compared(recipe, other)))
  }

  counts_all = recipe.spaces is :all
  chars = first.char_list()
  wanted = if counts_all { second.char_list() } else { without_unquoted_spaces(second.char_list()) }

  var matched = 0, is_quoted = false
  for at, c in chars {
    invariant is_quoted == ends_in_string(chars[..at])
    invariant 0 <= matched <= wanted.size and compared(recipe, chars[..at]) == wanted[..matched]

    proof essence_grows(chars, at + 1)

    if counts_all or c != ' ' or is_quoted {
      if wanted.get(matched) != c { return at + 1 }
      matched += 1
    }

    if c == '"' { is_quoted = not is_quoted }
  }

  if matched < wanted.size { chars.size + 1 } else { none }
}

// The characters in which two readings have to agree.
spec fn compared(recipe: Recipe, chars: [Char]) -> [Char] {
  if recipe.spaces is :all { chars } else { essence(chars) }
}

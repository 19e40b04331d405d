// The sums here were worked out apart from the code. A is 65, B is 66, a space is 32 and a
// quotation mark is 34.

const plain = Recipe { weights: [1], modulus: 100_000 }

expect plain.check_value(10, "AB") == 65 + 66
expect Recipe { ..plain, modulus: 100 }.check_value(10, "AB") == 31
expect Recipe { ..plain, start: 7 }.check_value(10, "AB") == 7 + 65 + 66

test "weights start over, and grow by the step each time" {
  expect Recipe { ..plain, weights: [3, 1] }.check_value(10, "ABA") == 3 * 65 + 66 + 3 * 65
  expect Recipe { ..plain, step: 1 }.check_value(10, "ABA") == 65 + 2 * 66 + 3 * 65
  expect Recipe { ..plain, weights: [3, 1], step: 10 }.check_value(10, "ABAB")
    == 3 * 65 + 66 + 13 * 65 + 11 * 66
}

test "a space that doesn't count doesn't use up a weight" {
  (by_position, text) = (Recipe { ..plain, step: 1 }, `A " B`)
  expect by_position.check_value(10, text) == 65 + 2 * 32 + 3 * 34 + 4 * 32 + 5 * 66
  expect Recipe { ..by_position, spaces: :quoted }.check_value(10, text)
    == 65 + 2 * 34 + 3 * 32 + 4 * 66
  expect Recipe { ..by_position, spaces: :skipped }.check_value(10, text) == 65 + 2 * 34 + 3 * 66
}

test "the line's number counts as it's printed" {
  expect Recipe { ..plain, counts_number: true }.check_value(10, "A") == 49 + 48 + 32 + 65
}

test "a machine may have its own code for a character" {
  expect plain.check_value(10, "£") == 163
  expect Recipe { ..plain, codes: Map.of_pairs([('£', u16(96))]) }.check_value(10, "£A") == 96 + 65
}

test "the largest recipe doesn't overflow on the largest line" {
  largest = Recipe {
    weights: [65_535],
    step: 65_535,
    start: (1 << 32) - 1,
    modulus: 1 << 32,
    counts_number: true,
  }

  expect largest.check_value(999_999_999, "\u{10FFFD}".repeat(500)) == 1_266_871_064
}

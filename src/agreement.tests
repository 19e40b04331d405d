import ./recipe { Spaces }

fn column(spaces: Spaces, first: Str, second: Str) -> Int? {
  differs_at(Recipe { weights: [1], modulus: 10_000, spaces }, first, second)
}

test column {
  :quoted, "GOTO2O", "GOTO 20"           => 6
  :quoted, "GOTO 20", "GOTO2O"           => 7
  :all, "GOTO 20", "GOTO2O"              => 5
  :skipped, `PRINT "A B"`, `PRINT "A  B` => 10
  :quoted, `"A" B`, `"A"C`               => 5
  :quoted, "£↑A", "£↑B"                  => 3
  :quoted, "A  ", "AB"                   => 4
  :all, "A", "A "                        => 2
  :quoted, "A  B", "A"                   => 4
  :quoted, `?"A `, `?"A`                 => 4
  :quoted, " A B ", "AB"                 => none
  :all, "A B", "A B"                     => none
}

fn squeezed(text: Str) -> Text { Text.from_chars(without_unquoted_spaces(text.char_list())) }

expect squeezed(`PRINT " A  B " ; C`) == `PRINT" A  B ";C`
expect squeezed(`PRINT "A" "" " B"`) == `PRINT"A"""" B"`
expect squeezed(`PRINT "NOT CLOSED  `) == `PRINT"NOT CLOSED  `

test "a line is one line, of a length that counts characters" {
  expect is_line_text("£".repeat(500)) and is_line_text(" ")
  expect not is_line_text(each("", "A\nB", "A\r", "A\tB", "A".repeat(501)))
}

test "an empty file has no lines" { expect line_starts("", each(false, true)) == [] }

test "a last line is indexed with or without an ending" {
  expect line_starts(each("a\nb", "a\nb\n", "a\nb\r\n", "a\nb\r"), each(false, true)) == [0, 2]
}

test "blank lines count" { expect line_starts("\n\n\n", each(false, true)) == [0, 1, 2] }

test "CR LF is one ending" {
  expect line_starts("a\r\n\r\nb", each(false, true)) == [0, 3, 5]
}

test "a lone CR is an ending only on request" {
  expect line_starts("a\rb\r\r\nc\n\rd", lone_cr: false) == [0, 6, 8]
  expect line_starts("a\rb\r\r\nc\n\rd", lone_cr: true) == [0, 2, 4, 6, 8, 9]
}

test "a blank of two bytes is one column, or keeps the places of the bytes after it" {
  line = concat(["a\tb\u{A0}c", [0xA0], "°"])
  expect one_space_per_blank(line) == "a b c °".bytes
  expect one_space_per_byte(line) == "a b  c °".bytes
}

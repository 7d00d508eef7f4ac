import ./samples { iss_1, iss_2 }

test "element lines are found among other text" {
  message = "Hello,\r\n2 more passes on Friday.\r\nISS (ZARYA)\r\n{iss_1}\r\n\r\n1\r\n{iss_2}"
  expect element_lines(message) == [
    Found { place: places.whole_line(4), text: iss_1.bytes, whole: iss_1.bytes },
    Found { place: places.whole_line(7), text: iss_2.bytes, whole: iss_2.bytes },
  ]
}

test "quote marks, labels, margins and a byte order mark are dropped" {
  before = each("> ", ">>", "| ", "Ann> ", "TLE: ", " > > ", "\t", "\u{A0} ", "\u{FEFF}")
  expect element_lines("{before}{iss_1} \u{A0}\t\r\n").map(found => found.text)
    == [copy iss_1.bytes]
}

test "no-break spaces and tabs are spaces" {
  space: [u8] = each("\u{A0}".bytes, [u8(0xA0)][..], "\t".bytes)
  expect element_lines(iss_1.bytes.replace(" ", space))[0].text == iss_1.bytes
}

test "only a no-break space loses its first byte" {
  expect element_lines("{iss_1}°")[0].text == "{iss_1}°".bytes
}

test "a long decimal has eight digits or more, and may come before the line's first digit" {
  (before, count) =
    each((".1234567 ", 1), (".12345678 ", 2), (".1234567890123456 ", 2), (". 12345678 ", 1))
  expect element_lines(before + iss_2)[0].long_decimals() == count
}

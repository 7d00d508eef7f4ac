import ./samples { iss_1, iss_2 }

test "element lines are found among other text" {
  message = "Hello,\r\n2 more passes on Friday.\r\nISS (ZARYA)\r\n{iss_1}\r\n\r\n1\r\n{iss_2}"
  expect element_lines(message) == [
    Found { place: places.whole_line(4), text: iss_1.bytes, whole: iss_1.bytes },
    Found { place: places.whole_line(7), text: iss_2.bytes, whole: iss_2.bytes },
  ]
}

test "quote marks, labels, margins and a byte order mark are dropped" {
  before = each("> ", ">>", "| ", "Ann> ", "TLE: ", " > > ", "\t", "\u{A0} ", "\u{FEFF}")
  expect element_lines("{before}{iss_1} \u{A0}\t\r\n").map(found => found.text)
    == [copy iss_1.bytes]
}

test "no-break spaces and tabs are spaces" {
  space: [u8] = each("\u{A0}".bytes, [u8(0xA0)][..], "\t".bytes)
  expect element_lines(iss_1.bytes.replace(" ", space))[0].text == iss_1.bytes
}

test "only a no-break space loses its first byte" {
  expect element_lines("{iss_1}°")[0].text == "{iss_1}°".bytes
}

test "a long decimal has eight digits or more, and may come before the line's first digit" {
  (before, count) =
    each((".1234567 ", 1), (".12345678 ", 2), (".1234567890123456 ", 2), (". 12345678 ", 1))
  expect element_lines(before + iss_2)[0].long_decimals() == count
}

test "a damaged line is still an element line" {
  text = each(
    "1 25544U",
    "Line 1: {iss_1}",
    "l{iss_1[1..]}",
    "2 25544  51.64",
    iss_1.replace(" ", ""),
    iss_2 + " is the latest".repeat(9),
    "3{iss_1[1..]}",
    "> 2 25544  51.64",
    "WV-3: 1 25544U 98067A 08264.5178",
    "125544U98067A08264.5178",
    "WV-3: {iss_1.replace("08264.", "08264,")}",
    "WV-3: {iss_2.first_bytes(40)}",
    "WV-3: {iss_2.replace(" ", "")}",
  )
  expect element_lines(text).size == 1
}

test "a sentence, a name or a date isn't an element line" {
  text = each(
    "",
    "1",
    "2 25544 is the station",
    "1 of 2",
    "1998-067A",
    "2027-01-08 09:30:00.5",
    "1KUNS-PF",
    "Message-ID: <20270108093000.12345678@example.com>",
    "Message-ID: <1234567890.12345.1799400600123@example.com>",
    "Image at 09:30 on 2027-01-08 from 51.6416, -0.1234 to 51.7021, -0.1007",
    "We have 1 6U cubesat",
    "See page 1 25544",
    "We have 1 6U cubesat of 10.5 kg",
    "Use the line that begins 1 25544U 98067A.",
    "Pass 2 12 45.5",
    "Received: from 192.0.2.17 by mail.example.com with ESMTP; Fri, 8 Jan 2027 09:30:00 +0000",
  )
  expect element_lines(text).is_empty()
}

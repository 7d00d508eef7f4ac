import ./samples { iss_1, iss_2 }

test "element lines are found among other text" {
  message = "Hello,\r\n2 more passes on Friday.\r\nISS (ZARYA)\r\n{iss_1}\r\n\r\n1\r\n{iss_2}"
  expect element_lines(message) == [
    Found { line_number: 4, kind: :first, text: iss_1.bytes },
    Found { line_number: 7, kind: :second, text: iss_2.bytes },
  ]
}

test "quote marks, labels, margins and a byte order mark are dropped" {
  before = each("> ", ">>", "| ", "Ann> ", "TLE: ", " > > ", "\t", "\u{A0} ", "\u{FEFF}")
  expect element_lines("{before}{iss_1} \u{A0}\t\r\n").map(found => found.text)
    == [copy iss_1.bytes]
}

test "no-break spaces and tabs are spaces" {
  space: [u8] = each("\u{A0}".bytes, [no_break_space][..], "\t".bytes)
  expect element_lines(iss_1.bytes.replace(" ", space))[0].text == iss_1.bytes
}

test "a damaged line is still an element line" {
  text = each(
    "1 25544U",
    "Line 1: {iss_1}",
    "l{iss_1[1..]}",
    "2 25544  51.64",
    iss_1.replace(" ", ""),
    iss_2 + " is the latest".repeat(9),
  )
  expect element_lines(text).size == 1
}

test "a sentence, a name or a date isn't an element line" {
  text = each(
    "",
    "1",
    "2 25544 is the station",
    "1 of 2",
    "1998-067A",
    "2027-01-08 09:30:00.5",
    "1KUNS-PF",
    "Message-ID: <20270108093000.12345678@example.com>",
    "See page 1 25544",
    "Received: from 192.0.2.17 by mail.example.com with ESMTP; Fri, 8 Jan 2027 09:30:00 +0000",
  )
  expect element_lines(text).is_empty()
}

fn satellite_in(text: Str) -> Int? { try element_lines(text)[0].satellite() }

test satellite_in {
  "1 25544U 98067A" => 25544
  "1     5U"        => 5
  "1 A0001S 98067A" => 100_001
  "2 A0001  51.64"  => 100_001
  "2 2554A  51.64"  => none
  "1 2?544U 98067A" => none
}

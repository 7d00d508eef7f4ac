import ./damage { collapsed, without_gaps }
import ./email { element_lines }
import ./labels { Label }
import ./samples { edited, iss_1, iss_2, vanguard_1 }

test "a damaged line is still an element line" {
  text = each(
    "1 25544U",
    "Line 1: {iss_1}",
    "l{iss_1[1..]}",
    "2 25544  51.64",
    without_gaps(iss_1),
    iss_2 + " is the latest".repeat(9),
    "3{iss_1[1..]}",
    "> 2 25544  51.64",
    "WV-3: 1 25544U 98067A 08264.5178",
    "125544U98067A08264.5178",
    "WV-3: {iss_1.replace("08264.", "08264,")}",
    "WV-3: {iss_2.first_bytes(40)}",
    "WV-3: {without_gaps(iss_2)}",
  )
  expect element_lines(text).size == 1
}

test "a sentence, a name or a date isn't an element line" {
  text = each(
    "",
    "1",
    "2 25544 is the station",
    "1 of 2",
    "1998-067A",
    "2027-01-08 09:30:00.5",
    "1KUNS-PF",
    "Message-ID: <20270108093000.12345678@example.com>",
    "Message-ID: <1234567890.12345.1799400600123@example.com>",
    "Image at 09:30 on 2027-01-08 from 51.6416, -0.1234 to 51.7021, -0.1007",
    "We have 1 6U cubesat",
    "See page 1 25544",
    "We have 1 6U cubesat of 10.5 kg",
    "Use the line that begins 1 25544U 98067A.",
    "Pass 2 12 45.5",
    "Received: from 192.0.2.17 by mail.example.com with ESMTP; Fri, 8 Jan 2027 09:30:00 +0000",
  )
  expect element_lines(text).is_empty()
}

fn satellite_in(text: Str) -> Int? { (try named_in(text).leading).satellite }

test satellite_in {
  "1 25544U 98067A" => 25544
  "1     5U"        => 5
  "1 A0001S 98067A" => 100_001
  "2 A0001  51.64"  => 100_001
  "2 2554A  51.64"  => none
  "1 2?544U 98067A" => none
  "3 25544U 98067A" => none
  "1: 1 25544U"     => none
  "1,2 25544 51.6"  => none
}

test "lines are told apart, whatever is before them and between them" {
  gap = each("", " ", " LANDSAT 8 ", "<br>", `","`)
  expect named_in("8{gap}{iss_1}{gap}{collapsed(iss_2)}{gap}{vanguard_1}").later == [
    Label { kind: :first, satellite: 25544 },
    Label { kind: :second, satellite: 25544 },
    Label { kind: :first, satellite: 5 },
  ]
}

test "no other line begins inside a line" {
  line = each(
    iss_1,
    iss_2,
    edited(iss_1, 10, "91 12C  "),
    edited(iss_1, 63, "2"),
    edited(iss_2, 63, "2 1501"),
  )
  expect named_in(line).later.is_empty()
}

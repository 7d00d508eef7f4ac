import ./answers {
  pairs, placed_refusals, places, read_lines, read_message, refusals, respaced, restored,
  revolutions, unwrap_lines,
}
import ./damage { as_html, collapsed, with_bad_checksum }
import ./elements { Elements, FirstLine, SecondLine }
import ./encode
import ./reader { read_unwrapped }
import ./samples { a1, a2, b1, b2, c1, c2, edited }

test "a record that was quoted and wrapped is restored, but only with the option" {
  message = """
    > > 1 40115U 14048A   27007.18833796  .00001204  00000-0  15213-3 0
    > > 9991
    > > 2 40115  97.8571  84.2210 0001712 101.3342 258.8061
    14.85712345672108
    """

  reading = read_unwrapped(message)
  expect restored(reading) == [a1, a2] and places(reading) == [(1, 5, 2), (3, 5, 4)]
  expect respaced(reading) == [true, true] and reading.refusals.is_empty()
  expect reader.read(message).records.is_empty()
}

test "records that are joined on one line are read from among their names and labels" {
  reading = read_unwrapped("WV-3 {a1} {a2} Line 1: {c1} Line 2: {c2}")
  expect restored(reading) == [a1, a2, c1, c2] and reading.refusals.is_empty()
  expect places(reading) == [(1, 6, 1), (1, 76, 1), (1, 154, 1), (1, 232, 1)]
  expect not respaced(reading).has(true)
}

test "a piece's place counts each byte of a tab or a no-break space" {
  (blank, second_byte) = each(("\t".bytes, 71), ([u8(0xA0)][..], 71), ("\u{A0}".bytes, 86))
  message = "{a1} {a2}".bytes.replace(" ", blank)
  reading = read_unwrapped(message)
  expect places(reading) == [(1, 1, 1), (1, second_byte, 1)] and reading.refusals.is_empty()
  expect respaced(reading) == [false, false]
  expect refusals(reader.read(message)) == [(1, :shares_line)]
}

test "records are read with one word to a line" {
  reading = read_unwrapped(collapsed("{a1} {a2} {b1} {b2}").replace(" ", "\n"))
  expect restored(reading) == [a1, a2, b1, b2] and reading.refusals.is_empty()
  expect places(reading) == [(1, 1, 9), (10, 1, 17), (18, 1, 26), (27, 1, 34)]
}

test "a wrapped line gets one refusal, and so does a long decimal in a sentence" {
  reading =
    unwrap_lines([a1[..54], a1[54..68] + "0", a2, "Its mean motion was 14.85712345 before."])
  expect reading.records.is_empty()
  expect placed_refusals(reading) == [
    ((1, 1, 2), :bad_checksum),
    ((3, 1, 3), :partner_refused(1)),
    ((4, 1, 4), :malformed(:satellite)),
  ]
}

test "a line that lost its last words doesn't take them from the next" {
  reading = unwrap_lines(["1 40115U 14048A 27007.18833796 .00001204 00000-0 15213-3", a2, c1, c2])
  expect restored(reading) == [c1, c2] and places(reading) == [(3, 1, 3), (4, 1, 4)]
  expect placed_refusals(reading)
    == [((1, 1, 1), :malformed(:ephemeris_type)), ((2, 1, 2), :partner_refused(1))]
}

test "a line isn't put together across a line with no words" {
  reading = unwrap_lines(["> {a1[..52]}", ">", "> 15213-3 0  9991", "> {a2}"])
  expect reading.records.is_empty()
  expect placed_refusals(reading)
    == [((1, 3, 1), :malformed(:bstar)), ((4, 3, 4), :partner_refused(1))]
}

test "a record isn't made across a stray on its own message line" {
  reading = read_unwrapped([a1, as_html(a2), as_html(b1), b2].join(" "))
  expect reading.records.is_empty()
  expect placed_refusals(reading) == [
    ((1, 1, 1), :unclear_partner),
    ((1, 71, 1), :malformed(:satellite)),
    ((1, 326, 1), :unclear_partner),
  ]
}

test "a stray is still one if another piece of its line names a satellite with a sound line" {
  reading = read_unwrapped([a1, as_html(a2), as_html(b1), with_bad_checksum(c1), b2, c2].join(" "))
  expect reading.records.is_empty() and reading.refusals.size == 5
}

test "a wrapped line counts as respaced, even if all its gaps were one space" {
  reading = unwrap_lines([samples.iss_1, "2 25544", edited(samples.iss_2, 9, "151")[8..]])
  expect respaced(reading) == [false, true]
}

test "a leftover is read as a line would be" {
  reading = unwrap_lines(["TLE:{a1}", "| {a2}", "2 25544  51.64", "2 more to come"])
  expect restored(reading) == [a1, a2] and places(reading) == [(1, 1, 1), (2, 3, 2)]
  expect placed_refusals(reading) == [((3, 1, 3), :malformed(:inclination))]
}

test "no spacing fits a leftover that would be passed over, whatever else is wrong with it" {
  // On a line that's found, these would share a line, and end before the checksum.
  text = each("See 3 or 1 5U at 4.85712345", "TLE: 1     5U      A   27007.18833796")
  expect reader.read(text).refusals.is_empty()
  expect placed_refusals(read_unwrapped(text)) is [((1, 1, 1), :malformed(_))]
}

test "such a leftover keeps its place if it names a satellite, and is a stray if it doesn't" {
  expect placed_refusals(unwrap_lines([a1, "Try 2 40115 at 4.85712345", a2]))[0]
    == ((1, 1, 1), :unclear_partner)

  stray = "It was 4.85712345"
  expect unwrap_lines([a1, stray, stray, a2]).records.size == 1
  expect unwrap_lines([a1, stray, stray, stray, a2]).records.is_empty()
}

// This was sent with 6727 revolutions and the checksum 4, but 7 is the checksum of what's left.
const broken = "2 40115 97.8571 84.2210 0001712 101.3342 258.8061 14.85712345 6727"

test "a line is refused if the digits after it could be the rest of its count" {
  message = "{a1}\n{broken}{each("\n", "\n> ", "\n\n", " ")}4{each("", "\nRegards", " {c1} {c2}")}"
  expect placed_refusals(read_unwrapped(message))
    == [((1, 1, 1), :partner_refused(2)), ((2, 1, 2), :count_may_be_cut_short)]
  expect not revolutions(read_unwrapped(message)).has(672)
}

test "such a break gives a wrong count without the option" {
  expect revolutions(reader.read("{a1}\n{broken}\n4")) == [672]
}

test "a line stands if what follows isn't a single word of digits that would fit" {
  reading = unwrap_lines([a1, broken + "4", each("0 SKYSAT 4", "0", "")])
  expect revolutions(reading) == [6727] and reading.refusals.is_empty()
  expect revolutions(unwrap_lines([a1, broken, each("4 5", "4.", "45")])) == [672]
}

test "digits after a line only count against it if it's respaced" {
  expect unwrap_lines([samples.iss_1, "7", samples.iss_2]).records.size == 1

  first = each(collapsed(samples.iss_1), "TLE:{collapsed(samples.iss_1)}")
  expect placed_refusals(unwrap_lines([first, "7", samples.iss_2]))
    == [((1, 1, 1), :count_may_be_cut_short), ((3, 1, 3), :partner_refused(1))]
}

test "a line that's refused anyway keeps its reason, whatever digits follow" {
  expect placed_refusals(unwrap_lines([broken[..broken.size - 1] + "8", "4"]))
    == [((1, 1, 1), :bad_checksum)]
}

test "a line that may be cut short isn't sound, so it can be a stray" {
  expect unwrap_lines([c1, broken, "4", as_html(b1), c2]).records.is_empty()
  expect unwrap_lines([c1, broken, "4", as_html(b1), c2, a1]).records.size == 1
}

test "a line that has a remark stands, whatever digits follow" {
  reading = unwrap_lines([a1, broken + ";", "4"])
  expect revolutions(reading) == [672] and reading.refusals.is_empty()
  expect respaced(reading) == [false, true]
}

test "a wrapped line isn't put together if a mark is stuck to its last word" {
  reading = unwrap_lines([a1[..53], "{a1[53..]}<br>", "{a2}<br>"])
  expect reading.records.is_empty()
  expect placed_refusals(reading)
    == [((1, 1, 1), :malformed(:bstar)), ((3, 1, 3), :partner_refused(1))]
  expect restored(unwrap_lines([a1[..53], "{a1[53..]} <br>", "{a2}<br>"])) == [a1, a2]
}

test "a piece's remark ends where the next piece begins" {
  reading = read_unwrapped("{a1}, {a2} \"{c1}\" (new) {c2}")
  expect restored(reading) == [a1, a2, c1, c2] and reading.refusals.is_empty()
  expect places(reading) == [(1, 1, 1), (1, 72, 1), (1, 142, 1), (1, 220, 1)]
}

test "a long decimal doesn't vanish into a piece's remark" {
  reading = unwrap_lines([a1, "{a2}; was 14.85712345"])
  expect reading.records.is_empty()
  expect placed_refusals(reading)
    == [((1, 1, 1), :partner_refused(2)), ((2, 1, 2), :malformed(:checksum))]
  expect restored(unwrap_lines([a1, "{a2}; was 14.8571234"])) == [a1, a2]
}

test "what follows a run is a piece of its own, even if it begins with a mark" {
  reading = unwrap_lines([a1, "{a2} # was 14.85712345"])
  expect restored(reading) == [a1, a2]
  expect placed_refusals(reading) == [((2, 71, 2), :malformed(:satellite))]
}

test "an element line doesn't vanish into a piece's remark" {
  reading = unwrap_lines(["{a1}<br>{each(a2, a2[..20])}", b2])
  expect reading.records.is_empty() and placed_refusals(reading)[0] == ((1, 1, 1), :shares_line)
}

// Returns the written lines as one text, where each gap or line ending is a line break if its bit
// is set. A gap that isn't keeps its width.
fn reflowed(orbits: [Elements], breaks: u64) -> Text {
  var text = "", bits = breaks
  for orbit in orbits {
    for line in [encode.first_line(orbit.first), encode.second_line(orbit.second)] {
      var gap = " "
      for c in line {
        if c == ' ' {
          gap.add(" ")
          continue
        }

        if not gap.is_empty() {
          text.add(if bits % 2 == 1 { "\n" } else { gap })
          bits = bits.rotate_right(1)
          gap.clear()
        }

        text.push_char(Char(c))
      }
    }
  }

  text
}

fn expect_read_back(orbits: [Elements], breaks: u64) {
  reading = read_unwrapped(reflowed(orbits, breaks))
  expect reading.records.map(record => record.elements) == orbits
  expect reading.refusals.is_empty()
}

type Halves = List<(FirstLine, SecondLine)> where it.size <= 6

test "written pairs come back, whichever gaps and line breaks change places" (
  halves: Halves,
  breaks: u64,
) {
  orbits = halves.map(((first, second)) => Elements {
    first,
    second: SecondLine { ..second, satellite: first.satellite },
  })

  for pattern in [breaks, ~breaks, breaks *% 0x9E37_79B9_7F4A_7C15, 0, u64.max_value()] {
    expect_read_back(orbits, pattern)
  }
}

test "a written pair comes back with every choice of breaks in either line" {
  // An ephemeris type of 1 or 2 is a word that could begin a run, and a short count could go on.
  first = edited(edited(a1, 63, each("0    9", "1    1", "2 9999")), 10, each("14048A", "      "))
  orbit = reader.read("{first}\n{edited(a2, 64, "    2")}").records[0].elements
  for pattern in 0..1024 {
    for shift in [0, 9] { expect_read_back([orbit, orbit], u64(pattern << shift)) }
  }
}

test "the next line's first digit isn't taken for a checksum" {
  joined = "2 40115  97.8571  84.2210 0001712 101.3342 258.8061 14.85712345  67050 WORLDVIEW-2"
  reading = read_lines(["0 WORLDVIEW-3", a1, joined, c1, c2], unwraps: each(false, true))
  expect pairs(reading) == [(4, 5)]
  expect refusals(reading) is [(2, :partner_refused(3)), (3, _)]
}

test "a digit after the checksum isn't taken for a wider gap" {
  unwraps = each(false, true)
  reading = read_lines(["{a1}2", a2], unwraps)
  expect pairs(reading) == []
    and refusals(reading) == [(1, :text_after_checksum), (2, :partner_refused(1))]

  widened = a1.replace("9991", " 9991") + "\n" + a2
  expect restored(read_message(widened, unwraps)) == [a1, a2]
}

// Whatever is in a record has to have the line's own values.
fn expect_no_other_values(line: Str, partner: Str, after: Str) {
  sent = reader.read("{partner}\n{line}").records[0].elements
  for digit in 0..10 {
    message = "{partner}\n{line}{after.replace("#", "{digit}")}"
    for reading in [reader.read(message), read_unwrapped(message)] {
      expect reading.records.all(record => record.elements == sent)
    }
  }
}

test "a sound line has its own values or none, whatever follows it" (
  first: FirstLine,
  second: SecondLine,
  after: Text,
) {
  one = Text.from_latin1(encode.first_line(first))
  other = Text.from_latin1(encode.second_line(SecondLine { ..second, satellite: first.satellite }))
  for start in ["", "#", "7#", "# ", "#<", " #", "\n#"] {
    expect_no_other_values(one, other, start + after)
    expect_no_other_values(other, one, start + after)
  }
}

test "a count doesn't become a drag term, whatever follows it" {
  // With no B* and no ephemeris type, the count and the checksum could begin either.
  line = edited(a1, 54, " ".repeat(11) + "1234")
  rest = each("-3 0 999#", " 3 0 999#", "-3\n0 999#", " 3\n0 999#", "\n3 0 999#")
  expect_no_other_values(line, a2, rest)
}

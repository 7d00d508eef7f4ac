import ./answers { pairs, read_lines, refusals, refused, respaced, restored }
import ./columns { Line }
import ./damage { Damage, collapsed, with_commas }
import ./elements { FirstLine, SecondLine }
import ./encode
import ./samples {
  a1, a2, c1, c2, edited, iss_1, iss_2, line_of, noaa_1, noaa_2, vanguard_1, vanguard_2,
}

fn reasons(reading: Reading) -> List<Text> {
  reading.refusals.map(refusal => "{refusal.line_number}: {refusal.problem}")
}

fn on_line(line_number: Size, text: Str, was_respaced: Bool) -> Source {
  restored = line_of(text)
  Source { line_number, restored, was_respaced, first_byte: 1, last_line_number: line_number }
}

test "an email's separated and collapsed lines become records" {
  reading = read("""
    Here are today's orbits.
    > {collapsed(iss_1)}
    > {vanguard_1}

    and the rest:
    {collapsed(vanguard_2)}
    {iss_2}
    """)

  expect pairs(reading) == [(2, 7), (3, 6)]
  expect reading.refusals.is_empty()

  iss = reading.records[0]
  expect iss.first == on_line(2, iss_1, was_respaced: true)
  expect iss.second == on_line(7, iss_2, was_respaced: false)
  expect iss.elements.first.epoch.day == 264.51782528
  expect iss.elements.second.inclination == 51.6416
}

test "a record is read from among markup, a row and a line with commas" {
  lines: List<Text> = [
    "*{a1}*",
    "2027-01-09 40115 10:32:11 10:41:05 67.3",
    "| {c1} |",
    "TLE: {with_commas(c2)}",
    "{a2} (updated 09:30)",
  ]

  reading = read_lines(lines, unwraps: each(false, true))
  expect restored(reading) == [a1, a2] and respaced(reading) == [false, false]
  expect refusals(reading)
    == [(2, :malformed(:satellite)), (3, :partner_refused(4)), (4, :malformed(:inclination))]
}

test "a named record is read however its lines end" {
  ending = each("\n", "\r\n", "\r")
  reading = read("LANDSAT 8{ending}{iss_1}{ending}{iss_2}{ending}")
  expect pairs(reading) == [(2, 3)] and reading.refusals.is_empty()
}

test "a record behind other digits is refused, and not passed over" {
  before = each("WV-3: ", "WV-2: ", "09:30 ", "09:30,", "Line 1: ", "7")
  expect read("{before}{iss_1}\n{before}{collapsed(iss_2)}").refusals
    == [1, 2].map(n => refused(n, :shares_line))
}

test "a record that's joined on one line is refused" {
  text = [each("LANDSAT 8", "ISS", ""), iss_1, iss_2].join(each(" ", "", "<br>", `","`))
  expect read(text) == Reading { records: [], refusals: [refused(1, :shares_line)] }
}

test "nothing around a line or in its gaps makes it vanish" (before: Text, after: Text) {
  line = each(samples.published).replace(" ", each(" ", "", "&nbsp;", "=20", "\u{2007}"))
  reading = read(before + line + after)
  expect not reading.refusals.is_empty()
}

test "a record that was wrapped behind a sentence is refused, and not passed over" {
  reading = read("""
    Here is the first line for Vanguard: 1 00005U 58002B 00179.78495062
    .00000023 00000-0 28098-4 0 4753
    And here is the second line that goes with the first: 2 00005 34.2682
    348.7242 1859667 331.7664 19.3264 10.82419157413667
    """)

  expect reading.records.is_empty()
  expect reading.refusals.size >= 2
}

// A sender's line as it may arrive: with a long or a short satellite number, and collapsed or not.
fn forms_of(line: Line) -> List<Text> {
  whole = Text.from_latin1(line)
  short = edited(whole, 3, "   ")
  [whole, collapsed(whole), short, collapsed(short)]
}

test "a line doesn't vanish, wherever it's wrapped" (first: FirstLine, second: SecondLine) {
  for line in forms_of(encode.first_line(first)) + forms_of(encode.second_line(second)) {
    for before in ["", "| ", "WV-3: ", "The new line is "] {
      for wrap in ["\n", "\r\n> ", "=\r\n"] {
        for at in 1..line.size {
          message = concat([before, line.bytes[..at], wrap, line.bytes[at..]])
          expect not read(message).refusals.is_empty()
        }
      }
    }
  }
}

test "neighbors that name different satellites aren't a pair" {
  reading = read("{iss_1}\n{vanguard_2}")
  expect reading.records.is_empty()
  expect reading.refusals == [1, 2].map(n => refused(n, :no_partner))
}

test "a satellite is the same however its number is padded" {
  expect pairs(read("{collapsed(edited(vanguard_1, 3, "    5"))}\n{vanguard_2}")) == [(1, 2)]
}

test "a refused line takes only its partner with it" {
  reading = read([collapsed(noaa_1), noaa_2, iss_1, iss_2].join("\n"))
  expect pairs(reading) == [(3, 4)]
  expect reasons(reading)
    == ["1: 2 different sets of values fit", "2: its partner on line 1 was refused"]
}

test "a damaged line keeps its place, so two records aren't spliced across it" {
  reading = read([iss_1, iss_2.replace("51.6", "51.7"), iss_1.first_bytes(30), iss_2].join("\n"))
  expect reading.records.is_empty()
  expect reasons(reading) == [
    "1: its partner on line 2 was refused",
    "2: the checksum is wrong",
    "3: no spacing fits, because of the text at EPOCH",
    "4: its partner on line 3 was refused",
  ]
}

test "lines that share a line keep their places too" {
  hidden =
    each("WV-3: {iss_2}\nWV-3: {iss_1}", "{iss_2} {iss_1}", "{vanguard_2} {iss_2}<br>{iss_1}")
  reading = read([iss_1, hidden, iss_2].join("\n"))
  expect reading.records.is_empty()
  expect reasons(reading)[0] == "1: its partner on line 2 was refused"
}

test "a joined record doesn't take its satellite's other records with it" {
  reading = read([iss_1, iss_2, "LANDSAT 8 {iss_1} {iss_2}", iss_1, iss_2].join("\n"))
  expect pairs(reading) == [(1, 2), (4, 5)]
  expect reading.refusals == [refused(3, :shares_line)]
}

test "two records of one satellite that are shuffled together are refused" {
  reading = read([iss_1, edited(iss_1, 21, "265"), iss_2, edited(iss_2, 44, "100")].join("\n"))
  expect reading.refusals.map(refusal => refusal.problem) == List.filled(4, Problem.unclear_partner)
}

test "a history whose second lines lag behind isn't paired across its records" {
  // A letter is a record, and its number goes in each line's last count.
  lines = "1a 1b 2a 1c 2b 1d 2c 2d".words()
    .map(word => edited(if word[0] == '1' { iss_1 } else { iss_2 }, 68, "{word[1] - 'a'}"))

  reading = read(lines.join("\n"))
  expect pairs(reading) == []
  expect reading.refusals.map(refusal => refusal.problem) == List.filled(8, Problem.unclear_partner)
}

type Sample = Int where 0 <= it < 8
type Wear = Damage where it is :intact | :collapsed | :cut_at_40

test "every element line is accounted for once" (lines: [(Sample, Wear)?]) {
  var message = "", expected = List<Int>()
  for index, line in lines {
    if line is some((sample, damage)) {
      message.add("{damage.of(samples.published[sample])}\n")
      expected.push(index + 1)
    } else {
      message.add("2 more to come\n")
    }
  }

  reading = read(message)
  var seen = reading.refusals.map(refusal => Int(refusal.line_number))
  for (first, second) in pairs(reading) { seen.extend([first, second]) }
  expect seen.sorted() == expected
}

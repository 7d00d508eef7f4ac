import ./answers { pairs, read_lines, refusals, refused_lines, unwrap_lines }
import ./damage { collapsed, with_commas }
import ./elements { FirstLine, SecondLine }
import ./encode
import ./samples { a1, a2, b1, b2, c1, c2, edited }

// The middle two are the lines that keep the first and the last apart.
fn two_records(form: Str) -> List<Text> {
  lines: List<Text> = [a1, with_commas(a2), with_commas(b1), b2]
  lines.map(line => form.replace("…", line))
}

test "lines with decimal commas keep their places behind a label or in markup" {
  form = each("> …", "TLE: …", "*…*", `"…",`, "| … |", "<div>…</div>")
  reading = read_lines(two_records(form), unwraps: each(false, true))
  expect pairs(reading) == []
  expect refusals(reading) == [
    (1, :partner_refused(2)),
    (2, :malformed(:inclination)),
    (3, :malformed(:epoch)),
    (4, :partner_refused(3)),
  ]
}

test "lines with decimal commas keep their places behind other digits" {
  reading = read_lines(two_records("WV-3: …"), unwraps: each(false, true))
  expect pairs(reading) == [] and refused_lines(reading) == [1, 2, 3, 4]
}

// A point becomes a comma if its bit is set.
fn with_some_commas(line: Str, choice: Int) -> Text {
  var text = "", bits = choice
  for c in line.chars {
    text.push_char(if c == '.' and bits % 2 == 1 { ',' } else { c })
    if c == '.' { bits /= 2 }
  }

  text
}

// The partner is sound, so it only lacks a partner if the line has lost its place.
fn expect_place_kept(partner: Text, before: Str, line: Str, after: Str) {
  for choice in 1..1 << line.count(".") {
    for unwraps in [false, true] {
      reading = read_lines([partner, before + with_some_commas(line, choice) + after], unwraps)
      expect pairs(reading) == [] and refused_lines(reading).has(2)
      expect refusals(reading)[0] is (1, :partner_refused(2) | :unclear_partner)
    }
  }
}

fn on_one_line(text: Str) -> Text { text.replace("\n", " ").replace("\r", " ") }

test "a whole line keeps its place, whichever points are commas and whatever is around it" (
  first: FirstLine,
  second: SecondLine,
  before: Text,
  after: Text,
) {
  one = Text.from_latin1(encode.first_line(first))
  other = Text.from_latin1(encode.second_line(SecondLine { ..second, satellite: first.satellite }))
  for (line, partner) in [(one, other), (other, one)] {
    for text in [line, collapsed(line)] {
      expect_place_kept(partner, on_one_line(before), text, on_one_line(after))
    }
  }
}

test "a whole line keeps its place behind digits, whatever its gaps and its satellite's padding" {
  padding = each("401", "   ")
  (one, other) = (edited(a1, 3, padding), edited(a2, 3, padding))
  (line, partner) = each((one, other), (other, one))
  before = each("Line 1: ", "Line 2: ", "<h3>", "WV-2:", "1", "2027-01-09 ", "09:30,", "09:30")
  expect_place_kept(partner, before, line.replace(" ", each(" ", "\t", "\u{A0}")), each("", "7"))
}

test "no other line begins inside a line with commas" {
  line = with_commas(edited(a1, 10, "91 12C  "))
  expect refusals(read_lines(["TLE: {line}"])) == [(1, :malformed(:epoch))]
}

test "other text with commas is passed over, and so is a remark" {
  text = each(
    "Scenes: 7,20270109,20270110,20270111",
    "Pass 2 40115 bei 39,73915000 104,98470000 um 10:32:11",
    "Orbit 7, pass 2 40115 Denver, 2027-01-09 10:32:11 10:41:05 67.3",
  )
  unwraps = each(false, true)
  alone = read_lines([a1, a2], unwraps)
  expect read_lines([a1, a2, text], unwraps) == alone
  expect read_lines([a1, "{a2}<br>{with_commas(b1)}"], unwraps) == alone
}

test "a line with commas loses no word to another line, wherever that's cut and however they meet" {
  other = each(c1, edited(c2, 64, "  670"))
  (line, partner) = each((a1, a2), (edited(a1, 63, "2"), a2), (a2, a1))
  (damaged, gap) = (with_commas(line), each("", " ", "\n"))
  for at in 0..=other.size {
    for text in [other[..at] + gap + damaged, damaged + gap + other[at..]] {
      expect refusals(unwrap_lines([partner, text]))[0] is (1, :partner_refused(_))
    }
  }
}

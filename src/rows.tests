// A row of a table may give a satellite's number, but it isn't that satellite's line.

import ./answers { pairs, read_lines, refusals }
import ./problem { Problem }
import ./reading { Reading }
import ./samples { a1, a2, b1, b2, c1, c2 }

const pass = "2027-01-09 40115 10:32:11 10:41:05 67.3"

test "a list of passes costs no record" {
  unwraps = each(false, true)
  last = each(pass, "Generated 2027-01-09T09:30:00.123Z 40115 ok 1 record")
  expect pairs(read_lines([a1, a2, "", "Passes:", last], unwraps)) == [(1, 2)]
  expect pairs(read_lines(["10:32:11 40115 2027-01-09 67.3 deg", a1, a2], unwraps)) == [(2, 3)]
}

test "a mention of a satellite is passed over" {
  reading =
    read_lines(["Pass 2 40115", a1, a2, "We still want 1 25544U"], unwraps: each(false, true))
  expect pairs(reading) == [(2, 3)] and refusals(reading) == []
}

test "a list of passes undoes no refusal" {
  reading = read_lines([a2, a1, b2, b1, pass], unwraps: each(false, true))
  expect pairs(reading) == []
  expect refusals(reading).first_items(4) == [1, 2, 3, 4].map(n => (n, Problem.unclear_partner))
}

type Day = Int where 1 <= it <= 31
type Hour = Int where 0 <= it < 24
type Second = Int where 0 <= it < 60
data Stamp { day: Day, hour: Hour, second: Second }

fn Stamp.forms(self) -> List<Text> {
  day = @day.zero_pad(2)
  time = "{@hour.zero_pad(2)}:30:{@second.zero_pad(2)}"
  [
    "2027-01-{day}",
    "2027/01/{day}",
    "{day}.01.2022",
    "1/{@day}/22",
    "{day}-Jan-2022",
    "202701{day}",
    time,
    "{@hour}:{@second.zero_pad(2)}",
    "[{time}]",
    "2027-01-{day} {time}",
    "Generated 2027-01-{day}T{time}.122",
    "{@day} Jan 2027 {time}",
    "Jan {@day} {time}",
  ]
}

const cells = [
  "40115 10:32:11 10:41:05 67.3",
  "40115 67.3 10:32:11 10:41:05 orbit 67210",
  "40115 39.7392 -104.9903",
  "40115 14.85712345 rev/day",
  "40115U 67.3 10:32:11 10:41:05",
  "2 40115 67.3 10:32:11 10:41:05",
]

// What happens to the other lines if this text is put among them.
fn around(text: Str, at: Size, lines: [Text], unwraps: Bool) -> Reading {
  var message = copy lines
  message.insert(at, text)
  var reading = read_lines(message, unwraps)
  reading.refusals.retain(refusal => refusal.line_number != at + 1)
  reading
}

type Sample = Int where 0 <= it < 6
type Mail = List<Sample> where it.size <= 5

test "a row changes no record and no other refusal" (mail: Mail, stamp: Stamp, place: Size) {
  lines: List<Text> = mail.map(sample => [a1, a2, b1, b2, c1, c2][sample])
  at = place % (lines.size + 1)
  for unwraps in [false, true] {
    without = around("", at, lines, unwraps)
    for start in stamp.forms() {
      for rest in cells {
        expect around("{start} {rest}", at, lines, unwraps) == without
      }
    }
  }
}

test "a row is a remark like any other, whatever digit its time ends in" {
  time = "2027-01-09 10:32:1{each(0..10)}"
  row = "{time} {each(cells.filter(rest => not rest.contains("14.85712345")))}"
  expect pairs(read_lines([a1, "{a2} # {row}"], unwraps: each(false, true))) == [(1, 2)]
}

test "a line behind a date or a time keeps its place, even if it's damaged" (stamp: Stamp) {
  for start in stamp.forms() {
    for (line, partner) in [(a1, a2), (a2, a1)] {
      for text in [
        line,
        " {line}",
        " {line[..30]}",
        ",{line[..30]}",
        " {line.replace("7.", ".")}",
      ] {
        expect refusals(read_lines([partner, start + text]))
          == [(1, :partner_refused(2)), (2, :shares_line)]
      }
    }
  }
}

test "so does one that's cut anywhere after its first words" {
  (line, partner, shortest) = each((a1, a2, 8), (a2, a1, 12))
  for size in shortest..line.size {
    expect refusals(read_lines([partner, "2027-01-09 10:32:11.123 {line[..size]}"]))
      == [(1, :partner_refused(2)), (2, :shares_line)]
  }
}

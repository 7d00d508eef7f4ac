// Strays and spare long decimals, and the pairs that they put in doubt.

import ./answers { pairs, read_lines, refusals, refused, refused_lines }
import ./damage { Damage, as_html, with_bad_checksum, without_first_gap, without_gaps }
import ./problem { Problem }
import ./reader { read }
import ./reading { Reading, Refusal }
import ./samples { a1, a2, b1, b2, c1, c2, d1, d2 }

fn unclear(line_number: Size) -> Refusal { refused(line_number, :unclear_partner) }

// The refusal that a damaged line gets for its own fault, whatever is around it.
fn damaged(line_number: Size, line: Str) -> Refusal {
  refused(line_number, read(line).refusals[0].problem)
}

test "a record isn't made across a line 2 and a line 1 that can't be read" {
  (one, other) = each(
    (as_html(a2), as_html(b1)),
    (without_gaps(a2), without_gaps(b1)),
    (without_first_gap(a2), without_first_gap(b1)),
  )

  reading = read_lines([a1, one, other, b2])
  expect pairs(reading) == []
  expect reading.refusals == [unclear(1), damaged(2, one), damaged(3, other), unclear(4)]
}

test "a record isn't made across one line that hides both" {
  both = as_html("{a2} {b1}")
  reading = read_lines([a1, both, b2])
  expect pairs(reading) == []
  expect reading.refusals == [unclear(1), damaged(2, both), unclear(3)]
}

test "a line 2 isn't paired with a later line 1 if their own partners may be hidden" {
  reading = read_lines([as_html(a1), a2, b1, as_html(b2)])
  expect pairs(reading) == []
  expect reading.refusals
    == [damaged(1, as_html(a1)), unclear(2), unclear(3), damaged(4, as_html(b2))]
}

test "a line 1 that's sent afterward is paired" {
  reading = read_lines([a2, "Here is the line that was missing.", a1])
  expect pairs(reading) == [(3, 1)] and reading.refusals.is_empty()
}

test "a pair reaches across strays that hold two long decimals" {
  reading = read_lines([a1, as_html(c1), "2 1400 1530", a2, c2])
  expect pairs(reading) == [(1, 4)] and refused_lines(reading) == [2, 3, 5]
}

test "a refused line isn't a stray if its satellite has a sound line" {
  reading = read_lines([a1, with_bad_checksum(c1), with_bad_checksum(d1), a2, c2, d2])
  expect pairs(reading) == [(1, 4)] and refused_lines(reading) == [2, 3, 5, 6]
}

test "strays around a record don't take it with them" {
  reading = read_lines([as_html(a1), as_html(a2), b1, b2, as_html(c1), as_html(c2)])
  expect pairs(reading) == [(3, 4)] and refused_lines(reading) == [1, 2, 5, 6]
}

test "a stray's long decimal counts even if its point comes before the first digit" {
  wrapped = "{b1[34..]} {c2}"
  expect pairs(read_lines([a1, as_html(a2), wrapped, b2])) == []
  expect pairs(read_lines([a1, as_html(a2), wrapped[1..], b2])) == [(1, 4)]
}

test "a refused line is a stray only if none of its satellites has a sound line" {
  joined = each("{c1} {d1}", "{d1} {c1}", "WV-3: {d1} {d2} {c1}")
  expect pairs(read_lines([a1, joined, a2])) == []
  expect pairs(read_lines([a1, joined, a2, c2])) == [(1, 3)]
}

test "a stray counts once, however many labels it has" {
  expect pairs(read_lines([a1, "{c2} {d2}", a2])) == [(1, 3)]
}

test "a sound line isn't a stray, even if it has no partner" {
  expect pairs(read_lines([a1, c1, d1, a2])) == [(1, 4)]
}

test "a line whose partner is refused keeps that reason across strays" {
  reading = read_lines([a1, as_html(c1), as_html(c2), with_bad_checksum(a2)])
  expect reading.refusals[0] == refused(1, :partner_refused(4))
}

test "the lines of a pair in doubt aren't given other partners" {
  reading = read_lines([a1, a2, a1, as_html("{a2} {b1}"), b2, b1, b2])
  expect pairs(reading) == [(1, 2), (6, 7)] and refused_lines(reading) == [3, 4, 5]
}

type Satellite = a | c | d
type Harm = Damage where it is :intact | :bad_checksum | :html
data Sent { satellite: Satellite, kind: Kind, harm: Harm }

fn Sent.line(self) -> Text {
  (first, second) = match @satellite {
    :a => (a1, a2)
    :c => (c1, c2)
    :d => (d1, d2)
  }

  @harm.of(if @kind == :first { first } else { second })
}

// A slow model of the rule on strays. It knows them from how they were made, and starts from what's
// read when they're left out.
fn expect_rule_on_strays(sent: [Sent]) {
  are_strays = sent.map(
    line => line.harm == :html
      or not sent.any(other => other.satellite == line.satellite and other.harm == :intact)
  )
  plain =
    read_lines(List.filled_by(sent.size, at => if are_strays[at] { "" } else { sent[at].line() }))

  var expected = Reading { records: [], refusals: plain.refusals }
  for at, line in sent {
    if are_strays[at] { expected.refusals.push(damaged(at + 1, line.line())) }
  }

  for record in plain.records {
    (first, second) = (record.first.line_number, record.second.line_number)
    var held = 0
    for at, line in sent {
      if are_strays[at] and (second < first or first < at + 1 < second) {
        held += if line.kind == :first { 2 } else { 1 }
      }
    }

    if held < 3 {
      expected.records.push(record)
    } else {
      expected.refusals.extend([unclear(first), unclear(second)])
    }
  }

  expected.refusals.sort_by(refusal => refusal.line_number)
  expect read_lines(sent.map(line => line.line())) == expected
}

test "strays change nothing but the pairs that they put in doubt" (sent: [Sent]) {
  expect_rule_on_strays(sent)
}

test "a pair is judged by the rule, wherever it lies among any three other lines" {
  others = Kind.all.flat_map(kind => [Damage.intact, :bad_checksum, :html].map(harm => Sent {
    satellite: :c,
    kind,
    harm,
  }))

  for choices in 0..6.pow(3) {
    for first in 0..4 {
      for second in 0..5 {
        var sent = List.filled_by(3, at => others[choices / 6.pow(at) % 6])
        sent.insert(first, Sent { satellite: :a, kind: :first, harm: :intact })
        sent.insert(second, Sent { satellite: :a, kind: :second, harm: :intact })
        expect_rule_on_strays(sent)
      }
    }
  }
}

test "mangled lines put a pair in doubt though they share a line with another satellite's" {
  unwraps = each(false, true)
  (unclear, misfit) = (Problem.unclear_partner, Problem.malformed(:satellite))

  between = read_lines([a1, c1, "{c2}<br>{as_html(a2)}<br>{as_html(b1)}", b2], unwraps)
  expect pairs(between) == []
  expect refusals(between)
    == [(1, unclear), (2, :partner_refused(3)), (3, :malformed(:checksum)), (4, unclear)]

  around = read_lines([c1, "{c2}<br>{as_html(a1)}", a2, b1, as_html(b2)], unwraps)
  expect pairs(around) == []
  expect refusals(around) == [
    (1, :partner_refused(2)),
    (2, :malformed(:checksum)),
    (3, unclear),
    (4, unclear),
    (5, misfit),
  ]

  gone = read_lines([a1, without_gaps(a2), "{without_gaps(b1)}<br>{c1}", b2, c2], unwraps)
  expect pairs(gone) == []
  expect refusals(gone)
    == [(1, unclear), (2, misfit), (3, :shares_line), (4, unclear), (5, :partner_refused(3))]
}

test "refused lines that hold only what they name put no pair in doubt" {
  bad = c1[..68] + "3"
  reading = read_lines([a1, bad, bad, c2, a2], unwraps: each(false, true))
  expect pairs(reading) == [(1, 5)]
  expect refusals(reading) == [(2, :bad_checksum), (3, :bad_checksum), (4, :unclear_partner)]
}

type Mangling = Damage where it is :html | :no_gaps | :figure_spaces
type Neighbor = Damage where it is :intact | :bad_checksum | :commas | :cut_at_30
type Joint = space | tag | quotes

// Another satellite's line, which shares a line with a mangled one.
data Company { kind: Kind, state: Neighbor, comes_first: Bool, joint: Joint }

fn Company.with_line(self, mangled: Str) -> Text {
  text = @state.of(if @kind == :first { c1 } else { c2 })
  joint = [" ", "<br>", `","`][Int(@joint)]
  if @comes_first { text + joint + mangled } else { mangled + joint + text }
}

type Hidden = (Mangling, Company?)

fn hide(line: Str, hidden: Hidden) -> Text {
  mangled = hidden.0.of(line)
  if hidden.1 is some(company) { company.with_line(mangled) } else { mangled }
}

test "mangled lines splice no records, whatever other satellite's lines they share a line with" (
  one: Hidden,
  other: Hidden,
) {
  between = [a1, hide(a2, one), hide(b1, other), b2, c1, c2]
  around = [hide(a1, one), a2, b1, hide(b2, other), c1, c2]
  for unwraps in [false, true] {
    expect not pairs(read_lines(between, unwraps)).has((1, 4))
    expect not pairs(read_lines(around, unwraps)).has((3, 2))
  }
}

test "nor do lines that lost only their first gap, though one then seems to name a satellite" {
  company = Company {
    kind: each(Kind.all),
    state: :intact,
    comes_first: each(false, true),
    joint: each(Joint.all),
  }

  hidden: List<Text> = [a2, b1].map(line => company.with_line(without_first_gap(line)))
  expect not pairs(read_lines([a1, hidden[0], hidden[1], b2, c1, c2])).has((1, 4))
}

test "a line that names its satellite puts no pair in doubt, whatever happens to its later bytes" {
  line = each(c1, c2)
  for at in 9..line.size {
    (before, after) = (line[..at], line[at..])
    for text in [
      before,
      before + after[1..],
      before + "0" + after,
      before + " " + after,
      before + as_html(after),
      before + without_gaps(after),
    ] {
      expect pairs(read_lines([a1, text, text, text, a2, c1, c2])).has((1, 5))
    }
  }
}

test "nor does one that has lost a gap, among the digits of a label and a remark" {
  line = each(c1, c2)
  for at in 9..line.size {
    if line[at] != ' ' { continue }
    text = "2027-01-09 {line[..at].trim_end()}{line[at..].trim_start()} (updated 09:30)"
    expect pairs(read_lines([a1, text, text, text, a2, c1, c2])).has((1, 5))
  }
}

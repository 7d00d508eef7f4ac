// What the library does at the limits that README.md gives. These aren't the answers that a sender
// would want, so if one of them improves, change its test and README.md together.

import ./answers {
  pairs, placed_refusals, read_lines, refusals, refused_lines, respaced, restored, revolutions,
  unwrap_lines,
}
import ./kvn
import ./samples { a1, a2, b1, b2, c1, c2 }
import ./writer

const example_record: Str = embed "../examples/record.kvn"

test "a gap that's lost or added beside the ephemeris type changes two values" {
  // The first was sent with the type 4, the second with a blank one, and both with the number 999.
  (ending, ephemeris_type, number) = each(("49995", 0, 4999), ("   9 991", 9, 99))
  reading = read_lines([a1[..62] + ending, a2], unwraps: each(false, true))
  expect respaced(reading) == [true, false] and reading.refusals.is_empty()

  first = reading.records[0].elements.first
  expect first.ephemeris_type == ephemeris_type and first.element_set_number == number
}

test "a break in the last count isn't caught if a mark is stuck to the rest" {
  // This was sent with 6727 revolutions and the checksum 4.
  broken = "2 40115 97.8571 84.2210 0001712 101.3342 258.8061 14.85712345 6727"
  reading = read_lines([a1, broken, "4<br>"], unwraps: each(false, true))
  expect revolutions(reading) == [672] and reading.refusals.is_empty()
  expect respaced(reading) == [false, true]
}

test "unwrapping loses a line 1 that has both a remark and a space for an exponent's sign" {
  first = "1 40115U 14048A   27007.18833796  .00001204  00000 0  15213-3 0  9990"
  lines: List<Text> = ["{first}<br>", "{a2}<br>"]
  expect restored(read_lines(lines)) == [first, a2]
  expect refusals(unwrap_lines(lines)) == [(1, :bad_checksum), (2, :partner_refused(1))]
  expect restored(read_lines([first, "{a2}<br>"], unwraps: each(false, true))) == [first, a2]
}

test "unwrapping takes no label off a line that has a mark stuck to it" {
  reading = read_lines(["Line 1: {a1},", "Line 2: {a2}"], unwraps: each(false, true))
  expect reading.records.is_empty() and refusals(reading)[0] == (1, :shares_line)
}

test "unwrapping loses a good record after one whose lines have nothing between them" {
  lines: List<Text> = [a1 + a2, b1, b2]
  expect pairs(read_lines(lines)) == [(2, 3)] and refused_lines(read_lines(lines)) == [1]

  unwrapped = unwrap_lines(lines)
  expect unwrapped.records.is_empty()
  expect placed_refusals(unwrapped) is [
    ((1, 1, 1), _),
    ((1, 72, 1), _),
    ((2, 1, 2), :unclear_partner),
    ((3, 1, 3), :unclear_partner),
  ]
}

test "a numbered list of satellites costs a record" {
  reading = read_lines(["1 40115", "2 35946", a1, a2, c1, c2], unwraps: each(false, true))
  expect restored(reading) == [c1, c2]
  expect refusals(reading)
    is [(1, :malformed(_)), (2, :malformed(_)), (3, :unclear_partner), (4, :unclear_partner)]
}

test "a named-field text that's cut inside its last value is written as it stands" {
  (ending, columns, is_reported) = each(("E-11\n", "00123-9", true), ("E-1", "12345-1", false))
  text = example_record.replace("DDOT    = 0\n", "DDOT = 0.12345{ending}")
  written = writer.write(kvn.records(text)[0].fields)
  expect written.first[45..52] == columns.bytes
  expect written.changes.any(change => change.field == :mean_motion_ddot and change.was_rounded)
    == is_reported
}

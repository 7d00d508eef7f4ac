// Counts a text's *long decimals*, which are points with at least eight digits straight after them.
// They show that an element line is there, whatever is put around it or in its gaps.

part proofs/decimals

import ./columns { Line }
import ./layouts

const long_places = 8
const angle_places = 4
const digit = ascii_set("0123456789")

pub spec fn is_decimal_at(line: [u8], point: Int, places: Int) -> Bool {
  0 <= point < line.size - places
    and line.get(point) == '.'
    and every at in point + 1..point + 1 + places { line[at] is '0'..='9' }
}

spec fn decimals_before(line: [u8], places: Int, end: Int) -> Int {
  decreases end
  claim result >= 0

  if end <= 0 {
    0
  } else {
    decimals_before(line, places, end - 1) + Int(is_decimal_at(line, end - 1, places))
  }
}

pub spec fn long_decimals_in(line: [u8]) -> Int { decimals_before(line, 8, line.size) }

pub spec fn shows_decimals(line: [u8]) -> Bool {
  long = long_decimals_in(line)
  long >= 2 or (long >= 1 and decimals_before(line, 4, line.size) >= 5)
}

// Line 1 has two long decimals, and line 2 has four angles and one. A wrap may take line 2's first
// angle, so four decimals in all are enough.
pub fn has_decimals_of_a_line(line: [u8]) -> Bool {
  long = count_long(line)
  long >= 2 or (long == 1 and count_with(line, angle_places) >= 4)
}

pub fn has_long_decimal(line: [u8]) -> Bool {
  claim result == (long_decimals_in(line) > 0)
  claim if result { line.any(c => c is '0'..='9') }

  count_long(line) > 0
}

// Returns whether a long decimal has its point here.
pub fn is_long_at(line: [u8], point: Size) -> Bool {
  require point < line.size

  has_long_decimal(line[point..].first_items(1 + long_places))
}

pub fn count_long(line: [u8]) -> Size { count_with(line, long_places) }

pub fn digits_in(text: [u8]) -> Size { text.count(c => c.is_digit()) }

// Counts the points that have at least this many digits after them.
fn count_with(line: [u8], places: u8) -> Size {
  claim result == decimals_before(line, places, line.size)

  var count = 0
  for at, c in line {
    if c == '.' and line.skip(at + 1, digit) > at + places { count += 1 }
  }

  count
}

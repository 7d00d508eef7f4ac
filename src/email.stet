// Picks the element lines out of an email's text.

import ./labels
import ./lines { lines_in }

// A line that's meant as an element line, however damaged it is.
pub data Found {
  // Counted from 1.
  line_number: Size,
  // From its first digit, with plain spaces inside and none after.
  text: List<u8>,
}

const no_break_space: u8 = 0xA0
const margin = ascii_set(" >")
const digit = ascii_set("0123456789")

pub fn element_lines(message: [u8]) -> List<Found> {
  var found = List<Found>()
  for index, line in lines_in(message) {
    plain = with_plain_spaces(line)
    start = plain.find_where(c => c.is_digit()) else continue
    text = plain[start..].trim_end()
    if is_element_line(text, plain.skip(0, margin) < start) or has_decimals_of_a_line(line) {
      found.push(Found { line_number: index + 1, text })
    }
  }

  found
}

// Mail programs keep columns by no-break spaces, in UTF-8 or Latin-1, and some put in tabs.
fn with_plain_spaces(line: [u8]) -> List<u8> {
  var plain = List<u8>()
  plain.reserve(line.size)
  for at, c in line {
    if c == 0xC2 and line.get(at + 1) == no_break_space { continue }
    plain.push(if c == no_break_space or c == '\t' { ' ' } else { c })
  }

  plain
}

// Tells an element line from a sentence such as "2 more passes on Friday". It leans toward element
// lines, since a sentence that's taken for one is only refused, but a line that's missed is lost.
fn is_element_line(text: [u8], follows_words: Bool) -> Bool {
  digits = text.count(c => c.is_digit())
  is_mostly_digits = digits > text.count(c => c.is_letter())
  is_long = digits >= many_digits and text.has('.')
  begins_as_one = text.first() is some(c) and labels.kind_of(c) is not none

  // A mail header can be long and mostly digits too, but then it hasn't a line's five words.
  is_like_one = if follows_words {
    is_long and is_mostly_digits and text.words().count() >= 5
  } else {
    is_long or (is_mostly_digits and text.get(1) == ' ')
  }

  (begins_as_one and is_like_one) or (is_long and not labels.later(text).is_empty())
}

// Every whole element line has more digits than this, and hardly any sentence does.
const many_digits = 20

// Line 1 has two numbers with eight places, and line 2 has four angles and one such number. Nothing
// that's put around a line or in its gaps can hide those.
fn has_decimals_of_a_line(line: [u8]) -> Bool {
  long = decimals(line, 8)
  long >= 2 or (long == 1 and decimals(line, 4) >= 5)
}

// Counts the points that have at least this many digits after them.
fn decimals(line: [u8], places: u8) -> Int {
  var count = 0
  for at, c in line {
    if c == '.' and line.skip(at + 1, digit) > at + places { count += 1 }
  }

  count
}

// Picks the element lines out of an email's text.

import ./columns
import ./elements { SatelliteNumber }
import ./lines { lines_in }

pub type Kind = first | second

// A line that's meant as an element line, however damaged it is.
pub data Found {
  // Counted from 1.
  line_number: Size,
  kind: Kind,
  // From its first digit, with plain spaces inside and none after.
  text: List<u8>,
}

const no_break_space: u8 = 0xA0
const margin = ascii_set(" >")

pub fn element_lines(message: [u8]) -> List<Found> {
  var found = List<Found>()
  for index, line in lines_in(message) {
    plain = with_plain_spaces(line)
    start = plain.find_where(c => c.is_digit()) else continue
    kind = kind_of(plain[start]) else continue
    text = plain[start..].trim_end()
    if is_element_line(text, plain.skip(0, margin) < start) {
      found.push(Found { line_number: index + 1, kind, text })
    }
  }

  found
}

// Mail programs keep columns by no-break spaces, in UTF-8 or Latin-1, and some put in tabs.
fn with_plain_spaces(line: [u8]) -> List<u8> {
  var plain = List<u8>()
  plain.reserve(line.size)
  for at, c in line {
    if c == 0xC2 and line.get(at + 1) == no_break_space { continue }
    plain.push(if c == no_break_space or c == '\t' { ' ' } else { c })
  }

  plain
}

// Tells an element line from a sentence such as "2 more passes on Friday". It leans toward element
// lines, since a sentence that's taken for one is only refused, but a line that's missed is lost.
fn is_element_line(text: [u8], follows_words: Bool) -> Bool {
  digits = text.count(c => c.is_digit())
  is_mostly_digits = digits > text.count(c => c.is_letter())
  is_long = digits >= many_digits and text.has('.')

  // A mail header can be long and mostly digits too, but then it hasn't a line's five words.
  if follows_words {
    return is_long and is_mostly_digits and text.words().count() >= 5
  }

  is_long or (is_mostly_digits and text.get(1) == ' ')
}

table kind_of(first_digit: u8) -> Kind? {
  '1'  => :first
  '2'  => :second
  else => none
}

// Every whole element line has more digits than this, and hardly any sentence does.
const many_digits = 20

// Returns the satellite that the line names, which can often be told even if the rest is damaged.
pub fn Found.satellite(self) -> SatelliteNumber? {
  word = try @text.words().get(1)
  has_classification = @kind == :first and word.last() is some('A'..='Z')
  columns.satellite_number(if has_classification { word[..word.size - 1] } else { word })
}

// Picks the element lines out of an email's text.

import ./columns
import ./elements { SatelliteNumber }

pub type Kind = first | second

// A line that's meant as an element line, however damaged it is.
pub data Found {
  // Counted from 1.
  line_number: Size,
  kind: Kind,
  // Without quote marks or the spaces around it, and with plain spaces inside.
  text: List<u8>,
}

const byte_order_mark: [u8; 3] = [0xEF, 0xBB, 0xBF]
const no_break_space: u8 = 0xA0
const margin = ascii_set(" >")

pub fn element_lines(message: [u8]) -> List<Found> {
  var found = List<Found>()
  for index, line in without_byte_order_mark(message).split('\n') {
    plain = with_plain_spaces(line)
    text = plain[plain.skip(0, margin)..].trim_end()
    if kind_of(text) is some(kind) { found.push(Found { line_number: index + 1, kind, text }) }
  }

  found
}

pub fn without_byte_order_mark(text: [u8]) -> [u8] { text.strip_prefix(byte_order_mark) else text }

// Mail programs keep columns by no-break spaces, in UTF-8 or Latin-1, and some put in tabs.
fn with_plain_spaces(line: [u8]) -> List<u8> {
  var plain = List<u8>()
  plain.reserve(line.size)
  for at, c in line {
    if c == 0xC2 and line.get(at + 1) == no_break_space { continue }
    plain.push(if c == no_break_space or c == '\t' { ' ' } else { c })
  }

  plain
}

// Tells an element line from a sentence such as "2 more passes on Friday". It leans toward element
// lines, since a sentence that's taken for one is only refused, but a line that's missed is lost.
fn kind_of(text: [u8]) -> Kind? {
  kind: Kind = if text.starts_with("1") {
    :first
  } else if text.starts_with("2") {
    :second
  } else {
    return none
  }

  digits = text.count(c => c.is_digit())
  is_short_piece = text.get(1) == ' ' and digits > text.count(c => c.is_letter())
  if is_short_piece or digits >= many_digits and text.has('.') { kind } else { none }
}

// Every whole element line has more digits than this, and hardly any sentence does.
const many_digits = 20

// Returns the satellite that the line names, which can often be told even if the rest is damaged.
pub fn Found.satellite(self) -> SatelliteNumber? {
  word = try @text.words().get(1)
  has_classification = @kind == :first and word.last() is some('A'..='Z')
  columns.satellite_number(if has_classification { word[..word.size - 1] } else { word })
}

// What both lines have in common: their width, their checksum and how they write a satellite.

import ./elements { SatelliteNumber }

pub const width = 69

// A line with every character in its column. It has no line ending and no zero byte.
pub type Line = [u8; 69]

// What a line says, apart from its spacing.
pub spec fn without_spaces(text: [u8]) -> [u8] { text.filter(c => c != ' ') }

// Alpha-5 leaves out I and O, which look like digits.
pub const ten_thousands = "0123456789ABCDEFGHJKLMNPQRSTUVWXYZ"

// Returns the digit that belongs in the last column: the sum of the other columns' digits, with 1
// for each minus sign, modulo 10.
pub fn checksum(line: Line) -> u8 { '0' + u8(line[..width - 1].sum(checksum_weight) % 10) }

fn checksum_weight(c: u8) -> Int {
  match c {
    '0'..='9' => c - '0'
    '-' => 1
    else => 0
  }
}

// Two spacings of a line have the same checksum, and end with the same digit.
pub proof fn spaces_count_for_nothing(one: Line, other: Line) {
  require without_spaces(one) == without_spaces(other), one[68] != ' ', other[68] != ' '
  claim checksum(one) == checksum(other) and one[68] == other[68]

  prove without_spaces(one) == without_spaces(one[..68]) + [one[68]]
  prove without_spaces(other) == without_spaces(other[..68]) + [other[68]]
  prove without_spaces(one[..68]) == without_spaces(other[..68])

  filter_sum(one[..68], c => c != ' ', checksum_weight)
  filter_sum(other[..68], c => c != ' ', checksum_weight)
}

// Reads a satellite number that has no spaces around it.
pub fn satellite_number(text: [u8]) -> SatelliteNumber? {
  if text.size < 5 { return SatelliteNumber.of(try text.parse_digits(10)) }
  if text.size > 5 { return none }

  high = try ten_thousands.bytes.find(text[0])
  low = try u16.of(try text[1..].parse_digits(10))
  SatelliteNumber.of(high * 10_000 + low)
}

// Knows which bytes are *blanks*, and turns them into plain spaces. Mail programs keep columns by
// no-break spaces, in UTF-8 or Latin-1, and some put in tabs.

import ./columns

// Whether the byte is a space or a tab, or is part of a no-break space.
pub spec fn is_gap(line: [u8], at: Int) -> Bool {
  line.get(at) is some(' ' | '\t' | 0xA0) or (line.get(at) == 0xC2 and line.get(at + 1) == 0xA0)
}

// What a line says, apart from its blanks. UTF-8 writes a no-break space as C2 A0.
pub spec fn visible(text: [u8]) -> [u8] {
  text.filter(c => c is not ' ' | '\t' | '\r' | '\n' | 0x0C | 0xC2 | 0xA0)
}

pub proof fn spaces_are_blanks(text: [u8]) {
  claim visible(columns.without_spaces(text)) == visible(text)
}

pub spec fn is_rest_of(text: [u8], line: [u8]) -> Bool {
  line.find_where(c => c is '0'..='9') is some(start) and visible(text) == visible(line[start..])
}

// A line of plain ASCII keeps its gaps too.
pub spec fn has_gaps_of(text: [u8], line: [u8]) -> Bool {
  if every c in line { c is ' '..='~' } {
    line.find_where(c => c is '0'..='9') is some(start) and text == line[start..].trim_end()
  }
}

// A no-break space is A0 in Latin-1, and C2 A0 in UTF-8.
pub fn is_blank_at(line: [u8], at: Size) -> Bool {
  require at < line.size
  claim result == is_gap(line, at)

  line[at] is ' ' | '\t' | 0xA0 or is_first_of_two(line, at)
}

// Returns whether a blank of two bytes begins here.
fn is_first_of_two(line: [u8], at: Size) -> Bool {
  require at < line.size

  line[at] == 0xC2 and line.get(at + 1) == 0xA0
}

// Gives each blank one space, so the line has its columns back, but its bytes may move.
pub fn one_space_per_blank(line: [u8]) -> List<u8> {
  claim visible(result) == visible(line)
  claim if every c in line { c is ' '..='~' } { result == line }

  var plain = List<u8>()
  plain.reserve(line.size)
  for at in 0..line.size {
    if not is_first_of_two(line, at) { plain.push(plain_byte(line, at)) }
  }

  plain
}

// Gives each byte of a blank one space, so the bytes keep their places, but a gap may widen.
pub fn one_space_per_byte(line: [u8]) -> List<u8> {
  claim result.size == line.size

  List.filled_by(line.size, at => plain_byte(line, at))
}

fn plain_byte(line: [u8], at: Size) -> u8 {
  require at < line.size

  if is_blank_at(line, at) { ' ' } else { line[at] }
}

// Returns the line from its first digit on, with plain spaces inside and none after.
pub fn from_first_digit(line: [u8]) -> List<u8> {
  claim if line.any(c => c is '0'..='9') { is_rest_of(result, line) and has_gaps_of(result, line) }

  start = line.find_where(c => c.is_digit()) else line.size
  var plain = one_space_per_blank(line[start..])
  size = plain.trim_end().size
  proof filter_none(plain[size..], c => c is not ' ' | '\t' | '\r' | '\n' | 0x0C | 0xC2 | 0xA0)
  plain.truncate(size)
  plain
}

// The format column by column, for claims and tests. The search has its own table of shapes, and
// this is what that table is checked against, so keep the two apart.

import ./columns { Line }

// Whether every character is in a column that can hold it. Ranges and the checksum come later.
pub fn is_layout(line: Line) -> Bool { is_first_layout(line) or is_second_layout(line) }

pub fn is_first_layout(line: Line) -> Bool {
  line[0] == '1'
    and is_satellite(line)
    and line[7] is 'A'..='Z'
    and is_launch(line)
    and is_piece(line)
    and is_epoch(line)
    and is_fraction(line)
    and is_scientific(line, 44)
    and is_scientific(line, 53)
    and line[61] == ' '
    and line[62] is ' ' | '0'..='9'
    and line[63] == ' '
    and is_count(line, 64, 68)
    and line[68] is '0'..='9'
}

pub fn is_second_layout(line: Line) -> Bool {
  line[0] == '2'
    and is_satellite(line)
    and is_angle(line, 8)
    and is_angle(line, 17)
    and line[25] == ' '
    and are_digits(line, 26, 33)
    and is_angle(line, 34)
    and is_angle(line, 43)
    and line[51] == ' '
    and is_decimal(line, 52, 54, 63)
    and is_count(line, 63, 68)
    and line[68] is '0'..='9'
}

pub fn is_satellite(line: Line) -> Bool {
  line[1] == ' ' and (is_count(line, 2, 7) or (line[2] is 'A'..='Z' and are_digits(line, 3, 7)))
}

pub fn is_launch(line: Line) -> Bool {
  are_blank(line, 8, 14) or (line[8] == ' ' and are_digits(line, 9, 11) and is_count(line, 11, 14))
}

// The letters may be anywhere in their three columns, as long as they're together.
pub fn is_piece(line: Line) -> Bool {
  (every at in 14..17 { line[at] is ' ' | 'A'..='Z' })
    and (line[14] == ' ' or line[15] != ' ' or line[16] == ' ')
}

pub fn is_epoch(line: Line) -> Bool {
  line[17] == ' ' and are_digits(line, 18, 20) and is_decimal(line, 20, 23, 32)
}

pub fn is_fraction(line: Line) -> Bool {
  line[32] == ' '
    and line[33] is ' ' | '+' | '-' | '0'
    and line[34] == '.'
    and are_digits(line, 35, 43)
}

pub fn is_scientific(line: Line, start: Int) -> Bool {
  require start is 44 | 53

  are_blank(line, start - 1, start + 8)
    or (line[start - 1] == ' '
      and line[start] is ' ' | '+' | '-'
      and are_digits(line, start + 1, start + 6)
      and line[start + 6] is ' ' | '+' | '-'
      and line[start + 7] is '0'..='9')
}

pub fn is_angle(line: Line, start: Int) -> Bool {
  require 8 <= start <= 43

  line[start - 1] == ' ' and is_decimal(line, start, start + 3, start + 8)
}

pub fn is_decimal(line: Line, start: Int, point: Int, end: Int) -> Bool {
  require 0 <= start < point < end <= 69

  is_count(line, start, point) and line[point] == '.' and are_digits(line, point + 1, end)
}

// A whole number may have spaces before it.
pub fn is_count(line: Line, start: Int, end: Int) -> Bool {
  require 0 <= start < end <= 69

  line[end - 1] is '0'..='9' and every at in start..end - 1 {
    line[at] == ' ' or (line[at] is '0'..='9' and line[at + 1] != ' ')
  }
}

pub fn are_digits(line: Line, start: Int, end: Int) -> Bool {
  require 0 <= start <= end <= 69

  every at in start..end { line[at] is '0'..='9' }
}

pub fn are_blank(line: Line, start: Int, end: Int) -> Bool {
  require 0 <= start <= end <= 69

  every at in start..end { line[at] == ' ' }
}

// Why a line's long decimals are there, whatever is done to its gaps.

part of decimals

proof fn more_text_has_more_decimals(line: [u8], places: Int, end: Int, later: Int) {
  require 0 <= end <= later
  claim decimals_before(line, places, end) <= decimals_before(line, places, later)
}

// The decimal in these columns is counted between where they begin and end in the whole line.
proof fn decimal_is_counted(
  whole: [u8],
  at: Int,
  text: [u8],
  original: Line,
  from: Int,
  point: Int,
  places: Int,
) {
  require appears_at(whole, text, at), layouts.could_have_been(original, text)
  require 0 <= from <= point,
    0 <= places,
    point + places < 68,
    is_decimal_at(original, point, places)
  claim decimals_before(whole, places, at + layouts.place_of(from, original, text))
    < decimals_before(whole, places, at + layouts.place_of(point + 1, original, text))

  start = layouts.place_of(point, original, text)
  layouts.word_is_kept(original, text, point, point + places + 1)
  layouts.word_is_kept(original, text, point, point + 1)

  // The point comes no earlier in the text than the first of these columns does.
  layouts.places_are_in_order(original, text, from, point)
  prove is_decimal_at(whole, at + start, places)
}

pub proof fn a_line_shows_its_decimals(whole: [u8], at: Int, text: [u8], original: Line) {
  require appears_at(whole, text, at), layouts.could_have_been(original, text)
  claim shows_decimals(whole)
  claim long_decimals_in(whole) >= if original[0] == '1' { 2 } else { 1 }

  if original[0] == '1' {
    decimal_is_counted(whole, at, text, original, 0, 23, 8)
    decimal_is_counted(whole, at, text, original, 24, 34, 8)
    layouts.word_is_kept(original, text, 34, 35)
    more_text_has_more_decimals(whole, 8, at + layouts.place_of(35, original, text), whole.size)
  } else {
    decimal_is_counted(whole, at, text, original, 0, 11, 4)
    decimal_is_counted(whole, at, text, original, 12, 20, 4)
    decimal_is_counted(whole, at, text, original, 21, 37, 4)
    decimal_is_counted(whole, at, text, original, 38, 46, 4)
    decimal_is_counted(whole, at, text, original, 47, 54, 4)
    decimal_is_counted(whole, at, text, original, 47, 54, 8)
    layouts.word_is_kept(original, text, 54, 55)
    more_text_has_more_decimals(whole, 4, at + layouts.place_of(55, original, text), whole.size)
    more_text_has_more_decimals(whole, 8, at + layouts.place_of(55, original, text), whole.size)
  }
}

pub proof fn decimal_in_a_part_is_counted(whole: [u8], at: Int, part: [u8], point: Int) {
  require appears_at(whole, part, at), is_decimal_at(part, point, 8)
  claim long_decimals_in(whole) > 0
}

// Cutting a line cuts no long decimal in two, unless it's just before a digit.
pub proof fn decimals_are_on_either_side(line: [u8], cut: Int, end: Int) {
  require 0 <= cut < line.size, line[cut] is not '0'..='9', 0 <= end <= line.size
  decreases end
  claim decimals_before(line, 8, end)
    == decimals_before(line[..cut], 8, min(end, cut)) + decimals_before(line[cut..], 8, end - cut)

  if end > 0 { decimals_are_on_either_side(line, cut, end - 1) }
}

// Reads decimal text of any length exactly. A float would round once before the layout does.

// What can be wrong with a value in a named-field record.
pub type Flaw = malformed | out_of_range

// Exactly 0.digits × 10^point. The digits neither begin nor end with 0, so zero has none.
pub data Number { is_negative: Bool, digits: List<Digit>, point: Point }

pub type Digit = Int where 0 <= it <= 9
pub type Point = i32

// Reads text such as "51.64", "-.11606E-4" or "+7".
pub fn Number.parse(text: [u8]) -> Number fails Flaw {
  end = text.find_where(c => c is 'e' | 'E') else text.size
  (is_negative, unsigned) = split_sign(text[..end])
  (whole, fraction) = unsigned.cut('.')

  var digits = List<Digit>()
  push_digits(edit digits, whole)
  if fraction is some(places) { push_digits(edit digits, places) }
  if digits.is_empty() { fail :malformed }
  power = if end < text.size { exponent(text[end + 1..]) } else { 0 }

  first = digits.find_where(digit => digit != 0)
    else return Number { is_negative: false, digits: [], point: 0 }
  digits.remove_range(0, first)
  while digits.last() == 0 { _ = digits.pop() }
  Number {
    is_negative,
    digits,
    point: Point.of(whole.size - first + power) else fail :out_of_range,
  }
}

fn split_sign(text: [u8]) -> (Bool, [u8]) {
  if text.first() is some('+' | '-') { (text[0] == '-', text[1..]) } else { (false, text) }
}

fn push_digits(edit digits: List<Digit>, text: [u8]) fails Flaw {
  for c in text { digits.push(Digit.of(Int(c) - '0') else fail :malformed) }
}

fn exponent(text: [u8]) -> Point fails Flaw {
  (is_negative, unsigned) = split_sign(text)
  if unsigned.is_empty() or not unsigned.all(c => c.is_digit()) { fail :malformed }

  size = unsigned.parse_digits(10) else fail :out_of_range
  Point.of(if is_negative { -i128(size) } else { i128(size) }) else fail :out_of_range
}

// All that rounding needs to know of a number. It's counted in tenths of the last place that's to
// be kept, and `has_more` says whether any later digit isn't zero.
pub data Cut { is_negative: Bool, tenths: Tenths, has_more: Bool }

// This is far more than any field holds.
pub type Tenths = Int where 0 <= it < 1_000_000_000_000_000

// Prepares to keep this many places after the point.
pub fn Number.cut(self, places: Int) -> Cut fails Flaw {
  require -99 <= places <= 99

  count = Int(@point) + places + 1
  var tenths: Tenths = 0
  for at in 0..count {
    digit = if at < @digits.size { @digits[at] } else { 0 }
    tenths = Tenths.of(tenths * 10 + digit) else fail :out_of_range
  }

  Cut { is_negative: @is_negative, tenths, has_more: @digits.size > max(count, 0) }
}

// Returns the number if it's whole, as 7, 007 and 7.0 are.
pub fn Number.whole(self) -> Int fails Flaw {
  kept = @cut(0)
  if kept.has_more or kept.tenths % 10 != 0 { fail :malformed }
  if @is_negative { -kept.tenths / 10 } else { kept.tenths / 10 }
}

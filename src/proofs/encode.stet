// Why each field is read back from its columns.

part of encode

// The first `end` columns of a field that has its point in column `point`.
spec fn spelled(units: Int, end: Int, point: Int, fill: u8) -> [u8] {
  decreases end
  claim result.size == max(end, 0)

  if end <= 0 { return [] }
  if end - 1 == point { return spelled(units, end - 1, point, fill) + ['.'] }
  last: u8 = if units <= 0 {
    if end < point { fill } else { '0' }
  } else {
    u8('0' + units % 10)
  }

  spelled(units / 10, end - 1, point, fill) + [last]
}

// Whether it's digits around the point, apart from spaces before the first of them.
spec fn is_numeral(text: [u8], point: Int, fill: u8) -> Bool {
  every at, c in text {
    if at == point {
      c == '.'
    } else {
      c is '0'..='9'
        or (c == ' ' and fill == ' ' and at < point - 1 and (at == 0 or text[at - 1] == ' '))
    }
  }
}

proof fn is_spelled_well(units: Int, end: Int, point: Int, fill: u8) {
  require units >= 0, end >= 0, point >= 0, fill is ' ' | '0'
  decreases end
  claim is_numeral(spelled(units, end, point, fill), point, fill)
  claim if units == 0 and end < point {
    every c in spelled(units, end, point, fill) { c == fill }
  }

  claim if units < 10.power(end - Int(point < end)) {
    number_in(spelled(units, end, point, fill)) == units
  }

  if end > 0 {
    rest = if end - 1 == point { units } else { units / 10 }
    is_spelled_well(rest, end - 1, point, fill)
  }
}

proof fn digits_spell_their_value(text: [u8]) {
  require every c in text { c is '0'..='9' }
  claim value_of_digits(text, 10) == number_in(text)
}

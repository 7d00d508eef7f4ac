// Which pairs are in doubt, for claims. It goes by the lines that arrived, and keeps no totals.

part of doubts

import ../decimals { long_decimals_in }
import ../examined { names, values_of }
import ../labels { label_of }

// Whether the line is refused, and names no satellite that has a sound line.
pub spec fn is_stray(line: Found, arrived: [Found]) -> Bool {
  values_of(line) is none and every other in arrived {
    if values_of(other) is some(values) { not names(line, label_of(values).satellite) }
  }
}

// All of a stray's long decimals may be those of hidden lines, and so may another refused line's
// spare ones.
spec fn hidden_decimals_in(line: Found, arrived: [Found]) -> Int {
  if is_stray(line, arrived) { return long_decimals_in(line.whole) }
  if values_of(line) is none { spare_decimals_in(line) } else { 0 }
}

spec fn spare_decimals_in(line: Found) -> Int {
  if count_spares(line) returns count { return count }
  0
}

// The real partners of the line 1 and the line 2 at these positions would be between the two, or
// anywhere if the line 2 comes first.
spec fn counted_in(line: Found, first: Int, second: Int, arrived: [Found]) -> Int {
  if second < first or first < line.position() < second {
    hidden_decimals_in(line, arrived)
  } else {
    0
  }
}

// Whether refused lines could hide those partners.
pub spec fn is_in_doubt(first: Int, second: Int, arrived: [Found]) -> Bool {
  arrived.sum(line => counted_in(line, first, second, arrived)) >= 3
}

// What both ways of reading find in a message, before anything is restored or paired.

import ./blanks { from_first_digit }
import ./decimals { long_decimals_in }
import ./places { Place }
import ./problem { Problem }

// A line or a piece that may be meant as an element line, however damaged it is.
pub data Found {
  place: Place,
  // From its first digit up to any remark, with plain spaces inside and none after.
  text: List<u8>,
  // The message's line, or the piece, as it stands up to any remark.
  whole: [u8],
  // Why unwrapping refuses it, whatever its text holds. Few lines have one, so it's boxed.
  problem: Box<Problem>? = none,
}

pub spec fn Found.position(self) -> Int { @place.position() }

pub spec fn are_in_order(found: [Found]) -> Bool {
  every later in 0..found.size {
    every earlier in 0..later { found[earlier].position() < found[later].position() }
  }
}

// Takes a line of the message, or a piece. Returns none if it has no digit.
pub fn Found.of(whole: [u8], place: Place) -> Found? {
  from whole

  claim if result is some(line) {
    line == Found { place, text: from_first_digit(whole), whole }
      and blanks.is_rest_of(line.text, whole)
      and blanks.has_gaps_of(line.text, whole)
  } else {
    long_decimals_in(whole) == 0
  }

  if whole.find_where(c => c.is_digit()) is none { return none }
  Found { place, text: from_first_digit(whole), whole }
}

// Returns the line as if it ended where its remark begins.
pub fn Found.before(take self, remark: Size) -> Found {
  proved require remark <= @whole.size

  Found { ..self, text: from_first_digit(@whole[..remark]), whole: @whole[..remark] }
}

pub fn Found.refused_for(take self, take problem: Problem) -> Found {
  Found { ..self, problem: Box.of(problem) }
}

// It takes the whole line, since a point may be just before the first digit.
pub fn Found.long_decimals(self) -> Size {
  claim result == long_decimals_in(@whole)

  decimals.count_long(@whole)
}

// Rules that take several of the library's claims together.

import ./src/columns { Line }
import ./src/email
import ./src/layouts
import ./src/lines
import ./src/reader

// An element line is in a record or a refusal, whatever its gaps and whatever is on either side.
pub proof fn no_line_vanishes(
  message: [u8],
  line_number: Size,
  at: Int,
  text: [u8],
  original: Line,
) {
  require 1 <= line_number <= lines.list_of(message).size
  require appears_at(lines.list_of(message)[line_number - 1], text, at)
  require layouts.could_have_been(original, text)
  claim if reader.read(message) returns reading { reading.uses_of(line_number) == 1 }

  email.a_line_shows_its_decimals(lines.list_of(message)[line_number - 1], at, text, original)
}

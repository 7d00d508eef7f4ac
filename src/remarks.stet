// Finds the remark that may follow an element line, such as `<br>` or `(updated 09:30)`.

import ./email
import ./layouts

const marks = ascii_set("\"'`,;*|<(#")

// Returns where the line's remark begins, if it has one.
pub fn start_in(line: [u8]) -> Size? {
  claim if result is some(at) { at < line.size }

  first_digit = try line.find_where(c => c.is_digit())
  mark = first_digit + try line[first_digit..].find_in(marks)
  _ = layouts.candidates(email.from_first_digit(line[..mark])) catch _ { return none }

  // Such a line would vanish, and its partner could then be paired with another record's line.
  if email.holds_element_line(line[mark..]) { none } else { mark }
}

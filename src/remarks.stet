// Finds the remark that may follow an element line, such as `<br>` or `(updated 09:30)`.

import ./blanks { from_first_digit }
import ./columns { Line }
import ./decimals { shows_decimals }
import ./guess
import ./layouts

const marks = ascii_set("\"'`,;*|<(#")

pub spec fn is_mark(c: u8) -> Bool {
  c is '"' | '\'' | '`' | ',' | ';' | '*' | '|' | '<' | '(' | '#'
}

// Whether it's the first mark after the line's first digit, and some spacing fits the text between.
pub spec fn may_begin_at(line: [u8], mark: Int) -> Bool {
  line.find_where(c => c is '0'..='9') is some(first_digit)
    and first_digit < mark < line.size
    and is_mark(line[mark])
    and (every at in first_digit..mark { not is_mark(line[at]) })
    and any original: Line {
      layouts.could_have_been(original, from_first_digit(line[..mark]))
    }
}

pub spec fn without_remark(line: [u8]) -> [u8] { line[..start_in(line) else line.size] }

// Returns where the line's remark begins, if it has one.
pub fn start_in(line: [u8]) -> Size? {
  claim if result is some(mark) {
    may_begin_at(line, mark) and not shows_decimals(line[mark..])
  }

  claim every mark in 0..line.size {
    if may_begin_at(line, mark) and not guess.hides_element_line(line[mark..]) { result == mark }
  }

  first_digit = try line.find_where(c => c.is_digit())
  mark = first_digit + try line[first_digit..].find_in(marks)
  text = from_first_digit(line[..mark])
  _ = layouts.candidates(text) catch _ { return none }
  prove layouts.candidates(text) returns lines and layouts.could_have_been(lines[0], text)

  // Such a line would vanish, and its partner could then be paired with another record's line.
  if guess.hides_element_line(line[mark..]) { none } else { mark }
}

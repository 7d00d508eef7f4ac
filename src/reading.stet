// What reading a message returns. C and C++ callers see these types, and their comments.

part specs/reading

import ./columns { Line }
import ./elements { Elements }
import ./found { Found }
import ./places { Place }
import ./problem { Problem }

// Where one of a record's lines came from: the message line where it starts, its first byte on that
// line, and the message line where it ends. All three are counted from 1.
pub data Source {
  line_number: Size,
  restored: Line,
  was_respaced: Bool,
  first_byte: Size,
  last_line_number: Size,
}

pub data Record { elements: Elements, first: Source, second: Source }

// Its place is given as a source's is.
pub data Refusal { line_number: Size, problem: Problem, first_byte: Size, last_line_number: Size }

// Each element line is in one record or one refusal. Both lists are in the order of the message,
// where a record counts as being at its line 1.
pub data Reading { records: List<Record>, refusals: List<Refusal> }

pub fn source_of(found: Found, restored: Line) -> Source {
  Place { line_number, first_byte, last_line_number } = found.place
  was_respaced = found.place.is_wrapped() or found.text != restored[..]
  Source { line_number, restored, was_respaced, first_byte, last_line_number }
}

pub fn refusal_at(place: Place, take problem: Problem) -> Refusal {
  Place { line_number, first_byte, last_line_number } = place
  Refusal { line_number, problem, first_byte, last_line_number }
}

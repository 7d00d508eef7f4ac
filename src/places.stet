// Where something is in a message.

// The line where it starts, its first byte on that line, and the line where it ends. All three are
// counted from 1.
pub data Place { line_number: Size, first_byte: Size, last_line_number: Size }

pub fn whole_line(line_number: Size) -> Place {
  Place { line_number, first_byte: 1, last_line_number: line_number }
}

pub fn Place.is_wrapped(self) -> Bool { @last_line_number != @line_number }

// Tells places apart, and puts them in order, by where they start.
pub fn Place.start(self) -> (Size, Size) { (@line_number, @first_byte) }

// The same as one number, for claims. No line has as many bytes as the factor. It outgrows
// the 64 bits that `every position: Int` covers, so claims go by `every place: Place`.
pub spec fn position(line_number: Int, first_byte: Int) -> Int {
  line_number * (1 << 57) + first_byte
}

pub spec fn Place.position(self) -> Int { position(@line_number, @first_byte) }

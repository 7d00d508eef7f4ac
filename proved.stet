// Rules about the exports, which take several of the library's claims together.

import ./orbitlines
import ./src/blanks { from_first_digit }
import ./src/columns { Line }
import ./src/decimals { is_decimal_at, long_decimals_in }
import ./src/decode { Values }
import ./src/doubts { is_in_doubt, is_stray }
import ./src/elements { Elements }
import ./src/email
import ./src/examined
import ./src/format
import ./src/found { Found }
import ./src/layouts
import ./src/lines
import ./src/omm { NamedField }
import ./src/pieces { Piece }
import ./src/places { Place, position }
import ./src/reading { Reading, Source, belong_together, has_every_pair }
import ./src/remarks
import ./src/restore
import ./src/unwrap
import ./src/words { Word }
import ./src/writer { Written }

// An element line is in a record or a refusal, whatever its gaps and whatever is on either side.
pub proof fn no_line_vanishes(
  message: [u8],
  line_number: Size,
  at: Int,
  text: [u8],
  original: Line,
) {
  require 1 <= line_number <= lines.list_of(message).size
  require appears_at(lines.list_of(message)[line_number - 1], text, at)
  require layouts.could_have_been(original, text)
  claim if orbitlines.read(message) returns reading {
    reading.uses_of(position(line_number, 1)) == 1
  }

  decimals.a_line_shows_its_decimals(lines.list_of(message)[line_number - 1], at, text, original)
}

// Nor does any part of it go with a remark, as it would if two lines were joined by `<br>`.
pub proof fn no_remark_hides_a_line(line: [u8], at: Int, text: [u8], original: Line) {
  require line.size <= Size.max_items()
  require appears_at(line, text, at), layouts.could_have_been(original, text)
  claim appears_at(remarks.without_remark(line), text, at)

  if remarks.start_in(line) is some(mark) {
    // The text can't be after the mark, or its decimals would show. Nor can it have the mark in it.
    layout_is_plain(original)
    if at >= mark {
      decimals.a_line_shows_its_decimals(line[mark..], at - mark, text, original)
    } else if mark < at + text.size {
      layouts.text_has_no_other_character(original, text, mark - at)
    }
  }
}

// A line that's in a record has the values that are read from its text without its remark.
pub proof fn remarks_change_no_value(message: [u8]) {
  spec all = lines.list_of(message)

  claim if orbitlines.read(message) returns reading {
    every record in reading.records {
      says(remarks.without_remark(all[record.first.line_number - 1]), :first(record.elements.first))
        and says(
          remarks.without_remark(all[record.second.line_number - 1]),
          :second(record.elements.second),
        )
    }
  }

  if orbitlines.read(message) returns reading {
    arrived = email.element_lines(message)

    // It's so of every line that's accepted, and a record is made of those.
    prove every line in arrived {
      if examined.values_of(line) is some(values) {
        says(remarks.without_remark(all[line.place.line_number - 1]), values)
      }
    }

    prove every record in reading.records { record.is_from(arrived) }
  }
}

spec fn says(line: [u8], values: Values) -> Bool {
  restore.values_of(from_first_digit(line)) == values
}

// So does a piece.
pub proof fn remarks_change_no_value_of_a_piece(message: [u8]) {
  spec cut = pieces.pieces_in(words.words_in(message))

  claim if orbitlines.read_unwrapped(message) returns reading {
    every record in reading.records {
      (any piece in cut {
        piece.place == record.first.place()
          and says(unwrap.without_remark(piece), :first(record.elements.first))
      })
        and any piece in cut {
          piece.place == record.second.place()
            and says(unwrap.without_remark(piece), :second(record.elements.second))
        }
    }
  }
}

// A line or a piece with no marks loses nothing, so the other claims are about all of it.
pub proof fn only_a_mark_begins_a_remark(piece: Piece) {
  require every c in piece.text { not remarks.is_mark(c) }
  claim remarks.without_remark(piece.text) == piece.text
    and unwrap.without_remark(piece) == piece.text
}

// No record is made across strays that have a whole line 1 and a whole line 2 in them, whatever
// their gaps and whatever is on either side. If its line 2 comes first, they may be anywhere.
pub proof fn no_record_spans_hidden_lines(message: [u8], one: Found, other: Found) {
  spec arrived = email.element_lines(message)

  require one != other, arrived.has(one), arrived.has(other)
  require is_stray(one, arrived), is_stray(other, arrived)
  require hides(one, '1'), hides(other, '2')

  claim if orbitlines.read(message) returns reading {
    every record in reading.records {
      (first, second) = (record.first.line_number, record.second.line_number)
      first < second
        and not (first < one.place.line_number < second
          and first < other.place.line_number < second)
    }
  }

  hidden_line_shows(one)
  hidden_line_shows(other)
  prove one.place.first_byte == 1 and other.place.first_byte == 1
  if orbitlines.read(message) returns reading {
    prove every record in reading.records {
      record.first.first_byte == 1 and record.second.first_byte == 1
    }

    prove every record in reading.records { record.first.line_number != record.second.line_number }

    prove every record in reading.records {
      not is_in_doubt(record.first.position(), record.second.position(), arrived)
    }

    prove every record in reading.records {
      (first, second) = (record.first.line_number, record.second.line_number)
      first < second
        and not (first < one.place.line_number < second
          and first < other.place.line_number < second)
    } by {
      pair_spans_no_strays(record.first.place(), record.second.place(), one, other, arrived)
    }
  }
}

proof fn pair_spans_no_strays(
  first: Place,
  second: Place,
  one: Found,
  other: Found,
  arrived: [Found],
) {
  require one != other, arrived.has(one), arrived.has(other)
  require is_stray(one, arrived), is_stray(other, arrived)
  require long_decimals_in(one.whole) >= 2, long_decimals_in(other.whole) >= 1
  require not is_in_doubt(first.position(), second.position(), arrived)
  claim first.position() <= second.position()
    and not (first.position() < one.position() < second.position()
      and first.position() < other.position() < second.position())

  doubts.two_strays_put_in_doubt(one, other, arrived)
}

spec fn hides(line: Found, line_digit: u8) -> Bool {
  any original: Line {
    any text: [u8] {
      any at: Int {
        original[0] == line_digit
          and layouts.could_have_been(original, text)
          and appears_at(line.whole, text, at)
      }
    }
  }
}

proof fn hidden_line_shows(line: Found) {
  claim if hides(line, '1') { long_decimals_in(line.whole) >= 2 }
  claim if hides(line, '2') { long_decimals_in(line.whole) >= 1 }

  prove every original: Line {
    every text: [u8] {
      every at: Int {
        if layouts.could_have_been(original, text) and appears_at(line.whole, text, at) {
          long_decimals_in(line.whole) >= if original[0] == '1' { 2 } else { 1 }
        }
      }
    }
  } by {
    decimals.a_line_shows_its_decimals(line.whole, at, text, original)
  }
}

// Strays never cost a line 1 that has its line 2 on the next line.
pub proof fn adjacent_lines_are_returned(message: [u8], at: Int) {
  spec arrived = email.element_lines(message)

  require 0 <= at < arrived.size - 1,
    arrived[at + 1].place.line_number == arrived[at].place.line_number + 1
  require belong_together(arrived[at], arrived[at + 1], arrived)

  claim if orbitlines.read(message) returns reading {
    any record in reading.records { record.is_on(arrived[at], arrived[at + 1]) }
  }

  doubts.next_line_is_not_in_doubt(arrived[at].place.line_number, arrived)
}

// When unwrapping, each line of a record is consecutive words of the message, from its first digit
// up to any remark, with only blanks and quote marks changed. No word is in two pieces, and no
// piece is used twice.
pub proof fn unwrapped_lines_are_the_messages_words(message: [u8]) {
  spec all = words.words_in(message)
  spec cut = pieces.pieces_in(all)

  claim if orbitlines.read_unwrapped(message) returns reading {
    words.are_words_of(all, lines.list_of(message))
      and pieces.share_out(cut, all, all.size)
      and (every record in reading.records {
        is_a_piece(record.first, cut) and is_a_piece(record.second, cut)
      })
      and every place: Place { reading.uses_of(place.position()) <= 1 }
  }

  if orbitlines.read_unwrapped(message) returns reading {
    arrived = unwrap.element_pieces(cut)
    prove reading.is_of(arrived)
  }
}

spec fn is_a_piece(source: Source, cut: [Piece]) -> Bool {
  any piece in cut {
    source.place() == piece.place
      and blanks.is_rest_of(source.restored, unwrap.without_remark(piece))
  }
}

// When unwrapping, each long decimal is in just one piece, and that's in one record or one refusal.
// It's never in the piece's remark.
pub proof fn no_long_decimal_vanishes(message: [u8], line_number: Size, point: Int) {
  spec all = words.words_in(message)
  spec cut = pieces.pieces_in(all)

  require 1 <= line_number <= lines.list_of(message).size
  require is_decimal_at(lines.list_of(message)[line_number - 1], point, 8)

  claim if orbitlines.read_unwrapped(message) returns reading {
    any piece in cut {
      holds_decimal(piece, all, line_number, point)
        and (every other in cut {
          not holds_decimal(other, all, line_number, point) or other == piece
        })
        and reading.uses_of(piece.place.position()) == 1
        and long_decimals_in(unwrap.without_remark(piece)) == long_decimals_in(piece.text)
    }
  }

  index = all.find_where(word => word.holds(line_number, point)) else 0
  if cut.first_where(each => each.has_word(index)) is some(piece) {
    pieces.piece_keeps_a_decimal(piece, all, index, point - all[index].start)
    prove holds_decimal(piece, all, line_number, point)
    prove every other in cut {
      not holds_decimal(other, all, line_number, point) or other == piece
    }

    if orbitlines.read_unwrapped(message) returns reading {
      found_is_used_once(piece, reading, unwrap.element_pieces(cut))
    }
  }
}

proof fn found_is_used_once(piece: Piece, reading: Reading, arrived: [Found]) {
  require reading.uses_each_of(arrived), any found in arrived { found.place == piece.place }
  claim reading.uses_of(piece.place.position()) == 1
}

// Whether one of the piece's words has the point and the eight digits after it.
spec fn holds_decimal(piece: Piece, all: [Word], line_number: Int, point: Int) -> Bool {
  any index, word in all {
    piece.has_word(index) and word.holds(line_number, point) and word.holds(line_number, point + 8)
  }
}

// Whatever is written is read back as one record, with the values that the writer reported. Like
// the other claims it's about calls that return, and `read` itself restores both lines.
pub proof fn written_lines_read_back(fields: [NamedField], written: Written, message: [u8]) {
  require orbitlines.write(fields) returns same and same == written
  require message == written.first[..] + "\n" + written.second[..]
  require restore.values_of(written.first) returns _, restore.values_of(written.second) returns _
  claim if orbitlines.read(message) returns reading { is_just(reading, written.elements) }

  sound_lines_are_read(message, written.first, written.second, written.elements)
}

spec fn is_just(reading: Reading, orbit: Elements) -> Bool {
  reading.records.size == 1 and reading.records[0].elements == orbit and reading.refusals.size == 0
}

proof fn sound_lines_are_read(message: [u8], first: Line, second: Line, orbit: Elements) {
  require message == first[..] + "\n" + second[..]
  require restore.is_sound(first), restore.values_in(first) == :first(orbit.first)
  require restore.is_sound(second), restore.values_in(second) == :second(orbit.second)
  require restore.values_of(first) returns _, restore.values_of(second) returns _
  claim if orbitlines.read(message) returns reading { is_just(reading, orbit) }

  layout_is_plain(first)
  layout_is_plain(second)
  lines.two_lines(first, second)
  decimals.a_line_shows_its_decimals(first, 0, first, first)
  decimals.a_line_shows_its_decimals(second, 0, second, second)
  if orbitlines.read(message) returns reading {
    arrived = email.element_lines(message)
    prove lines.list_of(message)[0] == first[..] and lines.list_of(message)[1] == second[..]
    prove arrived.size >= 2
    prove arrived[0].place.line_number == 1 and arrived[1].place.line_number == 2
    prove if arrived.size > 2 {
      arrived[1].place.line_number < arrived[2].place.line_number <= 2
    }

    prove arrived.size == 2
    prove arrived[0].text == first[..] and arrived[1].text == second[..]
    prove restore.values_of(first) == :first(orbit.first)
      and restore.values_of(second) == :second(orbit.second)
    prove belong_together(arrived[0], arrived[1], arrived)
    doubts.next_line_is_not_in_doubt(1, arrived)
    prove not is_in_doubt(arrived[0].position(), arrived[1].position(), arrived)
    prove has_every_pair(reading.records, arrived)
    prove any record in reading.records { record.is_on(arrived[0], arrived[1]) }
    prove reading.uses_of(position(1, 1)) == 1 and reading.uses_of(position(2, 1)) == 1
    prove every record in reading.records { record.is_from(arrived) }
    prove every record in reading.records {
      record.first.position() == position(1, 1) and record.second.position() == position(2, 1)
    }

    prove reading.records.count(record => record.first.position() == position(1, 1))
      == reading.records.size
    prove reading.records.size == 1

    prove reading.records[0].elements.first == orbit.first
    prove reading.records[0].elements.second == orbit.second
    if reading.refusals.first() is some(refusal) {
      prove reading.refusals.count(each => each.position() == refusal.position()) > 0
      prove reading.uses_of(refusal.position()) > 0
      prove any line in arrived { line.place == refusal.place() }
    }
  }
}

proof fn layout_is_plain(line: Line) {
  require format.is_layout(line)
  claim every c in line { c is ' '..='~' and not remarks.is_mark(c) }
  claim line[..].find_where(c => c is '0'..='9') == 0 and line[..].trim_end() == line[..]
}

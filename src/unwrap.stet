// Picks the element lines out of a message's pieces.

import ./blanks { from_first_digit }
import ./decimals { has_long_decimal, long_decimals_in }
import ./found { Found, are_in_order }
import ./guess
import ./layouts
import ./pieces { Piece, have_order }
import ./places { Place }
import ./problem { Problem }
import ./remarks
import ./restore

pub spec fn without_remark(piece: Piece) -> [u8] {
  piece.text[..remark_start(piece) else piece.text.size]
}

// Whether it has the piece's place, all its long decimals, and all that it says from its first
// digit up to any remark.
pub spec fn stands_for(line: Found, piece: Piece) -> Bool {
  line.place == piece.place
    and (line.whole == without_remark(piece)
      or (line.whole == piece.text and line.problem is not none))
    and long_decimals_in(line.whole) == long_decimals_in(piece.text)
    and blanks.is_rest_of(line.text, line.whole)
    and blanks.has_gaps_of(line.text, line.whole)
    and line.text == from_first_digit(line.whole)
}

pub fn element_pieces(pieces: [Piece]) -> List<Found> {
  proved require have_order(pieces)
  claim are_in_order(result)
  claim every line in result {
    any piece in pieces { stands_for(line, piece) }
  }

  claim every piece in pieces {
    if long_decimals_in(piece.text) > 0 {
      any line in result { stands_for(line, piece) }
    }
  }

  var found = List<Found>()
  for at, piece in pieces {
    invariant every line in found {
      any done in pieces[..at] { stands_for(line, done) }
    }

    if element_piece(piece, pieces.get(at + 1)) is some(line) { found.push(line) }
  }

  found
}

// Returns none if the piece is passed over.
fn element_piece(piece: Piece, next: Piece?) -> Found? {
  from piece

  claim if result is some(line) {
    stands_for(line, piece)
  } else {
    long_decimals_in(piece.text) == 0
  }

  var line = try Found.of(piece.text, piece.place)
  if guess.is_element_line(line) {
    // The mark has closed its count, so no digits that follow can be the rest of it.
    if remark_start(piece) is some(remark) {
      line.end_at(remark)
    } else if next is some(following) and may_go_on(line.text, piece.place, following.text) {
      line.problem = Box.of(Problem.count_may_be_cut_short)
    }

    return line
  }

  // A long decimal may be all that's left to show that an element line was here.
  if not has_long_decimal(piece.text) { return none }

  line.problem = Box.of(misfit_of(line.text))
  line
}

// A piece has a remark as a line does, but no long decimal may be dropped with it.
fn remark_start(piece: Piece) -> Size? {
  claim if result is some(remark) {
    remarks.start_in(piece.text) == remark
      and long_decimals_in(piece.text[..remark]) == long_decimals_in(piece.text)
  }

  remark = try remarks.start_in(piece.text)
  proof decimals.decimals_are_on_either_side(piece.text, remark, piece.text.size)
  if has_long_decimal(piece.text[remark..]) { none } else { remark }
}

// Returns whether a sound, respaced line could have been broken inside its last word. The last
// digit that's left of its count would then pass for the checksum one time in ten.
fn may_go_on(text: [u8], place: Place, next: [u8]) -> Bool {
  if not next.all(c => c.is_digit()) { return false }

  restored = restore.restore(text) catch _ { return false }
  if not place.is_wrapped() and restored.line[..] == text { return false }

  _ = layouts.candidates(concat([text, next])) catch _ { return false }
  true
}

fn misfit_of(text: [u8]) -> Problem {
  _ = layouts.candidates(text) catch e { return :malformed(e.field) }
  panic("a text that has a layout isn't passed over")
}

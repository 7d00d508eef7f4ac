// Picks the element lines out of a message's pieces.

import ./blanks { from_first_digit }
import ./decimals { has_long_decimal, long_decimals_in }
import ./found { Found, are_in_order }
import ./guess
import ./layouts
import ./pieces { Piece, have_order }
import ./remarks
import ./restore

pub spec fn without_remark(piece: Piece) -> [u8] {
  piece.text[..remark_start(piece) else piece.text.size]
}

// Whether it has the piece's place, all its long decimals, and all that it says from its first
// digit up to any remark.
pub spec fn stands_for(line: Found, piece: Piece) -> Bool {
  line.place == piece.place
    and (line.whole == without_remark(piece)
      or (line.whole == piece.text and line.problem is not none))
    and long_decimals_in(line.whole) == long_decimals_in(piece.text)
    and blanks.is_rest_of(line.text, line.whole)
    and blanks.has_gaps_of(line.text, line.whole)
    and line.text == from_first_digit(line.whole)
}

pub fn element_pieces(pieces: [Piece]) -> List<Found> {
  proved require have_order(pieces)
  claim are_in_order(result)
  claim every line in result {
    any piece in pieces { stands_for(line, piece) }
  }

  claim every piece in pieces {
    if long_decimals_in(piece.text) > 0 {
      any line in result { stands_for(line, piece) }
    }
  }

  var found = List<Found>()
  for at, piece in pieces {
    invariant every line in found {
      any done in pieces[..at] { stands_for(line, done) }
    }

    if element_piece(piece, pieces.get(at + 1)) is some(line) { found.push(line) }
  }

  found
}

// Returns none if the piece is passed over.
fn element_piece(piece: Piece, next: Piece?) -> Found? {
  from piece

  claim if result is some(line) {
    stands_for(line, piece)
  } else {
    long_decimals_in(piece.text) == 0
  }

  line = try Found.of(piece.text, piece.place)
  if not guess.is_element_line(line) { return refuse_or_pass_over(line) }

  match remark_start(piece) {
    // The mark has closed its count, so no digits that follow can be the rest of it.
    some(remark) => line.before(remark)
    none => refuse_if_cut(line, next)
  }
}

// A piece has a remark as a line does, but no long decimal may be dropped with it.
fn remark_start(piece: Piece) -> Size? {
  claim if result is some(remark) {
    remarks.start_in(piece.text) == remark
      and long_decimals_in(piece.text[..remark]) == long_decimals_in(piece.text)
  }

  remark = try remarks.start_in(piece.text)
  proof decimals.decimals_are_on_either_side(piece.text, remark, piece.text.size)
  if has_long_decimal(piece.text[remark..]) { none } else { remark }
}

// Takes a piece that isn't like an element line. If it has a long decimal it's refused, since that
// may be all that's left to show that an element line was here.
fn refuse_or_pass_over(take line: Found) -> Found? {
  if not has_long_decimal(line.whole) { return none }

  _ = layouts.candidates(line.text) catch e { return line.refused_for(:malformed(e.field)) }
  panic("a text that has a layout isn't passed over")
}

// Refuses a line that could have been broken inside its last word. The last digit that's left of
// its count would then pass for the checksum one time in ten.
fn refuse_if_cut(take line: Found, next: Piece?) -> Found {
  from line

  is_cut = next is some(following) and may_go_on(line, following.text)
  if is_cut { line.refused_for(:count_may_be_cut_short) } else { line }
}

// Returns whether the line is sound and respaced, and the next text is digits that would fit it.
fn may_go_on(line: Found, next: [u8]) -> Bool {
  if not next.all(c => c.is_digit()) { return false }

  restored = restore.restore(line.text) catch _ { return false }
  if not line.place.is_wrapped() and restored.line[..] == line.text { return false }

  _ = layouts.candidates(concat([line.text, next])) catch _ { return false }
  true
}

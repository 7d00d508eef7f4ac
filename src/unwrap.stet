// Picks the element lines out of a message's pieces.

import ./email { Found }
import ./layouts
import ./pieces { Piece }
import ./problem { Problem }

pub fn element_pieces(pieces: [Piece]) -> List<Found> {
  var found = List<Found>()
  for piece in pieces {
    if element_piece(piece) is some(line) { found.push(line) }
  }

  found
}

// Returns none if the piece is passed over.
fn element_piece(piece: Piece) -> Found? {
  from piece

  if email.element_text(piece.text) is some(text) {
    return Found { place: piece.place, text, whole: piece.text }
  }

  // A long decimal may be all that's left to show that an element line was here.
  if not email.has_long_decimal(piece.text) { return none }

  text = email.from_first_digit(piece.text)
  Found { place: piece.place, problem: misfit_of(text), text, whole: piece.text }
}

fn misfit_of(text: [u8]) -> Problem {
  _ = layouts.candidates(text) catch e { return :malformed(e.field) }
  panic("a text that has a layout isn't passed over")
}

// Picks the element lines out of a message's pieces.

import ./email { Found }
import ./layouts
import ./pieces { Piece }
import ./places { Place }
import ./problem { Problem }
import ./restore

pub fn element_pieces(pieces: [Piece]) -> List<Found> {
  var found = List<Found>()
  for at, piece in pieces {
    if element_piece(piece, pieces.get(at + 1)) is some(line) { found.push(line) }
  }

  found
}

// Returns none if the piece is passed over.
fn element_piece(piece: Piece, next: Piece?) -> Found? {
  from piece

  if email.element_text(piece.text) is some(text) {
    is_cut = next is some(following) and may_go_on(text, piece.place, following.text)
    problem: Problem? = if is_cut { :count_may_be_cut_short } else { none }
    return Found { place: piece.place, text, whole: piece.text, problem }
  }

  // A long decimal may be all that's left to show that an element line was here.
  if not email.has_long_decimal(piece.text) { return none }

  text = email.from_first_digit(piece.text)
  Found { place: piece.place, problem: misfit_of(text), text, whole: piece.text }
}

// Returns whether a sound, respaced line could have been broken inside its last word. The last
// digit that's left of its count would then pass for the checksum one time in ten.
fn may_go_on(text: [u8], place: Place, next: [u8]) -> Bool {
  if not next.all(c => c.is_digit()) { return false }

  restored = restore.restore(text) catch _ { return false }
  if not place.is_wrapped() and restored.line[..] == text { return false }

  _ = layouts.candidates(concat([text, next])) catch _ { return false }
  true
}

fn misfit_of(text: [u8]) -> Problem {
  _ = layouts.candidates(text) catch e { return :malformed(e.field) }
  panic("a text that has a layout isn't passed over")
}

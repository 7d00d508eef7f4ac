// Why a long decimal in a word is still one in the word's piece.

part of pieces

spec fn offset_of(index: Int, words: [Word]) -> Int {
  if 0 < index <= words.size { with_single_spaces(words[..index]).size + 1 } else { 0 }
}

proof fn joining_keeps_a_word(words: [Word], index: Int) {
  require 0 <= index < words.size
  decreases words.size
  claim appears_at(with_single_spaces(words), words[index].text(), offset_of(index, words))

  if index < words.size - 1 { joining_keeps_a_word(words[..words.size - 1], index) }
}

pub proof fn piece_keeps_a_decimal(piece: Piece, words: [Word], index: Int, point: Int) {
  require are_in_order(words), piece.is_made_of(words), piece.has_word(index)
  require is_decimal_at(words[index].text(), point, 8)
  claim long_decimals_in(piece.text) > 0

  // Either way the word is in the piece's text, whole, at an offset that can be named.
  (first, word) = (words[piece.span.start], words[index])
  if piece.place.is_wrapped() {
    own = words[piece.span.start..piece.span.end]
    joining_keeps_a_word(own, index - piece.span.start)

    // The word's decimal is then one of the joined text's.
    decimals.decimal_in_a_part_is_counted(
      piece.text,
      offset_of(index - piece.span.start, own),
      word.text(),
      point,
    )
  } else {
    decimals.decimal_in_a_part_is_counted(piece.text, word.start - first.start, word.text(), point)
  }
}

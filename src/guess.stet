// Guesses what counts as an element line, and which satellites a refused one names.

import ./commas
import ./labels { Named }
import ./rows

// Returns the element lines that a refused text seems to hold, so that they keep their places in
// pairing. A line with decimal commas has to keep its place too, so this mends them first.
pub fn named_in(text: [u8]) -> Named {
  mended = commas.mended(text)
  named_as_written(mended, mended.words().list())
}

// This is for telling whether there's an element line at all. It mends no commas, since they never
// count as points in a remark, and a whole line is searched for lines with commas anyway.
pub fn named_as_written(text: [u8], words: [[u8]]) -> Named {
  rows.without_cells(labels.named_by(words), text, words)
}

// Finds the element lines that are whole but for commas in place of points. They're never read,
// but they have to be refused and keep their places. A looser test would also take in lists of
// numbers, and sentences in languages that write decimals with commas.

import ./email
import ./labels
import ./layouts

// The text has plain spaces.
pub fn has_line(text: [u8]) -> Bool { not line_starts(text).is_empty() }

// Returns the text as `labels` needs it. If it has such lines, they get their points back, and a
// gap sets each apart from what's before it.
pub fn mended(text: [u8]) -> List<u8> {
  starts = line_starts(text)
  if starts.is_empty() { return text }

  var spaced = List<u8>(), done: Size = 0
  for at, c in with_points(text) {
    if starts.get(done) == at {
      if at > 0 { spaced.push(' ') }
      done += 1
    }

    spaced.push(c)
  }

  spaced
}

fn line_starts(text: [u8]) -> List<Size> {
  var starts = List<Size>(), free_from = 0
  if not text.has(',') { return starts }

  // Most sentences have a comma, and needn't pay for the search.
  pointed = with_points(text)
  if not email.has_decimals_of_a_line(pointed) { return starts }

  for start, c in text {
    // The designator in "1 25544U 91 12C" would otherwise begin a line of satellite 12.
    if start < free_from or labels.kind_of(c) is none or text.get(start + 1) != ' ' { continue }

    size = layouts.possible_ends(pointed[start..]).min() else continue
    if text[start..].first_items(size).has(',') {
      starts.push(start)
      free_from = start + size
    }
  }

  starts
}

fn with_points(text: [u8]) -> List<u8> {
  text.map(c => if c == ',' { '.' } else { c })
}

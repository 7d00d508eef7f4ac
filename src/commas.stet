// Finds the element lines that are whole but for commas in place of points. They're never read,
// but they have to be refused and keep their places. A looser test would also take in lists of
// numbers, and sentences in languages that write decimals with commas.

import ./decimals { has_decimals_of_a_line }
import ./labels
import ./layouts

// The bytes that such a line takes up, at the least.
pub data Extent { start: Size, end: Size }

// Returns the text as `labels` needs it. If it has such lines, all its commas become points, and a
// gap sets each line apart from what's before it.
pub fn mended(text: [u8]) -> List<u8> {
  extents = lines_in(text)
  if extents.is_empty() { return text }

  var spaced = List<u8>(), done: Size = 0
  for at, c in with_points(text) {
    if extents.get(done)?.start == at {
      if at > 0 { spaced.push(' ') }
      done += 1
    }

    spaced.push(c)
  }

  spaced
}

// Returns them in order. The text has plain spaces.
pub fn lines_in(text: [u8]) -> List<Extent> {
  var found = List<Extent>()
  if not text.has(',') { return found }

  // Most sentences have a comma, and needn't pay for the search.
  pointed = with_points(text)
  if not has_decimals_of_a_line(pointed) { return found }

  for start, c in text {
    if labels.kind_of(c) is none or text.get(start + 1) != ' ' { continue }

    // The designator in "1 25544U 91 12C" would otherwise begin a line of satellite 12.
    if found.last() is some(last) and start < last.end { continue }

    size = layouts.possible_ends(pointed[start..]).min() else continue
    line = text[start..].first_items(size)
    if line.has(',') { found.push(Extent { start, end: start + line.size }) }
  }

  found
}

fn with_points(text: [u8]) -> List<u8> {
  text.map(c => if c == ',' { '.' } else { c })
}

// Withdraws the pairs that are *in doubt*, because refused lines could hide their real partners.
//
// All that may show of a *hidden* line is its long decimals. A *stray* is a refused line that names
// no satellite with a sound line, and all of its long decimals may be a hidden line's. Of any other
// refused line, only the *spare* ones may be, which aren't those of the lines that it names.

part specs/doubts, proofs/doubts

import ./decimals { digits_in }
import ./elements { SatelliteNumber }
import ./examined { Examined, are_mutual }
import ./found { Found }
import ./guess
import ./labels { Kind, Named }
import ./pairing { Partner }
import ./places { Place }

// The most digits that line 1 has: in its line number, satellite, designator, epoch, first
// derivative, two drag terms, ephemeris type, element set number and checksum.
const digits_of_line_1 = 1 + 5 + 5 + 13 + 9 + 2 * 6 + 1 + 4 + 1

// The same for line 2: in its line number, satellite, four angles, eccentricity, mean motion,
// revolution count and checksum.
const digits_of_line_2 = 1 + 5 + 4 * 7 + 7 + 10 + 5 + 1

// What an element line has of its own.
data Contents { long_decimals: Size, points: Size, most_digits: Size }

table contents_of(kind: Kind) -> Contents {
  :first  => Contents { long_decimals: 2, points: 2, most_digits: digits_of_line_1 }
  :second => Contents { long_decimals: 1, points: 5, most_digits: digits_of_line_2 }
}

// Line 1 has two, and line 2 has one.
const long_decimals_of_a_record = 3

// Pairing can't place a stray, so it may have joined one record's line to another's. This comes
// after it, so that neither line gets another partner instead.
pub fn without_doubtful_pairs(take partners: List<Partner>, lines: [Examined]) -> List<Partner> {
  proved require are_mutual(lines, partners)
  claim are_kept(result, old partners, lines) and are_mutual(lines, result)

  proof sound_lines_hide_none(lines.size, lines)

  // Most mail has no refused line, and needn't pay for the search for strays.
  if lines.all(line => line.outcome is :sound(_)) { return partners }

  totals = hidden_totals(lines)
  List.filled_by(lines.size, index => match partners[index] {
    :at(other) if is_doubtful(index, other, lines, totals) => Partner.unclear
    else => partners[index]
  })
}

fn is_doubtful(one: Size, other: Size, lines: [Examined], totals: [Size]) -> Bool {
  proved require one < lines.size and other < lines.size and totals.size == lines.size + 1
  claim if are_totals(totals, lines) { result == is_withdrawn(one, other, lines) }

  // These would make no record anyway, and keep the reasons that they have.
  if lines[one].outcome is not :sound(_) or lines[other].outcome is not :sound(_) { return false }

  (first, second) = if lines[one].label?.kind == :first { (one, other) } else { (other, one) }
  hidden = if first < second { totals[second] - totals[first] } else { totals[lines.size] }
  hidden >= long_decimals_of_a_record
}

// Returns how many long decimals that may be hidden lines' come before each line, and after the
// last. With these, a pair takes the same time to judge however far apart its lines are.
fn hidden_totals(lines: [Examined]) -> List<Size> {
  claim result.size == lines.size + 1 and are_totals(result, lines)

  non_strays = starts_of_non_strays(lines)
  var totals: List<Size> = [0]
  for at, line in lines {
    count = match line.outcome {
      :refused(_) if non_strays.has(line.found.place.start()) => count_spares(line.found)
      :refused(_) => line.found.long_decimals()
      else => 0
    }

    totals.push(Size.of(totals[at] + count) else panic("they're all in one message"))
  }

  totals
}

// Returns the starts of the refused lines that name a satellite that has a sound line.
fn starts_of_non_strays(lines: [Examined]) -> Set<(Size, Size)> {
  claim every place: Place {
    result.has(place.start()) == is_non_stray_at(place.position(), lines)
  }

  var satellites = Set<SatelliteNumber>()
  for done, line in lines {
    invariant every each: SatelliteNumber {
      satellites.has(each) == has_sound_line(each, lines[..done])
    }

    if line.outcome is :sound(_) and line.label is some(label) { satellites.add(label.satellite) }
  }

  var non_strays = Set<(Size, Size)>()
  for done, line in lines {
    invariant every place: Place {
      non_strays.has(place.start()) == any each in lines[..done] {
        each.found.position() == place.position() and names_a_sound_satellite(each, lines)
      }
    }

    if line.outcome is not :sound(_)
        and line.label is some(label)
        and satellites.has(label.satellite) {
      non_strays.add(line.found.place.start())
    }
  }

  non_strays
}

// Counts the spare long decimals, such as those after the tag in `LINE2<br>1&nbsp;40115U&nbsp;…`.
fn count_spares(line: Found) -> Size {
  text = line.text
  Named { leading, later } = guess.named_in(text)
  var named = later

  // Beside a real line, "140115U 14048A" is a mangled one, and not one of satellite 14048.
  if leading is some(label) and (named.is_empty() or text.get(1) == ' ') { named.push(label) }

  // Whatever has happened to this line's gaps, there's no room for another.
  if named is [only] and is_one_line(text, contents_of(only.kind)) { return 0 }

  // A named line that's cut short mustn't make up its number from a mangled one.
  own = named.sum(label => contents_of(label.kind).long_decimals)
  max(line.long_decimals() - own, count_buried(text))
}

// Extra digits may be a label's or a remark's, unless a word is long enough to be a mangled line.
fn is_one_line(text: [u8], contents: Contents) -> Bool {
  // One lost gap only joins two fields, which have under half of a line's digits. A line whose gaps
  // are all gone is one word with nearly all of them.
  most_in_a_word = contents.most_digits / 2

  text.count(c => c == '.') == contents.points
    and (digits_in(text) <= contents.most_digits
      or text.words().all(word => digits_in(word) <= most_in_a_word))
}

// No long decimal of an element line has more of its word before the point than the epoch, which
// has two digits of the year and three of the day.
const most_before_point = 2 + 3

// Counts the long decimals that are further into a word than that.
fn count_buried(text: [u8]) -> Size {
  depth = most_before_point + 1
  var count = 0
  for at in depth..text.size {
    if text[at] == '.' and not text[at - depth..at].has(' ') and decimals.is_long_at(text, at) {
      count += 1
    }
  }

  count
}

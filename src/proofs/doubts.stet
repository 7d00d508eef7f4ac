// Why the running totals over the examined lines tell just which pairs are in doubt.

part of doubts

import ../examined { cover, has_satellite, index_of, stand_for }
import ../found { are_in_order }

spec fn has_sound_line(satellite: Int, lines: [Examined]) -> Bool {
  any line in lines { line.outcome is :sound(_) and has_satellite(line, satellite) }
}

spec fn names_a_sound_satellite(line: Examined, lines: [Examined]) -> Bool {
  line.outcome is not :sound(_)
    and line.label is some(label)
    and has_sound_line(label.satellite, lines)
}

spec fn is_non_stray_at(position: Int, lines: [Examined]) -> Bool {
  any line in lines {
    line.found.position() == position and names_a_sound_satellite(line, lines)
  }
}

spec fn hidden_in(line: Examined, lines: [Examined]) -> Int {
  if line.outcome is not :refused(_) { return 0 }
  if is_non_stray_at(line.found.position(), lines) { return spare_decimals_in(line.found) }
  long_decimals_in(line.found.whole)
}

// How many long decimals that may be hidden lines' come before `end`, among the examined lines.
spec fn hidden_before(end: Int, lines: [Examined]) -> Int {
  decreases end

  if 0 < end <= lines.size {
    hidden_before(end - 1, lines) + hidden_in(lines[end - 1], lines)
  } else {
    0
  }
}

// The same among the lines that arrived, where none is inside another.
spec fn arrived_before(done: Int, arrived: [Found]) -> Int {
  decreases done

  if 0 < done <= arrived.size {
    arrived_before(done - 1, arrived) + hidden_decimals_in(arrived[done - 1], arrived)
  } else {
    0
  }
}

spec fn are_totals(totals: [Size], lines: [Examined]) -> Bool {
  every at, total in totals { total == hidden_before(at, lines) }
}

spec fn hidden_for(first: Int, second: Int, lines: [Examined]) -> Int {
  if first < second {
    hidden_before(second, lines) - hidden_before(first, lines)
  } else {
    hidden_before(lines.size, lines)
  }
}

spec fn is_withdrawn(one: Int, other: Int, lines: [Examined]) -> Bool {
  0 <= one < lines.size
    and 0 <= other < lines.size
    and lines[one].outcome is :sound(_)
    and lines[other].outcome is :sound(_)
    and 3
      <= if lines[one].label?.kind == :first {
        hidden_for(one, other, lines)
      } else {
        hidden_for(other, one, lines)
      }
}

// Whether these are the proposed partners, without just the pairs that are withdrawn.
pub spec fn are_kept(partners: [Partner], proposed: [Partner], lines: [Examined]) -> Bool {
  partners.size == proposed.size and every index, partner in proposed {
    if partner is :at(other) and is_withdrawn(index, other, lines) {
      partners[index] == :unclear
    } else {
      partners[index] == partner
    }
  }
}

proof fn sound_lines_hide_none(end: Int, lines: [Examined]) {
  decreases end
  claim if every line in lines { line.outcome is :sound(_) } {
    every at in 0..end + 1 { hidden_before(at, lines) == 0 }
  }

  if end > 0 { sound_lines_hide_none(end - 1, lines) }
}

proof fn strays_are_found(line: Examined, lines: [Examined], arrived: [Found]) {
  require are_in_order(arrived), stand_for(lines, arrived)
  require any each in lines { identical(each, line) }
  require line.outcome is not :inside
  claim hidden_in(line, lines) == hidden_decimals_in(line.found, arrived)

  prove arrived.has(line.found) and cover(lines, line.found)
  prove every each in lines {
    if each.found.position() == line.found.position() { each.found == line.found }
  }

  if line.outcome is :refused(_) {
    if arrived.first_where(
      other => values_of(other) is some(values) and names(line.found, label_of(values).satellite)
    ) is some(other) {
      at = index_of(other, lines, arrived)
      prove lines[at].label is some(label)
        and has_sound_line(label.satellite, lines)
        and names(line.found, label.satellite)
      prove is_non_stray_at(line.found.position(), lines)
    } else {
      prove is_stray(line.found, arrived)
      prove every each in lines {
        if each.outcome is :sound(_) and each.label is some(label) {
          not names(line.found, label.satellite)
        }
      }

      prove not is_non_stray_at(line.found.position(), lines)
    }
  }
}

// Whether the first `end` examined lines stand for the first `done` that arrived.
spec fn are_level(end: Int, done: Int, lines: [Examined], arrived: [Found]) -> Bool {
  0 <= end <= lines.size and 0 <= done <= arrived.size and every at, line in lines {
    every place, found in arrived {
      if line.outcome is not :inside and line.found == found { (at < end) == (place < done) }
    }
  }
}

proof fn totals_agree(end: Int, done: Int, lines: [Examined], arrived: [Found]) {
  require are_in_order(arrived), stand_for(lines, arrived)
  require are_level(end, done, lines, arrived)
  decreases end
  claim hidden_before(end, lines) == arrived_before(done, arrived)

  if done > 0 { prove cover(lines, arrived[done - 1]) }
  if end == 0 {
    // Each line that arrived has an examined one, so none of them is done either.
    prove done == 0
  } else if lines[end - 1].outcome is :inside {
    totals_agree(end - 1, done, lines, arrived)
  } else {
    prove arrived.has(lines[end - 1].found)
    prove done > 0 and lines[end - 1].found == arrived[done - 1]
    strays_are_found(lines[end - 1], lines, arrived)
    totals_agree(end - 1, done - 1, lines, arrived)
  }
}

proof fn counted_is_a_difference(first: Int, second: Int, done: Int, arrived: [Found]) {
  require are_in_order(arrived), 0 <= done <= arrived.size
  require 0 <= first < arrived.size, 0 <= second < arrived.size, first != second
  require values_of(arrived[first]) is not none
  decreases done
  claim arrived[..done].sum(
    line => counted_in(line, arrived[first].position(), arrived[second].position(), arrived)
  )
    == if first < second {
      arrived_before(min(done, second), arrived) - arrived_before(min(done, first), arrived)
    } else {
      arrived_before(done, arrived)
    }

  if done > 0 { counted_is_a_difference(first, second, done - 1, arrived) }
}

pub proof fn doubts_agree(first: Int, second: Int, lines: [Examined], arrived: [Found]) {
  require are_in_order(arrived), stand_for(lines, arrived)
  require 0 <= first < lines.size, 0 <= second < lines.size, first != second
  require lines[first].outcome is :sound(_), lines[second].outcome is :sound(_)
  claim (hidden_for(first, second, lines) >= 3)
    == is_in_doubt(lines[first].found.position(), lines[second].found.position(), arrived)

  prove arrived.has(lines[first].found) and arrived.has(lines[second].found)

  one = arrived.find(lines[first].found) else 0
  other = arrived.find(lines[second].found) else 0
  prove (first < second) == (one < other) and one != other
  totals_agree(first, one, lines, arrived)
  totals_agree(second, other, lines, arrived)
  totals_agree(lines.size, arrived.size, lines, arrived)
  counted_is_a_difference(one, other, arrived.size, arrived)
}

pub proof fn next_line_is_not_in_doubt(line_number: Int, arrived: [Found]) {
  require every line in arrived { line.place.first_byte == 1 }
  claim not is_in_doubt(
    places.position(line_number, 1),
    places.position(line_number + 1, 1),
    arrived,
  )
}

pub proof fn two_strays_put_in_doubt(one: Found, other: Found, arrived: [Found]) {
  require one != other, arrived.has(one), arrived.has(other)
  require is_stray(one, arrived), is_stray(other, arrived)
  require long_decimals_in(one.whole) >= 2, long_decimals_in(other.whole) >= 1
  claim every first_place: Place {
    every second_place: Place {
      (first, second) = (first_place.position(), second_place.position())
      if second < first or (first < one.position() < second and first < other.position() < second) {
        is_in_doubt(first, second, arrived)
      }
    }
  } by {
    at = arrived.find(one) else 0
    sum_without(
      arrived,
      at,
      line => counted_in(line, first_place.position(), second_place.position(), arrived),
    )
  }
}

// Why the table of shapes allows just what the format does, and why the search misses nothing.

part of layouts

// Whether the columns from `start` on have this shape.
spec fn has_shape_at(line: [u8], start: Int, shape: [u8]) -> Bool {
  0 <= start
    and start + shape.size <= line.size
    and every at in 0..shape.size { allows(shape[at], line[start + at]) }
}

// Whether the columns from `start` to the end fill the slots from `index` on.
spec fn fills(line: [u8], start: Int, slots: [Slot], index: Int) -> Bool {
  decreases slots.size - index

  if not 0 <= index < slots.size { return start == line.size }
  any shape in slots[index].shapes {
    has_shape_at(line, start, shape) and fills(line, start + shape.size, slots, index + 1)
  }
}

proof fn first_slots_are_the_format(line: Line) {
  claim fills(line, 0, first_slots, 0) == format.is_first_layout(line)

  prove fills(line, 68, first_slots, 11) == (line[68] is '0'..='9')
  prove fills(line, 63, first_slots, 10)
    == (line[63] == ' ' and format.is_count(line, 64, 68) and fills(line, 68, first_slots, 11))
  prove fills(line, 61, first_slots, 9)
    == (line[61] == ' ' and line[62] is ' ' | '0'..='9' and fills(line, 63, first_slots, 10))
  prove fills(line, 52, first_slots, 8)
    == (format.is_scientific(line, 53) and fills(line, 61, first_slots, 9))
  prove fills(line, 43, first_slots, 7)
    == (format.is_scientific(line, 44) and fills(line, 52, first_slots, 8))
  prove fills(line, 32, first_slots, 6)
    == (format.is_fraction(line) and fills(line, 43, first_slots, 7))
  prove fills(line, 17, first_slots, 5)
    == (format.is_epoch(line) and fills(line, 32, first_slots, 6))
  prove fills(line, 14, first_slots, 4)
    == (format.is_piece(line) and fills(line, 17, first_slots, 5))
  prove fills(line, 8, first_slots, 3)
    == (format.is_launch(line) and fills(line, 14, first_slots, 4))
  prove fills(line, 7, first_slots, 2) == (line[7] is 'A'..='Z' and fills(line, 8, first_slots, 3))
  prove fills(line, 1, first_slots, 1)
    == (format.is_satellite(line) and fills(line, 7, first_slots, 2))
}

proof fn second_slots_are_the_format(line: Line) {
  claim fills(line, 0, second_slots, 0) == format.is_second_layout(line)

  prove fills(line, 68, second_slots, 9) == (line[68] is '0'..='9')
  prove fills(line, 63, second_slots, 8)
    == (format.is_count(line, 63, 68) and fills(line, 68, second_slots, 9))
  prove fills(line, 51, second_slots, 7)
    == (line[51] == ' '
      and format.is_decimal(line, 52, 54, 63)
      and fills(line, 63, second_slots, 8))
  prove fills(line, 42, second_slots, 6)
    == (format.is_angle(line, 43) and fills(line, 51, second_slots, 7))
  prove fills(line, 33, second_slots, 5)
    == (format.is_angle(line, 34) and fills(line, 42, second_slots, 6))
  prove fills(line, 25, second_slots, 4)
    == (line[25] == ' ' and format.are_digits(line, 26, 33) and fills(line, 33, second_slots, 5))
  prove fills(line, 16, second_slots, 3)
    == (format.is_angle(line, 17) and fills(line, 25, second_slots, 4))
  prove fills(line, 7, second_slots, 2)
    == (format.is_angle(line, 8) and fills(line, 16, second_slots, 3))
  prove fills(line, 1, second_slots, 1)
    == (format.is_satellite(line) and fills(line, 7, second_slots, 2))
}

proof fn slots_are_the_format(line: Line) {
  claim fills(line, 0, slots_for(line), 0) == format.is_layout(line)

  first_slots_are_the_format(line)
  second_slots_are_the_format(line)
}

spec fn agree_before(end: Int, one: Line, other: Line) -> Bool {
  end <= 69 and every at in 0..end { one[at] == other[at] }
}

// Whether both or neither have just had a gap, and the text's gap has been passed whole.
spec fn are_level(line: Line, filled: Int, text: [u8], used: Int) -> Bool {
  0 <= filled <= 69
    and 0 <= used <= text.size
    and (line.get(filled - 1) == ' ') == (text.get(used - 1) == ' ')
    and (text.get(used - 1) != ' ' or text.get(used) != ' ')
}

// The search finds nothing wrong, because each draft holds the start of the text.

spec fn holds_start_of(line: Line, filled: Int, text: [u8], used: Int) -> Bool {
  are_level(line, filled, text, used)
    and without_spaces(line[..filled]) == without_spaces(text[..used])
    and every whole: Line {
      if agree_before(filled, line, whole) and squeezed(whole, filled) == squeezed(text, used) {
        squeezed(whole, 0) == squeezed(text, 0)
      }
    }
}

spec fn Draft.is_from(self, text: [u8]) -> Bool { holds_start_of(@line, @filled, text, @used) }

// Whether the draft's columns fill the slots before `index`.
spec fn Draft.has_filled(self, text: [u8], index: Int) -> Bool {
  every whole: Line {
    if agree_before(@filled, @line, whole) and fills(whole, @filled, slots_for(text), index) {
      fills(whole, 0, slots_for(text), 0)
    }
  }
}

proof fn fills_one_more(draft: Draft, next: Draft, text: [u8], index: Int, choice: Int) {
  require 0 <= index < slots_for(text).size, 0 <= choice < slots_for(text)[index].shapes.size
  require draft.has_filled(text, index), agree_before(draft.filled, draft.line, next.line)
  require has_shape_at(next.line, draft.filled, slots_for(text)[index].shapes[choice])
  require next.filled == draft.filled + slots_for(text)[index].shapes[choice].size
  claim next.has_filled(text, index + 1)

  prove every whole: Line {
    if agree_before(next.filled, next.line, whole) {
      agree_before(draft.filled, draft.line, whole)
        and has_shape_at(whole, draft.filled, slots_for(text)[index].shapes[choice])
    }
  }
}

proof fn holds_one_more(line: Line, filled: Int, text: [u8], used: Int, longer: Line, now: Int) {
  require holds_start_of(line, filled, text, used), filled < 69, agree_before(filled, line, longer)
  require if longer[filled] == ' ' {
    now == text.skip(used, " ") and text.get(now - 1) == ' '
  } else {
    now == used + 1 and text.get(used) == longer[filled]
  }

  claim holds_start_of(longer, filled + 1, text, now)

  prove longer[..filled + 1] == line[..filled] + [longer[filled]]

  if longer[filled] == ' ' { filter_none(text[used..now], c => c != ' ') }
  if longer[filled] == ' ' and now > used { gap_is_skipped(text, used + 1) }
}

// The search misses nothing, because some draft stays in step with each line that fits.

// Whether the line from `filled` on has the same words as the text from `used` on.
spec fn is_in_step(line: Line, filled: Int, text: [u8], used: Int) -> Bool {
  are_level(line, filled, text, used) and squeezed(line, filled) == squeezed(text, used)
}

spec fn Draft.begins(self, line: Line, text: [u8]) -> Bool {
  is_in_step(line, @filled, text, @used) and agree_before(@filled, @line, line)
}

// Whether the draft can become this line, by the slots from `index` on.
spec fn Draft.leads_to(self, line: Line, text: [u8], index: Int) -> Bool {
  @begins(line, text) and fills(line, @filled, slots_for(text), index)
}

proof fn gap_is_skipped(text: [u8], from: Int) {
  require 0 < from <= text.size, text[from - 1] == ' '
  claim squeezed(text, from) == squeezed(text, text.skip(from, " "))
  decreases text.size - from

  if from < text.size and text[from] == ' ' { gap_is_skipped(text, from + 1) }
}

proof fn stays_in_step(line: Line, filled: Int, text: [u8], used: Int) {
  require is_in_step(line, filled, text, used), filled < 69
  claim if line[filled] == ' ' {
    text.get(text.skip(used, " ") - 1) == ' '
      and is_in_step(line, filled + 1, text, text.skip(used, " "))
  } else {
    text.get(used) == line[filled] and is_in_step(line, filled + 1, text, used + 1)
  }

  if line[filled] != ' ' or line.get(filled - 1) != ' ' {
    if line[filled] == ' ' { gap_is_skipped(text, used + 1) }
  }
}

// Where a column's character is in a text that has the line's words.
pub spec fn place_of(column: Int, line: Line, text: [u8]) -> Int {
  decreases column
  claim 0 <= result <= text.size

  if not 0 < column <= 69 { return 0 }
  used = place_of(column - 1, line, text)
  if line[column - 1] == ' ' { text.skip(used, " ") } else { min(used + 1, text.size) }
}

pub proof fn places_are_in_order(line: Line, text: [u8], column: Int, later: Int) {
  require 0 <= column <= later <= 69
  claim place_of(column, line, text) <= place_of(later, line, text)
}

proof fn places_are_in_step(line: Line, text: [u8], column: Int) {
  require could_have_been(line, text), 0 <= column <= 69
  claim is_in_step(line, column, text, place_of(column, line, text))

  if column > 0 {
    places_are_in_step(line, text, column - 1)
    stays_in_step(line, column - 1, text, place_of(column - 1, line, text))
  }
}

pub proof fn word_is_kept(line: Line, text: [u8], start: Int, end: Int) {
  require could_have_been(line, text), 0 <= start <= end <= 69
  require every column in start..end { line[column] != ' ' }
  claim place_of(end, line, text) == place_of(start, line, text) + end - start
  claim every at in place_of(start, line, text)..place_of(end, line, text) {
    text[at] == line[start + at - place_of(start, line, text)]
  }

  if end > start {
    word_is_kept(line, text, start, end - 1)
    places_are_in_step(line, text, end - 1)
  }
}

proof fn squeezing_keeps_characters(text: [u8], from: Int, c: u8) {
  require 0 <= from <= text.size, c != ' '
  decreases text.size - from
  claim squeezed(text, from).has(c) == any at in from..text.size { text[at] == c }

  if from < text.size { squeezing_keeps_characters(text, from + 1, c) }
}

pub proof fn text_has_no_other_character(line: Line, text: [u8], at: Int) {
  require could_have_been(line, text), 0 <= at < text.size, text[at] != ' '
  claim line[..].has(text[at])

  // The two are the same once they're squeezed.
  squeezing_keeps_characters(text, 0, text[at])
  squeezing_keeps_characters(line, 0, text[at])
}

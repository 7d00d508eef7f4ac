// Decides what one line says, restoring its spacing if that can be done without a guess.

import ./columns { Line, without_spaces }
import ./decode { Values }
import ./elements { Field }
import ./format
import ./layouts { could_have_been }
import ./problem { Problem }

pub data Restored { line: Line, values: Values }

// A layout whose values are out of range has none.
pub fn values_in(line: Line) -> Values? {
  decode.values(line) catch _ { none }
}

spec fn agrees(line: Line, values: Values) -> Bool {
  values_in(line) is none or values_in(line) == values
}

// Whether the text has no other set of values, whatever the widths of its gaps were.
pub spec fn has_no_other(text: [u8], values: Values) -> Bool {
  every line: Line {
    if could_have_been(line, text) { agrees(line, values) }
  }
}

// Whether the line has its columns, its checksum and its ranges right.
pub spec fn is_sound(line: Line) -> Bool {
  format.is_layout(line) and has_right_checksum(line) and values_in(line) is not none
}

// Whether the text can't be a line in its columns, whole or cut short.
spec fn is_respaced(text: [u8]) -> Bool {
  text.size > 69
    or (text.size < 69
      and (not text.contains("  ") or every line: Line {
        if format.is_layout(line) { line[..text.size] != text }
      }))
}

spec fn begins_with_sound_line(text: [u8]) -> Bool {
  any line: Line { is_sound(line) and text.starts_with(line) }
}

// Whether a line 1 has a B* or an ephemeris type, whatever the widths of its gaps were.
spec fn gets_past_its_drag(text: [u8]) -> Bool {
  every line: Line {
    if could_have_been(line, text) {
      any at in 53..63 { line[at] != ' ' }
    }
  }
}

// No digit, or anything else but a space, was added, dropped, changed or moved past another. The
// values are the line's, and it was only repaired if no other spacing gives different ones.
pub spec fn Restored.is_from(self, text: [u8]) -> Bool {
  without_spaces(@line) == without_spaces(text)
    and could_have_been(@line, text)
    and is_sound(@line)
    and values_in(@line) == @values
    and (@line[..] == text or has_no_other(text, @values))
}

// What a line says, for claims. It's none if the line is refused.
pub fn values_of(text: [u8]) -> Values? {
  (restore(text).values) catch _ { none }
}

// Reads a line that has no spaces around it. If its columns are intact it's taken as it stands.
pub fn restore(text: [u8]) -> Restored fails Problem {
  claim if succeeds { result.is_from(text) }

  // A sound line never comes back as another, whatever follows it.
  claim every line: Line {
    if is_sound(line) and text.starts_with(line) { fails or result.line == line }
  }

  // A sound line is accepted if it's intact, or if it's respaced and has no other set of values.
  claim every line: Line {
    if is_sound(line) and line[..] == text { succeeds and result.line == line }
  }

  claim every line: Line {
    if is_sound(line) and is_respaced(text) and could_have_been(line, text) {
      if values_in(line) is some(values)
          and has_no_other(text, values)
          and gets_past_its_drag(text)
          and not begins_with_sound_line(text) {
        succeeds and result.values == values
      }
    }
  }

  lines = possible_lines(text)
  prove every one in lines {
    every other in lines { has_right_checksum(one) == has_right_checksum(other) }
  } by {
    columns.spaces_count_for_nothing(one, other)
  }

  if not lines.all(line => has_right_checksum(line)) { fail :bad_checksum }
  restored = only_reading(lines)
  if restored.line[..] != text and lines.any(line => skips_to_its_count(line)) {
    fail :may_be_cut_short
  }

  if goes_past_sound_line(text) { fail :text_after_checksum }
  restored
}

// Returns whether the first 69 columns are a sound line, and there's more. A digit there may fit as
// the checksum of a line whose last gap was widened, and may even match.
pub fn goes_past_sound_line(text: [u8]) -> Bool {
  claim result == (text.size > 69 and begins_with_sound_line(text))

  if text.size <= columns.width { return false }

  var line: Line = [' '; 69]
  line.copy_from(text[..columns.width])
  layouts.is_in_place(line) and has_right_checksum(line) and values_in(line) is not none
}

// With no B* and no ephemeris type before it, the element set number may be the first digits of a
// drag term. The checksum would pass one time in ten, and B* would read as zero.
fn skips_to_its_count(line: Line) -> Bool { line[0] == '1' and format.are_blank(line, 53, 64) }

// Spaces count for nothing in a checksum, so a text's layouts all pass or all fail.
pub fn has_right_checksum(line: Line) -> Bool { columns.checksum(line) == line[columns.width - 1] }

fn possible_lines(text: [u8]) -> List<Line> fails Problem {
  claim if succeeds {
    result.size > 0 and every line in result { without_spaces(line) == without_spaces(text) }
  }

  claim if succeeds {
    (result.size == 1 and result[0][..] == text) or every line: Line {
      if could_have_been(line, text) { result.has(line) }
    }
  }

  claim if succeeds {
    every line in result { could_have_been(line, text) }
  }

  claim every line: Line {
    if format.is_layout(line) and line[..] == text { succeeds and result == [line] }
  }

  claim every line: Line {
    if is_respaced(text) and could_have_been(line, text) { succeeds and result.has(line) }
  }

  if text.size == columns.width and layouts.is_in_place(text) {
    var line: Line = [' '; 69]
    line.copy_from(text)
    return [line]
  }

  if lacks_checksum(text) { fail :no_checksum }
  layouts.candidates(text) catch e { fail :malformed(e.field) }
}

// Widening such a line's last gap would turn the last digit of a count into the checksum, which
// passes one time in ten. A double space shows that the line isn't short from being collapsed.
fn lacks_checksum(text: [u8]) -> Bool {
  if text.size >= columns.width or not text.contains("  ") { return false }

  var filled: Line = ['0'; 69]
  filled[..text.size].copy_from(text)
  layouts.is_in_place(filled)
}

// Layouts that differ only in how a field is padded count as one reading.
fn only_reading(lines: [Line]) -> Restored fails Problem {
  claim if succeeds {
    lines.has(result.line) and values_in(result.line) == result.values
  }

  claim if succeeds {
    every line in lines { agrees(line, result.values) }
  }

  // It only refuses if no set of values fits, or if two do.
  claim if fails {
    every line in lines { values_in(line) is none } or any one in lines {
      values_in(one) is some(values) and any other in lines { not agrees(other, values) }
    }
  }

  var readings = List<Restored>(), bad_field: Field? = none
  for at, line in lines {
    invariant every reading in readings {
      lines.has(reading.line) and values_in(reading.line) == reading.values
    }

    invariant readings.size < 2 or readings[0].values != readings[1].values
    invariant every done in lines[..at] {
      values_in(done) is none or readings.any(reading => values_in(done) == reading.values)
    }

    values = decode.values(line) catch e {
      bad_field = bad_field else e.field
      continue
    }

    if not readings.any(reading => reading.values == values) {
      readings.push(Restored { line, values })
    }
  }

  if readings.size > 1 { fail :ambiguous(readings.map(reading => reading.line)) }
  readings.pop() else fail :out_of_range(bad_field else panic("there's at least one layout"))
}

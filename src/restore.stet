// Decides what one line says, restoring its spacing if that can be done without a guess.

import ./columns { Line }
import ./decode { Values }
import ./elements { Field }
import ./layouts
import ./problem { Problem }

pub data Restored { line: Line, values: Values }

// Reads a line that has no spaces around it. If its columns are intact it's taken as it stands.
pub fn restore(text: [u8]) -> Restored fails Problem {
  lines = possible_lines(text)

  // Spaces count for nothing in a checksum, so one layout speaks for all.
  if columns.checksum(lines[0]) != lines[0][columns.width - 1] { fail :bad_checksum }
  only_reading(lines)
}

fn possible_lines(text: [u8]) -> List<Line> fails Problem {
  if text.size == columns.width and layouts.is_in_place(text) {
    var line: Line = [' '; 69]
    line.copy_from(text)
    return [line]
  }

  layouts.candidates(text) catch e { fail :malformed(e.field) }
}

// Layouts that differ only in how a field is padded count as one reading.
fn only_reading(lines: [Line]) -> Restored fails Problem {
  var readings = List<Restored>(), bad_field: Field? = none
  for line in lines {
    values = decode.values(line) catch e {
      bad_field = bad_field else e.field
      continue
    }

    if not readings.any(reading => reading.values == values) {
      readings.push(Restored { line, values })
    }
  }

  if readings.size > 1 { fail :ambiguous(readings.map(reading => reading.line)) }
  readings.pop() else fail :out_of_range(bad_field else panic("there's at least one layout"))
}

// Splits text in the OMM's keyword = value notation (KVN) into records.

import ./lines { lines_in }
import ./omm { NamedField }

// A record, and the line where it begins. Lines are counted from 1.
pub data NamedRecord { line_number: Size, fields: List<NamedField> }

// Why a whole text is refused. Each case has the number of the line at fault.
pub type SplitError =
  // It isn't a field, a comment or blank. It may have been meant as a field that changes the
  // orbit's meaning, so it isn't passed over.
  | not_a_field(Size)
  // The text's first field isn't its first CCSDS_OMM_VERS. Every record may then have fields before
  // its header, which would be written with the record before it.
  | field_before_header(Size)

pub SplitError is Shown {
  fn text(self) -> Text {
    match self {
      :not_a_field(line_number) => "line {line_number} isn't of the form NAME = value"
      :field_before_header(line_number) => "line {line_number} has a field before the first CCSDS_OMM_VERS, which has to begin each record"
    }
  }
}

// Each CCSDS_OMM_VERS begins a record. A text that has none is one record.
pub fn records(text: [u8]) -> List<NamedRecord> fails SplitError {
  claim if succeeds { are_delimited(result) }

  var found = List<NamedRecord>()
  for index, line in lines_in(text) {
    content = line.trim()
    if content.is_empty() or content.words().first() == "COMMENT".bytes { continue }

    line_number = index + 1
    field = field_of(content) else fail :not_a_field(line_number)
    if is_header(field) and found.first() is some(first) and not is_header(first.fields[0]) {
      fail :field_before_header(first.line_number)
    }

    if found.is_empty() or is_header(field) { found.push(NamedRecord { line_number, fields: [] }) }

    found[found.size - 1].fields.push(field)
  }

  found
}

// Whether it's clear where each record begins: there's only one, or each has a header first. No
// header is anywhere else.
spec fn are_delimited(found: [NamedRecord]) -> Bool {
  every record in found {
    record.fields.size > 0
      and (found.size == 1 or is_header(record.fields[0]))
      and every at in 1..record.fields.size { not is_header(record.fields[at]) }
  }
}

fn is_header(field: NamedField) -> Bool { field.name.equals_no_case_ascii("CCSDS_OMM_VERS") }

fn field_of(line: [u8]) -> NamedField? {
  (before, after) = line.cut('=')
  name = before.trim()
  if name.is_empty() or not name.all(c => c.is_letter() or c.is_digit() or c == '_') { return none }

  // Only free text, such as an object's name, can be valid and not ASCII, and none of it is used.
  NamedField { name: name.utf8_lossy(), value: (try after).trim().utf8_lossy() }
}

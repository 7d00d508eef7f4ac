// Reads an orbit from the named fields of a CCSDS Orbit Mean-Elements Message (OMM), unrounded.

import ./elements {
  Classification, Designator, ElementSetNumber, EphemerisType, Field, LaunchNumber, Piece,
  SatelliteNumber, Year,
}
import ./epochs { Instant }
import ./number { Cut, Flaw, Number }
import ./rounding { Significant }

// One field of a record, such as INCLINATION and 51.6416. The value is the text that was received.
pub data NamedField { name: Text, value: Text }

// Why a record can't be written as two lines.
pub type WriteError =
  | missing(Field)
  // It's there twice, with different values.
  | conflicting(Field)
  | malformed(Field)
  | out_of_range(Field)
  | wrong_unit(Field)
  // The record is in another frame, time system or theory, so the lines would be a different orbit.
  | unsupported(NamedField)

pub WriteError is Shown {
  fn text(self) -> Text {
    match self {
      :missing(field) => "{field.key} is missing"
      :conflicting(field) => "{field.key} has two different values"
      :malformed(field) => "{field.key} is malformed"
      :out_of_range(field) => "{field.key} is outside what two lines can hold"
      :wrong_unit(field) => "{field.key} is in the wrong unit"
      :unsupported(named) => "two lines can't say that {named.name} is {named.value}"
    }
  }
}

// A record's values, each with enough digits to round it to its columns.
pub data Given {
  satellite: SatelliteNumber,
  classification: Classification,
  designator: Designator?,
  epoch: Instant,
  mean_motion_dot: Cut,
  mean_motion_ddot: Significant,
  bstar: Significant,
  ephemeris_type: EphemerisType,
  element_set_number: ElementSetNumber,
  inclination: Cut,
  ascending_node: Cut,
  eccentricity: Cut,
  argument_of_perigee: Cut,
  mean_anomaly: Cut,
  mean_motion: Cut,
  revolution_number: Int,
}

pub fn read(fields: [NamedField]) -> Given fails WriteError {
  if fields.first_where(named => contradicts_the_lines(named)) is some(named) {
    fail :unsupported(named)
  }

  Given {
    satellite: parsed(fields, :satellite, text => in_range(SatelliteNumber.of(whole(text)))),
    classification: parsed(fields, :classification, text => classification(text)),
    designator: parsed(fields, :designator, text => designator(text)),
    epoch: parsed(fields, :epoch, text => Instant.parse(text)),
    mean_motion_dot: decimal(fields, :mean_motion_dot, 8),
    mean_motion_ddot: significant(fields, :mean_motion_ddot),
    bstar: significant(fields, :bstar),
    ephemeris_type: parsed(
      fields,
      :ephemeris_type,
      text => in_range(EphemerisType.of(whole(text))),
    ),
    element_set_number: parsed(
      fields,
      :element_set_number,
      text => in_range(ElementSetNumber.of(whole(text))),
    ),
    inclination: decimal(fields, :inclination, 4),
    ascending_node: decimal(fields, :ascending_node, 4),
    eccentricity: decimal(fields, :eccentricity, 7),
    argument_of_perigee: decimal(fields, :argument_of_perigee, 4),
    mean_anomaly: decimal(fields, :mean_anomaly, 4),
    mean_motion: decimal(fields, :mean_motion, 8),
    revolution_number: parsed(fields, :revolution_number, text => whole(text)),
  }
}

// What the lines take for granted. A record needn't say these, but mustn't say otherwise.
const assumptions: List<(Text, List<Text>)> = [
  ("CENTER_NAME", ["EARTH"]),
  ("REF_FRAME", ["TEME"]),
  ("TIME_SYSTEM", ["UTC"]),
  ("MEAN_ELEMENT_THEORY", ["SGP4", "SGP/SGP4", "SGP"]),
]

fn contradicts_the_lines(named: NamedField) -> Bool {
  assumptions.any(
    ((key, allowed)) => named.gives(key) and not has_word(allowed, named.value.trim())
  )
}

fn NamedField.gives(self, key: Str) -> Bool {
  @name.trim().equals_no_case_ascii(key) and not @value.is_blank()
}

fn has_word(words: [Text], word: Str) -> Bool { words.any(each => each.equals_no_case_ascii(word)) }

// Returns a field's text without its unit.
pub fn value_of(fields: [NamedField], field: Field) -> Str fails WriteError {
  named = fields.first_where(each => each.gives(field.key))
    else return default_of(field) else fail :missing(field)
  text = named.value.trim()
  if fields.any(each => each.gives(field.key) and each.value.trim() != text) {
    fail :conflicting(field)
  }

  (value, rest) = text.cut('[')
  if rest is some(bracketed) {
    unit = bracketed.strip_suffix("]") else fail :malformed(field)
    if not is_unit_of(field, unit.trim().lower_ascii()) { fail :wrong_unit(field) }
  }

  value.trim_end()
}

// Only these have a default in the standard, or can be left blank. No other value is made up.
table default_of(field: Field) -> Str? {
  :classification => "U"
  :designator     => "UNKNOWN"
  :ephemeris_type => "0"
  else            => none
}

fn is_unit_of(field: Field, unit: Str) -> Bool {
  match field {
    :inclination | :ascending_node | :argument_of_perigee | :mean_anomaly => unit == "deg"
    :mean_motion => unit == "rev/day"
    :mean_motion_dot => unit == "rev/day**2"
    :mean_motion_ddot => unit == "rev/day**3"
    :bstar => unit is "1/er" | "1/(earth radii)"
    else => false
  }
}

fn parsed<T>(fields: [NamedField], field: Field, parse: fn(Str) -> T fails Flaw) -> T
    fails WriteError {
  text = value_of(fields, field)
  parse(text) catch flaw {
    match flaw {
      :malformed => fail WriteError.malformed(field)
      :out_of_range => fail WriteError.out_of_range(field)
    }
  }
}

fn decimal(fields: [NamedField], field: Field, places: Int) -> Cut fails WriteError {
  require 0 <= places <= 8

  parsed(fields, field, text => Number.parse(text).cut(places))
}

fn significant(fields: [NamedField], field: Field) -> Significant fails WriteError {
  parsed(fields, field, text => rounding.significant(Number.parse(text)))
}

fn whole(text: Str) -> Int fails Flaw { Number.parse(text).whole() }

fn in_range<T>(take value: T?) -> T fails Flaw { value else fail :out_of_range }

fn classification(text: Str) -> Classification fails Flaw {
  [letter] = text.bytes else fail :malformed
  Classification.with_letter(letter) else fail :malformed
}

// Reads a designator such as 1998-067A.
fn designator(text: Str) -> Designator? fails Flaw {
  if text.equals_no_case_ascii("UNKNOWN") { return none }
  if text.size < 9 or text[4] != '-' { fail :malformed }

  year = text.bytes[..4].parse_digits(10) else fail :malformed
  launch = text.bytes[5..8].parse_digits(10) else fail :malformed
  Designator {
    year: in_range(Year.of(year)),
    launch: in_range(LaunchNumber.of(launch)),
    piece: Piece.of(Text.from_latin1(text.bytes[8..])) else fail :malformed,
  }
}

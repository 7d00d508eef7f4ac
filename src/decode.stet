// Turns a line's columns into values, and checks their ranges.

import ./columns { Line }
import ./elements {
  Angle, Classification, DayOfYear, Decimal4, Decimal7, Decimal8, Designator, Eccentricity,
  ElementSetNumber, EphemerisType, Epoch, Exponent, Field, FirstLine, Inclination, LaunchNumber,
  Mantissa, MeanMotion, MeanMotionDot, Piece, RevolutionNumber, SatelliteNumber, Scientific,
  SecondLine, Year,
}

pub type Values = first(FirstLine) | second(SecondLine)
pub data OutOfRange { field: Field }

// Reads a line whose digits, signs and points are known to be in the right columns.
pub fn values(line: Line) -> Values fails OutOfRange {
  if line[0] == '1' { :first(first_line(line)) } else { :second(second_line(line)) }
}

fn first_line(line: Line) -> FirstLine {
  dot = Decimal8.units(sign(line[33]) * digits(line[35..43]))
  FirstLine {
    satellite: satellite(line),
    classification: checked(:classification, Classification.with_letter(line[7])),
    designator: if line[9..17].trim().is_empty() {
      none
    } else {
      checked(:designator, designator(line))
    },
    epoch: checked(:epoch, epoch(line)),
    mean_motion_dot: checked(:mean_motion_dot, MeanMotionDot.of(dot)),
    mean_motion_ddot: checked(:mean_motion_ddot, scientific(line[44..52])),
    bstar: checked(:bstar, scientific(line[53..61])),
    ephemeris_type: checked(:ephemeris_type, EphemerisType.of(digits(line[62..63]))),
    element_set_number: checked(:element_set_number, ElementSetNumber.of(digits(line[64..68]))),
  }
}

fn second_line(line: Line) -> SecondLine {
  SecondLine {
    satellite: satellite(line),
    inclination: checked(:inclination, Inclination.of(Decimal4.units(digits(line[8..16])))),
    ascending_node: checked(:ascending_node, angle(line[17..25])),
    eccentricity: checked(:eccentricity, Eccentricity.of(Decimal7.units(digits(line[26..33])))),
    argument_of_perigee: checked(:argument_of_perigee, angle(line[34..42])),
    mean_anomaly: checked(:mean_anomaly, angle(line[43..51])),
    mean_motion: checked(:mean_motion, MeanMotion.of(Decimal8.units(digits(line[52..63])))),
    revolution_number: checked(:revolution_number, RevolutionNumber.of(digits(line[63..68]))),
  }
}

fn checked<T>(field: Field, take value: T?) -> T { value else fail OutOfRange { field } }

fn satellite(line: Line) -> SatelliteNumber {
  checked(:satellite, columns.satellite_number(line[2..7].trim()))
}

fn designator(line: Line) -> Designator? {
  if line[9] == ' ' { return none }

  Designator {
    year: try year(line[9..11]),
    launch: try LaunchNumber.of(digits(line[11..14])),
    piece: try Piece.of(try line[14..17].trim().utf8()),
  }
}

fn epoch(line: Line) -> Epoch? {
  Epoch.of(try year(line[18..20]), Decimal8.units(digits(line[20..32])))
}

fn year(text: [u8]) -> Year? {
  require text.size == 2

  number = digits(text)
  Year.of(if number < 57 { 2000 + number } else { 1900 + number })
}

fn angle(text: [u8]) -> Angle? {
  require text.size == 8

  Angle.of(Decimal4.units(digits(text)))
}

// Reads a field such as "-11606-4", which means -0.11606 × 10^-4.
pub fn scientific(text: [u8]) -> Scientific? {
  require text.size == 8

  mantissa = try Mantissa.of(sign(text[0]) * digits(text[1..6]))
  exponent = try Exponent.of(sign(text[6]) * digits(text[7..]) - 5)
  Scientific.normalized(mantissa, exponent)
}

fn sign(c: u8) -> Int {
  if c == '-' { -1 } else { 1 }
}

// The number that a field's digits spell, passing over its padding and its point. So a blank field
// is zero, and a decimal is counted in units of its last place.
pub spec fn number_in(text: [u8]) -> Int {
  last = text.last() else return 0
  before = number_in(text[..text.size - 1])
  if last is '0'..='9' { before * 10 + (last - '0') } else { before }
}

fn digits(text: [u8]) -> Int {
  require text.size <= 12
  claim 0 <= result < 1 << 48
  claim result == number_in(text)

  var number = 0
  for at, c in text {
    invariant number == number_in(text[..at])

    if c is '0'..='9' { number = number * 10 + (c - '0') }
  }

  number
}

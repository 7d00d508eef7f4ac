// The values that a pair of lines holds. Each type has the precision and range of its columns.

// The fields of the two lines, with the name that each has in a named-field record.
pub table Field       | key: Str {
  line_number         | "line number"
  satellite           | "NORAD_CAT_ID"
  classification      | "CLASSIFICATION_TYPE"
  designator          | "OBJECT_ID"
  epoch               | "EPOCH"
  mean_motion_dot     | "MEAN_MOTION_DOT"
  mean_motion_ddot    | "MEAN_MOTION_DDOT"
  bstar               | "BSTAR"
  ephemeris_type      | "EPHEMERIS_TYPE"
  element_set_number  | "ELEMENT_SET_NO"
  inclination         | "INCLINATION"
  ascending_node      | "RA_OF_ASC_NODE"
  eccentricity        | "ECCENTRICITY"
  argument_of_perigee | "ARG_OF_PERICENTER"
  mean_anomaly        | "MEAN_ANOMALY"
  mean_motion         | "MEAN_MOTION"
  revolution_number   | "REV_AT_EPOCH"
  checksum            | "checksum"
}

pub table Classification | letter: u8 {
  unclassified           | 'U'
  classified             | 'C'
  secret                 | 'S'
}

pub fn Classification.with_letter(letter: u8) -> Classification? {
  Classification.all.first_where(each => each.letter == letter)
}

// From 100,000 up, a number is written in Alpha-5, where A0000 is 100,000 and Z9999 is 339,999.
pub type SatelliteNumber = Int where 0 <= it <= 339_999

// The years that two digits stand for, beginning with that of the first launch.
pub type Year = Int where 1957 <= it <= 2056

pub type Decimal4 = Decimal(4)
pub type Decimal7 = Decimal(7)
pub type Decimal8 = Decimal(8)

pub type Inclination = Decimal4 where 0 <= it <= 180

// Other writers do round up to 360.0000, so that's read, although it's never written.
pub type Angle = Decimal4 where 0 <= it <= 360
pub type Eccentricity = Decimal7 where 0 <= it < 1
pub type MeanMotion = Decimal8 where 0 < it < 100
pub type MeanMotionDot = Decimal8 where -1 < it < 1
pub type DayOfYear = Decimal8 where 1 <= it < 367
pub type EphemerisType = Int where 0 <= it <= 9
pub type ElementSetNumber = Int where 0 <= it <= 9999
pub type RevolutionNumber = Int where 0 <= it <= 99_999
pub type LaunchNumber = Int where 0 <= it <= 999
pub type Piece = Text where 1 <= it.size <= 3 and it.bytes.all(c => c is 'A'..='Z')
pub type Mantissa = Int where -99_999 <= it <= 99_999
pub type Exponent = Int where -14 <= it <= 4

// The international designator, as in 1998-067A.
pub data Designator { year: Year, launch: LaunchNumber, piece: Piece }

// An instant in UTC. Day 1.0 is the midnight that begins January 1.
pub data Epoch { year: Year, day: DayOfYear } where day.units < (days_in(year) + 1) * ticks_per_day

// Returns none if the year has no such day.
pub fn Epoch.of(year: Year, day: Decimal8) -> Epoch? {
  if day < 1 or day.units >= (days_in(year) + 1) * ticks_per_day { return none }
  Epoch { year, day }
}

// An epoch's last digit counts ticks.
pub const ticks_per_day = 100_000_000

// Every fourth year is a leap year from 1901 to 2099.
pub fn days_in(year: Year) -> Int {
  if year % 4 == 0 { 366 } else { 365 }
}

// Exactly mantissa × 10^exponent. Each value has one form, so equal values have equal fields: zero
// has the exponent 0, and any other mantissa has five digits unless its exponent is the lowest.
pub data Scientific { mantissa: Mantissa, exponent: Exponent }
  where if mantissa == 0 { exponent == 0 } else { mantissa.abs() >= 10_000 or exponent == -14 }

pub fn Scientific.normalized(mantissa: Mantissa, exponent: Exponent) -> Scientific {
  claim if mantissa == 0 {
    result.mantissa == 0
  } else if mantissa.abs() >= 10_000 or exponent == -14 {
    result.mantissa == mantissa and result.exponent == exponent
  }

  // Leading zeros are traded for a lower exponent, and the value stays the same.
  claim if mantissa != 0 {
    result.exponent <= exponent
      and result.mantissa == mantissa * 10.power(exponent - result.exponent)
  }

  if mantissa == 0 { return Scientific { mantissa: 0, exponent: 0 } }

  var digits: Mantissa = mantissa, power: Exponent = exponent
  while digits.abs() < 10_000 and power > -14 {
    digits *= 10
    power -= 1
  }

  Scientific { mantissa: digits, exponent: power }
}

pub data FirstLine {
  satellite: SatelliteNumber,
  classification: Classification,
  designator: Designator?,
  epoch: Epoch,
  // Half the first derivative of the mean motion, in revolutions per day squared.
  mean_motion_dot: MeanMotionDot,
  // A sixth of its second derivative, in revolutions per day cubed.
  mean_motion_ddot: Scientific,
  // The drag term, in inverse Earth radii.
  bstar: Scientific,
  ephemeris_type: EphemerisType,
  element_set_number: ElementSetNumber,
}

// Angles are in degrees, and the mean motion is in revolutions per day.
pub data SecondLine {
  satellite: SatelliteNumber,
  inclination: Inclination,
  ascending_node: Angle,
  eccentricity: Eccentricity,
  argument_of_perigee: Angle,
  mean_anomaly: Angle,
  mean_motion: MeanMotion,
  revolution_number: RevolutionNumber,
}

// One orbit.
pub data Elements { first: FirstLine, second: SecondLine } where first.satellite == second.satellite

// Rounds a number to the nearest value that its columns hold. A tie goes away from zero. The
// result is none if the number, or what it rounds to, is outside the field's range.

import ./elements {
  Angle, Decimal4, Decimal7, Decimal8, Eccentricity, Exponent, Inclination, Mantissa, MeanMotion,
  MeanMotionDot, RevolutionNumber, Scientific,
}
import ./number { Cut, Flaw, Number }

// A value that fits its columns, and what it took. To wrap is to add or drop whole cycles.
pub data Fitted<T> { value: T, was_rounded: Bool, was_wrapped: Bool = false }

fn nearest(given: Cut) -> Int {
  magnitude = (given.tenths + 5) / 10
  if given.is_negative { -magnitude } else { magnitude }
}

fn needs_rounding(given: Cut) -> Bool { given.has_more or given.tenths % 10 != 0 }

fn exceeds(given: Cut, units: Int) -> Bool {
  require 0 <= units <= full_turn

  given.tenths > units * 10 or (given.tenths == units * 10 and given.has_more)
}

fn fitted<T>(take value: T?, given: Cut) -> Fitted<T>? {
  Fitted { value: try value, was_rounded: needs_rounding(given) }
}

const full_turn = 360_0000

// Takes an angle of up to a full turn either way, cut at 4 places.
pub fn angle(given: Cut) -> Fitted<Angle>? {
  if exceeds(given, full_turn) { return none }

  units = nearest(given)
  Fitted {
    value: Decimal4.units(units.floor_mod(full_turn)),
    was_rounded: needs_rounding(given),
    was_wrapped: not 0 <= units < full_turn,
  }
}

// Takes a number that's cut at 4 places. An inclination doesn't wrap, since 180° isn't 0°.
pub fn inclination(given: Cut) -> Fitted<Inclination>? {
  if given.is_negative or exceeds(given, full_turn / 2) { return none }
  fitted(Inclination.of(Decimal4.units(nearest(given))), given)
}

// Takes a number that's cut at 7 places.
pub fn eccentricity(given: Cut) -> Fitted<Eccentricity>? {
  if given.is_negative { return none }
  fitted(Eccentricity.of(Decimal7.units(nearest(given))), given)
}

// Takes a number that's cut at 8 places.
pub fn mean_motion(given: Cut) -> Fitted<MeanMotion>? {
  fitted(MeanMotion.of(Decimal8.units(nearest(given))), given)
}

// Takes a number that's cut at 8 places.
pub fn mean_motion_dot(given: Cut) -> Fitted<MeanMotionDot>? {
  fitted(MeanMotionDot.of(Decimal8.units(nearest(given))), given)
}

// A number that's cut so that its last place is worth 10^exponent.
pub data Significant { cut: Cut, exponent: Exponent } where cut.tenths < 1_000_000

// Prepares to keep five digits, or as many as the lowest exponent leaves.
pub fn significant(number: Number) -> Significant fails Flaw {
  exponent = Exponent.of(max(Int(number.point) - 5, -14)) else fail :out_of_range
  cut = number.cut(-exponent)
  if cut.tenths >= 1_000_000 { panic("five digits and a tenth were kept") }
  Significant { cut, exponent }
}

pub fn scientific(given: Significant) -> Fitted<Scientific>? {
  mantissa = nearest(given.cut)
  value = if mantissa.abs() < 100_000 {
    Scientific.normalized(mantissa, given.exponent)
  } else {
    Scientific { mantissa: mantissa / 10, exponent: try Exponent.of(given.exponent + 1) }
  }

  Fitted { value, was_rounded: needs_rounding(given.cut) }
}

// The count rolls over at 100,000, as it does in published lines.
pub fn revolution_number(given: Int) -> Fitted<RevolutionNumber>? {
  if given < 0 { return none }
  Fitted { value: given % 100_000, was_rounded: false, was_wrapped: given >= 100_000 }
}

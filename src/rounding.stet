// Rounds a number to the nearest value that its columns hold. A tie goes away from zero. The
// result is none if the number, or what it rounds to, is outside the field's range.

import ./elements {
  Angle, Decimal4, Decimal7, Decimal8, Eccentricity, Exponent, Inclination, Mantissa, MeanMotion,
  MeanMotionDot, RevolutionNumber, Scientific,
}
import ./number { Cut, Flaw, Number }

// A value that fits its columns, and what it took. To wrap is to add or drop whole cycles.
pub data Fitted<T> { value: T, was_rounded: Bool, was_wrapped: Bool = false }

// Whether `units` is the nearest whole number of the last place to the number that was given.
pub spec fn is_nearest(units: Int, given: Cut) -> Bool {
  magnitude = if given.is_negative { -units } else { units }
  magnitude * 10 - 5 <= given.tenths < magnitude * 10 + 5
}

// Whether `units` is the very number that was given.
pub spec fn is_exactly(units: Int, given: Cut) -> Bool {
  not given.has_more and units * 10 == if given.is_negative { -given.tenths } else { given.tenths }
}

// Whether the angle is the nearest, give or take a turn, and is less than 360°.
pub spec fn is_nearest_angle(value: Angle, given: Cut) -> Bool {
  value < 360 and any turns in -1..=1 { is_nearest(value.units + turns * 3_600_000, given) }
}

spec fn is_exact_angle(value: Angle, given: Cut) -> Bool {
  any turns in -1..=1 { is_exactly(value.units + turns * 3_600_000, given) }
}

// Whether the value is the nearest that has the given exponent, or the next one after a carry.
pub spec fn is_nearest_scientific(value: Scientific, given: Significant) -> Bool {
  (value.mantissa == 0 or given.exponent <= value.exponent <= given.exponent + 1)
    and is_nearest(units_of(value, given), given.cut)
}

pub spec fn is_exact_scientific(value: Scientific, given: Significant) -> Bool {
  is_exactly(units_of(value, given), given.cut)
}

spec fn units_of(value: Scientific, given: Significant) -> Int {
  if value.exponent > given.exponent { value.mantissa * 10 } else { value.mantissa }
}

fn nearest(given: Cut) -> Int {
  magnitude = (given.tenths + 5) / 10
  if given.is_negative { -magnitude } else { magnitude }
}

fn needs_rounding(given: Cut) -> Bool { given.has_more or given.tenths % 10 != 0 }

fn exceeds(given: Cut, units: Int) -> Bool {
  require 0 <= units <= full_turn

  given.tenths > units * 10 or (given.tenths == units * 10 and given.has_more)
}

fn fitted<T>(take value: T?, given: Cut) -> Fitted<T>? {
  Fitted { value: try value, was_rounded: needs_rounding(given) }
}

const full_turn = 360_0000

// Takes an angle of up to a full turn either way, cut at 4 places.
pub fn angle(given: Cut) -> Fitted<Angle>? {
  claim (result is none) == (given.tenths + Int(given.has_more) > 36_000_000)
  claim if result is some(fit) {
    is_nearest_angle(fit.value, given)
      and fit.was_rounded == not is_exact_angle(fit.value, given)
      and fit.was_wrapped == not is_nearest(fit.value.units, given)
  }

  if exceeds(given, full_turn) { return none }

  units = nearest(given)
  Fitted {
    value: Decimal4.units(units.floor_mod(full_turn)),
    was_rounded: needs_rounding(given),
    was_wrapped: not 0 <= units < full_turn,
  }
}

// Takes a number that's cut at 4 places. An inclination doesn't wrap, since 180° isn't 0°.
pub fn inclination(given: Cut) -> Fitted<Inclination>? {
  claim (result is none) == (given.is_negative or given.tenths + Int(given.has_more) > 18_000_000)

  if given.is_negative or exceeds(given, full_turn / 2) { return none }
  fitted(Inclination.of(Decimal4.units(nearest(given))), given)
}

// Takes a number that's cut at 7 places.
pub fn eccentricity(given: Cut) -> Fitted<Eccentricity>? {
  claim (result is none) == (given.is_negative or given.tenths >= 99_999_995)

  if given.is_negative { return none }
  fitted(Eccentricity.of(Decimal7.units(nearest(given))), given)
}

// Takes a number that's cut at 8 places.
pub fn mean_motion(given: Cut) -> Fitted<MeanMotion>? {
  claim (result is none) == (given.is_negative or not 5 <= given.tenths < 99_999_999_995)

  fitted(MeanMotion.of(Decimal8.units(nearest(given))), given)
}

// Takes a number that's cut at 8 places.
pub fn mean_motion_dot(given: Cut) -> Fitted<MeanMotionDot>? {
  claim (result is none) == (given.tenths >= 999_999_995)

  fitted(MeanMotionDot.of(Decimal8.units(nearest(given))), given)
}

// A number that's cut so that its last place is worth 10^exponent.
pub data Significant { cut: Cut, exponent: Exponent }
  where cut.tenths < 1_000_000 and (cut.tenths >= 100_000 or exponent == -14)

// Prepares to keep five digits, or as many as the lowest exponent leaves.
pub fn significant(number: Number) -> Significant fails Flaw {
  wanted = if number.digits.is_empty() { -14 } else { Int(number.point) - 5 }
  exponent = Exponent.of(max(wanted, -14)) else fail :out_of_range
  cut = number.cut(-exponent)
  if cut.tenths >= 1_000_000 or (cut.tenths < 100_000 and exponent > -14) {
    panic("five digits and a tenth were kept")
  }

  Significant { cut, exponent }
}

pub fn scientific(given: Significant) -> Fitted<Scientific>? {
  claim (result is none) == (given.exponent == 4 and given.cut.tenths >= 999_995)
  claim if result is some(fit) {
    is_nearest_scientific(fit.value, given)
      and fit.was_rounded == not is_exact_scientific(fit.value, given)
  }

  mantissa = nearest(given.cut)
  value = if mantissa == 0 {
    Scientific { mantissa, exponent: 0 }
  } else if mantissa.abs() < 100_000 {
    Scientific { mantissa, exponent: given.exponent }
  } else {
    Scientific { mantissa: mantissa / 10, exponent: try Exponent.of(given.exponent + 1) }
  }

  Fitted { value, was_rounded: needs_rounding(given.cut) }
}

// The count rolls over at 100,000, as it does in published lines.
pub fn revolution_number(given: Int) -> Fitted<RevolutionNumber>? {
  if given < 0 { return none }
  Fitted { value: given % 100_000, was_rounded: false, was_wrapped: given >= 100_000 }
}

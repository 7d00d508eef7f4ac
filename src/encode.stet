// Puts values in their columns. They already have the layout's precision, so nothing is rounded.

import ./columns { Line }
import ./elements {
  Angle, Designator, FirstLine, MeanMotionDot, SatelliteNumber, Scientific, SecondLine, Year,
}

pub fn first_line(values: FirstLine) -> Line {
  with_checksum([
    "1",
    "{satellite(values.satellite)}{Char(values.classification.letter)}",
    designator(values.designator),
    year(values.epoch.year) + "{values.epoch.day}".pad_start(12, '0'),
    fraction(values.mean_motion_dot),
    scientific(values.mean_motion_ddot),
    scientific(values.bstar),
    "{values.ephemeris_type}",
    "{values.element_set_number}".pad_start(4),
  ])
}

pub fn second_line(values: SecondLine) -> Line {
  with_checksum([
    "2",
    satellite(values.satellite),
    angle(values.inclination),
    angle(values.ascending_node),
    values.eccentricity.units.zero_pad(7),
    angle(values.argument_of_perigee),
    angle(values.mean_anomaly),
    "{values.mean_motion}".pad_start(11) + "{values.revolution_number}".pad_start(5),
  ])
}

fn with_checksum(parts: [Text]) -> Line {
  text = parts.join(" ")
  if text.size != columns.width - 1 { panic("each field's range fits its columns") }

  var line: Line = [' '; 69]
  line[..text.size].copy_from(text.bytes)
  line[text.size] = columns.checksum(line)
  line
}

fn satellite(number: SatelliteNumber) -> Text {
  "{Char(columns.ten_thousands[number / 10_000])}{(number % 10_000).zero_pad(4)}"
}

fn designator(value: Designator?) -> Text {
  known = value else return " ".repeat(8)
  "{year(known.year)}{known.launch.zero_pad(3)}{known.piece.pad_end(3)}"
}

fn year(value: Year) -> Text { (value % 100).zero_pad(2) }

fn angle(value: Angle) -> Text { "{value}".pad_start(8) }

fn fraction(value: MeanMotionDot) -> Text { "{sign(value.units)}.{value.units.abs().zero_pad(8)}" }

fn scientific(value: Scientific) -> Text {
  if value.mantissa == 0 { return " 00000-0" }

  // The line's point comes before the mantissa's five digits.
  power = value.exponent + 5
  power_sign = if power < 0 { "-" } else { "+" }
  "{sign(value.mantissa)}{value.mantissa.abs().zero_pad(5)}{power_sign}{power.abs()}"
}

fn sign(number: Int) -> Str {
  if number < 0 { "-" } else { " " }
}

// Puts values in their columns. They already have the layout's precision, so nothing is rounded.

part proofs/encode

import ./columns { Line }
import ./decode { number_in }
import ./elements { Designator, FirstLine, SatelliteNumber, Scientific, SecondLine }
import ./format
import ./restore

pub fn first_line(values: FirstLine) -> Line {
  claim restore.is_sound(result) and restore.values_in(result) == :first(values)

  var line: Line = [' '; 69]
  line[0] = '1'
  line[2..7].copy_from(satellite(values.satellite))
  line[7] = values.classification.letter
  if values.designator is some(known) { line[9..17].copy_from(designator(known)) }
  line[18..20].copy_from(spell<2>(values.epoch.year % 100, '0'))
  line[20..32].copy_from(spell<12>(values.epoch.day.units, '0', places: 8))
  line[33] = sign(values.mean_motion_dot.units)
  line[34] = '.'
  line[35..43].copy_from(spell<8>(values.mean_motion_dot.units.abs(), '0'))
  line[44..52].copy_from(scientific(values.mean_motion_ddot))
  line[53..61].copy_from(scientific(values.bstar))
  line[62] = '0' + u8(values.ephemeris_type)
  line[64..68].copy_from(spell<4>(values.element_set_number, ' '))
  with_checksum(line)
}

pub fn second_line(values: SecondLine) -> Line {
  claim restore.is_sound(result) and restore.values_in(result) == :second(values)

  var line: Line = [' '; 69]
  line[0] = '2'
  line[2..7].copy_from(satellite(values.satellite))
  line[8..16].copy_from(spell<8>(values.inclination.units, ' ', places: 4))
  line[17..25].copy_from(spell<8>(values.ascending_node.units, ' ', places: 4))
  line[26..33].copy_from(spell<7>(values.eccentricity.units, '0'))
  line[34..42].copy_from(spell<8>(values.argument_of_perigee.units, ' ', places: 4))
  line[43..51].copy_from(spell<8>(values.mean_anomaly.units, ' ', places: 4))
  line[52..63].copy_from(spell<11>(values.mean_motion.units, ' ', places: 8))
  line[63..68].copy_from(spell<5>(values.revolution_number, ' '))
  with_checksum(line)
}

fn with_checksum(take line: Line) -> Line {
  line[68] = columns.checksum(line)
  line
}

fn satellite(number: SatelliteNumber) -> [u8; 5] {
  claim result[0] is '0'..='9' | 'A'..='Z' and every c in result[1..] { c is '0'..='9' }
  claim columns.satellite_number(result[..].trim()) == number

  var text = [columns.ten_thousands[number / 10_000]; 5]
  text[1..].copy_from(spell<4>(number % 10_000, '0'))
  proof digits_spell_their_value(text[1..])
  prove text[..].trim() == text[..]
  text
}

fn designator(value: Designator) -> [u8; 8] {
  claim every at, c in result {
    if at < 5 {
      c is '0'..='9'
    } else if at < 5 + value.piece.size {
      c is 'A'..='Z'
    } else {
      c == ' '
    }
  }

  claim number_in(result[..2]) == value.year % 100 and number_in(result[2..5]) == value.launch
  claim result[5..].trim() == value.piece.bytes

  var text: [u8; 8] = [' '; 8]
  text[..2].copy_from(spell<2>(value.year % 100, '0'))
  text[2..5].copy_from(spell<3>(value.launch, '0'))
  text[5..5 + value.piece.size].copy_from(value.piece.bytes)
  text
}

fn scientific(value: Scientific) -> [u8; 8] {
  claim result[0] is ' ' | '-' and result[6] is '+' | '-' and result[7] is '0'..='9'
  claim every at in 1..6 { result[at] is '0'..='9' }
  claim decode.scientific(result) == value

  // The line's point comes before the mantissa's five digits. Zero is written as 00000-0.
  power = if value.mantissa == 0 { 0 } else { value.exponent + 5 }
  var text: [u8; 8] = [' '; 8]
  text[0] = sign(value.mantissa)
  text[1..6].copy_from(spell<5>(value.mantissa.abs(), '0'))
  text[6] = if power < 0 or value.mantissa == 0 { '-' } else { '+' }
  text[7] = '0' + u8(power.abs())
  text
}

fn sign(number: Int) -> u8 {
  if number < 0 { '-' } else { ' ' }
}

// Writes a count of the last place, with a point if there are places, and `fill` for leading zeros.
fn spell<width>(units: Int, fill: u8, places: Int = 0) -> [u8; width] {
  spec whole = if places > 0 { width - 1 - places } else { width }

  require 0 <= units and 0 <= places < width - 1 and fill is ' ' | '0'
  claim is_numeral(result, whole, fill)
  claim if units < 10.power(width - Int(places > 0)) { number_in(result) == units }

  point = if places > 0 { width - 1 - places } else { width }
  proof is_spelled_well(units, width, point, fill)
  var text: [u8; width] = ['.'; width], rest = units
  for at in reverse 0..width {
    invariant rest >= 0 and every each in 0..at { text[each] == '.' }
    invariant spelled(rest, at, point, fill) + text[at..] == spelled(units, width, point, fill)

    if at == point { continue }
    text[at] = if rest == 0 and at < point - 1 { fill } else { '0' + u8(rest % 10) }
    rest /= 10
  }

  text
}

// Sample lines and fields, and ways to edit them, which the other tests share.

import ./columns { Line }
import ./omm { NamedField }

pub const iss_1 = "1 25544U 98067A   08264.51782528 -.00002182  00000-0 -11606-4 0  2927"
pub const iss_2 = "2 25544  51.6416 247.4627 0006703 130.5360 325.0288 15.72125391563537"
pub const vanguard_1 = "1 00005U 58002B   00179.78495062  .00000023  00000-0  28098-4 0  4753"
pub const vanguard_2 = "2 00005  34.2682 348.7242 1859667 331.7664  19.3264 10.82419157413667"

// This has no designator and no ephemeris type.
pub const report_1 = "1 11801U          80230.29629788  .01431103  00000-0  14311-1      13"
pub const report_2 = "2 11801  46.7916 230.4354 7318036  47.4722  10.4117  2.28537848    13"

// This has a space inside its epoch, and no second derivative.
pub const noaa_1 = "1 11416U          86 50.28438588 0.00000140           67960-4 0  5293"
pub const noaa_2 = "2 11416  98.5105  69.3305 0012788  63.2828 296.9658 14.24899292346978"

pub const published = [iss_1, iss_2, vanguard_1, vanguard_2, report_1, report_2, noaa_1, noaa_2]

// A and B are two days' records of one satellite, and differ only in their day and their node.
// C and D are two other satellites.
pub const a1 = "1 40115U 14048A   27007.18833796  .00001204  00000-0  15213-3 0  9991"
pub const a2 = "2 40115  97.8571  84.2210 0001712 101.3342 258.8061 14.85712345672108"
pub const b1 = "1 40115U 14048A   27008.18833796  .00001204  00000-0  15213-3 0  9992"
pub const b2 = "2 40115  97.8571  85.2210 0001712 101.3342 258.8061 14.85712345672109"
pub const c1 = "1 35946U 09055A   27008.38337847  .00000288  00000-0  71240-4 0  9992"
pub const c2 = "2 35946  98.4702  83.9177 0002104 170.1203 190.0034 14.37921230905110"
pub const d1 = "1 33331U 08042A   27008.49161111  .00000551  00000-0  10932-3 0  9997"
pub const d2 = "2 33331  98.1188  82.4409 0009315 222.9071 137.1410 14.64811907978033"

pub fn line_of(text: Str) -> Line {
  require text.size == 69

  var line: Line = [' '; 69]
  line.copy_from(text.bytes)
  line
}

// Overwrites part of a line, from a column that's counted from 1, and mends its checksum.
pub fn edited(text: Str, column: Int, part: Str) -> Text {
  var line = line_of(text)
  line[column - 1..column - 1 + part.size].copy_from(part.bytes)
  line[68] = columns.checksum(line)
  Text.from_latin1(line)
}

// The same orbit as iss_1 and iss_2.
const iss_pairs = [
  ("OBJECT_NAME", "ISS (ZARYA)"),
  ("OBJECT_ID", "1998-067A"),
  ("EPOCH", "2008-09-20T12:25:40.104192"),
  ("MEAN_MOTION", "15.72125391"),
  ("ECCENTRICITY", ".0006703"),
  ("INCLINATION", "51.6416"),
  ("RA_OF_ASC_NODE", "247.4627"),
  ("ARG_OF_PERICENTER", "130.536"),
  ("MEAN_ANOMALY", "325.0288"),
  ("NORAD_CAT_ID", "25544"),
  ("ELEMENT_SET_NO", "292"),
  ("REV_AT_EPOCH", "56353"),
  ("BSTAR", "-.11606E-4"),
  ("MEAN_MOTION_DOT", "-2.182e-05"),
  ("MEAN_MOTION_DDOT", "0"),
]

// Returns that orbit's named fields, with these in place of any that have the same names.
pub fn iss_fields(changes: [(Str, Str)] = []) -> List<NamedField> {
  var pairs = iss_pairs.filter(pair => not changes.any(change => change.0 == pair.0))
  pairs.extend(changes)
  pairs.map(((name, value)) => NamedField { name, value })
}

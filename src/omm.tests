import ./samples { iss_fields }

test "a record's values are read without rounding" {
  given = read(iss_fields([("INCLINATION", " 51.641651 [deg] ")]))
  expect given.satellite == 25544
  expect given.designator == Designator { year: 1998, launch: 67, piece: "A" }
  expect given.inclination == Cut { is_negative: false, tenths: 5164165, has_more: true }
  expect given.classification == :unclassified and given.ephemeris_type == 0
}

test "an object may have no designator" {
  expect read(iss_fields([("OBJECT_ID", each("", "UNKNOWN"))])).designator is none
}

test "names match in any case" {
  fields = iss_fields().map(named => NamedField { ..named, name: named.name.lower_ascii() })
  expect read(fields) == read(iss_fields())
}

test "a name matches with blanks around it, as in the last column of a CSV file" {
  (before, after) = each((" ", ""), ("", "\r"), ("\t", " "))
  expect read(iss_fields([("{before}TIME_SYSTEM{after}", "TAI")])) fails :unsupported(_)
  expect read(iss_fields([("{before}CLASSIFICATION_TYPE{after}", "S")])).classification == :secret
}

test "no value is made up, apart from the standard's defaults" {
  field = each(Field.all)
  fields = iss_fields().filter(named => named.name != field.key)
  if field is :line_number | :checksum | :designator | :classification | :ephemeris_type {
    expect read(fields) succeeds
  } else {
    expect read(fields) fails :missing(missing) and missing == field
  }
}

test "a field takes only its own unit" {
  units = [
    ("INCLINATION", "deg"),
    ("RA_OF_ASC_NODE", "deg"),
    ("ARG_OF_PERICENTER", "deg"),
    ("MEAN_ANOMALY", "deg"),
    ("MEAN_MOTION", "rev/day"),
    ("MEAN_MOTION_DOT", "rev/day**2"),
    ("MEAN_MOTION_DDOT", "rev/day**3"),
    ("BSTAR", "1/ER"),
  ]

  for (name, own) in units {
    for (_, unit) in units {
      expect refusal(name, "0.5 [{unit}]")
        == if unit == own { "accepted" } else { "{name} is in the wrong unit" }
    }
  }
}

test "a record may repeat itself, and say what the lines assume" {
  fields = iss_fields([
    ("BSTAR", "-.11606E-4"),
    ("bstar", "-.11606E-4"),
    ("TIME_SYSTEM", "UTC"),
    ("CENTER_NAME", "Earth"),
  ])
  expect read(fields) == read(iss_fields())
  expect read(iss_fields([("BSTAR", "1"), ("BSTAR", "2")])) fails :conflicting(:bstar)
}

fn refusal(name: Str, value: Str) -> Text {
  _ = read(iss_fields([(name, value)])) catch e { return "{e}" }
  "accepted"
}

test refusal {
  "MEAN_MOTION", "15 [rev/day]"        => "accepted"
  "MEAN_MOTION_DOT", "0 [rev/day**2]"  => "accepted"
  "MEAN_MOTION_DDOT", "0 [rev/day**3]" => "accepted"
  "ECCENTRICITY", "0.1 [deg]"          => "ECCENTRICITY is in the wrong unit"
  "CLASSIFICATION_TYPE", "X"           => "CLASSIFICATION_TYPE is malformed"
  "OBJECT_ID", "199x-067A"             => "OBJECT_ID is malformed"
  "OBJECT_ID", "1998-67AB"             => "OBJECT_ID is malformed"
  "BSTAR", " "                         => "BSTAR is missing"
  "BSTAR", "1e-4 [1/ER]"               => "accepted"
  "INCLINATION", "0.9 [rad]"           => "INCLINATION is in the wrong unit"
  "INCLINATION", "51 [deg"             => "INCLINATION is malformed"
  "MEAN_MOTION", "NaN"                 => "MEAN_MOTION is malformed"
  "NORAD_CAT_ID", "339999"             => "accepted"
  "NORAD_CAT_ID", "340000"             => "NORAD_CAT_ID is outside what two lines can hold"
  "NORAD_CAT_ID", "25544.5"            => "NORAD_CAT_ID is malformed"
  "ELEMENT_SET_NO", "10000"            => "ELEMENT_SET_NO is outside what two lines can hold"
  "EPHEMERIS_TYPE", "-1"               => "EPHEMERIS_TYPE is outside what two lines can hold"
  "CLASSIFICATION_TYPE", "TS"          => "CLASSIFICATION_TYPE is malformed"
  "OBJECT_ID", "2057-001A"             => "OBJECT_ID is outside what two lines can hold"
  "OBJECT_ID", "1998-067ABCD"          => "OBJECT_ID is malformed"
  "OBJECT_ID", "98067A"                => "OBJECT_ID is malformed"
  "TIME_SYSTEM", "TAI"                 => "two lines can't say that TIME_SYSTEM is TAI"
  "CENTER_NAME", "MOON"                => "two lines can't say that CENTER_NAME is MOON"
  "MEAN_ELEMENT_THEORY", "SGP/SGP4"    => "accepted"
  "MEAN_ELEMENT_THEORY", "SGP"         => "accepted"
  "REF_FRAME", "GCRF"                  => "two lines can't say that REF_FRAME is GCRF"
  "MEAN_ELEMENT_THEORY", "DSST"        => "two lines can't say that MEAN_ELEMENT_THEORY is DSST"
}

import ./samples { edited, iss_1, iss_2, line_of }

fn first(text: Str) -> FirstLine { first_line(line_of(text)) }

test "line 1 gives exact values" {
  expect values(line_of(iss_1)) == :first(FirstLine {
    satellite: 25544,
    classification: :unclassified,
    designator: Designator { year: 1998, launch: 67, piece: "A" },
    epoch: Epoch { year: 2008, day: 264.51782528 },
    mean_motion_dot: -0.00002182,
    mean_motion_ddot: Scientific { mantissa: 0, exponent: 0 },
    bstar: Scientific { mantissa: -11606, exponent: -9 },
    ephemeris_type: 0,
    element_set_number: 292,
  })
}

test "line 2 gives exact values" {
  expect values(line_of(iss_2)) == :second(SecondLine {
    satellite: 25544,
    inclination: 51.6416,
    ascending_node: 247.4627,
    eccentricity: 0.0006703,
    argument_of_perigee: 130.536,
    mean_anomaly: 325.0288,
    mean_motion: 15.72125391,
    revolution_number: 56353,
  })
}

test "blank fields are absent or zero" {
  noaa = first(samples.noaa_1)
  expect noaa.designator is none
  expect noaa.epoch == Epoch { year: 1986, day: 50.28438588 }
  expect noaa.mean_motion_ddot.mantissa == 0
  expect first(samples.report_1).ephemeris_type == 0
}

test "each classification has its letter" {
  expect ["U", "C", "S"].map(letter => first(edited(iss_1, 8, letter)).classification)
    == [:unclassified, :classified, :secret]
}

test "two digits are a year from 1957 to 2056" {
  expect first(edited(iss_1, 19, "57")).epoch.year == 1957
  expect first(edited(iss_1, 19, "56")).epoch.year == 2056
  expect first(edited(iss_1, 19, "00366")).epoch == Epoch { year: 2000, day: 366.51782528 }
}

test scientific {
  " 12345+9" => Scientific { mantissa: 12345, exponent: 4 }
  "+12345 1" => Scientific { mantissa: 12345, exponent: -4 }
  " 00123-4" => Scientific { mantissa: 12300, exponent: -11 }
  "-00001-8" => Scientific { mantissa: -10, exponent: -14 }
  "-00000-5" => Scientific { mantissa: 0, exponent: 0 }
}

test "the ends of each range are read" {
  (column, part) = each((9, "180.0000"), (9, "  0.0000"), (18, "360.0000"), (53, " 0.00000001"))
  expect values(line_of(edited(iss_2, column, part))) succeeds
}

test "a value out of range names its field" {
  (line, column, part, field) = each(
    (iss_1, 3, "I", Field.satellite),
    (iss_1, 8, "X", Field.classification),
    (iss_1, 10, "     ", Field.designator),
    (iss_1, 15, "   ", Field.designator),
    (iss_1, 19, "08000", Field.epoch),
    (iss_1, 19, "08367.00000000", Field.epoch),
    (iss_1, 19, "09366.00000000", Field.epoch),
    (iss_2, 9, "180.0001", Field.inclination),
    (iss_2, 18, "360.0001", Field.ascending_node),
    (iss_2, 35, "360.0001", Field.argument_of_perigee),
    (iss_2, 44, "360.0001", Field.mean_anomaly),
    (iss_2, 53, " 0.00000000", Field.mean_motion),
  )
  expect values(line_of(edited(line, column, part))) fails OutOfRange { field }
}

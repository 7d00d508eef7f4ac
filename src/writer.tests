import ./reader
import ./samples { iss_1, iss_2, iss_fields, line_of }

fn read_back(written: Written) -> List<Elements> {
  reader.read(concat([written.first, "\n", written.second])).records.map(record => record.elements)
}

test "a record that fits gives the published lines, with nothing to report" {
  written = write(iss_fields())
  expect written.first == line_of(iss_1) and written.second == line_of(iss_2)
  expect written.changes.is_empty()
  expect read_back(written) == [written.elements]
}

fn report(name: Str, value: Str) -> Text {
  written = write(iss_fields([(name, value)])) catch e { return "{e}" }
  expect read_back(written) == [written.elements]
  written.changes.map(change => "{change}").join("; ")
}

test report {
  "EPOCH", "2026-12-31T23:59:59.9999" => "EPOCH was rounded from 2026-12-31T23:59:59.9999 to 2027-01-01T00:00:00.000Z"
  "MEAN_MOTION_DOT", "-1e-9"          => "MEAN_MOTION_DOT was rounded from -1e-9 to 0.00000000"
  "MEAN_MOTION_DDOT", "1e-20"         => "MEAN_MOTION_DDOT was rounded from 1e-20 to 0"
  "BSTAR", "-0.0000999995"            => "BSTAR was rounded from -0.0000999995 to -0.10000e-3"
  "INCLINATION", "51.64165 [deg]"     => "INCLINATION was rounded from 51.64165 to 51.6417"
  "RA_OF_ASC_NODE", "359.99996"       => "RA_OF_ASC_NODE was rounded and wrapped from 359.99996 to 0.0000"
  "ECCENTRICITY", "0.00067034"        => "ECCENTRICITY was rounded from 0.00067034 to 0.0006703"
  "ARG_OF_PERICENTER", "-90"          => "ARG_OF_PERICENTER was wrapped from -90 to 270.0000"
  "MEAN_ANOMALY", "1.00001"           => "MEAN_ANOMALY was rounded from 1.00001 to 1.0000"
  "MEAN_MOTION", "9.999999999"        => "MEAN_MOTION was rounded from 9.999999999 to 10.00000000"
  "REV_AT_EPOCH", "123456"            => "REV_AT_EPOCH was wrapped from 123456 to 23456"
  "NORAD_CAT_ID", "270001"            => ""
  "MEAN_MOTION", "15.721253910000"    => ""
  "ECCENTRICITY", "0.99999996"        => "ECCENTRICITY is outside what two lines can hold"
  "EPOCH", "2056-12-31T23:59:59.9999" => "EPOCH is outside what two lines can hold"
}

test "any orbit's named fields are written back unchanged" (first: FirstLine, second: SecondLine) {
  orbit = Elements { first, second: SecondLine { ..second, satellite: first.satellite } }
  written = write(named_fields(orbit))
  expect read_back(written) == [written.elements]

  // The exception is an angle of 360, which is read but never written.
  angles = [second.ascending_node, second.argument_of_perigee, second.mean_anomaly]
  expect written.changes.size == angles.count(degrees => degrees == 360)
  expect written.changes.all(change => change.written == "0.0000" and not change.was_rounded)
  expect (written.elements == orbit) == written.changes.is_empty()
}

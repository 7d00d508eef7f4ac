import random
import ./writer { Written }

test "records are split, and comments are passed over" {
  text = "\u{FEFF}CCSDS_OMM_VERS = 2.0\r\nCOMMENT a = b\r\n\r\n INCLINATION=51.6 [deg]\r\nCCSDS_OMM_VERS = 3.0\nOBJECT_ID ="
  found = records(text)
  expect found.map(record => Int(record.line_number)) == [1, 5]
  expect found[0].fields[1..] == [NamedField { name: "INCLINATION", value: "51.6 [deg]" }]
  expect found[1].fields[1..] == [NamedField { name: "OBJECT_ID", value: "" }]
}

test "a lone carriage return ends a comment" {
  found = records("COMMENT a\rTIME_SYSTEM = TAI\r")
  expect found.map(record => record.fields) == [[NamedField { name: "TIME_SYSTEM", value: "TAI" }]]
}

test "a header matches in any case, and only the whole word COMMENT begins a comment" {
  expect records("COMMENT a\nCOMMENTS = a\nccsds_omm_vers = 2.0") fails :field_before_header(2)
  expect records("ccsds_omm_vers = 2.0\nCcsds_Omm_Vers = 2.0").size == 2
}

test "one record needs no header, and no text is no record" {
  expect records("\nEPOCH = x").map(record => Int(record.line_number)) == [2]
  expect records("").is_empty()
}

test "any other line is refused" {
  expect records(
    "EPOCH = x\n" + each("TIME_SYSTEM TAI", "= 1", "TIME SYSTEM = TAI", "BSTAR")
  ) fails :not_a_field(2)
}

fn lines_of_record(number: Int) -> List<Text> {
  [
    "CCSDS_OMM_VERS = 2.0",
    "NORAD_CAT_ID = {11111 * number}",
    "EPOCH = 2027-01-08T12:00:00",
    "MEAN_MOTION = 15.5",
    "ECCENTRICITY = 0.0006703",
    "INCLINATION = 51.6416",
    "RA_OF_ASC_NODE = 247.4627",
    "ARG_OF_PERICENTER = {10 * number}",
    "MEAN_ANOMALY = 325.0288",
    "BSTAR = {number}e-4",
    "MEAN_MOTION_DOT = 0",
    "MEAN_MOTION_DDOT = 0",
    "ELEMENT_SET_NO = 999",
    "REV_AT_EPOCH = 1",
  ]
}

// Each record's satellite, argument of perigee and B*, as they're written.
fn written(lines: [Text]) -> List<Text> {
  records(lines.join("\n")).map(record => {
    Written { first, second, .. } = writer.write(record.fields)
    Text.from_latin1(concat([first[2..7], second[33..42], first[52..61]]))
  })
}

test "records that begin with their headers are written, and so is one that has none" {
  (one, other) = ("11111  10.0000  10000-3", "22222  20.0000  20000-3")
  both = lines_of_record(1) + lines_of_record(2)
  expect written(both) == [one, other] and written(["COMMENT two", ""] + both) == [one, other]
  expect written(lines_of_record(1)[1..]) == [one]
}

test "a text is refused if a field comes before its first header" {
  is_sorted = each(true, false)
  lines = [1, 2].flat_map(number => {
    var own = lines_of_record(number)
    if is_sorted { own.sort() } else { own.swap(0, 1) }
    own
  })

  expect records(lines.join("\n")) fails :field_before_header(1)
}

test "whatever order the records' fields share, they're all written as sent or all refused" (
  seed: u64,
) {
  lines = [1, 2, 3].flat_map(number => {
    var own = lines_of_record(number), rng = random.new(seed)
    rng.shuffle(edit own)
    own
  })

  if lines[0].starts_with("CCSDS_OMM_VERS") {
    expect written(lines) == [1, 2, 3].flat_map(number => written(lines_of_record(number)))
  } else {
    expect records(lines.join("\n")) fails :field_before_header(1)
  }
}

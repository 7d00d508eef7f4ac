test "records are split, and comments are passed over" {
  text = "\u{FEFF}CCSDS_OMM_VERS = 2.0\r\nCOMMENT a = b\r\n\r\n INCLINATION=51.6 [deg]\r\nCCSDS_OMM_VERS = 3.0\nOBJECT_ID ="
  found = records(text)
  expect found.map(record => Int(record.line_number)) == [1, 5]
  expect found[0].fields[1..] == [NamedField { name: "INCLINATION", value: "51.6 [deg]" }]
  expect found[1].fields[1..] == [NamedField { name: "OBJECT_ID", value: "" }]
}

test "a lone carriage return ends a comment" {
  found = records("COMMENT a\rTIME_SYSTEM = TAI\r")
  expect found.map(record => record.fields) == [[NamedField { name: "TIME_SYSTEM", value: "TAI" }]]
}

test "a header matches in any case, and only the whole word COMMENT begins a comment" {
  expect records("COMMENTS = a\nccsds_omm_vers = 2.0").map(record => Int(record.line_number))
    == [1, 2]
}

test "one record needs no header, and no text is no record" {
  expect records("\nEPOCH = x").map(record => Int(record.line_number)) == [2]
  expect records("").is_empty()
}

test "any other line is refused" {
  expect records(
    "EPOCH = x\n" + each("TIME_SYSTEM TAI", "= 1", "TIME SYSTEM = TAI", "BSTAR")
  ) fails NotAField { line_number: 2 }
}

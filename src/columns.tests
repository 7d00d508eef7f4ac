import ./samples { line_of }

test "published lines have the checksum that's computed" {
  line = line_of(each(samples.published))
  expect checksum(line) == line[68]
}

test "a digit counts as itself, a minus sign as 1, and anything else as nothing" {
  column = each(0, 67)
  for c in 0..256 {
    var line: Line = [' '; 69]
    line[column] = u8(c)
    expect checksum(line) == if c is 48..=57 { u8(c) } else if c == 45 { '1' } else { '0' }
  }
}

test satellite_number {
  "5"      => 5
  "00005"  => 5
  "99999"  => 99_999
  "A0000"  => 100_000
  "J2931"  => 182_931
  "Z9999"  => 339_999
  "I0000"  => none
  "O0000"  => none
  "A000"   => none
  "100000" => none
  ""       => none
}

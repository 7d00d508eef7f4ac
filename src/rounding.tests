fn marks<T>(result: Fitted<T>) -> Text {
  (if result.was_rounded { " rounded" } else { "" })
    + (if result.was_wrapped { " wrapped" } else { "" })
}

fn angle_of(text: Str) -> Text {
  result = angle(Number.parse(text).cut(4)) else fail Flaw.out_of_range
  "{result.value}{marks(result)}"
}

test angle_of {
  "247.46270000"    => "247.4627"
  "247.46274999999" => "247.4627 rounded"
  "247.46275"       => "247.4628 rounded"
  "99.99995"        => "100.0000 rounded"
  "359.99994999"    => "359.9999 rounded"
  "359.99995"       => "0.0000 rounded wrapped"
  "360"             => "0.0000 wrapped"
  "-90"             => "270.0000 wrapped"
  "-0.00004"        => "0.0000 rounded"
  "-0.00005"        => "359.9999 rounded wrapped"
  "-360"            => "0.0000 wrapped"
  "360.000000001"   => fails :out_of_range
  "-360.00001"      => fails :out_of_range
}

test "the other decimals stop at the ends of their ranges" {
  expect inclination(Number.parse("179.99996").cut(4)) == Fitted { value: 180, was_rounded: true }
  expect inclination(Number.parse(each("180.000001", "-0.000001")).cut(4)) is none
  expect eccentricity(Number.parse("0.99999994").cut(7))?.value == 0.9999999
  expect eccentricity(Number.parse(each("0.99999995", "-1e-20")).cut(7)) is none
  expect mean_motion(Number.parse("9.999999995").cut(8))?.value == 10
  expect mean_motion(Number.parse(each("99.999999995", "4e-9", "-1")).cut(8)) is none
  expect mean_motion_dot(Number.parse("-5e-9").cut(8))?.value == -0.00000001
  expect mean_motion_dot(Number.parse("-0.999999995").cut(8)) is none
}

fn scientific_of(text: Str) -> Text {
  result = scientific(significant(Number.parse(text))) else fail Flaw.out_of_range
  "{result.value.mantissa}e{result.value.exponent}{marks(result)}"
}

test scientific_of {
  "0"             => "0e0"
  "-.11606E-4"    => "-11606e-9"
  "0.001"         => "10000e-7"
  "0.000123455"   => "12346e-8 rounded"
  "-0.0000999995" => "-10000e-8 rounded"
  "1.2e-13"       => "12e-14"
  "9.99995e-11"   => "10000e-14 rounded"
  "5e-15"         => "1e-14 rounded"
  "-4.9e-15"      => "0e0 rounded"
  "999994999"     => "99999e4 rounded"
  "999995000"     => fails :out_of_range
  "1e9"           => fails :out_of_range
}

test "a revolution number rolls over" {
  expect revolution_number(99_999) == Fitted { value: 99_999, was_rounded: false }
  expect revolution_number(100_000) == Fitted { value: 0, was_rounded: false, was_wrapped: true }
  expect revolution_number(-1) is none
}

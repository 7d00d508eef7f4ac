fn cut_of(text: Str, places: Int) -> (Int, Bool) {
  kept = Number.parse(text).cut(places)
  (if kept.is_negative { -kept.tenths } else { kept.tenths }, kept.has_more)
}

test cut_of {
  "10e2147483647", 0                        => fails :out_of_range
  "1e-2147483649", 0                        => fails :out_of_range
  "51.6416", 4                              => (5164160, false)
  "51.641650000", 4                         => (5164165, false)
  "51.641650000000000000000000000000001", 4 => (5164165, true)
  "-.11606E-4", 9                           => (-116060, false)
  "+0012.e+1", 0                            => (1200, false)
  "1200", -2                                => (120, false)
  "0.0000000000000000000000000000001e31", 0 => (10, false)
  "1e-999999999", 8                         => (0, true)
  "-0.000e999999999", 8                     => (0, false)
  "1e999999999", 0                          => fails :out_of_range
  "1e99999999999999999999999", 0            => fails :out_of_range
}

test "anything but a decimal number is malformed" {
  text = each(
    "",
    ".",
    "-",
    "e5",
    "1e",
    "1e+",
    "--1",
    "1.2.3",
    "1,5",
    "1 2",
    "1e1.0",
    "NaN",
    "0x1",
    "0ex",
  )
  expect Number.parse(text) fails :malformed
}

fn whole_of(text: Str) -> Int { Number.parse(text).whole() }

test whole_of {
  "00005" => 5
  "999.0" => 999
  "-3"    => -3
  "1.5"   => fails :malformed
  "1.01"  => fails :malformed
}

type Shift = Int where 0 <= it <= 12

test "cutting agrees with dividing" (count: u32, written: Shift, kept: Shift) {
  scaled = i128(count) * 10.pow(kept + 1)
  tenths = scaled / 10.pow(written)
  for text in ["{count}e-{written}", "0.{Int(count).zero_pad(12)}E{12 - written}"] {
    if tenths < 10.pow(15) {
      expect cut_of(text, kept) == (Int(tenths), scaled % 10.pow(written) != 0)
    } else {
      expect cut_of(text, kept) fails :out_of_range
    }
  }
}

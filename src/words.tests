// Each word, after its line and its first byte.
fn shown(message: Str) -> Text {
  words_in(message)
    .map(word => "{word.line_number}:{word.start + 1}:{word.text().utf8_lossy()}")
    .join(" ")
}

test shown {
  ""                      => ""
  "a  bc\td "             => "1:1:a 1:4:bc 1:7:d"
  "a\r\nb\rc\n\nd"        => "1:1:a 2:1:b 3:1:c 5:1:d"
  "> > a\n>>b\n \t>\n>"   => "1:5:a 2:3:b"
  "a > b>\nAnn> c"        => "1:1:a 1:3:> 1:5:b> 2:1:Ann> 2:6:c"
  "\u{A0}>a\u{A0}b\u{A0}" => "1:4:a 1:7:b"
  "5° a&nbsp;b"           => "1:1:5° 1:5:a&nbsp;b"
  "\u{FEFF}> a"           => "1:3:a"
}

test "a no-break space in Latin-1 is a blank too" {
  expect words_in([0xA0, '>', 'a', 0xA0, 'b', 0xC2]).map(word => (word.start, word.end))
    == [(2, 3), (4, 6)]
}

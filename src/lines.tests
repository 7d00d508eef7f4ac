fn shown(text: Str) -> Text { lines_in(text).map(line => "[{line.utf8_lossy()}]").join("") }

test shown {
  ""                 => ""
  "a"                => "[a]"
  "a\n"              => "[a]"
  "a\nb\r\nc\rd"     => "[a][b][c][d]"
  "\n\r\n\r\ra\r"    => "[][][][][a]"
  "\u{FEFF}a\r\n\nb" => "[a][][b]"
}

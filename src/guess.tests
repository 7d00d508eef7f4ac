import ./labels { Label }
import ./samples { collapsed, edited, iss_1, iss_2, vanguard_1 }

fn satellite_in(text: Str) -> Int? { (try named_in(text).leading).satellite }

test satellite_in {
  "1 25544U 98067A" => 25544
  "1     5U"        => 5
  "1 A0001S 98067A" => 100_001
  "2 A0001  51.64"  => 100_001
  "2 2554A  51.64"  => none
  "1 2?544U 98067A" => none
  "3 25544U 98067A" => none
  "1: 1 25544U"     => none
  "1,2 25544 51.6"  => none
}

test "lines are told apart, whatever is before them and between them" {
  gap = each("", " ", " LANDSAT 8 ", "<br>", `","`)
  expect named_in("8{gap}{iss_1}{gap}{collapsed(iss_2)}{gap}{vanguard_1}").later == [
    Label { kind: :first, satellite: 25544 },
    Label { kind: :second, satellite: 25544 },
    Label { kind: :first, satellite: 5 },
  ]
}

test "no other line begins inside a line" {
  line = each(
    iss_1,
    iss_2,
    edited(iss_1, 10, "91 12C  "),
    edited(iss_1, 63, "2"),
    edited(iss_2, 63, "2 1501"),
  )
  expect named_in(line).later.is_empty()
}

import ./damage { collapsed }
import ./restore { restore }
import ./samples { edited, iss_1, iss_2, line_of }

test "a modern line is written as it was published" {
  text = each(
    iss_1,
    iss_2,
    samples.vanguard_1,
    samples.vanguard_2,
    samples.report_2,
    edited(iss_1, 3, "T0001S 56999ABC 57001.00000000  .99999999 -00001-9  99999+9 4 9999"),
  )
  expect line_of(text) == match restore(text).values {
    :first(values) => first_line(values)
    :second(values) => second_line(values)
  }
}

// Random text is seldom a piece, and random numbers are seldom a normalized mantissa.
type Letter = u8 where 'A' <= it <= 'Z'
type Letters = List<Letter> where 1 <= it.size <= 3
type Parts = (elements.Mantissa, elements.Exponent)

test "any line 1 reads back the same, even once it's collapsed" (
  base: FirstLine,
  launch: (elements.Year, elements.LaunchNumber, Letters)?,
  ddot: Parts,
  bstar: Parts,
) {
  values = FirstLine {
    ..base,
    designator: launch.map(((year, number, letters)) => Designator {
      year,
      launch: number,
      piece: Text.from_latin1(letters.map(c => u8(c))),
    }),
    mean_motion_ddot: Scientific.normalized(ddot.0, ddot.1),
    bstar: Scientific.normalized(bstar.0, bstar.1),
  }

  line = first_line(values)
  expect restore(line).line == line
  expect restore(line).values == :first(values)
  expect restore(collapsed(Text.from_latin1(line))) == restore(line)
}

test "any line 2 reads back the same, even once it's collapsed" (values: SecondLine) {
  line = second_line(values)
  expect restore(line).line == line
  expect restore(line).values == :second(values)
  expect restore(collapsed(Text.from_latin1(line))) == restore(line)
}

test "every satellite number reads back the same" {
  for number in 0..=339_999 { expect columns.satellite_number(satellite(number)) == number }
}

import ./damage { collapsed }
import ./elements { FirstLine, SecondLine }
import ./encode
import ./samples { edited, iss_1, iss_2, line_of, noaa_1 }

test "an intact line is taken as it stands" {
  line = each(samples.published)
  expect restore(line).line == line_of(line)
}

test "a collapsed line is restored" {
  line = each(samples.published.filter(text => text != noaa_1))
  expect restore(collapsed(line)) == restore(line)
}

test "a line of the right width whose fields have slipped is restored" {
  slipped = iss_1.replace("A   0", "A  0").replace("0  2927", "0   2927")
  expect slipped.size == 69
  expect restore(slipped).line == line_of(iss_1)
}

test "two sets of values are refused, and both are offered" {
  other = edited(noaa_1, 45, " 67960-4         ")
  expect restore(collapsed(noaa_1)) fails :ambiguous([a, b])
    and a == line_of(other)
    and b == line_of(noaa_1)
}

test "a space for an exponent's sign can leave two sets of values, which are refused" {
  // Once it's collapsed, "-11606 4 2927" could have its drag term in either field.
  line = edited(edited(iss_1, 45, "         {each("-", "+", " ")}11606 4"), 63, each("0", " "))
  expect restore(line) succeeds
  expect restore(collapsed(line)) fails :ambiguous(_)
}

test "several layouts with the same values are accepted" {
  line = each(edited(noaa_1, 54, " 00000-0"), edited(iss_1, 10, "86 17  A"))
  expect layouts.candidates(collapsed(line)).size == 2
  expect restore(collapsed(line)).values == restore(line).values
}

test "a changed digit is refused and not mended" {
  original = each(iss_1, iss_2)
  at = each(1..69)
  if original[at] is '0'..='9' {
    var line = line_of(original)
    line[at] = '0' + (line[at] - '0' + u8(each(1..10))) % 10
    expect restore(line) fails :bad_checksum
    expect restore(collapsed(Text.from_latin1(line))) fails :bad_checksum
  }
}

test "a refusal names the field at fault" {
  expect restore(collapsed(edited(iss_2, 9, "181"))) fails :out_of_range(:inclination)
  expect restore(iss_2.replace("51.6416", "51,6416")) fails :malformed(:inclination)
  expect restore("") fails :malformed(:line_number)
}

test "a line without its checksum doesn't give up a digit for one" {
  for number in 100..1000 {
    expect restore(edited(iss_1, 66, "{number}").first_bytes(68)) fails :no_checksum
  }
}

test "a line that kept its columns and lost two digits doesn't give up a third for its checksum" {
  expect values_of("2 00005  34.2689 348.7242 1859667 331.7664  19.3264 10.82419157 150") is none
}

test "the start of a drag term isn't taken for the element set number" {
  text = each(
    "1 00005U 58002B 00179.78495066 .00000023 00000-0 28098",
    "1 00005U 58002B 00179.78495068 .00000023 000",
  )
  expect restore(text) fails :may_be_cut_short
}

test "a line with no drag terms is read if it's intact, or has an ephemeris type" {
  line = edited(iss_1, 45, " ".repeat(17))
  expect restore(collapsed(line)) == restore(line)
  expect restore(edited(line, 63, " ")) succeeds
}

// The same line with each of the ten checksums, so that one of them passes wherever it's cut.
fn with_each_checksum(line: Str) -> List<Text> {
  column = if line.starts_with("1") { 32 } else { 33 }
  List.filled_by(10, digit => edited(line, column, "{digit}"))
}

// README.md gives this limit. What's left is a sound line that a sender could have meant.
fn expect_only_the_count_to_suffer(line: Str) {
  for whole in with_each_checksum(line) {
    sent = restore(whole).values
    for text in [whole, collapsed(whole)] {
      for size in 0..text.size {
        match (sent, values_of(text.first_bytes(size))) {
          (_, none) => {}
          (:first(meant), some(:first(found))) => expect found
            == FirstLine { ..meant, element_set_number: found.element_set_number }
          (:second(meant), some(:second(found))) => expect found
            == SecondLine { ..meant, revolution_number: found.revolution_number }
          else => panic("a line keeps its kind")
        }
      }
    }
  }
}

test "cutting a line short can't change its orbit" (first: FirstLine, second: SecondLine) {
  expect_only_the_count_to_suffer(Text.from_latin1(encode.first_line(first)))
  expect_only_the_count_to_suffer(Text.from_latin1(encode.second_line(second)))
}

test "cutting a line short can't change its orbit, however its last fields are written" {
  drags = [" 00000-0", " 00000 0", " 11606-4", "-11606-4", " 11606 4", "        "]
  expect_only_the_count_to_suffer(edited(iss_1, 45, "{each(drags)} {each(drags)} {each("0", " ")}"))
  expect_only_the_count_to_suffer(edited(iss_2, 64, " 1501"))
}

test "a line that plainly kept its columns is refused, wherever it's cut" (
  first: FirstLine,
  second: SecondLine,
) {
  for line in [encode.first_line(first), encode.second_line(second)] {
    for whole in with_each_checksum(Text.from_latin1(line)) {
      for size in 0..whole.size {
        text = whole.first_bytes(size).trim_end()
        if text.contains("  ") { expect values_of(text) is none }
      }
    }
  }
}

test "a collapsed line that lost its checksum is accepted one time in ten" {
  accepted = List.filled_by(10, digit => edited(iss_2, 64, " 150{digit}")).filter_map(line => {
    text = collapsed(line)
    values_of(text.first_bytes(text.size - 1))
  })

  expect accepted is [:second(SecondLine { revolution_number: 150, .. })]
}

test "a line that collapsed by just one column is restored" {
  line = edited(edited(iss_2, 9, "151"), 64, "  123")
  expect collapsed(line).size == 68
  expect restore(collapsed(line)).line == line_of(line)
}

import ./damage { collapsed }
import ./format
import ./samples { edited, iss_1, iss_2, line_of }

fn layouts_of(text: Str) -> List<Text> { candidates(text).map(line => Text.from_latin1(line)) }

test "a slot's shapes are equally wide, and the slots fill the line" {
  slots = slots_for(each("1", "2"))
  expect slots.all(slot => slot.shapes.all(shape => shape.size == slot.shapes[0].size))
  expect slots.sum(slot => slot.shapes[0].size) == 69
}

test "a published line is in place until it's collapsed" {
  line = each(samples.published)
  expect is_in_place(line)
  expect not is_in_place(collapsed(line))
  expect not is_in_place(line + "0")
  expect layouts_of(collapsed(line)).has(line)
}

test "a modern line has one layout, however wide its gaps are" {
  line = each(iss_2, samples.report_1, samples.report_2)
  expect layouts_of(collapsed(line).replace(" ", each(" ", "   "))) == [line]
}

test "a lone drag term could be in either field" {
  expect layouts_of(collapsed(samples.noaa_1)) == [
    "1 11416U          86 50.28438588 0.00000140  67960-4          0  5293",
    "1 11416U          86 50.28438588 0.00000140           67960-4 0  5293",
  ]
}

test "a line that lost or gained more than spaces has no layout" {
  (text, field) = each(
    (iss_2.replace("0006703", "000673"), Field.eccentricity),
    (iss_2.replace("130.5360", "130.536"), Field.argument_of_perigee),
    (iss_2.replace("247.4627", "247. 4627"), Field.ascending_node),
    (iss_2.replace("4627 0006703", "46270006703"), Field.eccentricity),
    (iss_1.replace("08264", "O8264"), Field.epoch),
    (iss_1.replace(" 0  2927", ""), Field.ephemeris_type),
    (iss_1.replace("  2927", ""), Field.element_set_number),
    (iss_1.replace("00000-0", "00000=0"), Field.mean_motion_ddot),
    (iss_1.replace("-11606-4", "-116O6-4"), Field.bstar),
    (iss_1 + " thanks", Field.checksum),
  )
  expect candidates(text) fails Misfit { field, .. }
}

test "the table allows just what the format does, with any three columns changed together" {
  set_time_limit(120s)
  original = line_of(each(iss_1, iss_2, samples.noaa_1, samples.report_1, samples.report_2))
  marks = " 07A-+.".bytes
  for at in 0..67 {
    for choice in 0..7 * 7 * 7 {
      var line = copy original
      line[at..at + 3].copy_from([marks[choice / 49], marks[choice / 7 % 7], marks[choice % 7]])
      expect is_in_place(line) == format.is_layout(line)
    }
  }
}

// Each way to write each field, from the column where it begins. These don't come from the table.
const drag_forms: List<Text> = [
  " 12345-6", "-12345-6", "+12345+6", " 12345 6", "-12345 6", "+12345 6", "        ",
]

const satellite_forms: List<Text> = ["B2345", "12345", " 2345", "  345", "   45", "    5"]
const angle_forms: List<Text> = ["123.4567", " 23.4567", "  3.4567"]

const first_forms: List<(Int, List<Text>)> = [
  (3, satellite_forms),
  (10, ["98067", "98 67", "98  7", "     "]),
  (15, ["A  ", "AB ", "ABC", "  A", " AB", " A ", "   "]),
  (19, ["08264", "08 64", "08  4"]),
  (34, [" ", "-", "+", "0"]),
  (45, drag_forms),
  (54, drag_forms),
  (63, ["0", " "]),
  (65, ["1234", " 234", "  34", "   4"]),
]

const second_forms: List<(Int, List<Text>)> = [
  (3, satellite_forms),
  (9, angle_forms),
  (18, angle_forms),
  (35, angle_forms),
  (44, angle_forms),
  (53, ["15", " 5"]),
  (64, ["12345", " 2345", "  345", "   45", "    5"]),
]

test "each way to write a field is in place, and is found once it's collapsed" {
  (original, forms) = each((iss_1, first_forms[..]), (iss_2, second_forms[..]))
  for (column, parts) in forms {
    for part in parts {
      line = edited(original, column, part)
      expect is_in_place(line)
      expect layouts_of(collapsed(line)).has(line)
    }
  }
}

// Tries every width of every gap, knowing nothing of fields until a line is complete.
fn plain_layouts(start: Str, words: [Str], spare: Int) -> List<Text> {
  if words.is_empty() {
    return if start.size == 69 and format.is_layout(line_of(start)) { [start] } else { [] }
  }

  var found = List<Text>()
  for extra in 0..=spare {
    longer = "{start} {" ".repeat(extra)}{words[0]}"

    // Only the points are pinned, which keeps the search short.
    points: List<Int> = if start.starts_with("1") { [23, 34] } else { [11, 20, 37, 46, 54] }
    if every at, c in longer.bytes { (c == '.') == points.has(at) } {
      found.append(plain_layouts(longer, words[1..], spare - extra))
    }
  }

  found
}

// A line that has the chosen form of each field.
fn line_with(choices: [u8; 9], is_second: Bool) -> Text {
  var line: Text = if is_second { iss_2 } else { iss_1 }
  for at, (column, parts) in if is_second { second_forms } else { first_forms } {
    line = edited(line, column, parts[Int(choices[at]) % parts.size])
  }

  line
}

test "the search finds just what trying every gap finds" (choices: [u8; 9], is_second: Bool) {
  set_time_limit(120s)
  line = line_with(choices, is_second)
  text = collapsed(line)
  words = text.words().list()
  expect layouts_of(text).has(line)
  expect layouts_of(text).sorted() == plain_layouts(words[0], words[1..], 69 - text.size).sorted()
}

test "a layout can end just where the text up to there has one" (
  choices: [u8; 9],
  is_second: Bool,
) {
  line = line_with(choices, is_second)
  text = collapsed(line) + each("", "7", " 2 25544", " thanks")
  ends = possible_ends(text)
  expect ends.has(collapsed(line).size)
  for end in 0..=text.size {
    found = candidates(text.bytes[..end]) catch _ { [] }
    expect ends.has(end) == (found.size > 0)
  }
}

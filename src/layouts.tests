import ./samples { collapsed, iss_1, iss_2, line_of }

fn layouts_of(text: Str) -> List<Text> { candidates(text).map(line => Text.from_latin1(line)) }

test "a slot's shapes are equally wide, and the slots fill the line" {
  slots = slots_for(each("1", "2"))
  expect slots.all(slot => slot.shapes.all(shape => shape.size == slot.shapes[0].size))
  expect slots.sum(slot => slot.shapes[0].size) == 69
}

test "a published line is in place until it's collapsed" {
  line = each(samples.published)
  expect is_in_place(line)
  expect not is_in_place(collapsed(line))
  expect not is_in_place(line + "0")
  expect layouts_of(collapsed(line)).has(line)
}

test "a modern line has one layout, however wide its gaps are" {
  line = each(iss_2, samples.report_1, samples.report_2)
  expect layouts_of(collapsed(line).replace(" ", each(" ", "   "))) == [line]
}

test "a lone drag term could be in either field" {
  expect layouts_of(collapsed(samples.noaa_1)) == [
    "1 11416U          86 50.28438588 0.00000140  67960-4          0  5293",
    "1 11416U          86 50.28438588 0.00000140           67960-4 0  5293",
  ]
}

test "a line that lost or gained more than spaces has no layout" {
  (text, field) = each(
    (iss_2.replace("0006703", "000673"), Field.eccentricity),
    (iss_2.replace("130.5360", "130.536"), Field.argument_of_perigee),
    (iss_2.replace("247.4627", "247. 4627"), Field.ascending_node),
    (iss_2.replace("4627 0006703", "46270006703"), Field.eccentricity),
    (iss_1.replace("08264", "O8264"), Field.epoch),
    (iss_1.replace(" 0  2927", ""), Field.ephemeris_type),
    (iss_1.replace("  2927", ""), Field.element_set_number),
    (iss_1.replace("00000-0", "00000=0"), Field.mean_motion_ddot),
    (iss_1.replace("-11606-4", "-116O6-4"), Field.bstar),
    (iss_1 + " thanks", Field.checksum),
  )
  expect candidates(text) fails Misfit { field, .. }
}

// Tries every width of every gap, knowing nothing of fields until a line is complete.
fn plain_layouts(start: Str, words: [Str], spare: Int) -> List<Text> {
  if words.is_empty() {
    return if is_in_place(start) { [start] } else { [] }
  }

  var found = List<Text>()
  for extra in 0..=spare {
    longer = "{start} {" ".repeat(extra)}{words[0]}"

    // Only the points are pinned, which keeps the search short.
    points: List<Int> = if start.starts_with("1") { [23, 34] } else { [11, 20, 37, 46, 54] }
    if every at, c in longer.bytes { (c == '.') == points.has(at) } {
      found.append(plain_layouts(longer, words[1..], spare - extra))
    }
  }

  found
}

test "the search finds just what trying every gap finds" (choices: [u8; 12], is_second: Bool) {
  set_time_limit(120s)
  var line = ""
  for at, slot in slots_for(if is_second { "2" } else { "1" }) {
    line.add(slot.shapes[Int(choices[at]) % slot.shapes.size].replace("X", "B"))
  }

  text = collapsed(line)
  words = text.words().list()
  expect layouts_of(text).has(line)
  expect layouts_of(text).sorted() == plain_layouts(words[0], words[1..], 69 - text.size).sorted()
}

import ./damage { collapsed, with_bad_checksum, with_commas }
import ./samples { a1, a2, c1, edited }
import ./words { words_in }

// Each piece's starting line, first byte, ending line and text.
type Cut = (Int, Int, Int, Text)

fn cuts_of(message: Str) -> List<Cut> {
  pieces_in(words_in(message)).map(piece => {
    Place { line_number, first_byte, last_line_number } = piece.place
    (Int(line_number), Int(first_byte), Int(last_line_number), piece.text.utf8_lossy())
  })
}

fn texts_of(message: Str) -> List<Text> { cuts_of(message).map(cut => cut.3) }

test "a run on one line keeps its gaps, and so do the leftovers around it" {
  expect cuts_of("> Line  1: {a1}\t{a2} and\nso on ") == [
    (1, 3, 1, "Line  1:"),
    (1, 12, 1, a1),
    (1, 82, 1, a2),
    (1, 152, 1, "and"),
    (2, 1, 2, "so on"),
  ]
}

test "a run over several lines has single spaces, whatever their quoting" {
  expect cuts_of("> > {a1[..43]}\r\n{a1[43..61]}\r> {a1[61..]} ok")
    == [(1, 5, 3, collapsed(a1)), (3, 12, 3, "ok")]
}

test "a run needs neither its checksum nor its ranges" {
  line = each(with_bad_checksum(a2), edited(a2, 9, "999"))
  expect texts_of("x {line} y") == ["x", line, "y"]
}

test "a run doesn't cross a line with no words" {
  expect texts_of("{a1[..52]}\n{each("", ">", " > \t")}\n{a1[54..]}") == [a1[..52], a1[54..]]
}

test "a run begins and ends with whole words" {
  line = each("TLE:{a1}", "{a1},", "{a2}0")
  expect texts_of("x {line} y") == ["x {line} y"]
}

test "runs that share a word are left over" {
  expect texts_of("x {a1[..61]}\n{a2} {c1}") == ["x {a1[..61]}", a2, c1]
}

test "two runs that begin at one word share it" {
  // The first five digits of this drag term could be a count and a checksum.
  line = edited(a1, 45, " 00000 0")
  expect texts_of("x {line} y") == ["x {line} y"]
}

test "a run that shares a word with a line that's whole but for commas is left over" {
  damaged = with_commas(a2)
  expect texts_of("x {a1[..61]}\n{damaged} {c1}") == ["x {a1[..61]}", damaged, c1]
}

// A slow model of the rules on unwrapping in NOTES.md. It tries every series of words, and every
// pair of runs. It's given no commas.

data PlainWord { line_number: Int, at: Int, text: Text }

fn plain_words(lines: [Str]) -> List<PlainWord> {
  var found = List<PlainWord>()
  for index, line in lines {
    var at = 0, has_begun = false
    for part in line.split(' ') {
      text = if has_begun { part } else { part[part.bytes.skip(0, ">")..] }
      if not text.is_empty() {
        found.push(PlainWord { line_number: index + 1, at: at + part.size - text.size, text })
        has_begun = true
      }

      at += part.size + 1
    }
  }

  found
}

fn with_single_spaces(series: [PlainWord]) -> Text { series.map(word => word.text).join(" ") }

fn is_run(series: [PlainWord]) -> Bool {
  if series[0].text is not "1" | "2" { return false }
  for number in series[0].line_number..series[series.size - 1].line_number {
    if not series.any(word => word.line_number == number) { return false }
  }

  _ = layouts.candidates(with_single_spaces(series)) catch _ { return false }
  true
}

// Whether it's over several lines, though the first has a sound line in its columns and more.
fn overruns(first: PlainWord, last: PlainWord, lines: [Str]) -> Bool {
  rest = lines[first.line_number - 1][first.at..].trim_end()
  if last.line_number == first.line_number or rest.size <= 69 { return false }
  (restore.restore(rest[..69]).line[..] == rest[..69].bytes) catch _ { false }
}

fn plain_cuts(message: Str) -> List<Cut> {
  lines = message.split('\n').list()
  all = plain_words(lines)
  var runs = List<(Int, Int)>()
  for first in 0..all.size {
    for last in first..all.size {
      if is_run(all[first..last + 1]) { runs.push((first, last)) }
    }
  }

  lone = runs
    .filter(run => runs.count(other => other.0 <= run.1 and run.0 <= other.1) == 1)
    .filter(run => not overruns(all[run.0], all[run.1], lines))
  var groups = List<List<PlainWord>>(), previous = ("", 0)
  for at, word in all {
    run = lone.find_where(each => each.0 <= at <= each.1)
    group = if run is some(index) { ("run", index) } else { ("line", word.line_number) }
    if group != previous { groups.push([]) }
    groups[groups.size - 1].push(word)
    previous = group
  }

  groups.map(group => {
    (first, last) = (group[0], group[group.size - 1])
    text: Text = if first.line_number == last.line_number {
      lines[first.line_number - 1][first.at..last.at + last.text.size]
    } else {
      with_single_spaces(group)
    }

    (first.line_number, first.at + 1, last.line_number, text)
  })
}

const gaps = [" ", " ", "  ", "\n", "\n", " \n> >", "\n>\n", " > "]

const sendable: List<Text> = [
  a1,
  a2,
  samples.iss_2,
  samples.noaa_1,
  samples.report_1,
  samples.report_2,
  a1[..61],
  a1[..43],
  a2[..63],
  a2[..7],
  edited(a1, 45, " 00000 1 15213 2"),
  edited(a1, 63, "2"),
  edited(a1, 54, " ".repeat(11) + "1234") + "-3",
  "1",
  "2",
  "4",
  "77",
  "Line 1:",
]

// A line, or part of one, and the gap after each of its words. Most are one space.
data Sent { choice: u8, odd_gaps: [(u8, u8); 3] }
type Mail = List<Sent> where it.size <= 6

fn message_of(mail: [Sent]) -> Text {
  var message = ""
  for sent in mail {
    parts = sendable[Int(sent.choice) % sendable.size].words().list()
    for at, word in parts {
      odd = sent.odd_gaps.first_where(each => Int(each.0) % parts.size == parts.size - 1 - at)
      message.add(word + if odd is some((_, gap)) { gaps[Int(gap) % gaps.size] } else { " " })
    }
  }

  message
}

test "the pieces are those of a slow model" (mail: Mail) {
  message = message_of(mail)
  expect cuts_of(message) == plain_cuts(message)
}

test "the pieces are the model's, whichever two lines or parts of lines meet" {
  set_time_limit(120s)
  gap = each(" ", "\n")
  for one in sendable {
    for other in sendable {
      for last in [a2, "2", "77"] {
        message = [one, other, last].join(gap)
        expect cuts_of(message) == plain_cuts(message)
      }
    }
  }
}

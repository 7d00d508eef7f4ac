import ./answers { read_lines, refusals, respaced, restored }
import ./damage { Damage, as_html, collapsed, with_bad_checksum, without_gaps }
import ./elements { FirstLine, SecondLine }
import ./encode
import ./reader { read, read_unwrapped }
import ./reading { Reading }
import ./samples { a1, a2, b1, b2, c1, c2, edited }

// Reads the message, and expects the same records and reasons if it's unwrapped.
fn read_both_ways(message: Str) -> Reading {
  (plain, unwrapped) = (read(message), read_unwrapped(message))
  expect restored(unwrapped) == restored(plain) and respaced(unwrapped) == respaced(plain)
  expect refusals(unwrapped) == refusals(plain)
  plain
}

test "lines in quotes or in a table are read, and aren't respaced" {
  reading = read_both_ways(each("\"{a1}\",\n\"{a2}\"", "| {a1} | new |\n| {a2} | new |"))
  expect restored(reading) == [a1, a2] and respaced(reading) == [false, false]
  expect reading.refusals.is_empty()
}

test "collapsed lines with remarks are restored" {
  reading = read_both_ways("""
    > 1 40115U 14048A 27007.18833796 .00001204 00000-0 15213-3 0 9991<br>
    > 2 40115 97.8571 84.2210 0001712 101.3342 258.8061 14.85712345672108 (updated 09:30, pass 12)
    """)

  expect restored(reading) == [a1, a2] and respaced(reading) == [true, true]
  expect reading.refusals.is_empty()
}

test "a line with a remark still has its checksum checked" {
  reading = read_both_ways("*{a1[..68]}0*\n*{a2}*")
  expect reading.records.is_empty()
  expect refusals(reading) == [(1, :bad_checksum), (2, :partner_refused(1))]
}

test "a line that ends before its checksum doesn't get one from its remark" {
  reading = read_both_ways(
    "{a1}\n2 40115  97.8571  84.2210 0001712 101.3342 258.8061 14.85712345 6727 # checked"
  )
  expect reading.records.is_empty()
  expect refusals(reading) == [(1, :partner_refused(2)), (2, :no_checksum)]
}

test "there's no remark after text that doesn't fit, or without a mark" {
  reading = read_both_ways("{a1}\n{a2.replace("97.8571", "97,8571")}\n{c1}!\n{c2}")
  expect reading.records.is_empty()
  expect refusals(reading) == [
    (1, :partner_refused(2)),
    (2, :malformed(:inclination)),
    (3, :malformed(:checksum)),
    (4, :partner_refused(3)),
  ]
}

test "just ten bytes are marks" {
  marked = List.filled_by(256, at => u8(at)).filter(c => start_in(concat([a1, [c]])) is not none)
  expect marked == "\"#'(*,;<`|".bytes
}

test "a remark begins at the first mark after the first digit, and after any blanks" {
  line = "(*{a1}{each("", "  ", "\t", " \u{A0}")}"
  expect start_in("{line}*) # new") == line.size
  expect read("{line}*) # new\n{a2}") == read("{a1}\n{a2}")
}

test "a remark is ignored, digits and all" {
  remark = each(
    ",4",
    "# was 14.85712345",
    "(replaces 1 40115U 14048A)",
    "| 2 14:00 15:30 |",
    "| 2027-01-08 09:30:00.123456 | pass 12 | 51.6416 |",
    "; {"1234567890".repeat(9)}",
    ",1 2 3.4".repeat(9),
    "# 12345 67890 12345 67890 1.5",
  )

  expect read_lines([a1 + remark, a2 + remark]) == read_lines([a1, a2])
}

test "a refused line's remark names no satellite, and adds no long decimal to a stray's" {
  bad = with_bad_checksum(c1)
  reading = read_lines([a1, bad + each(" # see 1 40115U", " # was 14.85712345"), a2])
  expect reading == read_lines([a1, bad, a2]) and reading.records.size == 1
}

test "an element line doesn't vanish into a remark" {
  hidden = each(
    a2,
    collapsed(b1),
    as_html(a2),
    without_gaps(b1),
    a2[..20],
    b1[..30],
    b1.replace("27008.", "27008,"),
  )
  reading = read_lines([c1, c2 + each("<br>", "\",\"", " | ", " # and 3 more: ") + hidden])
  expect reading.records.is_empty()
  expect refusals(reading) is [(1, :partner_refused(2)), (2, :shares_line | :malformed(:checksum))]
}

test "two records aren't spliced across the lines in a remark" {
  hidden = "{a2}<br>{b1}"
  expect read_lines(["{a1}<br>{each(hidden, as_html(hidden))}", b2]).records.is_empty()
  expect read_lines([a1, "{c1}<br>{each(hidden, as_html(hidden))}", b2]).records.is_empty()
}

test "a line that begins in a remark doesn't vanish, wherever it's wrapped" (
  first: FirstLine,
  second: SecondLine,
) {
  for written in [encode.first_line(first), encode.second_line(second)] {
    whole = Text.from_latin1(written)
    for line in [whole, collapsed(edited(whole, 3, "   "))] {
      for before in ["<br>", " | WV-3: "] {
        for at in 1..line.size {
          expect not read_lines([c1, c2 + before + line[..at], line[at..]]).refusals.is_empty()
        }
      }
    }
  }
}

// Some spacing fits a line after each of these.
type Fitting = Damage
  where it is :intact | :collapsed | :bad_checksum | :out_of_range | :no_checksum

type Sample = Int where 0 <= it < 6
type Mark = Int where 0 <= it < 10
data Sent { sample: Sample, damage: Fitting, remark: (Mark, Text)? }
type Mail = List<Sent> where it.size <= 8

fn Sent.line(self) -> Text { @damage.of([a1, a2, b1, b2, c1, c2][@sample]) }

// With no point, it can't hold an element line or a long decimal. With no line break, it's all on
// its line.
fn Sent.after(self) -> Text {
  (mark, text) = @remark else return ""
  rest = text.replace(".", ":").replace("\n", " ").replace("\r", " ")
  "{Char("\"'`,;*|<(#"[mark])}{rest}"
}

test "a message is read as it would be without its remarks" (mail: Mail) {
  bare = mail.map(sent => sent.line()).join("\n")
  marked = mail.map(sent => sent.line() + sent.after()).join("\n")
  expect read(marked) == read(bare)
  expect read_unwrapped(marked) == read_unwrapped(bare)
}

test "a mark at any byte of a line is ignored with the rest just if what's before it fits" {
  line = each(samples.published)
  for text in [line, collapsed(line)] {
    for at in 1..=text.size {
      (start, marked) = (text[..at].trim_end(), "{text[..at]}*{text[at..]}")
      fits = (layouts.candidates(start).size > 0) catch _ { false }
      expect start_in(marked) == if fits { some(at) } else { none }
      if fits { expect read(marked) == read(start) }
    }
  }
}

// Ways to read a message in a test, and to look at a part of its answer.

import ./problem { Problem }
import ./reader
import ./reading { Reading, Refusal, Source }

pub fn read_message(message: Str, unwraps: Bool) -> Reading {
  if unwraps { reader.read_unwrapped(message) } else { reader.read(message) }
}

pub fn read_lines(lines: [Text], unwraps: Bool = false) -> Reading {
  read_message(lines.join("\n"), unwraps)
}

pub fn unwrap_lines(lines: [Text]) -> Reading { read_lines(lines, unwraps: true) }

// The line numbers of each record's line 1 and line 2.
pub fn pairs(reading: Reading) -> List<(Int, Int)> {
  reading.records.map(record => (Int(record.first.line_number), Int(record.second.line_number)))
}

// Each refusal's line number and reason.
pub fn refusals(reading: Reading) -> List<(Int, Problem)> {
  reading.refusals.map(refusal => (Int(refusal.line_number), refusal.problem))
}

pub fn refused_lines(reading: Reading) -> List<Int> { refusals(reading).map(each => each.0) }

fn sources(reading: Reading) -> List<Source> {
  reading.records.flat_map(record => [record.first, record.second])
}

// Each record's line 1 and line 2, in their columns.
pub fn restored(reading: Reading) -> List<Text> {
  sources(reading).map(source => Text.from_latin1(source.restored))
}

// Whether each of those counts as respaced.
pub fn respaced(reading: Reading) -> List<Bool> {
  sources(reading).map(source => source.was_respaced)
}

// A starting line, a byte and an ending line.
pub type At = (Int, Int, Int)

// Where each of those was.
pub fn places(reading: Reading) -> List<At> {
  sources(reading)
    .map(source => (Int(source.line_number), Int(source.first_byte), Int(source.last_line_number)))
}

// A refusal of a whole line of the message.
pub fn refused(line_number: Size, take problem: Problem) -> Refusal {
  Refusal { line_number, problem, first_byte: 1, last_line_number: line_number }
}

pub fn placed_refusals(reading: Reading) -> List<(At, Problem)> {
  reading.refusals.map(refusal => {
    at = (Int(refusal.line_number), Int(refusal.first_byte), Int(refusal.last_line_number))
    (at, refusal.problem)
  })
}

pub fn revolutions(reading: Reading) -> List<Int> {
  reading.records.map(record => Int(record.elements.second.revolution_number))
}

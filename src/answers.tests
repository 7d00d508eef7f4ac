// What a message gives, by line numbers, so that one test can cover both ways of reading it.

import ./problem { Problem }
import ./reader

pub data Answer { pairs: List<(Int, Int)>, refusals: List<(Int, Problem)> }

pub fn Answer.refused_lines(self) -> List<Int> { @refusals.map(refusal => refusal.0) }

pub fn answer_to(lines: [Text], unwraps: Bool) -> Answer {
  message = lines.join("\n")
  reading = if unwraps { reader.read_unwrapped(message) } else { reader.read(message) }
  Answer {
    pairs: reading.records.map(each => (Int(each.first.line_number), Int(each.second.line_number))),
    refusals: reading.refusals.map(each => (Int(each.line_number), each.problem)),
  }
}

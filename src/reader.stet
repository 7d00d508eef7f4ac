// Reads all the records in a message. It finds the element lines, examines each, pairs them,
// withdraws the pairs in doubt, and puts each line in a record or a refusal.

part proofs/reader

import ./doubts
import ./elements { Elements }
import ./email
import ./examined { Examined, are_mutual, are_numbered }
import ./found { Found, are_in_order }
import ./pairing { Partner }
import ./pieces
import ./problem { Problem }
import ./reading { Reading, Record, is_whole_line, refusal_at, source_of }
import ./restore { Restored }
import ./unwrap
import ./words

pub fn read(message: [u8]) -> Reading {
  spec arrived = email.element_lines(message)

  claim result.is_of(arrived)
  claim every record in result.records {
    is_whole_line(record.first, message) and is_whole_line(record.second, message)
  }

  reading_of(email.element_lines(message))
}

// Reads the message's pieces in place of its lines.
pub fn read_unwrapped(message: [u8]) -> Reading {
  claim result.is_of(unwrap.element_pieces(pieces.pieces_in(words.words_in(message))))

  all = words.words_in(message)
  cut = pieces.pieces_in(all)
  reading_of(unwrap.element_pieces(cut))
}

fn reading_of(arrived: [Found]) -> Reading {
  proved require are_in_order(arrived)
  claim result.is_of(arrived)

  lines = examined.examine_all(arrived)
  var partners = pairing.partners(lines.map(line => line.label))
  spec proposed = partners
  partners = doubts.without_doubtful_pairs(partners, lines)
  reading = sort_out(lines, partners)
  proof reading_is_right(reading, lines, proposed, partners, arrived)
  reading
}

// Puts each line in a record or a refusal.
fn sort_out(lines: [Examined], partners: [Partner]) -> Reading {
  proved require are_numbered(lines) and are_mutual(lines, partners)
  claim is_sorted_out(result, lines, partners, lines.size)

  var reading = Reading { records: [], refusals: [] }
  for index, line in lines {
    // Each line so far has been used once, but a record's line 2 waits for its line 1.
    invariant is_sorted_out(reading, lines, partners, index)

    spec before = reading
    if refusal_reason(line, partners[index], lines) is some(problem) {
      reading.refusals.push(refusal_at(line.found.place, problem))
    } else if partners[index] is :at(other) and record_of(line, lines[other]) is some(record) {
      reading.records.push(record)
    }

    // The search is much shorter with this step.
    proof one_more_is_sorted_out(before, reading, lines, partners, index)
  }

  reading
}

fn refusal_reason(line: Examined, partner: Partner, lines: [Examined]) -> Problem? {
  proved require if partner is :at(other) { other < lines.size }

  if line.outcome is :refused(problem) { return problem }
  if line.outcome is :inside { return none }

  match partner {
    :missing => :no_partner
    :unclear => :unclear_partner
    :at(other) if lines[other].outcome is not :sound(_) =>
      :partner_refused(lines[other].found.place.line_number)
    :at(_) => none
  }
}

// Returns none if the partners are the other way round, so that each pair gives one record.
fn record_of(first: Examined, second: Examined) -> Record? {
  proved require first.label?.satellite == second.label?.satellite

  :sound(Restored { line: first_line, values: :first(first_values) }) =
    first.outcome else return none
  :sound(Restored { line: second_line, values: :second(second_values) }) =
    second.outcome else return none

  Record {
    elements: Elements { first: first_values, second: second_values },
    first: source_of(first.found, first_line),
    second: source_of(second.found, second_line),
  }
}

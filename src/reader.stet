// Reads all the records in a message.

part proofs/reader

import ./blanks
import ./columns { Line }
import ./decode { Values }
import ./doubts { are_kept, is_in_doubt }
import ./elements { Elements }
import ./email
import ./examined {
  Examined, are_mutual, are_numbered, cover, has_satellite, index_of, is_sound_as, names, stand_for,
  values_of,
}
import ./found { Found, are_in_order }
import ./labels { Kind, Label, label_of }
import ./layouts
import ./pairing { Partner }
import ./pieces
import ./places { Place }
import ./problem { Problem }
import ./restore { Restored }
import ./unwrap
import ./words

// Where one of a record's lines came from: the message line where it starts, its first byte on that
// line, and the message line where it ends. All three are counted from 1.
pub data Source {
  line_number: Size,
  restored: Line,
  was_respaced: Bool,
  first_byte: Size,
  last_line_number: Size,
}

pub data Record { elements: Elements, first: Source, second: Source }

// Its place is given as a source's is.
pub data Refusal { line_number: Size, problem: Problem, first_byte: Size, last_line_number: Size }

// Each element line is in one record or one refusal. Both lists are in the order of the message,
// where a record counts as being at its line 1.
pub data Reading { records: List<Record>, refusals: List<Refusal> }

pub spec fn Source.place(self) -> Place {
  Place { line_number: @line_number, first_byte: @first_byte, last_line_number: @last_line_number }
}

pub spec fn Refusal.place(self) -> Place {
  Place { line_number: @line_number, first_byte: @first_byte, last_line_number: @last_line_number }
}

pub spec fn Source.position(self) -> Int { places.position(@line_number, @first_byte) }
pub spec fn Refusal.position(self) -> Int { places.position(@line_number, @first_byte) }

// The source is a line that arrived, with nothing but its blanks changed. It's sound and holds
// these values, and if its text was changed then no other spacing gives different ones.
spec fn is_faithful(source: Source, values: Values, arrived: [Found]) -> Bool {
  restore.is_sound(source.restored)
    and restore.values_in(source.restored) == values
    and any line in arrived {
      line.place == source.place()
        and values_of(line) == values
        and blanks.visible(source.restored) == blanks.visible(line.text)
        and layouts.could_have_been(source.restored, line.text)
        and source.was_respaced == (line.place.is_wrapped() or source.restored[..] != line.text)
        and (source.restored[..] == line.text or restore.has_no_other(line.text, values))
    }
}

// No line between the record's two names its satellite, even one that's refused.
spec fn reaches_across_none(record: Record, arrived: [Found]) -> Bool {
  (one, other) = (record.first.position(), record.second.position())
  every line in arrived {
    if min(one, other) < line.position() < max(one, other) {
      not names(line, record.elements.first.satellite)
    }
  }
}

pub spec fn Record.is_from(self, arrived: [Found]) -> Bool {
  is_faithful(@first, :first(@elements.first), arrived)
    and is_faithful(@second, :second(@elements.second), arrived)
    and reaches_across_none(self, arrived)
    and not is_in_doubt(@first.position(), @second.position(), arrived)
}

// How many times the line at this position is used, in records and refusals together.
pub spec fn Reading.uses_of(self, position: Int) -> Int {
  @records.count(record => record.first.position() == position)
    + @records.count(record => record.second.position() == position)
    + @refusals.count(refusal => refusal.position() == position)
}

// Whether both name the satellite, and no line between them does.
pub spec fn are_neighbors(earlier: Found, later: Found, satellite: Int, arrived: [Found]) -> Bool {
  earlier.position() < later.position()
    and names(earlier, satellite)
    and names(later, satellite)
    and every line in arrived {
      not (earlier.position() < line.position() < later.position() and names(line, satellite))
    }
}

// Whether the satellite's lines are all sound, and go 1 2 1 2 and so on.
pub spec fn takes_turns(satellite: Int, arrived: [Found]) -> Bool {
  every line in arrived {
    if names(line, satellite) {
      values_of(line) is not none
        and is_sound_as(line, :second) == any earlier in arrived {
          are_neighbors(earlier, line, satellite, arrived) and is_sound_as(earlier, :first)
        }
    }
  }
}

// Whether they're a sound line 1 and line 2 that are their satellite's only lines, or that are next
// to each other among lines that take turns.
pub spec fn belong_together(first: Found, second: Found, arrived: [Found]) -> Bool {
  some(:first(values)) = values_of(first) else return false
  satellite = values.satellite
  is_sound_as(second, :second)
    and ((every line in arrived { names(line, satellite) == (line == first or line == second) })
      or (are_neighbors(first, second, satellite, arrived) and takes_turns(satellite, arrived)))
}

pub spec fn has_every_pair(records: [Record], arrived: [Found]) -> Bool {
  every first in arrived {
    every second in arrived {
      if belong_together(first, second, arrived)
          and not is_in_doubt(first.position(), second.position(), arrived) {
        any record in records { record.is_on(first, second) }
      }
    }
  }
}

pub spec fn Record.is_on(self, first: Found, second: Found) -> Bool {
  @first.position() == first.position() and @second.position() == second.position()
}

// Each element line is used exactly once, and no other line is.
pub spec fn Reading.uses_each_of(self, arrived: [Found]) -> Bool {
  every place: Place {
    @uses_of(place.position()) == Int(any line in arrived { line.position() == place.position() })
  }
}

pub spec fn Reading.is_of(self, arrived: [Found]) -> Bool {
  (every record in @records { record.is_from(arrived) })
    and (every refusal in @refusals {
      any line in arrived { line.place == refusal.place() }
    })
    and @uses_each_of(arrived)
    and has_every_pair(@records, arrived)
}

// The source is one of the message's lines up to any remark, with nothing but its blanks changed.
spec fn is_whole_line(source: Source, message: [u8]) -> Bool {
  source.place() == places.whole_line(source.line_number)
    and email.is_line_of(source.restored, source.line_number, message)
}

pub fn read(message: [u8]) -> Reading {
  spec arrived = email.element_lines(message)

  claim result.is_of(arrived)
  claim every record in result.records {
    is_whole_line(record.first, message) and is_whole_line(record.second, message)
  }

  reading_of(email.element_lines(message))
}

// Reads the message's pieces in place of its lines.
pub fn read_unwrapped(message: [u8]) -> Reading {
  claim result.is_of(unwrap.element_pieces(pieces.pieces_in(words.words_in(message))))

  all = words.words_in(message)
  cut = pieces.pieces_in(all)
  reading_of(unwrap.element_pieces(cut))
}

fn reading_of(arrived: [Found]) -> Reading {
  proved require are_in_order(arrived)
  claim result.is_of(arrived)

  lines = examined.examine_all(arrived)
  var partners = pairing.partners(lines.map(line => line.label))
  spec proposed = partners
  partners = doubts.without_doubtful_pairs(partners, lines)
  reading = sort_out(lines, partners)
  proof reading_is_right(reading, lines, proposed, partners, arrived)
  reading
}

// Puts each line in a record or a refusal.
fn sort_out(lines: [Examined], partners: [Partner]) -> Reading {
  proved require are_numbered(lines) and are_mutual(lines, partners)
  claim is_sorted_out(result, lines, partners, lines.size)

  var reading = Reading { records: [], refusals: [] }
  for index, line in lines {
    // Each line so far has been used once, but a record's line 2 waits for its line 1.
    invariant is_sorted_out(reading, lines, partners, index)

    spec before = reading
    if refusal_reason(line, partners[index], lines) is some(problem) {
      reading.refusals.push(refusal_at(line.found.place, problem))
    } else if partners[index] is :at(other) and record_of(line, lines[other]) is some(record) {
      reading.records.push(record)
    }

    // The search is much shorter with this step.
    proof one_more_is_sorted_out(before, reading, lines, partners, index)
  }

  reading
}

fn refusal_reason(line: Examined, partner: Partner, lines: [Examined]) -> Problem? {
  proved require if partner is :at(other) { other < lines.size }

  if line.outcome is :refused(problem) { return problem }
  if line.outcome is :inside { return none }

  match partner {
    :missing => :no_partner
    :unclear => :unclear_partner
    :at(other) if lines[other].outcome is not :sound(_) =>
      :partner_refused(lines[other].found.place.line_number)
    :at(_) => none
  }
}

// Returns none if the partners are the other way round, so that each pair gives one record.
fn record_of(first: Examined, second: Examined) -> Record? {
  proved require first.label?.satellite == second.label?.satellite

  :sound(Restored { line: first_line, values: :first(first_values) }) =
    first.outcome else return none
  :sound(Restored { line: second_line, values: :second(second_values) }) =
    second.outcome else return none

  Record {
    elements: Elements { first: first_values, second: second_values },
    first: source(first.found, first_line),
    second: source(second.found, second_line),
  }
}

fn source(found: Found, restored: Line) -> Source {
  Place { line_number, first_byte, last_line_number } = found.place
  was_respaced = found.place.is_wrapped() or found.text != restored[..]
  Source { line_number, restored, was_respaced, first_byte, last_line_number }
}

fn refusal_at(place: Place, take problem: Problem) -> Refusal {
  Place { line_number, first_byte, last_line_number } = place
  Refusal { line_number, problem, first_byte, last_line_number }
}

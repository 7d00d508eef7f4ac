// Reads all the records in a message.

import ./columns { Line, without_spaces }
import ./decode { Values }
import ./elements { Elements }
import ./email { Found }
import ./labels { Label }
import ./pairing { Partner }
import ./problem { Problem }
import ./restore { Restored }

// Where one of a record's lines came from. Lines are counted from 1.
pub data Source { line_number: Size, restored: Line, was_respaced: Bool }

pub data Record { elements: Elements, first: Source, second: Source }
pub data Refusal { line_number: Size, problem: Problem }

// Each element line is in one record or one refusal. Both lists are in the order of the message,
// where a record counts as being at its line 1.
pub data Reading { records: List<Record>, refusals: List<Refusal> }

type Outcome =
  | sound(Restored)
  | refused(Problem)
  // It begins inside a line that's refused. It only takes part in pairing, to keep its place.
  | inside(Label)

type Examined { found: Found, outcome: Outcome }
  claim if @outcome is :sound(restored) {
    without_spaces(restored.line) == without_spaces(@found.text)
      and restore.has_right_checksum(restored.line)
      and restore.values_in(restored.line) == restored.values
  }

// The source is one of these lines with nothing but its spacing changed. It passes its checksum,
// and holds these values.
spec fn is_faithful(source: Source, values: Values, lines: [Found]) -> Bool {
  restore.has_right_checksum(source.restored)
    and restore.values_in(source.restored) == values
    and any line in lines {
      line.line_number == source.line_number
        and without_spaces(line.text) == without_spaces(source.restored)
    }
}

spec fn Record.is_from(self, lines: [Found]) -> Bool {
  is_faithful(@first, :first(@elements.first), lines)
    and is_faithful(@second, :second(@elements.second), lines)
}

pub fn read(message: [u8]) -> Reading {
  spec arrived = email.element_lines(message)

  claim every record in result.records { record.is_from(arrived) }

  var lines = List<Examined>()
  for found in take email.element_lines(message) {
    invariant every line in lines { line.outcome is :inside(_) or arrived.has(line.found) }

    examine(found, edit lines)
  }

  partners = pairing.partners(lines.map(line => line.label()))
  var reading = Reading { records: [], refusals: [] }
  for index, line in lines {
    if refusal_reason(line, partners[index], lines) is some(problem) {
      reading.refusals.push(Refusal { line_number: line.found.line_number, problem })
    } else if partners[index] is :at(other) and record_of(line, lines[other]) is some(record) {
      reading.records.push(record)
    }
  }

  reading
}

fn examine(take found: Found, edit lines: List<Examined>) {
  restored = restore.restore(found.text) catch problem {
    inside = labels.later(found.text)
    place = Found { line_number: found.line_number, text: [] }
    lines.push(Examined {
      found,
      outcome: :refused(if inside.is_empty() { problem } else { :shares_line }),
    })

    for label in inside {
      lines.push(Examined { found: place, outcome: :inside(label) })
    }

    return
  }

  lines.push(Examined { found, outcome: :sound(restored) })
}

fn Examined.label(self) -> Label? {
  match @outcome {
    :sound(Restored { values: :first(values), .. }) => Label {
      kind: :first,
      satellite: values.satellite,
    }
    :sound(Restored { values: :second(values), .. }) => Label {
      kind: :second,
      satellite: values.satellite,
    }
    :refused(_) => labels.leading(@found.text)
    :inside(label) => label
  }
}

fn refusal_reason(line: Examined, partner: Partner, lines: [Examined]) -> Problem? {
  proved require if partner is :at(other) { other < lines.size }

  if line.outcome is :refused(problem) { return problem }
  if line.outcome is :inside(_) { return none }

  match partner {
    :missing => :no_partner
    :unclear => :unclear_partner
    :at(other) if lines[other].outcome is not :sound(_) =>
      :partner_refused(lines[other].found.line_number)
    :at(_) => none
  }
}

// Returns none if the partners are the other way round, so that each pair gives one record.
fn record_of(first: Examined, second: Examined) -> Record? {
  proved require first.label()?.satellite == second.label()?.satellite

  :sound(Restored { line: first_line, values: :first(first_values) }) =
    first.outcome else return none
  :sound(Restored { line: second_line, values: :second(second_values) }) =
    second.outcome else return none

  Record {
    elements: Elements { first: first_values, second: second_values },
    first: source(first.found, first_line),
    second: source(second.found, second_line),
  }
}

fn source(found: Found, restored: Line) -> Source {
  Source { line_number: found.line_number, restored, was_respaced: found.text != restored[..] }
}

// Why what holds of the examined lines and their partners holds of the message.

part of reader

import ../blanks
import ../decode { Values }
import ../doubts { are_kept, is_in_doubt }
import ../examined { cover, has_satellite, index_of, is_sound_as, names, stand_for, values_of }
import ../labels { Kind, Label, label_of }
import ../places { Place }
import ../reading {
  Source, are_neighbors, belong_together, has_every_pair, is_faithful, takes_turns,
}

// Whether this is a sound line 1 or line 2 whose partner is sound too.
spec fn is_paired_as(kind: Kind, index: Int, lines: [Examined], partners: [Partner]) -> Bool {
  0 <= index < min(lines.size, partners.size)
    and lines[index].outcome is :sound(_)
    and lines[index].label?.kind == kind
    and partners[index] is :at(other)
    and other < lines.size
    and lines[other].outcome is :sound(_)
}

spec fn is_source_of(source: Source, values: Values, line: Examined) -> Bool {
  line.outcome is :sound(restored)
    and restored.values == values
    and source.restored == restored.line
    and source.place() == line.found.place
    and source.was_respaced
      == (line.found.place.is_wrapped() or source.restored[..] != line.found.text)
}

spec fn is_record_at(record: Record, index: Int, lines: [Examined], partners: [Partner]) -> Bool {
  is_paired_as(:first, index, lines, partners)
    and partners[index] is :at(other)
    and is_source_of(record.first, :first(record.elements.first), lines[index])
    and is_source_of(record.second, :second(record.elements.second), lines[other])
}

// A record's line 2 is used when its line 1 is.
spec fn turn_of(index: Int, lines: [Examined], partners: [Partner]) -> Int {
  if is_paired_as(:second, index, lines, partners) and partners[index] is :at(other) {
    other
  } else {
    index
  }
}

// Whether the reading has just the records and refusals of the first `done` lines.
spec fn is_sorted_out(reading: Reading, lines: [Examined], partners: [Partner], done: Int) -> Bool {
  (every record in reading.records {
    any index in 0..done { is_record_at(record, index, lines, partners) }
  })
    and (every refusal in reading.refusals {
      any line in lines { line.found.place == refusal.place() }
    })
    and (every index in 0..done {
      if is_paired_as(:first, index, lines, partners) {
        any record in reading.records { is_record_at(record, index, lines, partners) }
      }
    })
    and (every index, line in lines {
      line.outcome is :inside
        or reading.uses_of(line.found.position()) == Int(turn_of(index, lines, partners) < done)
    })
    and every place: Place {
      reading.uses_of(place.position()) == 0
        or any line in lines { line.found.position() == place.position() }
    }
}

proof fn one_more_is_sorted_out(
  before: Reading,
  after: Reading,
  lines: [Examined],
  partners: [Partner],
  index: Int,
) {
  require are_numbered(lines), are_mutual(lines, partners), 0 <= index < lines.size
  require is_sorted_out(before, lines, partners, index)
  require if is_paired_as(:first, index, lines, partners) {
    after.records.last() is some(record)
      and is_record_at(record, index, lines, partners)
      and identical(after.records, before.records + [record])
      and identical(after.refusals, before.refusals)
  } else if lines[index].outcome is :inside or is_paired_as(:second, index, lines, partners) {
    identical(after, before)
  } else {
    after.refusals.last() is some(refusal)
      and refusal.place() == lines[index].found.place
      and identical(after.refusals, before.refusals + [refusal])
      and identical(after.records, before.records)
  }

  claim is_sorted_out(after, lines, partners, index + 1)

  prove every at, line in lines {
    line.outcome is :inside
      or after.uses_of(line.found.position())
        == before.uses_of(line.found.position()) + Int(turn_of(at, lines, partners) == index)
  }
}

spec fn labels_of(lines: [Examined]) -> [Label?] { lines.map(line => line.label) }

spec fn are_settled(lines: [Examined], partners: [Partner]) -> Bool {
  partners.size == lines.size
    and every index in 0..lines.size { pairing.is_settled(partners, labels_of(lines), index) }
}

proof fn source_is_faithful(source: Source, values: Values, line: Examined, arrived: [Found]) {
  require is_source_of(source, values, line), arrived.has(line.found)
  claim is_faithful(source, values, arrived)

  blanks.spaces_are_blanks(line.found.text)
}

proof fn reading_is_right(
  reading: Reading,
  lines: [Examined],
  proposed: [Partner],
  partners: [Partner],
  arrived: [Found],
) {
  require are_in_order(arrived), stand_for(lines, arrived)
  require are_settled(lines, proposed), are_kept(partners, proposed, lines)
  require is_sorted_out(reading, lines, partners, lines.size)
  claim every record in reading.records { record.is_from(arrived) }
  claim has_every_pair(reading.records, arrived)

  prove every record in reading.records {
    every index in 0..lines.size {
      if is_record_at(record, index, lines, partners) { record.is_from(arrived) }
    }
  } by {
    record_is_faithful(record, index, lines, proposed, partners, arrived)
  }

  prove every first in arrived {
    every second in arrived {
      if belong_together(first, second, arrived)
          and not is_in_doubt(first.position(), second.position(), arrived) {
        any record in reading.records { record.is_on(first, second) }
      }
    }
  } by {
    pair_is_returned(first, second, reading.records, lines, proposed, partners, arrived)
  }
}

proof fn record_is_faithful(
  record: Record,
  index: Int,
  lines: [Examined],
  proposed: [Partner],
  partners: [Partner],
  arrived: [Found],
) {
  require are_in_order(arrived), stand_for(lines, arrived)
  require are_settled(lines, proposed), are_kept(partners, proposed, lines)
  require is_record_at(record, index, lines, partners)
  claim record.is_from(arrived)

  if partners[index] is :at(other) {
    source_is_faithful(record.first, :first(record.elements.first), lines[index], arrived)
    source_is_faithful(record.second, :second(record.elements.second), lines[other], arrived)
    prove pairing.is_settled(proposed, labels_of(lines), index)
    doubts.doubts_agree(index, other, lines, arrived)
    neighbors_stay_neighbors(
      lines,
      arrived,
      min(index, other),
      max(index, other),
      record.elements.first.satellite,
    )
  }
}

// Two sound lines are neighbors among the examined lines just if they are in the message.
proof fn neighbors_stay_neighbors(
  lines: [Examined],
  arrived: [Found],
  earlier: Int,
  later: Int,
  satellite: Int,
) {
  require stand_for(lines, arrived), 0 <= earlier < lines.size, 0 <= later < lines.size
  require lines[earlier].outcome is :sound(_), lines[later].outcome is :sound(_)
  require has_satellite(lines[earlier], satellite), has_satellite(lines[later], satellite)
  claim pairing.are_neighbors(labels_of(lines), earlier, later)
    == are_neighbors(lines[earlier].found, lines[later].found, satellite, arrived)
}

proof fn pair_is_returned(
  first: Found,
  second: Found,
  records: [Record],
  lines: [Examined],
  proposed: [Partner],
  partners: [Partner],
  arrived: [Found],
) {
  require are_in_order(arrived), stand_for(lines, arrived)
  require are_settled(lines, proposed), are_kept(partners, proposed, lines)
  require not is_in_doubt(first.position(), second.position(), arrived)
  require arrived.has(first), arrived.has(second), belong_together(first, second, arrived)
  require every index in 0..lines.size {
    if is_paired_as(:first, index, lines, partners) {
      any record in records { is_record_at(record, index, lines, partners) }
    }
  }

  claim any record in records { record.is_on(first, second) }

  satellite = if values_of(first) is some(values) { label_of(values).satellite } else { 0 }

  prove cover(lines, first) and cover(lines, second)

  one = index_of(first, lines, arrived)
  other = index_of(second, lines, arrived)
  prove lines[one].found == first and lines[other].found == second
  prove lines[one].outcome is :sound(_) and lines[other].outcome is :sound(_)
  prove has_satellite(lines[one], satellite) and has_satellite(lines[other], satellite)
  prove every line in lines {
    if has_satellite(line, satellite) { names(line.found, satellite) and line.outcome is :sound(_) }
  }

  neighbors_stay_neighbors(lines, arrived, one, other, satellite)
  if every line in arrived { names(line, satellite) == (line == first or line == second) } {
    prove pairing.are_alone(labels_of(lines), min(one, other), max(one, other))
  } else {
    turns_stay_turns(lines, arrived, satellite)
  }

  prove pairing.must_pair(labels_of(lines), min(one, other), max(one, other))
  prove pairing.is_settled(proposed, labels_of(lines), min(one, other))
  prove is_paired_as(:first, one, lines, proposed)
  doubts.doubts_agree(one, other, lines, arrived)
  prove is_paired_as(:first, one, lines, partners)
}

spec fn follows_a_first(lines: [Examined], later: Int) -> Bool {
  any earlier in 0..later {
    pairing.are_neighbors(labels_of(lines), earlier, later)
      and pairing.is_kind(labels_of(lines), earlier, :first)
  }
}

proof fn turns_stay_turns(lines: [Examined], arrived: [Found], satellite: Int) {
  require stand_for(lines, arrived), takes_turns(satellite, arrived)
  claim pairing.takes_turns(labels_of(lines), satellite)

  prove every later in 0..lines.size {
    if has_satellite(lines[later], satellite) {
      pairing.is_kind(labels_of(lines), later, :second) == follows_a_first(lines, later)
    }
  } by {
    line_takes_its_turn(lines, arrived, satellite, later)
  }
}

proof fn line_takes_its_turn(lines: [Examined], arrived: [Found], satellite: Int, later: Int) {
  require stand_for(lines, arrived), takes_turns(satellite, arrived)
  require 0 <= later < lines.size, has_satellite(lines[later], satellite)
  claim pairing.is_kind(labels_of(lines), later, :second) == follows_a_first(lines, later)

  line = lines[later].found
  prove every each in lines {
    if has_satellite(each, satellite) { each.outcome is :sound(_) }
  }

  prove arrived.has(line) and names(line, satellite)
  prove pairing.is_kind(labels_of(lines), later, :second) == is_sound_as(line, :second)
  if arrived.first_where(
    each => are_neighbors(each, line, satellite, arrived) and is_sound_as(each, :first)
  ) is some(found) {
    at = index_of(found, lines, arrived)
    prove has_satellite(lines[at], satellite)
    neighbors_stay_neighbors(lines, arrived, at, later, satellite)
    prove pairing.are_neighbors(labels_of(lines), at, later)
    prove pairing.is_kind(labels_of(lines), at, :first)
    prove follows_a_first(lines, later)
  } else {
    prove not is_sound_as(line, :second)
    prove every earlier in 0..later {
      if pairing.are_neighbors(labels_of(lines), earlier, later) {
        not pairing.is_kind(labels_of(lines), earlier, :first)
      }
    } by {
      prove has_satellite(lines[earlier], satellite) and arrived.has(lines[earlier].found)
      neighbors_stay_neighbors(lines, arrived, earlier, later, satellite)
    }
  }
}

// How the examined lines stand for those that arrived.

part of examined

import ../pairing { Partner }

pub spec fn has_satellite(line: Examined, satellite: Int) -> Bool {
  line.label is some(label) and label.satellite == satellite
}

// Whether they're in order, and only one that's inside another has the same position.
pub spec fn are_numbered(lines: [Examined]) -> Bool {
  every later in 0..lines.size {
    every earlier in 0..later {
      lines[earlier].found.position() + Int(lines[later].outcome is not :inside)
        <= lines[later].found.position()
    }
  }
}

// Whether they have the found line once, and just the labels of the satellites that it names.
pub spec fn cover(lines: [Examined], found: Found) -> Bool {
  (any line in lines { line.found == found and line.outcome is not :inside })
    and every satellite: Int {
      names(found, satellite)
        == any line in lines { line.found == found and has_satellite(line, satellite) }
    }
}

pub spec fn stand_for(lines: [Examined], arrived: [Found]) -> Bool {
  are_numbered(lines)
    and (every line in lines { arrived.has(line.found) })
    and every found in arrived { cover(lines, found) }
}

// Whether `after` is `before` and then the found line, followed by any that are inside it.
spec fn adds(found: Found, before: [Examined], after: [Examined]) -> Bool {
  before.size < after.size
    and (every at in 0..before.size { identical(after[at], before[at]) })
    and (every at in before.size..after.size {
      after[at].found == found and (after[at].outcome is :inside) == (at > before.size)
    })
    and every satellite: Int {
      names(found, satellite)
        == any at in before.size..after.size { has_satellite(after[at], satellite) }
    }
}

proof fn one_more_is_examined(before: [Examined], after: [Examined], arrived: [Found], done: Int) {
  require are_in_order(arrived), 0 <= done < arrived.size
  require stand_for(before, arrived[..done]), adds(arrived[done], before, after)
  claim stand_for(after, arrived[..done + 1])

  prove every line in before { line.found.position() < arrived[done].position() }
  prove after[before.size].found == arrived[done]
}

pub spec fn are_mutual(lines: [Examined], partners: [Partner]) -> Bool {
  partners.size == lines.size and every index, partner in partners {
    if partner is :at(other) {
      other < lines.size
        and partners[other] is :at(back)
        and back == index
        and lines[other].label?.satellite == lines[index].label?.satellite
        and lines[other].label?.kind != lines[index].label?.kind
    }
  }
}

// Where a sound line is among the examined ones.
pub spec fn index_of(found: Found, lines: [Examined], arrived: [Found]) -> Int {
  claim if stand_for(lines, arrived) and arrived.has(found) and values_of(found) is some(values) {
    0 <= result < lines.size
      and lines[result].found == found
      and lines[result].outcome is :sound(_)
      and lines[result].label == label_of(values)
  }

  lines.find_where(line => line.found == found) else 0
}

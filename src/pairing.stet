// Decides which line 2 belongs to which line 1. Line 2 has no epoch, so between two records of one
// satellite only their order can tell, and a wrong pair would be a plausible but false orbit.

part proofs/pairing

import ./elements { SatelliteNumber }
import ./labels { Kind, Label }

pub type Partner = at(Size) | missing | unclear

pub spec fn names(labels: [Label?], index: Int, satellite: Int) -> Bool {
  0 <= index < labels.size and labels[index] is some(label) and label.satellite == satellite
}

pub spec fn is_kind(labels: [Label?], index: Int, kind: Kind) -> Bool {
  0 <= index < labels.size and labels[index] is some(label) and label.kind == kind
}

// Whether these are two lines of one satellite, with none of its others between them.
pub spec fn are_neighbors(labels: [Label?], earlier: Int, later: Int) -> Bool {
  0 <= earlier < later < labels.size
    and labels[earlier] is some(label)
    and names(labels, later, label.satellite)
    and every index in earlier + 1..later { not names(labels, index, label.satellite) }
}

// Whether these are their satellite's only two lines.
pub spec fn are_alone(labels: [Label?], earlier: Int, later: Int) -> Bool {
  0 <= earlier < later < labels.size
    and labels[earlier] is some(label)
    and every index in 0..labels.size {
      names(labels, index, label.satellite) == (index == earlier or index == later)
    }
}

// Whether the satellite's lines go 1 2 1 2, and so on.
pub spec fn takes_turns(labels: [Label?], satellite: Int) -> Bool {
  every later in 0..labels.size {
    if names(labels, later, satellite) {
      is_kind(labels, later, :second) == any earlier in 0..later {
        are_neighbors(labels, earlier, later) and is_kind(labels, earlier, :first)
      }
    }
  }
}

// Whether they're a line 1 and a line 2 of one satellite, and no line of it is a rival to either.
pub spec fn may_pair(labels: [Label?], earlier: Int, later: Int) -> Bool {
  are_neighbors(labels, earlier, later)
    and labels[earlier]?.kind != labels[later]?.kind
    and (are_alone(labels, earlier, later) or has_no_rival(labels, earlier, later))
    and labels[earlier] is some(label)
    and keeps_rank(labels, earlier, label.satellite)
}

pub spec fn has_no_rival(labels: [Label?], earlier: Int, later: Int) -> Bool {
  is_kind(labels, earlier, :first) and every rival in 0..labels.size {
    not (are_neighbors(labels, rival, earlier) and is_kind(labels, rival, :first))
      and not (are_neighbors(labels, later, rival) and is_kind(labels, rival, :second))
  }
}

// Whether they plainly belong together.
pub spec fn must_pair(labels: [Label?], earlier: Int, later: Int) -> Bool {
  are_neighbors(labels, earlier, later)
    and labels[earlier] is some(label)
    and labels[later]?.kind != label.kind
    and (are_alone(labels, earlier, later)
      or (label.kind == :first and takes_turns(labels, label.satellite)))
}

// How many lines before `end` are of this kind and satellite.
pub spec fn count_before(labels: [Label?], end: Int, kind: Kind, satellite: Int) -> Int {
  decreases end

  if end <= 0 { return 0 }
  count_before(labels, end - 1, kind, satellite)
    + Int(names(labels, end - 1, satellite) and is_kind(labels, end - 1, kind))
}

// If a satellite has as many of each line, nothing need be lost, and its nth line 1 belongs to its
// nth line 2. So a pair has to have as many of each before it.
pub spec fn keeps_rank(labels: [Label?], earlier: Int, satellite: Int) -> Bool {
  is_even(labels, earlier, satellite) or not is_even(labels, labels.size, satellite)
}

pub spec fn is_even(labels: [Label?], end: Int, satellite: Int) -> Bool {
  count_before(labels, end, :first, satellite) == count_before(labels, end, :second, satellite)
}

// Whether this line has a partner if it must, and only if it may, and is its partner's partner.
pub spec fn is_settled(found: [Partner], labels: [Label?], index: Int) -> Bool {
  0 <= index < found.size
    and (every later in 0..labels.size {
      if must_pair(labels, index, later) { found[index] is :at(other) and other == later }
    })
    and if found[index] is :at(other) {
      other < found.size
        and found[other] is :at(back)
        and back == index
        and (may_pair(labels, index, other) or may_pair(labels, other, index))
    }
}

// Returns each line's partner. A damaged line takes part too, so that it keeps its place.
pub fn partners(labels: [Label?]) -> List<Partner> {
  claim result.size == labels.size
  claim every index in 0..labels.size { is_settled(result, labels, index) }

  var found = List.filled(labels.size, Partner.missing)
  groups = by_satellite(labels)
  for _, members in groups {
    invariant found.size == labels.size
    invariant every index, label in labels {
      if label is some(known) and not _rest.has(known.satellite) {
        is_settled(found, labels, index)
      } else {
        found[index] == :missing
      }
    }

    pair_up(members, labels, edit found)
  }

  found
}

fn by_satellite(labels: [Label?]) -> Map<SatelliteNumber, List<Size>> {
  claim every satellite, members in result {
    members.size > 0 and is_group(members, labels, satellite)
  }

  claim every label in labels {
    if label is some(known) { result.has(known.satellite) }
  }

  var groups = Map<SatelliteNumber, List<Size>>()
  for index, label in labels {
    invariant every satellite, members in groups {
      members.size > 0 and is_group(members, labels[..index], satellite)
    }

    invariant every done in labels[..index] {
      if done is some(known) { groups.has(known.satellite) }
    }

    if label?.satellite is some(satellite) { groups.get_or_insert(satellite, []).push(index) }
  }

  groups
}

// Finds the partners of one satellite's lines.
fn pair_up(members: [Size], labels: [Label?], edit found: List<Partner>) {
  spec satellite = satellite_of(members, labels)

  proved require members.size > 0
    and is_group(members, labels, satellite)
    and found.size == labels.size
  proved require every index in members { found[index] == :missing }
  claim found.size == labels.size
  claim every index in 0..labels.size {
    if names(labels, index, satellite) {
      is_settled(found, labels, index)
    } else {
      found[index] == (old found)[index]
    }
  }

  kinds = members.map(index => (labels[index] else panic("it has a satellite")).kind)
  if not kinds.has(:first) or not kinds.has(:second) { return }

  for done, index in members {
    invariant every each in members { found[each] is not :at(_) }

    found[index] = :unclear
  }

  starts = pair_starts(kinds)
  for done, at in starts {
    invariant every each in 0..labels.size {
      names(labels, each, satellite) or found[each] == (old found)[each]
    }

    invariant are_paired(found, members, starts[..done])

    found[members[at]] = :at(members[at + 1])
    found[members[at + 1]] = :at(members[at])
  }

  prove every at in 0..members.size { is_settled(found, labels, members[at]) } by {
    member_is_settled(found, members, labels, satellite, kinds, starts, at)
  }
}

// Takes one satellite's lines in order, and returns the position of each that pairs with the next.
fn pair_starts(kinds: [Kind]) -> List<Size> {
  claim are_right_starts(result, kinds)

  // With nothing else to pair with, the order doesn't matter.
  if kinds.size == 2 and kinds[0] != kinds[1] { return [0] }

  leads = leads_of(kinds)
  proof turns_leave_no_surplus(kinds, kinds.size)

  var starts = List<Size>()
  var start: Size = 0
  for end in 1..kinds.size + 1 {
    invariant if alternate(kinds) {
      if end <= kinds.size {
        start == 0
      } else {
        every at in 0..kinds.size - 1 { kinds[at] != :first or starts.has(at) }
      }
    }

    if end < kinds.size and kinds[end] != kinds[end - 1] { continue }

    // The kinds alternate from start to end. As 2 1 2 1, they could be records written backward.
    may_be_backward = kinds[start] == :second and kinds[end - 1] == :first
    if not may_be_backward {
      for at in start..end - 1 {
        invariant every done in start..at {
          not is_lone_pair(kinds, done) or may_lag(leads, done) or starts.has(done)
        }

        if is_lone_pair(kinds, at) and not may_lag(leads, at) { starts.push(at) }
      }
    }

    start = end
  }

  starts
}

// Returns whether a line 1 and a line 2 are here, with no rival on either side.
fn is_lone_pair(kinds: [Kind], at: Size) -> Bool {
  kinds.get(at) == :first
    and kinds.get(at + 1) == :second
    and kinds.get(at - 1) != :first
    and kinds.get(at + 2) != :second
}

// Returns how far the line 1s are ahead of the line 2s before each line, and after the last.
fn leads_of(kinds: [Kind]) -> List<Int> {
  claim result.size == kinds.size + 1 and every at, lead in result { lead == surplus(kinds, at) }

  var leads: List<Int> = [0]
  for at, kind in kinds {
    leads.push(leads[at] + if kind == :first { 1 } else { -1 })
  }

  leads
}

// Spare lines before a pair may belong with spare lines of the other kind after it. Then one kind
// lags behind, as in 1a 1b 2a 1c 2b 1d 2c 2d, and neighbors are of different records.
fn may_lag(leads: [Int], at: Size) -> Bool {
  proved require at < leads.size

  (before, in_all) = (leads[at], leads[leads.size - 1])
  if before > 0 { in_all < before } else { before < 0 and in_all > before }
}

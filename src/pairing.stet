// Decides which line 2 belongs to which line 1. Line 2 has no epoch, so between two records of one
// satellite only their order can tell, and a wrong pair would be a plausible but false orbit.

import ./elements { SatelliteNumber }
import ./labels { Kind, Label }

pub type Partner = at(Size) | missing | unclear

// Every partner is a line of the other kind that names the same satellite.
pub spec fn are_sound(found: [Partner], labels: [Label?]) -> Bool {
  found.size == labels.size and every index, partner in found {
    if partner is :at(other) {
      other < labels.size
        and labels[other]?.satellite == labels[index]?.satellite
        and labels[other]?.kind != labels[index]?.kind
    }
  }
}

// Returns each line's partner. A damaged line takes part too, so that it keeps its place.
pub fn partners(labels: [Label?]) -> List<Partner> {
  claim are_sound(result, labels)

  var found = List.filled(labels.size, Partner.missing)
  for _, members in by_satellite(labels) {
    kinds = members.map(index => (labels[index] else panic("it has a satellite")).kind)
    if not kinds.has(:first) or not kinds.has(:second) { continue }

    for index in members { found[index] = :unclear }
    for at in pair_starts(kinds) {
      found[members[at]] = :at(members[at + 1])
      found[members[at + 1]] = :at(members[at])
    }
  }

  found
}

fn by_satellite(labels: [Label?]) -> Map<SatelliteNumber, List<Size>> {
  claim every satellite, members in result {
    every index in members {
      index < labels.size and labels[index]?.satellite == satellite
    }
  }

  var groups = Map<SatelliteNumber, List<Size>>()
  for index, label in labels {
    if label?.satellite is some(satellite) { groups.get_or_insert(satellite, []).push(index) }
  }

  groups
}

// Takes one satellite's lines in order, and returns the position of each that pairs with the next.
fn pair_starts(kinds: [Kind]) -> List<Size> {
  claim every at in result { at + 1 < kinds.size and kinds[at] != kinds[at + 1] }

  // With nothing else to pair with, the order doesn't matter.
  if kinds.size == 2 and kinds[0] != kinds[1] { return [0] }

  var starts = List<Size>()
  var start: Size = 0
  for end in 1..kinds.size + 1 {
    if end < kinds.size and kinds[end] != kinds[end - 1] { continue }

    // The kinds alternate from start to end. As 2 1 2 1, they could be records written backward.
    may_be_backward = kinds[start] == :second and kinds[end - 1] == :first
    if not may_be_backward {
      for at in start..end - 1 {
        if is_lone_pair(kinds, at) { starts.push(at) }
      }
    }

    start = end
  }

  starts
}

// Returns whether a line 1 and a line 2 are here, with no rival on either side.
fn is_lone_pair(kinds: [Kind], at: Size) -> Bool {
  kinds.get(at) == :first
    and kinds.get(at + 1) == :second
    and kinds.get(at - 1) != :first
    and kinds.get(at + 2) != :second
}

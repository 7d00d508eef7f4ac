// Why what holds of one satellite's lines in order holds of the whole message.

part of pairing

// Whether these are the positions of all the satellite's lines, in order.
spec fn is_group(members: [Size], labels: [Label?], satellite: Int) -> Bool {
  (every index in members { names(labels, index, satellite) })
    and (every index in 0..labels.size {
      if names(labels, index, satellite) { members.has(index) }
    })
    and every later in 0..members.size {
      every earlier in 0..later { members[earlier] < members[later] }
    }
}

spec fn is_place_in(members: [Size], at: Int, index: Int) -> Bool {
  0 <= at < members.size and members[at] == index
}

proof fn neighbors_are_adjacent(members: [Size], labels: [Label?], satellite: Int, at: Int) {
  require is_group(members, labels, satellite), 0 <= at < members.size
  claim every other in 0..labels.size {
    are_neighbors(labels, members[at], other) == is_place_in(members, at + 1, other)
  }

  claim every other in 0..labels.size {
    are_neighbors(labels, other, members[at]) == is_place_in(members, at - 1, other)
  }
}

proof fn group_takes_turns(members: [Size], labels: [Label?], satellite: Int, kinds: [Kind]) {
  require is_group(members, labels, satellite), members.size > 0, kinds.size == members.size
  require every at, index in members { is_kind(labels, index, kinds[at]) }
  claim if takes_turns(labels, satellite) { alternate(kinds) }
}

spec fn satellite_of(members: [Size], labels: [Label?]) -> Int {
  if members.size > 0 and members[0] < labels.size and labels[members[0]] is some(label) {
    label.satellite
  } else {
    0
  }
}

// Whether the members that have partners are those at the starts, and the ones after them.
spec fn are_paired(found: [Partner], members: [Size], starts: [Size]) -> Bool {
  every at, index in members {
    index < found.size
      and if any start in starts { start == at } {
        found[index] is :at(other) and is_place_in(members, at + 1, other)
      } else if any start in starts { start + 1 == at } {
        found[index] is :at(other) and is_place_in(members, at - 1, other)
      } else {
        found[index] is not :at(_)
      }
  }
}

proof fn start_may_pair(members: [Size], labels: [Label?], satellite: Int, kinds: [Kind], at: Int) {
  require is_group(members, labels, satellite), kinds.size == members.size
  require every place, index in members { is_kind(labels, index, kinds[place]) }
  require is_fair_start(kinds, at)
  claim may_pair(labels, members[at], members[at + 1])

  counts_agree(members, labels, satellite, kinds, at, members[at])
  counts_agree(members, labels, satellite, kinds, members.size, labels.size)
}

// The first `at` members are just those before `end`, so they have the same kinds.
proof fn counts_agree(
  members: [Size],
  labels: [Label?],
  satellite: Int,
  kinds: [Kind],
  at: Int,
  end: Int,
) {
  require is_group(members, labels, satellite), kinds.size == members.size
  require every place, index in members { is_kind(labels, index, kinds[place]) }
  require 0 <= at <= members.size, 0 <= end <= labels.size
  require every place, index in members { (place < at) == (index < end) }
  decreases end
  claim count_before(labels, end, :first, satellite) - count_before(labels, end, :second, satellite)
    == surplus(kinds, at)

  if end > 0 {
    counts_agree(
      members,
      labels,
      satellite,
      kinds,
      at - Int(names(labels, end - 1, satellite)),
      end - 1,
    )
  }
}

// How many more of the first `end` lines are line 1s than line 2s.
spec fn surplus(kinds: [Kind], end: Int) -> Int {
  decreases end

  if end <= 0 {
    0
  } else {
    surplus(kinds, end - 1) + if kinds.get(end - 1) == :first { 1 } else { -1 }
  }
}

proof fn member_is_settled(
  found: [Partner],
  members: [Size],
  labels: [Label?],
  satellite: Int,
  kinds: [Kind],
  starts: [Size],
  at: Int,
) {
  require is_group(members, labels, satellite), kinds.size == members.size, 0 <= at < members.size
  require every place, index in members { is_kind(labels, index, kinds[place]) }
  require are_right_starts(starts, kinds),
    found.size == labels.size,
    are_paired(found, members, starts)
  claim is_settled(found, labels, members[at])

  // A line's only possible partners are the members on either side of it.
  neighbors_are_adjacent(members, labels, satellite, at)
  group_takes_turns(members, labels, satellite, kinds)

  if any start in starts { start + 1 == at } {
    start_may_pair(members, labels, satellite, kinds, at - 1)
  }

  if any start in starts { start == at } { start_may_pair(members, labels, satellite, kinds, at) }
}

spec fn alternate(kinds: [Kind]) -> Bool {
  kinds.get(0) == :first and every at in 1..kinds.size { kinds[at] != kinds[at - 1] }
}

proof fn turns_leave_no_surplus(kinds: [Kind], end: Int) {
  require 0 <= end <= kinds.size
  decreases end
  claim if alternate(kinds) {
    every at in 0..end { surplus(kinds, at) == Int(kinds[at] == :second) }
  }

  if end > 0 { turns_leave_no_surplus(kinds, end - 1) }
}

spec fn is_fair_start(kinds: [Kind], at: Int) -> Bool {
  0 <= at < kinds.size - 1
    and kinds[at] != kinds[at + 1]
    and (surplus(kinds, at) == 0 or surplus(kinds, kinds.size) != 0)
    and (kinds.size == 2
      or (kinds[at] == :first and kinds.get(at - 1) != :first and kinds.get(at + 2) != :second))
}

spec fn are_right_starts(starts: [Size], kinds: [Kind]) -> Bool {
  (every at in starts { is_fair_start(kinds, at) }) and every at in 0..kinds.size - 1 {
    if kinds[at] != kinds[at + 1]
        and (kinds.size == 2 or (kinds[at] == :first and alternate(kinds))) {
      any start in starts { start == at }
    }
  }
}

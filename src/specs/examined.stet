// What a found line says and which satellites it names, for claims.

part of examined

import ../decode { Values }
import ../labels { Kind }

// What a line says. It's none if the line is refused.
pub spec fn values_of(line: Found) -> Values? {
  if line.problem is none { restore.values_of(line.text) } else { none }
}

pub spec fn is_sound_as(line: Found, kind: Kind) -> Bool {
  values_of(line) is some(values) and label_of(values).kind == kind
}

// Whether the line is this satellite's, or is refused and seems to hold one of its lines.
pub spec fn names(line: Found, satellite: Int) -> Bool {
  if values_of(line) is some(values) { return label_of(values).satellite == satellite }

  if guess.named_in(line.text) returns named {
    return (named.leading is some(label) and label.satellite == satellite)
      or any each in named.later { each.satellite == satellite }
  }

  false
}

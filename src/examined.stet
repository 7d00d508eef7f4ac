// Restores each found line or refuses it, and gives it the labels that pairing goes by.

part specs/examined, proofs/examined

import ./found { Found, are_in_order }
import ./guess
import ./labels { Label, label_of }
import ./problem { Problem }
import ./restore { Restored }

pub type Outcome =
  | sound(Restored)
  | refused(Problem)
  // It begins inside a line that's refused. It only takes part in pairing, to keep its place.
  | inside

pub type Examined {
  pub readonly found: read Found,
  pub readonly label: Label?,
  pub readonly outcome: Outcome,
}
  claim match @outcome {
    :sound(restored) => values_of(@found) == restored.values
      and restored.is_from(@found.text)
      and @label == label_of(restored.values)
    else => values_of(@found) is none
  }

pub fn examine_all(arrived: [Found]) -> List<Examined> {
  proved require are_in_order(arrived)
  claim stand_for(result, arrived)

  var lines = List<Examined>()
  for done, found in arrived {
    spec before = lines
    examine(found, edit lines)
    proof one_more_is_examined(before, lines, arrived, done)
  }

  lines
}

fn examine(found: Found, edit lines: List<Examined>) {
  from found

  claim adds(found, old lines, lines)

  restored = accepted(found) catch problem {
    named = guess.named_in(found.text)

    // If an element line begins further in, what's before it is the real fault, and not the field
    // where the spacing stopped fitting. But a reason that unwrapping gave always stands.
    shares_line = not named.later.is_empty() and found.problem is none
    reason: Problem = if shares_line { :shares_line } else { problem }
    lines.push(Examined { found, label: named.leading, outcome: :refused(reason) })
    lines.append(named.later.map(label => Examined { found, label, outcome: :inside }))
    return
  }

  lines.push(Examined { found, label: label_of(restored.values), outcome: :sound(restored) })
}

fn accepted(found: Found) -> Restored fails Problem {
  if found.problem is some(boxed) { fail boxed.value }
  restore.restore(found.text)
}

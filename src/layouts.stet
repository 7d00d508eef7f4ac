// Finds the column layouts that a line may have had before its spaces were collapsed.

import ./columns { Line, without_spaces }
import ./elements { Field }

// A run of columns, and each way that it may be filled. In a shape, 9 is a digit, A is a capital
// letter, X is either of those, and + is a sign. Any other character stands for itself.
//
// Every digit after a point, implied or not, has to be there. The checksum doesn't notice a lost
// zero, so padding such a field would give a wrong value without a trace.
type Slot { field: Field, shapes: List<Text> }

fn slot(field: Field, take shapes: List<Text>) -> Slot { Slot { field, shapes } }

const satellite: List<Text> = [" X9999", "  9999", "   999", "    99", "     9"]
const angle: List<Text> = [" 999.9999", "  99.9999", "   9.9999"]
const scientific: List<Text> = ["  99999+9", " +99999+9", "  99999 9", " +99999 9", "         "]

const first_slots: List<Slot> = [
  slot(:line_number, ["1"]),
  slot(:satellite, satellite),
  slot(:classification, ["A"]),
  slot(:designator, [" 99999", " 99 99", " 99  9", "      "]),
  slot(:designator, ["A  ", "AA ", "AAA", "  A", " AA", " A ", "   "]),
  slot(:epoch, [" 99999.99999999", " 99 99.99999999", " 99  9.99999999"]),
  slot(:mean_motion_dot, ["  .99999999", " +.99999999", " 0.99999999"]),
  slot(:mean_motion_ddot, scientific),
  slot(:bstar, scientific),
  slot(:ephemeris_type, [" 9", "  "]),
  slot(:element_set_number, [" 9999", "  999", "   99", "    9"]),
  slot(:checksum, ["9"]),
]

const second_slots: List<Slot> = [
  slot(:line_number, ["2"]),
  slot(:satellite, satellite),
  slot(:inclination, angle),
  slot(:ascending_node, angle),
  slot(:eccentricity, [" 9999999"]),
  slot(:argument_of_perigee, angle),
  slot(:mean_anomaly, angle),
  slot(:mean_motion, [" 99.99999999", "  9.99999999"]),
  slot(:revolution_number, ["99999", " 9999", "  999", "   99", "    9"]),
  slot(:checksum, ["9"]),
]

fn slots_for(text: [u8]) -> [Slot] {
  if text.starts_with("2") { second_slots } else { first_slots }
}

fn allows(symbol: u8, c: u8) -> Bool {
  match symbol {
    '9' => c is '0'..='9'
    'A' => c is 'A'..='Z'
    'X' => c is '0'..='9' | 'A'..='Z'
    '+' => c is '+' | '-'
    else => c == symbol
  }
}

fn has_shape(text: [u8], shape: [u8]) -> Bool {
  text.size >= shape.size and every at in 0..shape.size { allows(shape[at], text[at]) }
}

// Returns whether every character is already in a column that can hold it.
pub fn is_in_place(text: [u8]) -> Bool {
  var rest = text
  for slot in slots_for(text) {
    shape = slot.shapes.first_where(each => has_shape(rest, each)) else return false
    rest = rest[shape.size..]
  }

  rest.is_empty()
}

// No layout fits. The one that got furthest stopped in this field, at this byte of the text.
pub data Misfit { field: Field, at: Size }

// Returns every layout that has the same words as `text`. A run of spaces may have had any length,
// but no word is split, and no two are joined.
pub fn candidates(text: [u8]) -> List<Line> fails Misfit {
  claim if succeeds {
    result.size > 0 and every line in result { without_spaces(line) == without_spaces(text) }
  }

  var drafts: List<Draft> = [Draft {}], longer = List<Draft>()
  var furthest = Misfit { field: :line_number, at: 0 }
  for slot in slots_for(text) {
    for draft in drafts {
      invariant every each in longer { each.is_from(text) }

      for shape in slot.shapes {
        invariant every each in longer { each.is_from(text) }

        next = draft.extended(shape, text) catch stuck {
          furthest.note(slot.field, stuck.at)
          continue
        }

        longer.push(next)
      }
    }

    swap(edit drafts, edit longer)
    longer.clear()
  }

  var lines = List<Line>()
  for draft in drafts {
    if draft.filled != columns.width { slots_are_wrong() }
    if draft.used == text.size {
      lines.push(draft.line)
    } else {
      furthest.note(:checksum, draft.used)
    }
  }

  if lines.is_empty() { fail furthest }
  lines
}

fn slots_are_wrong() -> never { panic("a line's slots add up to its width") }

// A tie goes to the earlier field, since a later one only got there by taking that one for blank.
fn Misfit.note(edit self, field: Field, at: Size) {
  if at > @at { self = Misfit { field, at } }
}

// A layout whose first `filled` columns hold the first `used` bytes of the text.
type Draft { line: Line = [' '; 69], filled: Size = 0, used: Size = 0 }

spec fn Draft.is_from(self, text: [u8]) -> Bool {
  @used <= text.size
    and @filled <= columns.width
    and without_spaces(@line[..@filled]) == without_spaces(text[..@used])
}

type Stuck { at: Size }

// Fills the next columns in this shape, or fails if the text doesn't go on that way.
fn Draft.extended(self, shape: [u8], text: [u8]) -> Draft fails Stuck {
  proved require @is_from(text)
  claim if succeeds { result.is_from(text) }

  if @filled + shape.size > columns.width { slots_are_wrong() }

  var line = @line, used = @used
  for at, symbol in shape {
    invariant without_spaces(line[..@filled + at]) == without_spaces(text[..used])

    if symbol == ' ' {
      used = text.skip(used, " ")
      if text.get(used - 1) != ' ' { fail Stuck { at: used } }
      line[@filled + at] = ' '
    } else {
      if used >= text.size or not allows(symbol, text[used]) { fail Stuck { at: used } }
      line[@filled + at] = text[used]
      used += 1
    }
  }

  Draft { line, filled: @filled + shape.size, used }
}

// Finds the column layouts that a line may have had before its spaces were collapsed.

part proofs/layouts

import ./columns { Line, without_spaces }
import ./elements { Field }
import ./format

// A run of columns, and each way that it may be filled. In a shape, 9 is a digit, A is a capital
// letter, X is either of those, and + is a sign. Any other character stands for itself.
//
// Every digit after a point, implied or not, has to be there. The checksum doesn't notice a lost
// zero, so padding such a field would give a wrong value without a trace.
type Slot { field: Field, shapes: List<Text> }

fn slot(field: Field, take shapes: List<Text>) -> Slot { Slot { field, shapes } }

const satellite: List<Text> = [" X9999", "  9999", "   999", "    99", "     9"]
const angle: List<Text> = [" 999.9999", "  99.9999", "   9.9999"]
const scientific: List<Text> = ["  99999+9", " +99999+9", "  99999 9", " +99999 9", "         "]

const first_slots: List<Slot> = [
  slot(:line_number, ["1"]),
  slot(:satellite, satellite),
  slot(:classification, ["A"]),
  slot(:designator, [" 99999", " 99 99", " 99  9", "      "]),
  slot(:designator, ["A  ", "AA ", "AAA", "  A", " AA", " A ", "   "]),
  slot(:epoch, [" 99999.99999999", " 99 99.99999999", " 99  9.99999999"]),
  slot(:mean_motion_dot, ["  .99999999", " +.99999999", " 0.99999999"]),
  slot(:mean_motion_ddot, scientific),
  slot(:bstar, scientific),
  slot(:ephemeris_type, [" 9", "  "]),
  slot(:element_set_number, [" 9999", "  999", "   99", "    9"]),
  slot(:checksum, ["9"]),
]

const second_slots: List<Slot> = [
  slot(:line_number, ["2"]),
  slot(:satellite, satellite),
  slot(:inclination, angle),
  slot(:ascending_node, angle),
  slot(:eccentricity, [" 9999999"]),
  slot(:argument_of_perigee, angle),
  slot(:mean_anomaly, angle),
  slot(:mean_motion, [" 99.99999999", "  9.99999999"]),
  slot(:revolution_number, ["99999", " 9999", "  999", "   99", "    9"]),
  slot(:checksum, ["9"]),
]

fn slots_for(text: [u8]) -> [Slot] {
  if text.starts_with("2") { second_slots } else { first_slots }
}

fn allows(symbol: u8, c: u8) -> Bool {
  match symbol {
    '9' => c is '0'..='9'
    'A' => c is 'A'..='Z'
    'X' => c is '0'..='9' | 'A'..='Z'
    '+' => c is '+' | '-'
    else => c == symbol
  }
}

fn has_shape(text: [u8], shape: [u8]) -> Bool {
  text.size >= shape.size and every at in 0..shape.size { allows(shape[at], text[at]) }
}

// Returns whether every character is already in a column that can hold it.
pub fn is_in_place(text: [u8]) -> Bool {
  claim every line: Line {
    if line[..] == text { result == format.is_layout(line) }
  } by {
    slots_are_the_format(line)
  }

  var rest = text
  for index, slot in slots_for(text) {
    invariant rest.size <= text.size and rest == text[text.size - rest.size..]
    invariant fills(text, 0, slots_for(text), 0)
      == fills(text, text.size - rest.size, slots_for(text), index)

    prove every each in slot.shapes { each.size == slot.shapes[0].size }
    prove every each in slot.shapes {
      has_shape(rest, each) == has_shape_at(text, text.size - rest.size, each)
    }

    shape = slot.shapes.first_where(each => has_shape(rest, each)) else return false
    rest = rest[shape.size..]
  }

  rest.is_empty()
}

// The text from a position on, with each run of spaces as one space.
spec fn squeezed(text: [u8], from: Int) -> [u8] {
  decreases text.size - from

  if not 0 <= from < text.size { return [] }
  if text[from] == ' ' and text.get(from - 1) == ' ' { return squeezed(text, from + 1) }
  [text[from]] + squeezed(text, from + 1)
}

// Whether the format allows this line, and only the widths of its gaps differ from the text's.
pub spec fn could_have_been(line: Line, text: [u8]) -> Bool {
  format.is_layout(line) and squeezed(line, 0) == squeezed(text, 0)
}

// No layout fits. The one that got furthest stopped in this field, at this byte of the text.
pub data Misfit { field: Field, at: Size }

// Returns every layout that has the same words as `text`. A run of spaces may have had any length,
// but no word is split, and no two are joined.
pub fn candidates(text: [u8]) -> List<Line> fails Misfit {
  claim if succeeds {
    result.size > 0 and every line in result { without_spaces(line) == without_spaces(text) }
  }

  claim every line: Line {
    (succeeds and result.has(line)) == could_have_been(line, text)
  }

  var furthest = Misfit { field: :line_number, at: 0 }
  drafts = finished_drafts(text, edit furthest)
  var lines = List<Line>()
  for done, draft in drafts {
    invariant every each in drafts[..done] { each.used != text.size or lines.has(each.line) }
    invariant every line in lines { could_have_been(line, text) }

    if draft.filled != columns.width { slots_are_wrong() }
    if draft.used == text.size {
      proof slots_are_the_format(draft.line)
      prove squeezed(draft.line, 0) == squeezed(text, 0)
      prove fills(draft.line, 0, slots_for(text), 0)
      lines.push(draft.line)
    } else {
      furthest.note(:checksum, draft.used)
    }
  }

  if lines.is_empty() { fail furthest }
  lines
}

// Returns where in the text a layout could end, if the rest were left out. An end may be given more
// than once.
pub fn possible_ends(text: [u8]) -> List<Size> {
  var furthest = Misfit { field: :line_number, at: 0 }
  finished_drafts(text, edit furthest).map(draft => draft.used)
}

// Fills every slot from the start of the text, in each way that it can be done.
fn finished_drafts(text: [u8], edit furthest: Misfit) -> List<Draft> {
  spec slots = slots_for(text)

  claim every each in result { each.is_from(text) and each.has_filled(text, slots.size) }
  claim every line: Line {
    if could_have_been(line, text) {
      any each in result { each.leads_to(line, text, slots.size) }
    }
  }

  prove every line: Line {
    if could_have_been(line, text) { Draft {}.leads_to(line, text, 0) }
  } by {
    slots_are_the_format(line)
    stays_in_step(line, 0, text, 0)
  }

  var drafts: List<Draft> = [Draft {}], longer = List<Draft>()
  for index, slot in slots_for(text) {
    invariant every each in drafts { each.is_from(text) and each.has_filled(text, index) }
    invariant every line: Line {
      if could_have_been(line, text) {
        any each in drafts { each.leads_to(line, text, index) }
      }
    }

    for done, draft in drafts {
      invariant every each in longer { each.is_from(text) and each.has_filled(text, index + 1) }
      invariant every line: Line {
        if any each in drafts[..done] { each.leads_to(line, text, index) } {
          any each in longer { each.leads_to(line, text, index + 1) }
        }
      }

      for tried, shape in slot.shapes {
        invariant every each in longer { each.is_from(text) and each.has_filled(text, index + 1) }
        invariant every line: Line {
          if (any each in drafts[..done] { each.leads_to(line, text, index) })
              or (draft.begins(line, text) and any each in slot.shapes[..tried] {
                has_shape_at(line, draft.filled, each)
                  and fills(line, draft.filled + each.size, slots_for(text), index + 1)
              }) {
            any each in longer { each.leads_to(line, text, index + 1) }
          }
        }

        next = draft.extended(shape, text) catch stuck {
          furthest.note(slot.field, stuck.at)
          continue
        }

        // The search is much shorter with this step.
        proof fills_one_more(draft, next, text, index, tried)
        longer.push(next)
      }
    }

    swap(edit drafts, edit longer)
    longer.clear()
  }

  drafts
}

fn slots_are_wrong() -> never { panic("a line's slots add up to its width") }

// A tie goes to the earlier field, since a later one only got there by taking that one for blank.
fn Misfit.note(edit self, field: Field, at: Size) {
  if at > @at { self = Misfit { field, at } }
}

// A layout whose first `filled` columns hold the first `used` bytes of the text.
type Draft { line: Line = [' '; 69], filled: Size = 0, used: Size = 0 }

type Stuck { at: Size }

// Fills the next columns in this shape, or fails if the text doesn't go on that way.
fn Draft.extended(self, shape: [u8], text: [u8]) -> Draft fails Stuck {
  proved require @is_from(text)
  claim if succeeds { result.is_from(text) }
  claim if succeeds {
    result.filled == @filled + shape.size
      and agree_before(@filled, result.line, @line)
      and has_shape_at(result.line, @filled, shape)
  }

  claim every target: Line {
    if @begins(target, text) and has_shape_at(target, @filled, shape) {
      succeeds and result.begins(target, text)
    }
  }

  if @filled + shape.size > columns.width { slots_are_wrong() }

  var line = @line, used = @used
  for at, symbol in shape {
    // The columns so far hold the text so far, and any line that fits them is still within reach.
    invariant holds_start_of(line, @filled + at, text, used)
    invariant every target: Line {
      if @begins(target, text) and has_shape_at(target, @filled, shape) {
        is_in_step(target, @filled + at, text, used) and agree_before(@filled + at, line, target)
      }
    }

    prove every target: Line {
      if @begins(target, text) and has_shape_at(target, @filled, shape) {
        allows(symbol, target[@filled + at])
          and if symbol == ' ' {
            text.get(text.skip(used, " ") - 1) == ' '
              and is_in_step(target, @filled + at + 1, text, text.skip(used, " "))
          } else {
            text.get(used) == target[@filled + at]
              and is_in_step(target, @filled + at + 1, text, used + 1)
          }
      }
    } by {
      stays_in_step(target, @filled + at, text, used)
    }

    spec (line_before, used_before) = (line, used)
    if symbol == ' ' {
      used = text.skip(used, " ")
      if text.get(used - 1) != ' ' { fail Stuck { at: used } }
      line[@filled + at] = ' '
    } else {
      if used >= text.size or not allows(symbol, text[used]) { fail Stuck { at: used } }
      line[@filled + at] = text[used]
      used += 1
    }

    proof holds_one_more(line_before, @filled + at, text, used_before, line, used)
  }

  Draft { line, filled: @filled + shape.size, used }
}

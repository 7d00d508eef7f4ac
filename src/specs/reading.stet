// What makes a reading right, for claims. `Reading.is_of` puts it all together.

part of reading

import ../blanks
import ../decode { Values }
import ../doubts { is_in_doubt }
import ../email
import ../examined { is_sound_as, names, values_of }
import ../layouts
import ../restore

pub spec fn Source.place(self) -> Place {
  Place { line_number: @line_number, first_byte: @first_byte, last_line_number: @last_line_number }
}

pub spec fn Refusal.place(self) -> Place {
  Place { line_number: @line_number, first_byte: @first_byte, last_line_number: @last_line_number }
}

pub spec fn Source.position(self) -> Int { places.position(@line_number, @first_byte) }
pub spec fn Refusal.position(self) -> Int { places.position(@line_number, @first_byte) }

// The source is a line that arrived, with nothing but its blanks changed. It's sound and holds
// these values, and if its text was changed then no other spacing gives different ones.
pub spec fn is_faithful(source: Source, values: Values, arrived: [Found]) -> Bool {
  restore.is_sound(source.restored)
    and restore.values_in(source.restored) == values
    and any line in arrived {
      line.place == source.place()
        and values_of(line) == values
        and blanks.visible(source.restored) == blanks.visible(line.text)
        and layouts.could_have_been(source.restored, line.text)
        and source.was_respaced == (line.place.is_wrapped() or source.restored[..] != line.text)
        and (source.restored[..] == line.text or restore.has_no_other(line.text, values))
    }
}

// No line between the record's two names its satellite, even one that's refused.
spec fn reaches_across_none(record: Record, arrived: [Found]) -> Bool {
  (one, other) = (record.first.position(), record.second.position())
  every line in arrived {
    if min(one, other) < line.position() < max(one, other) {
      not names(line, record.elements.first.satellite)
    }
  }
}

pub spec fn Record.is_from(self, arrived: [Found]) -> Bool {
  is_faithful(@first, :first(@elements.first), arrived)
    and is_faithful(@second, :second(@elements.second), arrived)
    and reaches_across_none(self, arrived)
    and not is_in_doubt(@first.position(), @second.position(), arrived)
}

// How many times the line at this position is used, in records and refusals together.
pub spec fn Reading.uses_of(self, position: Int) -> Int {
  @records.count(record => record.first.position() == position)
    + @records.count(record => record.second.position() == position)
    + @refusals.count(refusal => refusal.position() == position)
}

// Whether both name the satellite, and no line between them does.
pub spec fn are_neighbors(earlier: Found, later: Found, satellite: Int, arrived: [Found]) -> Bool {
  earlier.position() < later.position()
    and names(earlier, satellite)
    and names(later, satellite)
    and every line in arrived {
      not (earlier.position() < line.position() < later.position() and names(line, satellite))
    }
}

// Whether the satellite's lines are all sound, and go 1 2 1 2 and so on.
pub spec fn takes_turns(satellite: Int, arrived: [Found]) -> Bool {
  every line in arrived {
    if names(line, satellite) {
      values_of(line) is not none
        and is_sound_as(line, :second) == any earlier in arrived {
          are_neighbors(earlier, line, satellite, arrived) and is_sound_as(earlier, :first)
        }
    }
  }
}

// Whether they're a sound line 1 and line 2 that are their satellite's only lines, or that are next
// to each other among lines that take turns.
pub spec fn belong_together(first: Found, second: Found, arrived: [Found]) -> Bool {
  some(:first(values)) = values_of(first) else return false
  satellite = values.satellite
  is_sound_as(second, :second)
    and ((every line in arrived { names(line, satellite) == (line == first or line == second) })
      or (are_neighbors(first, second, satellite, arrived) and takes_turns(satellite, arrived)))
}

pub spec fn has_every_pair(records: [Record], arrived: [Found]) -> Bool {
  every first in arrived {
    every second in arrived {
      if belong_together(first, second, arrived)
          and not is_in_doubt(first.position(), second.position(), arrived) {
        any record in records { record.is_on(first, second) }
      }
    }
  }
}

pub spec fn Record.is_on(self, first: Found, second: Found) -> Bool {
  @first.position() == first.position() and @second.position() == second.position()
}

// Each element line is used exactly once, and no other line is.
pub spec fn Reading.uses_each_of(self, arrived: [Found]) -> Bool {
  every place: Place {
    @uses_of(place.position()) == Int(any line in arrived { line.position() == place.position() })
  }
}

pub spec fn Reading.is_of(self, arrived: [Found]) -> Bool {
  (every record in @records { record.is_from(arrived) })
    and (every refusal in @refusals {
      any line in arrived { line.place == refusal.place() }
    })
    and @uses_each_of(arrived)
    and has_every_pair(@records, arrived)
}

// The source is one of the message's lines up to any remark, with nothing but its blanks changed.
pub spec fn is_whole_line(source: Source, message: [u8]) -> Bool {
  source.place() == places.whole_line(source.line_number)
    and email.is_line_of(source.restored, source.line_number, message)
}

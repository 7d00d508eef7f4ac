// Picks the element lines out of an email's text.

import ./blanks { from_first_digit }
import ./decimals { shows_decimals }
import ./found { Found, are_in_order }
import ./guess
import ./lines { lines_in }
import ./places
import ./remarks { without_remark }

// Whether the text is all that this line of the message says, from its first digit up to any
// remark.
pub spec fn is_line_of(text: [u8], line_number: Int, message: [u8]) -> Bool {
  all = lines.list_of(message)
  1 <= line_number <= all.size and blanks.is_rest_of(text, without_remark(all[line_number - 1]))
}

pub fn element_lines(message: [u8]) -> List<Found> {
  spec all = lines.list_of(message)

  claim are_in_order(result)
  claim every each in result { each.place == places.whole_line(each.place.line_number) }
  claim every each in result { is_line_of(each.text, each.place.line_number, message) }
  claim every each in result {
    blanks.has_gaps_of(each.text, each.whole) and each.text == from_first_digit(each.whole)
  }

  claim every each in result {
    each.whole == without_remark(all[each.place.line_number - 1]) and each.problem is none
  }

  claim every index, line in all {
    if shows_decimals(line) {
      any each in result { each.place.line_number == index + 1 }
    }
  }

  var found = List<Found>()
  for index, line in lines_in(message) {
    invariant 0 <= index <= all.size and _rest.remaining() == all[index..]

    invariant every each in found {
      each.place.line_number <= index
        and each.place == places.whole_line(each.place.line_number)
        and is_line_of(each.text, each.place.line_number, message)
        and blanks.has_gaps_of(each.text, each.whole)
        and each.text == from_first_digit(each.whole)
        and each.whole == without_remark(all[each.place.line_number - 1])
        and each.problem is none
    }

    candidate = Found.of(line, places.whole_line(index + 1)) else continue
    if not guess.is_element_line(candidate) { continue }

    found.push(match remarks.start_in(line) {
      some(remark) => candidate.before(remark)
      none => candidate
    })
  }

  found
}

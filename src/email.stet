// Picks the element lines out of an email's text.

import ./blanks { from_first_digit }
import ./commas
import ./decimals { has_decimals_of_a_line, shows_decimals }
import ./found { Found, are_in_order }
import ./guess
import ./labels
import ./lines { lines_in }
import ./places
import ./remarks { without_remark }

// Whether the text is all that this line of the message says, from its first digit up to any
// remark.
pub spec fn is_line_of(text: [u8], line_number: Int, message: [u8]) -> Bool {
  all = lines.list_of(message)
  1 <= line_number <= all.size and blanks.is_rest_of(text, without_remark(all[line_number - 1]))
}

pub fn element_lines(message: [u8]) -> List<Found> {
  spec all = lines.list_of(message)

  claim are_in_order(result)
  claim every each in result { each.place == places.whole_line(each.place.line_number) }
  claim every each in result { is_line_of(each.text, each.place.line_number, message) }
  claim every each in result {
    blanks.has_gaps_of(each.text, each.whole) and each.text == from_first_digit(each.whole)
  }

  claim every each in result {
    each.whole == without_remark(all[each.place.line_number - 1]) and each.problem is none
  }

  claim every index, line in all {
    if shows_decimals(line) {
      any each in result { each.place.line_number == index + 1 }
    }
  }

  var found = List<Found>()
  for index, line in lines_in(message) {
    invariant 0 <= index <= all.size and _rest.remaining() == all[index..]

    invariant every each in found {
      each.place.line_number <= index
        and each.place == places.whole_line(each.place.line_number)
        and is_line_of(each.text, each.place.line_number, message)
        and blanks.has_gaps_of(each.text, each.whole)
        and each.text == from_first_digit(each.whole)
        and each.whole == without_remark(all[each.place.line_number - 1])
        and each.problem is none
    }

    if element_text(line) is some(text) {
      place = places.whole_line(index + 1)
      found.push(match remarks.start_in(line) {
        some(remark) => Found.new(line[..remark], place)
        none => Found { place, text, whole: line }
      })
    }
  }

  found
}

// Returns none if it isn't an element line.
pub fn element_text(line: [u8]) -> List<u8>? {
  claim if result is some(text) {
    blanks.is_rest_of(text, line)
      and blanks.has_gaps_of(text, line)
      and text == from_first_digit(line)
  } else {
    not shows_decimals(line)
  }

  start = try line.find_where(c => c.is_digit())
  text = from_first_digit(line)
  is_found = is_element_line(text, line[..start])
    or has_decimals_of_a_line(line)
    or not commas.lines_in(text).is_empty()
  if is_found { text } else { none }
}

// Returns whether what comes after one element line holds another, however damaged. Many digits
// that begin with 1 or 2 aren't enough here, since a date and a time would then cost a record.
pub fn holds_element_line(rest: [u8]) -> Bool {
  claim if shows_decimals(rest) { result }

  if has_decimals_of_a_line(rest) { return true }

  start = rest.find_where(c => c.is_digit()) else return false
  text = from_first_digit(rest)
  is_element_line(text, rest[..start]) and has_first_words(text)
}

// Tells an element line from a sentence such as "2 more passes on Friday". It leans toward element
// lines, since a sentence that's taken for one is only refused, but a line that's missed is lost.
fn is_element_line(text: [u8], before: [u8]) -> Bool {
  follows_words = blanks.one_space_per_blank(before).any(c => c is not ' ' | '>')
  digits = text.count(c => c.is_digit())
  is_mostly_digits = digits > text.count(c => c.is_letter())
  is_long = digits >= many_digits and text.has('.')
  begins_as_one = text.first() is some(c) and labels.kind_of(c) is not none

  // A mail header can be long and mostly digits too, but then it hasn't a line's five words.
  is_like_one = if follows_words {
    is_long and is_mostly_digits and text.words().count() >= 5
  } else {
    is_long or (is_mostly_digits and text.get(1) == ' ')
  }

  if begins_as_one and is_like_one { return true }

  words = text.words().list()
  (is_long and not guess.named_as_written(text, words).later.is_empty())
    or any at in 0..words.size { labels.reaches_first_decimal(words, at) }
}

fn has_first_words(text: [u8]) -> Bool {
  words = text.words().list()
  (labels.has_lone_first_digit(words) and labels.first_words_at(words, 0) is not none)
    or not guess.named_as_written(text, words).later.is_empty()
}

// Every whole element line has more digits than this, and hardly any sentence does.
const many_digits = 20

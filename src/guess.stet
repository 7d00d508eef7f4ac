// Guesses what counts as an element line, and which satellites a refused one names. It leans toward
// element lines, since a sentence that's taken for one is only refused, but a line that's missed is
// lost.

import ./blanks { from_first_digit, is_blank_at }
import ./commas
import ./decimals { digits_in, has_decimals_of_a_line, shows_decimals }
import ./found { Found }
import ./labels { Named }
import ./rows

// Returns whether a line of the message, or a piece, is meant as an element line or has one in it.
pub fn is_element_line(line: Found) -> Bool {
  claim if shows_decimals(line.whole) { result }

  has_figures_of_a_line(line.text, line.whole)
    or has_words_of_a_line(line.text)
    or has_decimals_of_a_line(line.whole)
    or not commas.lines_in(line.text).is_empty()
}

// Asks the same of what would be a remark. Here commas never count as points, and figures need a
// line's first words too, since a date and a time would otherwise cost a record.
pub fn hides_element_line(remark: [u8]) -> Bool {
  claim if shows_decimals(remark) { result }

  if has_decimals_of_a_line(remark) { return true }

  text = from_first_digit(remark)
  (has_figures_of_a_line(text, remark) or has_words_of_a_line(text)) and has_first_words(text)
}

// Returns whether the text begins with 1 or 2, and has too many digits for a sentence such as
// "2 more passes on Friday". `text` is `whole` from its first digit on.
fn has_figures_of_a_line(text: [u8], whole: [u8]) -> Bool {
  if text.first() is not some('1' | '2') { return false }

  if has_words_before_digits(whole) {
    // A mail header can be long and mostly digits too, but then it hasn't a line's five words.
    has_many_figures(text) and is_mostly_digits(text) and text.words().count() >= 5
  } else {
    has_many_figures(text) or (text.get(1) == ' ' and is_mostly_digits(text))
  }
}

// Returns whether the text has a line's words up to its first decimal, as the first half of a
// wrapped line does, or has many figures and a line's first words further in.
fn has_words_of_a_line(text: [u8]) -> Bool {
  words = text.words().list()
  (any at in 0..words.size { labels.reaches_first_decimal(words, at) })
    or (has_many_figures(text) and not named_as_written(text, words).later.is_empty())
}

// Returns whether the text has a line's first words, at its start or further in.
fn has_first_words(text: [u8]) -> Bool {
  words = text.words().list()
  (labels.has_lone_first_digit(words) and labels.first_words_at(words, 0) is not none)
    or not named_as_written(text, words).later.is_empty()
}

// Every whole element line has more digits than this, and hardly any sentence does.
const many_digits = 20

fn has_many_figures(text: [u8]) -> Bool { text.has('.') and digits_in(text) >= many_digits }
fn is_mostly_digits(text: [u8]) -> Bool { digits_in(text) > text.count(c => c.is_letter()) }

// Blanks and quote marks aren't words.
fn has_words_before_digits(line: [u8]) -> Bool {
  for at, c in line {
    if c != '>' and not is_blank_at(line, at) { return not c.is_digit() }
  }

  false
}

// Returns the element lines that a refused text seems to hold, so that they keep their places in
// pairing. A line with decimal commas has to keep its place too, so this mends them first.
pub fn named_in(text: [u8]) -> Named {
  mended = commas.mended(text)
  named_as_written(mended, mended.words().list())
}

// The search for element lines comes straight here, and mends no commas. They never count as points
// in a remark, and `is_element_line` has its own test for a line with commas.
fn named_as_written(text: [u8], words: [[u8]]) -> Named {
  rows.without_cells(labels.named_by(words), text, words)
}

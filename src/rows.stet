// Keeps a *row* of a table, such as "2027-01-09 10:32:12 40115 67.3", from naming a satellite. It
// would take a place among that satellite's lines, and cost a record or change a pair.

import ./decimals { has_decimals_of_a_line }
import ./labels { Named }

// Returns what the text names, leaving out the labels that are only a row's cells. An element line
// may come before or after a date or a time too, and keeps its label.
pub fn without_cells(take named: Named, text: [u8], words: [[u8]]) -> Named {
  if not is_dated(words) { return named }

  // The first digit of "2027-01-09 40115" is a date's.
  if not labels.has_lone_first_digit(words) { named.leading = none }
  if not named.later.is_empty() and not is_more_than_cells(text, words) { named.later.clear() }
  named
}

fn is_more_than_cells(text: [u8], words: [[u8]]) -> Bool {
  has_decimals_of_a_line(text) or any at in 0..words.size { is_unlike_cells(words, at) }
}

// Returns whether a line's first words begin here, and a row would hardly have them.
fn is_unlike_cells(words: [[u8]], at: Size) -> Bool {
  require at < words.size

  label = labels.first_words_at(words, at) else return false

  // A time may end in a line's digit.
  if words[at] is [.., '0'..='9', _] { return false }

  // "2 40115 67.3" may be a pass and its height. But if the text ends there, it may as well be a
  // line that was cut in its first angle.
  label.kind == :first or labels.reaches_first_decimal(words, at) or at + 3 == words.size
}

// The time in "9 Jan 2027 10:32" is its fourth word.
fn is_dated(words: [[u8]]) -> Bool { words.first_items(4).any(is_date_or_time) }

// Such a word begins as 2027-01-09, 1/9/27, 10:32, 09.01.2027 or 20270109 does.
fn is_date_or_time(word: [u8]) -> Bool {
  digits = word.find_where(c => not c.is_digit()) else word.size
  goes_on =
    word[digits..] is ['-' | '/' | ':', _, ..] or word.first_items(8).count(c => c == '.') > 1
  digits >= 8 or (1 <= digits <= 4 and goes_on)
}

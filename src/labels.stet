// Tells which line of which satellite a text is, which can often be done even if it's refused.

import ./columns
import ./commas
import ./decimals { has_decimals_of_a_line }
import ./elements { SatelliteNumber }

pub type Kind = first | second

// All that pairing knows of a line.
pub data Label { kind: Kind, satellite: SatelliteNumber }

pub table kind_of(line_digit: u8) -> Kind? {
  '1'  => :first
  '2'  => :second
  else => none
}

// The element lines that a refused line seems to hold.
pub data Held { leading: Label?, later: List<Label> }

pub fn all_in(text: [u8]) -> Held {
  mended = commas.mended(text)
  Held { leading: leading(mended), later: later(mended) }
}

// Returns the label of the element line that the text begins with.
fn leading(text: [u8]) -> Label? {
  words = text.words().list()

  // In "1: 1 25544U" the second word isn't satellite 1, and "12:30,2 25544" isn't a line 1.
  if words.size < 2 or begins_later(words, 0) is not none or begins_later(words, 1) is not none {
    return none
  }

  // The first digit of "2027-01-09 40115" is a date's.
  if words[0].size > 1 and is_dated(words) { return none }

  kind = try kind_of(try text.first())
  number = if kind == :first { without_classification(words[1]) else words[1] } else { words[1] }
  Label { kind, satellite: try columns.satellite_number(number) }
}

// Returns the labels of the element lines that begin further in, as after a name or another line.
pub fn later(text: [u8]) -> List<Label> {
  words = text.words().list()
  var found = List<Label>()
  for at in 0..words.size {
    if begins_later(words, at) is some(label) { found.push(label) }
  }

  if not found.is_empty() and is_row(text, words) { [] } else { found }
}

// Tells a row of a table, such as "2027-01-09 10:32:12 40115 67.3", from an element line that
// comes after a date or a time.
fn is_row(text: [u8], words: [[u8]]) -> Bool {
  is_dated(words)
    and not has_decimals_of_a_line(text)
    and not any at in 0..words.size { plainly_begins_at(words, at) }
}

// A time may end in a line's digit, and "2 40115 67.3" may be a pass and its height. But if that's
// all, it may as well be a line that was cut in its first angle.
fn plainly_begins_at(words: [[u8]], at: Size) -> Bool {
  require at < words.size

  label = begins_at(words, at) else return false
  if words[at] is [.., '0'..='9', _] { return false }
  label.kind == :first or opens_at(words, at) or at + 3 == words.size
}

// The time in "9 Jan 2027 10:32" is its fourth word.
fn is_dated(words: [[u8]]) -> Bool { words.first_items(4).any(is_date_or_time) }

// Such a word begins as 2027-01-09, 1/9/27, 10:32, 09.01.2027 or 20270109 does.
fn is_date_or_time(word: [u8]) -> Bool {
  digits = word.find_where(c => not c.is_digit()) else word.size
  goes_on =
    word[digits..] is ['-' | '/' | ':', _, ..] or word.first_items(8).count(c => c == '.') > 1
  digits >= 8 or (1 <= digits <= 4 and goes_on)
}

// Returns whether an element line begins anywhere in the text. `leading` is less strict.
pub fn has_first_words(text: [u8]) -> Bool {
  words = text.words().list()
  (words.first() is some([_]) and begins_at(words, 0) is not none) or not later(text).is_empty()
}

// Returns whether the text has a line's words up to its first decimal, as the first half of a
// wrapped line does. The decimal tells it from "1 6U cubesat", or a mention of "1 25544U".
pub fn has_opening(text: [u8]) -> Bool {
  words = text.words().list()
  any at in 0..words.size { opens_at(words, at) }
}

fn opens_at(words: [[u8]], at: Size) -> Bool {
  at < words.size - 2
    and begins_at(words, at) is some(label)
    and goes_on_as(label.kind, words[at + 2..])
}

// An epoch comes within five words, even after a designator such as "86 17 A" and a year such as
// "86".
fn goes_on_as(kind: Kind, words: [[u8]]) -> Bool {
  require words.size > 0

  match kind {
    :first => words[0].first() is some('0'..='9')
      and words.first_items(5).any(word => places_of(word) is not none)
    :second => places_of(words[0]) is some(places) and places.size >= 4
  }
}

// Returns what's after the point, if only digits are before it.
fn places_of(word: [u8]) -> [u8]? {
  (whole, places) = word.cut('.')
  if whole.parse_digits(10) is none { none } else { places }
}

fn begins_later(words: [[u8]], at: Int) -> Label? {
  require 0 <= at < words.size

  if at == 0 and words[0].size == 1 { none } else { begins_at(words, at) }
}

// A line begins as "1 25544U" or "2 25544 51.6416" does. Its first digit may be stuck to what came
// before, but then a short number isn't enough, since "91 12C" is a designator.
fn begins_at(words: [[u8]], at: Int) -> Label? {
  require 0 <= at < words.size

  kind = try kind_of(try words[at].last())
  next = try words.get(at + 1)
  number = if kind == :first { try without_classification(next) } else { next }
  if words[at].size > 1 and number.size < 5 { return none }
  if kind == :second and not (try words.get(at + 2)).has('.') { return none }
  Label { kind, satellite: try columns.satellite_number(number) }
}

fn without_classification(word: [u8]) -> [u8]? {
  if word.last() is some('A'..='Z') { word[..word.size - 1] } else { none }
}

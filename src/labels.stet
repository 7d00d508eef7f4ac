// Tells which line of which satellite some words seem to be, which can often be done even if the
// line is refused. It goes by a line's *first words*, which are as "1 25544U" or "2 25544 51.6416"
// are.

import ./columns
import ./decode { Values }
import ./elements { SatelliteNumber }

pub type Kind = first | second

// All that pairing knows of a line.
pub data Label { kind: Kind, satellite: SatelliteNumber }

pub fn label_of(values: Values) -> Label {
  match values {
    :first(line) => Label { kind: :first, satellite: line.satellite }
    :second(line) => Label { kind: :second, satellite: line.satellite }
  }
}

pub table kind_of(line_digit: u8) -> Kind? {
  '1'  => :first
  '2'  => :second
  else => none
}

// The element line that a text begins with, and those that begin further in, as after a satellite's
// name or another line.
pub data Named { leading: Label?, later: List<Label> }

pub fn named_by(words: [[u8]]) -> Named { Named { leading: leading(words), later: later(words) } }

// Returns whether the text's first digit is a word by itself, as an element line's is.
pub fn has_lone_first_digit(words: [[u8]]) -> Bool { words.first() is some([_]) }

// This is less strict than `first_words_at`: it needs only a line's digit and a number.
fn leading(words: [[u8]]) -> Label? {
  if words.size < 2 { return none }

  // "12:30,2 25544 51.6" isn't a line 1, and in "1: 1 25544U" the second word isn't satellite 1.
  if not has_lone_first_digit(words) and first_words_at(words, 0) is not none { return none }
  if first_words_at(words, 1) is not none { return none }

  kind = try kind_of(try words[0].first())
  number = if kind == :first { without_classification(words[1]) else words[1] } else { words[1] }
  Label { kind, satellite: try columns.satellite_number(number) }
}

fn later(words: [[u8]]) -> List<Label> {
  // A line can only begin further in than the text does in a longer word, as in "12:30,2".
  start = if has_lone_first_digit(words) { 1 } else { 0 }
  var found = List<Label>()
  for at in start..words.size {
    if first_words_at(words, at) is some(label) { found.push(label) }
  }

  found
}

// Returns the label of a line whose first words begin here. Its digit may be stuck to what came
// before, but then a short number isn't enough, since "91 12C" is a designator.
pub fn first_words_at(words: [[u8]], at: Size) -> Label? {
  require at < words.size

  kind = try kind_of(try words[at].last())
  next = try words.get(at + 1)
  number = if kind == :first { try without_classification(next) } else { next }
  if words[at].size > 1 and number.size < 5 { return none }
  if kind == :second and not (try words.get(at + 2)).has('.') { return none }
  Label { kind, satellite: try columns.satellite_number(number) }
}

// Returns whether a line's first words begin here, and go on as far as its epoch's point, or
// through its first angle. That tells a line from "1 6U cubesat", or a mention of "1 25544U".
pub fn reaches_first_decimal(words: [[u8]], at: Size) -> Bool {
  at < words.size - 2
    and first_words_at(words, at) is some(label)
    and goes_on_as(label.kind, words[at + 2..])
}

// An epoch comes within five words, even after a designator such as "86 17 A" and a year such as
// "86".
fn goes_on_as(kind: Kind, words: [[u8]]) -> Bool {
  require words.size > 0

  match kind {
    :first => words[0].first() is some('0'..='9')
      and words.first_items(5).any(word => places_of(word) is not none)
    :second => places_of(words[0]) is some(places) and places.size >= 4
  }
}

// Returns what's after the point, if only digits are before it.
fn places_of(word: [u8]) -> [u8]? {
  (whole, places) = word.cut('.')
  if whole.parse_digits(10) is none { none } else { places }
}

fn without_classification(word: [u8]) -> [u8]? {
  if word.last() is some('A'..='Z') { word[..word.size - 1] } else { none }
}

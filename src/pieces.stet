// Cuts a message's words into the pieces that are read as lines when unwrapping.

import ./columns
import ./layouts
import ./places { Place }
import ./words { Word }

// The words from `start` up to `end`, by their indexes.
pub data Span { start: Size, end: Size } where start < end

// A run or a leftover. Its text keeps its gaps if it's on one line, and has single spaces if not.
pub data Piece { span: Span, place: Place, text: List<u8> }

pub fn pieces_in(words: [Word]) -> List<Piece> {
  runs = lone_runs(runs_in(words))
  var pieces = List<Piece>(), done: Size = 0
  for run in runs {
    add_leftovers(words, done, run.start, edit pieces)
    pieces.push(piece_of(run, words))
    done = run.end
  }

  add_leftovers(words, done, words.size, edit pieces)
  pieces
}

// Returns every run, in the order of their first words. One word may begin several.
fn runs_in(words: [Word]) -> List<Span> {
  var runs = List<Span>()
  for start, first in words {
    if first.text() is not ['1' | '2'] { continue }

    near = within_reach(words[start..])
    ends = layouts.possible_ends(joined(near))
    var size = 0
    for at, word in near {
      size += word.text().size + Int(at > 0)
      if ends.any(end => end == size) { runs.push(Span { start, end: start + at + 1 }) }
    }
  }

  runs
}

// Returns the first words, as far as a run could go: to a line with no words, or a line's width.
fn within_reach(words: [Word]) -> [Word] {
  var size = 0
  for at, word in words {
    size += word.text().size + Int(at > 0)
    follows_empty_line = at > 0 and word.line_number > words[at - 1].line_number + 1
    if follows_empty_line or size > columns.width { return words[..at] }
  }

  words
}

// Returns the runs that share no word with another.
fn lone_runs(runs: [Span]) -> List<Span> {
  var lone = List<Span>(), reach: Size = 0
  for at, run in runs {
    meets_next = runs.get(at + 1) is some(next) and next.start < run.end
    if reach <= run.start and not meets_next { lone.push(run) }
    reach = max(reach, run.end)
  }

  lone
}

// Makes a piece of each line's words from `start` up to `end`.
fn add_leftovers(words: [Word], start: Size, end: Size, edit pieces: List<Piece>) {
  var first = start
  for at in start..end {
    if at + 1 == end or words[at + 1].line_number != words[at].line_number {
      pieces.push(piece_of(Span { start: first, end: at + 1 }, words))
      first = at + 1
    }
  }
}

fn piece_of(span: Span, words: [Word]) -> Piece {
  (first, last) = (words[span.start], words[span.end - 1])
  place = Place {
    line_number: first.line_number,
    first_byte: first.start + 1,
    last_line_number: last.line_number,
  }

  text = if place.is_wrapped() {
    joined(words[span.start..span.end])
  } else {
    copy first.line[first.start..last.end]
  }

  Piece { span, place, text }
}

fn joined(words: [Word]) -> List<u8> {
  var text = List<u8>()
  text.reserve(columns.width)
  for at, word in words {
    if at > 0 { text.push(' ') }
    text.extend(word.text())
  }

  text
}

// Cuts a message's words into the *pieces* that are read as lines when unwrapping. A piece is
// a *run* of words that fits an element line's columns, or a *leftover*, which is a stretch of the
// other words on one line.

part proofs/pieces

import ./blanks { from_first_digit }
import ./columns
import ./commas
import ./decimals { is_decimal_at, long_decimals_in }
import ./layouts
import ./places { Place }
import ./restore
import ./words { Word, are_in_order }

// The words from `start` up to `end`, by their indexes.
pub data Span { start: Size, end: Size } where start < end

// A run or a leftover. Its text keeps its gaps if it's on one line, and has single spaces if not.
pub data Piece { span: Span, place: Place, text: List<u8> }

spec fn with_single_spaces(words: [Word]) -> [u8] {
  decreases words.size

  last = words.last() else return []
  if words.size == 1 { return last.text() }
  with_single_spaces(words[..words.size - 1]) + " " + last.text()
}

// Whether it has its words' place, and is those words with their own gaps or with single spaces.
pub spec fn Piece.is_made_of(self, words: [Word]) -> Bool {
  if @span.end > words.size { return false }

  (first, last) = (words[@span.start], words[@span.end - 1])
  @place.line_number == first.line_number
    and @place.first_byte == first.start + 1
    and @place.last_line_number == last.line_number
    and if first.line_number == last.line_number {
      first.line.slice(first.start, last.end) is some(stretch) and @text == stretch
    } else {
      @text == with_single_spaces(words[@span.start..@span.end])
    }
}

pub spec fn Piece.has_word(self, index: Int) -> Bool { @span.start <= index < @span.end }

// Whether each of the first `done` words is in just one piece, and the pieces are in their order.
pub spec fn share_out(pieces: [Piece], words: [Word], done: Int) -> Bool {
  (every piece in pieces { piece.span.end <= done and piece.is_made_of(words) })
    and (every later in 0..pieces.size {
      every earlier in 0..later { pieces[earlier].span.end <= pieces[later].span.start }
    })
    and every index in 0..done {
      any piece in pieces { piece.has_word(index) }
    }
}

pub spec fn have_order(pieces: [Piece]) -> Bool {
  every later in 0..pieces.size {
    every earlier in 0..later {
      pieces[earlier].place.position() < pieces[later].place.position()
    }
  }
}

pub fn pieces_in(words: [Word]) -> List<Piece> {
  proved require are_in_order(words)
  claim share_out(result, words, words.size) and have_order(result)

  runs = chosen_runs(words)
  var pieces = List<Piece>(), done: Size = 0
  for run in runs {
    // Each word before `done` is in just one piece, and no later word is in any.
    invariant done <= words.size and share_out(pieces, words, done)

    add_leftovers(words, done, run.start, edit pieces)
    pieces.push(piece_of(run, words))
    done = run.end
  }

  add_leftovers(words, done, words.size, edit pieces)
  pieces
}

// Returns the runs that become pieces. The other runs' words are left over.
fn chosen_runs(words: [Word]) -> List<Span> {
  claim every run in result { runs_in(words).has(run) and run.end <= words.size }
  claim every later in 0..result.size {
    every earlier in 0..later { result[earlier].end <= result[later].start }
  }

  runs = runs_in(words)
  comma_words = words_of_comma_lines(words)

  // `reach` is the furthest that any run so far goes, whether or not it was chosen.
  var chosen = List<Span>(), reach: Size = 0
  for at, run in runs {
    invariant every each in chosen { each.end <= reach }

    meets_another_run =
      run.start < reach or (runs.get(at + 1) is some(next) and next.start < run.end)
    if not meets_another_run
        and not meets_comma_line(run, comma_words)
        and not overruns_its_line(words[run.start], words[run.end - 1]) {
      chosen.push(run)
    }

    reach = max(reach, run.end)
  }

  chosen
}

// Returns every run, in the order of their first words. One word may begin several.
fn runs_in(words: [Word]) -> List<Span> {
  claim every run in result { run.end <= words.size }

  var runs = List<Span>()
  for start, first in words {
    if first.text() is not ['1' | '2'] { continue }

    near = within_reach(words[start..])
    ends = layouts.possible_ends(joined(near))
    var size = 0
    for at, word in near {
      invariant size <= at * (columns.width + 1)

      size += word.text().size + Int(at > 0)
      if ends.any(end => end == size) { runs.push(Span { start, end: start + at + 1 }) }
    }
  }

  runs
}

// Returns the first words, as far as a run could go: to a line with no words, or a line's width.
fn within_reach(words: [Word]) -> [Word] {
  claim result.size <= words.size
  claim every word in result { word.text().size <= columns.width }

  var size = 0
  for at, word in words {
    size += word.text().size + Int(at > 0)
    follows_empty_line = at > 0 and word.line_number > words[at - 1].line_number + 1
    if follows_empty_line or size > columns.width { return words[..at] }
  }

  words
}

// Returns whether a run begins with a sound line in its columns, and goes on to a later line. Its
// piece would have single spaces, so `restore` could no longer see that.
fn overruns_its_line(first: Word, last: Word) -> Bool {
  first.line_number != last.line_number
    and restore.goes_past_sound_line(from_first_digit(first.line[first.start..]))
}

// A line that's whole but for commas has no long decimal to show that it was there, so it would
// vanish if a run took one of its words.
fn meets_comma_line(run: Span, comma_words: Set<Size>) -> Bool {
  not comma_words.is_empty() and any at in run.start..run.end { comma_words.has(at) }
}

// Returns the indexes of the words of such lines.
fn words_of_comma_lines(words: [Word]) -> Set<Size> {
  var found = Set<Size>(), extents = List<commas.Extent>()
  for at, word in words {
    if words.get(at - 1)?.line_number != word.line_number {
      extents = if word.line.has(',') {
        commas.lines_in(blanks.one_space_per_byte(word.line))
      } else {
        []
      }
    }

    next = extents.get(extents.partition_point(extent => extent.end <= word.start))
    if next is some(extent) and extent.start < word.end { found.add(at) }
  }

  found
}

// Makes a piece of each line's words from `start` up to `end`.
fn add_leftovers(words: [Word], start: Size, end: Size, edit pieces: List<Piece>) {
  proved require are_in_order(words) and start <= end <= words.size
  proved require share_out(pieces, words, start)
  claim share_out(pieces, words, end)

  var first = start
  for at in start..end {
    invariant first <= at and (at < end or first == end) and share_out(pieces, words, first)

    if at + 1 == end or words[at + 1].line_number != words[at].line_number {
      pieces.push(piece_of(Span { start: first, end: at + 1 }, words))
      first = at + 1
    }
  }
}

fn piece_of(span: Span, words: [Word]) -> Piece {
  proved require are_in_order(words) and span.end <= words.size
  claim result.span == span and result.is_made_of(words)

  (first, last) = (words[span.start], words[span.end - 1])
  place = Place {
    line_number: first.line_number,
    first_byte: first.start + 1,
    last_line_number: last.line_number,
  }

  text = if place.is_wrapped() {
    joined(words[span.start..span.end])
  } else {
    copy first.line[first.start..last.end]
  }

  Piece { span, place, text }
}

fn joined(words: [Word]) -> List<u8> {
  claim result == with_single_spaces(words)

  var text = List<u8>()
  text.reserve(columns.width)
  for at, word in words {
    if at > 0 { text.push(' ') }
    text.extend(word.text())
  }

  text
}

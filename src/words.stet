// Splits a message into words, without the quote marks that begin its lines.

import ./blanks { is_blank_at }
import ./lines { lines_in }

// The bytes from `start` to `end` of a message line, whose number is counted from 1.
pub data Word { line_number: Size, line: [u8], start: Size, end: Size }
  where start < end <= line.size

pub fn Word.text(self) -> [u8] { @line[@start..@end] }

// Whether the byte is neither in a gap nor among the quote marks that begin the line.
pub spec fn is_in_word(line: [u8], at: Int) -> Bool {
  0 <= at < line.size
    and not blanks.is_gap(line, at)
    and any first in 0..at + 1 { line[first] != '>' and not blanks.is_gap(line, first) }
}

// Whether it has no gap in it, and can't be made longer.
pub spec fn Word.is_whole(self) -> Bool {
  (every at in @start..@end { is_in_word(@line, at) })
    and not is_in_word(@line, @start - 1)
    and not is_in_word(@line, @end)
}

pub spec fn Word.holds(self, line_number: Int, at: Int) -> Bool {
  @line_number == line_number and @start <= at < @end
}

pub spec fn Word.is_before(self, other: Word) -> Bool {
  @line_number < other.line_number
    or (@line_number == other.line_number and @line == other.line and @end < other.start)
}

pub spec fn are_in_order(words: [Word]) -> Bool {
  every later in 0..words.size {
    every earlier in 0..later { words[earlier].is_before(words[later]) }
  }
}

// Whether these are all the words of these lines, in order, and nothing else.
pub spec fn are_words_of(words: [Word], all: [[u8]]) -> Bool {
  are_in_order(words)
    and (every word in words {
      1 <= word.line_number <= all.size
        and word.line == all[word.line_number - 1]
        and word.is_whole()
    })
    and every index, line in all {
      every at in 0..line.size {
        if is_in_word(line, at) {
          any word in words { word.holds(index + 1, at) }
        }
      }
    }
}

pub fn words_in(message: [u8]) -> List<Word> {
  spec all = lines.list_of(message)

  claim are_words_of(result, all)

  var words = List<Word>()
  for index, line in lines_in(message) {
    invariant 0 <= index <= all.size and _rest.remaining() == all[index..]
    invariant are_words_of(words, all[..index])

    add_words(line, index + 1, edit words)
  }

  words
}

fn add_words(line: [u8], line_number: Size, edit words: List<Word>) {
  from line

  proved require are_in_order(words) and every word in words { word.line_number < line_number }
  claim adds(old words, words, line, line_number, line.size)

  var at: Size = 0
  while at < line.size and (line[at] == '>' or is_blank_at(line, at)) { at += 1 }

  while at < line.size {
    invariant at <= line.size and adds(old words, words, line, line_number, at)
    invariant at == line.size
      or every word in words { word.line_number < line_number or word.end < at }

    start = at
    while at < line.size and not is_blank_at(line, at) {
      invariant start <= at <= line.size and every done in start..at { is_in_word(line, done) }

      at += 1
    }

    words.push(Word { line_number, line, start, end: at })
    while at < line.size and is_blank_at(line, at) { at += 1 }
  }
}

// Whether `after` is `before`, and then the line's words up to the byte `done`.
spec fn adds(before: [Word], after: [Word], line: [u8], line_number: Int, done: Int) -> Bool {
  are_in_order(after)
    and before.size <= after.size
    and (every at in 0..before.size { after[at] == before[at] })
    and (every at in before.size..after.size {
      after[at].line_number == line_number and after[at].line == line and after[at].is_whole()
    })
    and every at in 0..done {
      if is_in_word(line, at) {
        any word in after { word.holds(line_number, at) }
      }
    }
}

// Splits a message into words, without the quote marks that begin its lines.

import ./lines { lines_in }

// The bytes from `start` to `end` of a message line, whose number is counted from 1.
pub data Word { line_number: Size, line: [u8], start: Size, end: Size }
  where start < end <= line.size

pub fn Word.text(self) -> [u8] { @line[@start..@end] }

pub fn words_in(message: [u8]) -> List<Word> {
  var words = List<Word>()
  for index, line in lines_in(message) { add_words(line, index + 1, edit words) }

  words
}

fn add_words(line: [u8], line_number: Size, edit words: List<Word>) {
  from line

  var at: Size = 0
  while at < line.size and (line[at] == '>' or is_blank_at(line, at)) { at += 1 }

  while at < line.size {
    start = at
    while at < line.size and not is_blank_at(line, at) { at += 1 }
    words.push(Word { line_number, line, start, end: at })
    while at < line.size and is_blank_at(line, at) { at += 1 }
  }
}

// A no-break space is A0 in Latin-1, and C2 A0 in UTF-8.
fn is_blank_at(line: [u8], at: Size) -> Bool {
  require at < line.size

  line[at] is ' ' | '\t' | 0xA0 or (line[at] == 0xC2 and line.get(at + 1) == 0xA0)
}

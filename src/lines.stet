// Goes through a text's lines, whichever system wrote their endings.

const byte_order_mark: [u8; 3] = [0xEF, 0xBB, 0xBF]
const endings = ascii_set("\r\n")

// A text's lines, for claims.
pub spec fn list_of(text: [u8]) -> [[u8]] {
  claim result.size <= text.size and every line in result { line.size <= text.size }

  split(if text.starts_with([0xEF, 0xBB, 0xBF]) { text[3..] } else { text })
}

spec fn split(text: [u8]) -> [[u8]] {
  decreases text.size
  claim result.size <= text.size and every line in result { line.size <= text.size }

  if text.size == 0 { return [] }
  end = text.find_where(c => c is '\r' | '\n') else return [text]
  is_two_bytes = text[end] == '\r' and text.get(end + 1) == '\n'
  [text[..end]] + split(text[end + if is_two_bytes { 2 } else { 1 }..])
}

pub proof fn two_lines(one: [u8], other: [u8]) {
  require one.size > 0, other.size > 0, every c in one + other { c is ' '..='~' }
  claim list_of(one + "\n" + other) == [one, other]
}

// The lines that are still to come, without their endings.
pub type Lines { rest: [u8] }

pub spec fn Lines.remaining(self) -> [[u8]] { split(@rest) }

// A line ends with LF, CR LF or a lone CR. A byte order mark isn't part of the first line.
pub fn lines_in(text: [u8]) -> Lines {
  claim result.remaining() == list_of(text)

  Lines { rest: text.strip_prefix(byte_order_mark) else text }
}

pub Lines is Iterator {
  fn next(edit self) -> [u8]? {
    claim match result {
      some(line) => (old self).remaining() == [line] + @remaining()
      none => (old self).remaining().size == 0 and @remaining().size == 0
    }

    if @rest.is_empty() { return none }

    end = @rest.find_in_or_end(endings)
    line = @rest[..end]
    @rest = @rest[end..].strip_prefix("\r\n") else @rest[min(end + 1, @rest.size)..]
    line
  }
}

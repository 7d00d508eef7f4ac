// Goes through a text's lines, whichever system wrote their endings.

const byte_order_mark: [u8; 3] = [0xEF, 0xBB, 0xBF]
const endings = ascii_set("\r\n")

// The lines that are still to come, without their endings.
pub type Lines { rest: [u8] }

// A line ends with LF, CR LF or a lone CR. A byte order mark isn't part of the first line.
pub fn lines_in(text: [u8]) -> Lines {
  Lines { rest: text.strip_prefix(byte_order_mark) else text }
}

pub Lines is Iterator {
  fn next(edit self) -> [u8]? {
    if @rest.is_empty() { return none }

    end = @rest.find_in_or_end(endings)
    line = @rest[..end]
    @rest = @rest[end..].strip_prefix("\r\n") else @rest[min(end + 1, @rest.size)..]
    line
  }
}

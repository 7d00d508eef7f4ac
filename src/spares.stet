// Counts the *spare* long decimals of a refused line, which aren't those of the element lines that
// it names. They may be all that shows of other lines, as in `LINE2<br>1&nbsp;40115U&nbsp;…`.

import ./decimals { has_long_decimal }
import ./found { Found }
import ./guess
import ./labels { Kind, Named }

// What an element line has of its own.
data Contents { long_decimals: Size, points: Size, most_digits: Size }

table contents_of(kind: Kind) -> Contents {
  :first  => Contents { long_decimals: 2, points: 2, most_digits: 51 }
  :second => Contents { long_decimals: 1, points: 5, most_digits: 57 }
}

pub fn count_in(line: Found) -> Size {
  text = line.text
  Named { leading, later } = guess.named_in(text)
  var named = later

  // Beside a real line, "140115U 14048A" is a mangled one, and not one of satellite 14048.
  if leading is some(label) and (named.is_empty() or text.get(1) == ' ') { named.push(label) }

  // Whatever has happened to this line's gaps, there's no room for another.
  if named is [only] and is_one_line(text, contents_of(only.kind)) { return 0 }

  // A named line that's cut short mustn't make up its number from a mangled one.
  own = named.sum(label => contents_of(label.kind).long_decimals)
  max(line.long_decimals() - own, buried_in(text))
}

// Extra digits may be a label's or a remark's, unless a word is long enough to be a mangled line.
fn is_one_line(text: [u8], contents: Contents) -> Bool {
  text.count(c => c == '.') == contents.points
    and (digits_in(text) <= contents.most_digits
      or text.words().all(word => digits_in(word) <= contents.most_digits / 2))
}

fn digits_in(text: [u8]) -> Size { text.count(c => c.is_digit()) }

// Counts the long decimals that are further into a word than an epoch's, which follows five digits.
fn buried_in(text: [u8]) -> Size {
  var count = 0
  for at in 6..text.size {
    if text[at] == '.'
        and not text[at - 6..at].has(' ')
        and has_long_decimal(text[at..].first_items(9)) {
      count += 1
    }
  }

  count
}

// What mail does to a line. A test that draws its damage narrows `Damage` to the kinds that it's
// about.

import ./samples { edited }

pub type Damage =
  | intact
  | collapsed
  | wrapped
  | html
  | no_gaps
  | no_first_gap
  | figure_spaces
  | commas
  | wrong_digit
  | bad_checksum
  | out_of_range
  | no_checksum
  | cut_at_30
  | cut_at_40

// Takes a line that's in its columns.
pub fn Damage.of(self, line: Str) -> Text {
  is_first = line.starts_with("1")
  match self {
    :intact => line
    :collapsed => collapsed(line)
    :wrapped => "{line[..43]}\n> {line[43..]}"
    :html => as_html(line)
    :no_gaps => without_gaps(line)
    :no_first_gap => without_first_gap(line)
    :figure_spaces => line.replace(" ", "\u{2007}")
    :commas => with_commas(line)
    // These two change the epoch's day, or the inclination.
    :wrong_digit => with_next_digit(line, if is_first { 22 } else { 12 })
    :out_of_range => edited(line, if is_first { 21 } else { 9 }, "999")
    :bad_checksum => with_bad_checksum(line)
    // A line 2 gets a shorter count, so that some spacing still fits it.
    :no_checksum => if is_first { line[..68] } else { "{line[..63]} 6727" }
    :cut_at_30 => line.first_bytes(30)
    :cut_at_40 => line.first_bytes(40)
  }
}

pub fn collapsed(line: Str) -> Text { line.words().list().join(" ") }
pub fn as_html(line: Str) -> Text { line.replace(" ", "&nbsp;") }
pub fn without_gaps(line: Str) -> Text { line.replace(" ", "") }
pub fn without_first_gap(line: Str) -> Text { line[..1] + line[2..] }
pub fn with_commas(line: Str) -> Text { line.replace(".", ",") }

pub fn with_bad_checksum(line: Str) -> Text {
  line[..68] + if line[68] == '0' { "1" } else { "0" }
}

fn with_next_digit(line: Str, at: Int) -> Text {
  "{line[..at]}{(line[at] - '0' + 1) % 10}{line[at + 1..]}"
}

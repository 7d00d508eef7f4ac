// Why an element line wasn't used.

import ./columns { Line }
import ./elements { Field }

pub type Problem =
  // No spacing fits. This is the field where the best attempt stopped.
  | malformed(Field)
  | bad_checksum
  // The columns are intact, but stop before the checksum.
  | no_checksum
  | out_of_range(Field)
  // More than one set of values fits. This has a line for each, for a person to choose from.
  | ambiguous(List<Line>)
  // The line is sound, but there's no line of the other kind for its satellite.
  | no_partner
  // The line is sound, but the order of its satellite's lines doesn't show which is its partner.
  | unclear_partner
  // The line is sound, but its partner, which starts on this line, was refused.
  | partner_refused(Size)
  // It comes after other digits on its line, as of a name, a time or another element line.
  | shares_line
  // Its spacing was lost, and its last number could as well be the start of a drag term.
  | may_be_cut_short
  // It was respaced while unwrapping, and the digits that follow it could be the rest of its count.
  | count_may_be_cut_short
  // Its first 69 columns are a sound line, and respacing would make what follows a part of it.
  | text_after_checksum

pub Problem is Shown {
  fn text(self) -> Text {
    match self {
      :malformed(field) => "no spacing fits, because of the text at {field.key}"
      :bad_checksum => "the checksum is wrong"
      :no_checksum => "the line ends before its checksum"
      :out_of_range(field) => "{field.key} is out of range"
      :ambiguous(lines) => "{lines.size} different sets of values fit"
      :no_partner => "its satellite's other line is missing"
      :unclear_partner => "it isn't clear which of its satellite's lines it goes with"
      :partner_refused(line_number) => "its partner on line {line_number} was refused"
      :shares_line => "an element line comes after other digits, and needs a line of its own"
      :may_be_cut_short => "the line may have been cut short in a drag term"
      :count_may_be_cut_short => "the line may have been cut short in its last count"
      :text_after_checksum => "the line goes on after its checksum"
    }
  }
}

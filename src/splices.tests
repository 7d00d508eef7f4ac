// No damage may *splice* a satellite's records, by pairing one's line 1 with another's line 2.

import ./damage { Damage }
import ./elements { Elements }
import ./reader { read, read_unwrapped }
import ./reading { Reading }
import ./samples { a1, a2, edited, iss_1, iss_2 }

table Ending | text: Str {
  lf         | "\n"
  cr         | "\r"
  cr_lf      | "\r\n"
  space      | " "
  html_space | "&nbsp;"
}

// How one line arrives. If it ends with a space, it's joined to the next.
data Arrival { damage: Damage = :intact, is_labeled: Bool = false, ending: Ending = :lf }

fn Arrival.of(self, line: Str) -> Text {
  label = if @is_labeled { "WV-3: " } else { "" }
  label + @damage.of(line) + @ending.text
}

// Sends copies of one record in order, with each one's number in its lines' last counts.
fn message_of(history: [(Arrival, Arrival)], first: Str, second: Str) -> Text {
  var message = ""
  for number, (one, other) in history {
    message.add(one.of(edited(first, 68, "{number}")))
    message.add(other.of(edited(second, 68, "{number}")))
  }

  message
}

fn expect_no_splice(reading: Reading) {
  for record in reading.records {
    Elements { first, second } = record.elements
    expect first.element_set_number % 10 == second.revolution_number % 10
  }
}

// After each of these, a line still names its satellite. It's only accepted after the first two.
const mishaps = [
  Arrival {},
  Arrival { damage: :collapsed, ending: :cr },
  Arrival { is_labeled: true, ending: :cr_lf },
  Arrival { ending: :space },
  Arrival { damage: :wrong_digit },
  Arrival { damage: :cut_at_30 },
]

type Mishap = Int where 0 <= it < 6
type Mishaps = List<(Mishap, Mishap)> where it.size <= 8

test "no mix of mishaps splices two of a satellite's records" (choices: Mishaps) {
  history = choices.map(((one, other)) => (mishaps[one], mishaps[other]))
  reading = read(message_of(history, iss_1, iss_2) + "Regards")
  expect_no_splice(reading)

  // A record that arrived whole is returned, whatever happened to the others.
  whole = choices.count(((one, other)) => one < 2 and other < 2)
  swallowed = history.count(pair => pair.1.ending == :space)
  expect whole - swallowed <= reading.records.size <= whole
}

const gap_damage = [Damage.intact, :html, :no_gaps, :no_first_gap]

test "whatever happens to the gaps of three records, none of them are spliced" {
  for choices in 0..4.pow(6) {
    lines = List.filled_by(6, at => Arrival { damage: gap_damage[choices / 4.pow(at) % 4] })
    history = lines.chunks(2).map(pair => (pair[0], pair[1]))
    expect_no_splice(read(message_of(history, a1, a2)))
  }
}

// A line that has none of these arrives as it was sent.
type Mangled = Arrival where gap_damage.has(it.damage) and it.ending is :lf | :html_space
type MangledHistory = List<(Mangled?, Mangled?)> where it.size <= 8

test "lines that no longer name their satellite never splice its records" (drawn: MangledHistory) {
  history = drawn.map(((one, other)) => (one else Arrival {}, other else Arrival {}))
  expect_no_splice(read(message_of(history, a1, a2)))
}

type Reflowed = Arrival where it.damage is :intact | :wrapped | :html and it.ending is :lf | :space
type ReflowedHistory = List<(Reflowed, Reflowed)> where it.size <= 8

test "no mix of wraps, joins and lost gaps splices two of a satellite's records" (
  drawn: ReflowedHistory,
) {
  history: List<(Arrival, Arrival)> = drawn.map(((one, other)) => (one, other))
  message = message_of(history, a1, a2)
  reading = read_unwrapped(message)
  expect_no_splice(reading)
  if not message.contains("&nbsp;") { expect reading.records.size == history.size }
}

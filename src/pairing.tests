// Takes lines such as "1a 2a", where a letter is a satellite. Gives each one's partner, with - for
// a missing one and ? for an unclear one.
fn pair(text: Str) -> Text {
  labels = text.words().map(word => if word[1] == '?' {
    none
  } else {
    some(Label { kind: if word[0] == '1' { :first } else { :second }, satellite: Int(word[1]) })
  })

  partners(labels)
    .map(partner => match partner {
      :at(index) => "{index}"
      :missing => "-"
      :unclear => "?"
    })
    .join(" ")
}

test pair {
  ""                           => ""
  "1a 2a 1b 2b"                => "1 0 3 2"
  "1a 1b 2a 2b"                => "2 3 0 1"
  "2a 1b 2b 1a"                => "3 2 1 0"
  "1a 2b"                      => "- -"
  "1a 1a"                      => "- -"
  "1? 2?"                      => "- -"
  "1a 2a 1a 2a"                => "1 0 3 2"
  "1a 1a 2a 2a"                => "? ? ? ?"
  "2a 1a 2a 1a"                => "? ? ? ?"
  "1a 2a 1a"                   => "1 0 ?"
  "2a 1a 2a"                   => "? 2 1"
  "1a 2a 1a 1a 2a 1a 2a"       => "1 0 ? ? ? 6 5"
  "1a 2a 2a 1a 2a"             => "? ? ? 4 3"
  "1a 1a 2a 2a 1a 2a"          => "? ? ? ? 5 4"
  "1a 1a 2a 1a 2a 1a 1a 2a"    => "? ? ? 4 3 ? ? ?"
  "1a 1a 2a 1a 2a 1a 2a 2a 2a" => "? ? ? ? ? ? ? ? ?"
}

type Fate = whole | backward | lost_first | lost_second

// Returns the kinds of lines that arrive, and the record that each came from.
fn arrivals(fates: [Fate]) -> List<(Kind, Int)> {
  var lines = List<(Kind, Int)>()
  for record, fate in fates {
    if fate is :whole | :lost_second { lines.push((:first, record)) }
    if fate is not :lost_second { lines.push((:second, record)) }
    if fate is :backward { lines.push((:first, record)) }
  }

  lines
}

test "one kind of mishap, however often it happens, never mixes two records of a satellite" {
  mishap = each(Fate.backward, :lost_first, :lost_second)
  for pattern in 0..256 {
    lines =
      arrivals(List.filled_by(8, n => if (pattern >> n) % 2 == 1 { mishap } else { Fate.whole }))
    for index, partner in partners(lines.map(line => some(Label { kind: line.0, satellite: 1 }))) {
      if partner is :at(other) { expect lines[other].1 == lines[index].1 }
      if pattern == 0 { expect partner is :at(_) }
    }
  }
}

test "if no line is lost, no way of interleaving a satellite's lines mixes two records" {
  for order in 0..1 << 12 {
    kinds = List.filled_by(12, at => if (order >> at) % 2 == 0 { Kind.first } else { :second })
    if kinds.count(kind => kind == :first) != 6 { continue }

    records = List.filled_by(12, at => kinds[..at].count(kind => kind == kinds[at]))
    for index, partner in partners(kinds.map(kind => some(Label { kind, satellite: 1 }))) {
      if partner is :at(other) { expect records[other] == records[index] }
    }
  }
}

test "partners are mutual, and are a line 1 and a line 2 of one satellite" (lines: [(Kind, Bool)]) {
  labels = lines.map(line => Label { kind: line.0, satellite: if line.1 { 1 } else { 2 } })
  found = partners(labels.map(label => some(label)))
  for index, partner in found {
    if partner is :at(other) {
      expect found[other] == :at(index)
      expect labels[other].kind != labels[index].kind
      expect labels[other].satellite == labels[index].satellite
    }
  }
}

// These go through the exports, so a thorough run also gives each a damaged copy of its input.

const email: [u8] = embed "examples/email.txt"
const record: [u8] = embed "examples/record.kvn"

test "the example email is read" {
  reading = read(email)
  expect reading.refusals.map(refusal => describe_problem(refusal.problem))
    == ["2 different sets of values fit", "its partner on line 4 was refused"]

  [found] = reading.records else panic("there's one record")
  expect "{epoch_time(found.elements.first.epoch)}" == "2008-09-20T12:25:40.104192Z"
  expect write(named_fields(found.elements)).first == found.first.restored
}

test "the example record is written, and read back" {
  written = write(split_kvn(record)[0].fields)
  expect written.changes.map(change => change.field)
    == [:epoch, :bstar, :ascending_node, :eccentricity]
  expect read(concat([written.first, "\n", written.second])).records[0].elements == written.elements
}

test "no byte in place of one of a record's can make the record vanish, or change a digit" {
  original = copy "1 25544U 98067A 08264.51782528 -.00002182 00000-0 -11606-4 0 2927\n2 25544 51.6416 247.4627 0006703 130.5360 325.0288 15.72125391563537".bytes
  for at in 0..original.size {
    for byte in "0127 .-+A\n\u{A0}".bytes {
      var damaged = copy original
      damaged[at] = byte
      reading = read(damaged)
      expect reading.records.size == 1 or reading.refusals.size > 0
      for found in reading.records {
        restored = concat([found.first.restored, found.second.restored])
        expect restored.filter(c => c.is_digit()) == damaged.filter(c => c.is_digit())
      }
    }
  }
}

test "the example email gives the same when it's unwrapped" {
  (plain, unwrapped) = (read(email), read_unwrapped(email))
  expect unwrapped.records.map(found => found.elements)
    == plain.records.map(found => found.elements)
  expect unwrapped.refusals.map(refusal => (refusal.line_number, refusal.problem))
    == plain.refusals.map(refusal => (refusal.line_number, refusal.problem))
}

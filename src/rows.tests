// A row of a table may give a satellite's number, but it isn't that satellite's line.

import ./answers { answer_to }
import ./problem { Problem }
import ./samples { a1, a2, later_1, later_2 }

const pass = "2027-01-09 40115 10:32:11 10:41:05 67.3"

test "a list of passes costs no record" {
  unwraps = each(false, true)
  last = each(pass, "Generated 2027-01-09T09:30:00.123Z 40115 ok 1 record")
  expect answer_to([a1, a2, "", "Passes:", last], unwraps).pairs == [(1, 2)]
  expect answer_to(["10:32:11 40115 2027-01-09 67.3 deg", a1, a2], unwraps).pairs == [(2, 3)]
}

test "a mention of a satellite is passed over" {
  answer = answer_to(["Pass 2 40115", a1, a2, "We still want 1 25544U"], unwraps: each(false, true))
  expect answer.pairs == [(2, 3)] and answer.refusals == []
}

test "a list of passes undoes no refusal" {
  answer = answer_to([a2, a1, later_2, later_1, pass], unwraps: each(false, true))
  expect answer.pairs == []
  expect answer.refusals.first_items(4) == [1, 2, 3, 4].map(n => (n, Problem.unclear_partner))
}

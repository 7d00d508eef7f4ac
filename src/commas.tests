import ./answers { answer_to }
import ./samples { a1, a2, later_1, later_2 }

// The middle two are the lines that keep the first and the last apart.
fn two_records(form: Str) -> List<Text> {
  lines: List<Text> = [a1, a2.replace(".", ","), later_1.replace(".", ","), later_2]
  lines.map(line => form.replace("…", line))
}

test "lines with decimal commas keep their places behind a label or in markup" {
  form = each("> …", "TLE: …", "*…*", `"…",`, "| … |", "<div>…</div>")
  answer = answer_to(two_records(form), unwraps: each(false, true))
  expect answer.pairs == []
  expect answer.refusals == [
    (1, :partner_refused(2)),
    (2, :malformed(:inclination)),
    (3, :malformed(:epoch)),
    (4, :partner_refused(3)),
  ]
}

test "lines with decimal commas keep their places behind other digits" {
  answer = answer_to(two_records("WV-3: …"), unwraps: each(false, true))
  expect answer.pairs == [] and answer.refused_lines() == [1, 2, 3, 4]
}

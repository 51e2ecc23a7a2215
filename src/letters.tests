import ./samples { number, sample_syllabus }

fn letter(total: Str, exams: Str) -> Text {
  rules = sample_syllabus()
  rules.letters[best_rank(rules, number(total), [number("100"), number(exams)])].name
}

test "a boundary is reached exactly or not at all" {
  expect letter("90", exams: "100") == "A"
  expect letter("89.99999999999999999999", exams: "100") == "B"
  expect letter("0", exams: "0") == "F"
}

test "a minimum applies to its letter and every better one" {
  expect letter("95", exams: "80") == "A"
  expect letter("95", exams: "79.999") == "B"
  expect letter("85", exams: "50") == "B"
  expect letter("85", exams: "49.999") == "F"
}

test "the missed minimum is the one for the lowest letter" {
  expect missed_minimum(sample_syllabus(), 0, [number("100"), number("40")])
    == MissedMinimum { category: "exams", minimum: number("50"), letter: "C" }
}

import ./samples { handing_in, perfect, sample_syllabus }

fn reason(students: [Student]) -> Text? {
  check(students, sample_syllabus()) catch refusal { return refusal.reason }
  none
}

fn reason_for(assignment: Str, submission: Str) -> Text? {
  reason([handing_in(perfect("Ann"), assignment, submission)])
}

test "full marks, missing work and an empty class are accepted" {
  expect reason([perfect("Ann"), Student { name: "Bo", work: Map() }]) is none
  expect reason([]) is none
}

test "marks that don't fit the syllabus are refused" {
  expect reason([perfect("Ann"), perfect("Ann")]) == "two students are named Ann"
  expect reason_for("hw9", `{"marks": {}}`) == "Ann has marks for hw9, which isn't an assignment"
  expect reason_for("hw1", `{"marks": {"a": 5}}`) == "Ann's hw1 has no mark for b"
  expect reason_for("hw2", `{"marks": {"a": 10.5}}`) == "Ann's hw2 has more than 10 points for a"
  expect reason_for("hw2", `{"marks": {"a": 1, "z": 1}}`)
    == "Ann's hw2 has z, which isn't a question"
  expect reason_for("hw2", `{"marks": {"a": 1}, "answers": {"z": "B"}}`)
    == "Ann's hw2 has z, which isn't a question"
}

test "a student's own allowance replaces the syllabus's" {
  expect perfect("Ann").allowance(sample_syllabus()) == 2
  expect Student { ..perfect("Ann"), free_late_days: 0 }.allowance(sample_syllabus()) == 0
}

import ./samples { sample_syllabus, syllabus_json }

// Returns why the sample is refused once `before` has been replaced by `after`.
fn reason(before: Str, after: Str) -> Text? {
  rules = json.decode_strict<Syllabus>(syllabus_json.replace(before, after))
  rules.check() catch refusal { return refusal.reason }
  none
}

test "the sample is accepted, and its assignments can be found" {
  rules = sample_syllabus()
  rules.check()
  expect rules.find("final") == Place { category: 1, assignment: 0 }
  expect rules.find("exams") is none
}

test "names have to differ" {
  expect reason(`"hw2"`, `"final"`) == "two assignments are named final"
  expect reason(`"exams"`, `"homework"`) == "two categories are named homework"
  expect reason(`"B"`, `"C"`) == "two letters are named C"
}

test "percentages have to make sense" {
  expect reason(`"weight": 60`, `"weight": 59.5`) == "the weights add up to 199/2, and not 100"
  expect reason(`day": 10`, `day": 101`) == "the late penalty is over 100"
  expect reason(`"from": 90`, `"from": 900`) == "A starts above 100"
  expect reason(`"A": 80`, `"A": 800`) == "exams has a minimum over 100"
  expect reason(`"q1": 40, "q2": 40, "q3": 20`, `"q1": 0`) == "exams has no points to earn"
}

test "the letters have to be in order, and cover everyone" {
  expect reason(`"from": 70`, `"from": 85`) == "C starts above the letter before it"
  expect reason(`"from": 0`, `"from": 1`) == "the last letter has to start from 0"
  expect reason(`"C": 50`, `"F": 50`) == "exams has a minimum for the last letter"
  expect reason(`"C": 50`, `"D": 50`) == "exams has a minimum for D, which isn't a letter"
  expect Syllabus { ..sample_syllabus(), letters: [] }.check() fails Refusal {
    reason: "there are no letters",
    ..,
  }
}

test "a category with a minimum can't take free late days" {
  expect reason(`"weight": 40`, `"weight": 40, "takes_late_days": true`)
    == "exams has a minimum, so it can't take free late days"
}

import ./grading { Grader }
import ./sample_amendments { accept, binding, correction, extension, full_credit, void }
import ./samples { handing_in, number, perfect, sample_syllabus }

const final = `{"marks": {"q1": 40, "q2": 20, "q3": 0}, "answers": {"q3": "B"}, "days_late": 2}`

// Returns the student's exam score after these amendments, none of which may be waived.
fn exam_score(student: Student, amendments: [Amendment]) -> Fraction {
  rules = sample_syllabus()
  var grader = Grader.new(student, rules)
  for amendment in amendments { _ = grader.amend(binding(amendment)) }
  grader.grade().categories[1].score
}

fn anns_score(amendments: [Amendment]) -> Fraction {
  exam_score(handing_in(perfect("Ann"), "final", final), amendments)
}

test "a void question leaves the points earned and the points possible" {
  expect anns_score([]) == whole(48)
  expect anns_score([void("final", "q3")]) == whole(60)
  expect anns_score([void("final", "q1")]) == number("80/3")
}

test "a second answer earns the points for those who gave it" {
  expect anns_score([accept("final", "q3", "B")]) == whole(64)
  expect anns_score([accept("final", "q3", "b")]) == whole(48)
  expect anns_score([accept("final", "q2", "B")]) == whole(48)
}

test "full credit is only for work that was handed in" {
  credit = full_credit("final", "q2")
  expect anns_score([credit]) == whole(64)
  expect exam_score(Student { name: "Bo", work: Map() }, [credit]) == whole(0)
}

test "a corrected mark is for one student" {
  expect anns_score([correction("final", "Ann", "q1", "30")]) == whole(40)
  expect anns_score([correction("final", "Bo", "q1", "30")]) == whole(48)
}

test "extensions add up, and early work earns no bonus" {
  one_day = extension("final", 1)
  expect anns_score([one_day]) == whole(54)
  expect anns_score([one_day, one_day, one_day]) == whole(60)
  expect anns_score([extension("final", 1, "Bo")]) == whole(48)
}

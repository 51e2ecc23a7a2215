import ./amendments { Amendment }
import ./marks { Student }
import ./one_exam { ann, ann_q1, bo, cy, di, eve, exam_rules, marked, q3_free }
import ./refusal { Refusal }
import ./regrading { regrade }
import ./report { describe }
import ./sample_amendments { binding, correction, named, void }
import ./samples { number }

// Gives the published grade, and then each change to it.
fn story(student: Student, amendments: [Amendment], rules: Syllabus = exam_rules()) -> List<Text> {
  outcome = regrade(rules, [student], amendments)[0]
  var lines: List<Text> = [describe(outcome.published, rules)]
  for step in outcome.steps() {
    lines.push("{step.name(amendments)}: {describe(step.after, rules)}")
  }

  lines
}

test "a letter that was raised by hand is kept" {
  expect story(ann(), [q3_free()]) == ["89.60 A", "q3-free: 90.60 A"]
  expect story(ann(), [void("final", "q3")]) == ["89.60 A"]
}

test "a grade that was posted too low rises before the first amendment" {
  expect story(bo(), []) == ["78.00 C", "recount: 80.00 B"]
  expect story(bo(), [q3_free()]) == ["78.00 C", "recount: 80.00 B", "q3-free: 86.00 B"]
}

test "a posted total earns no letter, and may exceed 100" {
  expect story(bo(`{"total": 91, "letter": "C"}`), [q3_free()]) == ["91.00 C", "recount: 91.00 B"]
  expect story(bo(`{"total": 104, "letter": "B"}`), [q3_free()]) == ["104.00 B"]
}

test "a locked grade neither rises nor falls" {
  expect story(cy(), [q3_free()]) == ["66.00 F"]
  expect story(bo(`{"total": 95, "letter": "A", "locked": true}`), [
    binding(void("final", "q3")),
    cut_q1(),
  ]) == ["95.00 A"]
}

fn cut_q1() -> Amendment { binding(correction("final", "Bo", "q1", "0")) }

test "protection ends while the computed total is lower, and can return" {
  expect story(ann(), [binding(void("final", "q3")), ann_q1()])
    == ["89.60 A", "void-q3: 88.25 B", "ann-q1: 89.75 A"]
}

test "protection ends if only the computed letter is lower" {
  var rules = exam_rules()
  var practice = copy rules.categories[0]
  rules.categories[0].weight = number("0")
  rules.categories[0].minimums["D"] = number("50")
  practice.name = "practice"
  practice.assignments[0].name = "mock"
  rules.categories.push(practice)
  var student = bo(`{"total": 85, "letter": "A"}`)
  student.work["mock"] = student.work.get("final") else panic("Bo sat the final")
  expect story(student, [cut_q1()], rules) == ["85.00 A", "bo-q1: 80.00 F"]
}

test "a posted total that's less than 0.01 from the computed one is that one" {
  for (posted, published) in [("89.66", "269/3"), ("89.67", "269/3"), ("89.68", "89.68")] {
    expect regrade(exam_rules(), [eve(posted)], [])[0].published.total == number(published)
  }

  expect story(bo(`{"total": 79.99, "letter": "B"}`), []) == ["79.99 B", "recount: 80.00 B"]
  expect story(bo(`{"total": 79.991, "letter": "B"}`), []) == ["80.00 B"]
  expect story(bo(`{"total": 80.01, "letter": "B"}`), []) == ["80.01 B"]
}

test "a posted letter has to be in the syllabus, even if it's locked" {
  posted = each(`{"letter": "A+"}`, `{"letter": "A+", "locked": true}`)
  expect regrade(exam_rules(), [di(), marked("Ann", "36 34.6 19", posted)], []) fails Refusal {
    input: :marks,
    reason: "Ann was posted as A+, which isn't a letter",
  }
}

test "an amendment may only be named recount if nobody has a posted grade" {
  recount = named("recount", q3_free())
  expect story(di(), [recount]) == ["70.00 C", "recount: 80.00 B"]
  expect regrade(exam_rules(), [di(), cy()], [recount]) fails Refusal {
    input: :amendments,
    reason: "recount: that name is kept for raising grades that were posted too low",
  }
}

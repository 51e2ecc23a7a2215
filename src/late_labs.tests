// Which plan is reported for a category that has so many late days that it may be drafted.
import ./fraction { Fraction, whole }
import ./grading { Grade }
import ./marks { Student, Submission }
import ./regrading { regrade }
import ./report
import ./sample_amendments { full_credit, void }
import ./samples { number, one_category }
import ./syllabus { Assignment, Category, Letter, Syllabus }

fn a_and_b(a: Size, b: Size) -> Map<Text, Fraction> {
  Map.of([("a", a), ("b", b)], ((name, points)) => (Text(name), whole(points)))
}

// The labs are scored by points, and the rest of the weight is on one exam.
fn course(lab_count: Size, weight: Size, drops: Size, allowance: Size) -> Syllabus {
  labs =
    List.filled_by(lab_count, at => Assignment { name: "lab{at + 1}", questions: a_and_b(5, 5) })
  exam = Assignment { name: "exam", questions: a_and_b(5, 5) }
  var rules = one_category(labs, :points, drops, allowance)
  rules.categories[0].name = "labs"
  rules.categories[0].weight = whole(weight)
  rules.categories.push(Category {
    name: "exams",
    weight: whole(100 - weight),
    assignments: [exam],
  })

  rules.letters = [Letter { name: "A", from: whole(90) }, Letter { name: "F", from: whole(0) }]
  rules
}

// She has 9 of 10 on the exam.
fn ann(labs: [(Size, Size)], days_late: Size) -> Student {
  var work = Map<Text, Submission>()
  for at, (a, b) in labs {
    work["lab{at + 1}"] = Submission { marks: a_and_b(a, b), days_late }
  }

  work["exam"] = Submission { marks: a_and_b(5, 4) }
  Student { name: "Ann", work }
}

fn late_days(grade: Grade) -> List<Size> {
  grade.categories[0].treatments.map(treatment => treatment.late_days_spent)
}

test "late labs with no weight get no waiver and no late days" {
  (rules, amendments) = (course(3, weight: 0, drops: 0, allowance: 15), [void("lab1", "a")])
  outcome = regrade(rules, [ann([(5, 1), (4, 4), (5, 5)], days_late: 6)], amendments)[0]
  expect report.student_lines(outcome, rules, amendments) == ["Ann: stays at 90.00 A"]
  grades = [outcome.computed.published, outcome.computed.amended]
  expect grades.map(grade => grade.categories[0].score) == [number("32"), number("30.4")]
  for grade in grades { expect late_days(grade) == [0, 0, 0] }
}

test "the same labs with a weight get every late day" {
  (rules, amendments) = (course(3, weight: 50, drops: 0, allowance: 15), [void("lab1", "a")])
  outcome = regrade(rules, [ann([(5, 1), (4, 4), (5, 5)], days_late: 6)], amendments)[0]
  expect report.student_lines(outcome, rules, amendments)[0] == "Ann: 82.00 F -> 82.40 F"
  for grade in [outcome.computed.published, outcome.computed.amended] {
    expect late_days(grade) == [3, 6, 6]
  }
}

test "of two labs that tie, the same one is dropped before and after, however late they are" {
  days_late: Size = each(0, 6)
  (rules, amendments) = (course(4, weight: 50, drops: 1, allowance: 18), [full_credit("lab4", "a")])
  outcome = regrade(rules, [ann([(2, 2), (2, 2), (5, 5), (0, 5)], days_late)], amendments)[0]
  expect report.student_lines(outcome, rules, amendments)[0] == "Ann: 76.66 F -> 85.00 F"
  for grade in [outcome.computed.published, outcome.computed.amended] {
    expect grade.categories[0].treatments.map(each => each.is_dropped)
      == [false, true, false, false]
    expect late_days(grade) == [days_late, 0, days_late, days_late]
  }
}

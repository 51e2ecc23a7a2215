// Courses that are far too long for the model. Each has to be regraded within a test's time limit,
// however its points, drops, late days, voids and excuses combine.
import random
import ./amendments { Amendment }
import ./fraction { Fraction, whole }
import ./marks { Student, Submission }
import ./regrading { regrade }
import ./sample_amendments { binding, correction, excuse, named, void }
import ./samples { number, one_category }
import ./syllabus { Assignment, Scoring }

const assignment_count = 36
const void_count = 18
const excuse_count = 14

// No two sets of questions are likely to be worth the same.
fn random_assignment(edit rng: random.Rng, at: Int) -> Assignment {
  var questions = Map<Text, Fraction>()
  for name in ["a", "b"] {
    questions[name] = number("{10_000 + rng.below(90_000)}/3000")
  }

  Assignment { name: "t{at}", questions }
}

fn random_submission(edit rng: random.Rng, assignment: Assignment) -> Submission {
  var marks = Map<Text, Fraction>()
  for name, points in assignment.questions {
    marks[name] = points.times(number("{rng.below(11)}/10"))
  }

  Submission { marks, days_late: if rng.below(4) == 0 { 1 + rng.below(3) } else { 0 } }
}

fn nth_void(at: Int) -> Amendment { named("v{at}", void("t{at}", "a")) }

// These start from the last assignment, and the voids from the first.
fn nth_excuse(at: Int) -> Amendment { excuse("t{assignment_count - 1 - at}") }

test "a long course is regraded in time, and uses the drops and late days that help" {
  var rng = random.new(u64(each(0..2)))
  (drops, allowance, voids, excuses) = each(
    (8, 0, 0, 0),
    (6, 6, 2, 0),
    (0, 0, void_count, 0),
    (2, 2, void_count, 0),
    (0, 0, 0, excuse_count),
    (2, 2, 2, excuse_count),
  )
  assignments = List.filled_by(assignment_count, at => random_assignment(edit rng, at))
  var student = Student { name: "Ann", work: Map() }
  for assignment in assignments {
    student.work[assignment.name] = random_submission(edit rng, assignment)
  }

  rules = one_category(assignments, each(Scoring.all), drops, allowance)
  amendments = List.filled_by(voids, nth_void) + List.filled_by(excuses, nth_excuse)
  grade = regrade(rules, [student], amendments)[0].computed.amended
  treatments = grade.categories[0].treatments
  expect treatments.count(treatment => treatment.is_dropped) == drops
  expect treatments.sum(treatment => treatment.late_days_spent) == allowance
}

test "with many late days, a corrected mark gives the same plan as if it had been published" {
  set_time_limit(120s)
  for seed in 0..150 {
    var rng = random.new(u64(seed))
    var assignments = List<Assignment>(), student = Student { name: "Ann", work: Map() }

    // The numbers are small, so that many plans tie.
    for at in 0..7 {
      points = 1 + rng.below(3)
      questions = Map.of_pairs([(Text("a"), whole(points))])
      assignments.push(Assignment { name: "t{at}", questions })
      marks = Map.of_pairs([(Text("a"), whole(rng.below(2)))])
      student.work["t{at}"] = Submission { marks, days_late: 2 + rng.below(5) }
    }

    rules = one_category(assignments, :points, drops: rng.below(4), allowance: 12 + rng.below(6))
    var mistaken = copy student
    mistaken.work["t0"].marks["a"] = number("1/2")
    fix = binding(correction("t0", "Ann", "a", "{student.work["t0"].marks["a"]}"))
    expect regrade(rules, [mistaken], [fix])[0].computed.amended
      == regrade(rules, [student], [])[0].computed.published
  }
}

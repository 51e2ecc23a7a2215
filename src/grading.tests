import ./fraction { whole }
import ./marks { Student, Submission }
import ./samples { handing_in, one_category, perfect, sample_syllabus }
import ./syllabus { Assignment, Scoring }

data Task { earned: Size, points: Size = 100, days_late: Size = 0, required: Bool = false }

// Grades a course with one category and a penalty of 10% a day. Returns the total, and then what
// was done with each task: "x" if it was dropped, and otherwise the late days spent on it.
fn plan(tasks: [Task], drops: Size = 0, allowance: Size = 0, scoring: Scoring = :equal) -> Text {
  var assignments = List<Assignment>(), student = Student { name: "Ann", work: Map() }
  for at, task in tasks {
    questions = Map.of_pairs([(Text("q"), whole(task.points))])
    assignments.push(Assignment { name: "t{at}", questions, required: task.required })
    marks = Map.of_pairs([(Text("q"), whole(task.earned))])
    student.work["t{at}"] = Submission { marks, days_late: task.days_late }
  }

  rules = one_category(assignments, scoring, drops, allowance)
  found = Grader.new(student, rules).grade()
  uses = found.categories[0].treatments.map(each => {
    if each.is_dropped { Text("x") } else { "{each.late_days_spent}" }
  })

  "{found.total}: {uses.join(" ")}"
}

test "required work isn't dropped, even if it's the lowest" {
  tasks = [Task { earned: 10, required: true }, Task { earned: 30 }, Task { earned: 90 }]
  expect plan(tasks, drops: 1) == "50: 0 x 0"
}

test "a drop that would lower the score isn't used" {
  expect plan([Task { earned: 50, required: true }, Task { earned: 100 }], drops: 1) == "75: 0 0"
}

test "one score is always kept" {
  expect plan([Task { earned: 50 }, Task { earned: 70 }], drops: 9) == "70: x 0"
}

test "by points, the best drop needn't be the lowest percentage" {
  tasks = [Task { earned: 80 }, Task { earned: 20 }, Task { earned: 1, points: 20 }]
  expect plan(tasks, drops: 1, scoring: :points) == "135/2: 0 x 0"
  expect plan(tasks, drops: 1, scoring: :equal) == "50: 0 0 x"
}

test "late days go where they help most, and not on what's dropped" {
  tasks = [
    Task { earned: 40, days_late: 2 },
    Task { earned: 80, days_late: 2 },
    Task { earned: 100, days_late: 1 },
  ]

  expect plan(tasks, allowance: 2) == "68: 0 1 1"
  expect plan(tasks, drops: 1, allowance: 9) == "90: x 2 1"
}

test "very late work takes several late days before it gains anything" {
  tasks = [Task { earned: 100, days_late: 11 }, Task { earned: 50, days_late: 3 }]
  expect plan(tasks, allowance: 1) == "20: 0 1"
  expect plan(tasks, allowance: 3) == "55/2: 3 0"
}

test "a huge allowance and a huge delay take no longer" {
  days = 1 << 56
  expect plan([Task { earned: 90, days_late: days }], allowance: days) == "90: {days}"
}

test "missing work scores 0, and late days don't cover an exam" {
  rules = sample_syllabus()
  final = `{"marks": {"q1": 40, "q2": 40, "q3": 20}, "days_late": 1}`
  var student = handing_in(perfect("Ann"), "final", final)
  _ = student.work.swap_remove("project")
  found = Grader.new(student, rules).grade()
  expect found.total == whole(76) and found.letter(rules) == "C"
}

test "drops are found quickly among labs that are all worth different points" {
  // Points are in hundredths. Every fifth lab has half marks, and the others are perfect but late.
  tasks = List.filled_by(50, at => {
    points = 2 * (1_000 + at * at * at % 3_989)
    if at % 5 == 0 { return Task { earned: points / 2, points } }
    Task { earned: points, points, days_late: if at % 5 == 1 { 1 } else { 0 } }
  })

  expect plan(tasks, drops: 10, allowance: 10, scoring: :points) == "100:" + " x 1 0 0 0".repeat(10)
}

// Sees the library as its users do, so this only compiles if they can write every input and name
// every part of a result.
import regrade {
  Amendment, Assignment, Category, CategoryGrade, Change, Computed, Excuse, Extension, Fraction,
  Grade, Input, Letter, LetterChange, Marks, NewMark, Outcome, Posted, Refusal, Scoring,
  SecondAnswer, Standing, Step, Student, Submission, Syllabus, Treatment, WholeQuestion,
  registrar_csv, registrar_list, regrade,
}

fn number(text: Str) -> Fraction { Fraction.read(text) else panic("that's a number") }

fn on_each_question(points: Str) -> Map<Text, Fraction> {
  Map.of(["a", "b", "c", "d"], name => (Text(name), number(points)))
}

fn course() -> Syllabus {
  final = Assignment { name: "final", questions: on_each_question("10") }
  exams = Category {
    name: "exams",
    weight: number("100"),
    assignments: [final],
    scoring: Scoring.points,
  }

  Syllabus {
    categories: [exams],
    letters: [Letter { name: "P", from: number("50") }, Letter { name: "F", from: number("0") }],
    late_penalty_per_day: number("50"),
  }
}

fn ann() -> Student {
  answers = Map.of_pairs([(Text("b"), Text("yes"))])
  final = Submission { marks: on_each_question("2"), answers, days_late: 1 }
  Student { name: "Ann", work: Map.of_pairs([(Text("final"), final)]) }
}

fn on_final(name: Str, take change: Change) -> Amendment {
  Amendment { name, assignment: "final", change, harmless: true }
}

test "a user can make each kind of amendment, and read all of the outcome" {
  amendments = [
    on_final("credit", :full_credit(WholeQuestion { question: "a" })),
    on_final("accept", :accept_answer(SecondAnswer { question: "b", answer: "yes" })),
    on_final("mark", :correct_mark(NewMark { student: "Ann", question: "c", points: number("7") })),
    on_final("void", :void_question(WholeQuestion { question: "d" })),
    on_final("extend", :extend_deadline(Extension { days: 1 })),
  ]

  outcome: Outcome = regrade(course(), [ann()], amendments)[0]
  steps: List<Step> = outcome.steps()
  expect steps.map(step => step.after.total.to_decimal(2))
    == ["20.00", "30.00", "36.25", "45.00", "90.00"]
  expect outcome.history[0] == Standing { total: number("10"), rank: 1 }

  computed: Computed = outcome.computed
  grade: Grade = computed.amended
  exams: CategoryGrade = grade.categories[0]
  final: Treatment = exams.treatments[0]
  expect grade.letter(course()) == "P" and grade.waived().is_empty()
  expect final.marks == Marks { earned: number("27"), possible: number("30") }
}

test "a user can excuse work, and tell it from work that's dropped" {
  var rules = course()
  rules.categories[0].drop_lowest = 1
  for name in ["quiz", "midterm"] {
    rules.categories[0].assignments.push(Assignment { name, questions: on_each_question("1") })
  }

  change: Change = :excuse(Excuse { student: "Ann" })
  amendments = [Amendment { name: "ill", assignment: "quiz", change, harmless: true }]
  treatments = regrade(rules, [ann()], amendments)[0].computed.amended.categories[0].treatments
  expect treatments.map(each => each.is_excused) == [false, true, false]
  expect treatments.map(each => each.is_dropped) == [false, false, true]
}

test "a user can tell which second answers to check by hand" {
  amendments = ["d", "b", "a"].map(question => {
    on_final("accept {question}", :accept_answer(SecondAnswer { question, answer: "no" }))
  })

  expect regrade(course(), [ann()], amendments)[0].unchecked == ["accept d", "accept a"]
}

test "a user can post a grade, and get what stands, what's computed and the registrar's list" {
  student = Student { ..ann(), posted: Posted { letter: "F", total: number("5") } }
  amendments = [
    on_final("credit a", :full_credit(WholeQuestion { question: "a" })),
    on_final("credit b", :full_credit(WholeQuestion { question: "b" })),
    on_final("extend", :extend_deadline(Extension { days: 1 })),
  ]

  outcomes = regrade(course(), [student], amendments)
  outcome = outcomes[0]
  expect outcome.is_posted and outcome.departs_from_syllabus()
  expect outcome.published.total == number("5") and outcome.computed.published.total == number("10")
  expect outcome.amended.letter(course()) == "P"
  expect outcome.steps().map(step => step.name(amendments))
    == ["recount", "credit a", "credit b", "extend"]

  rows = registrar_list(outcomes, course(), amendments)
  expect rows == [LetterChange { student: "Ann", published: "F", amended: "P", causes: ["extend"] }]
  expect registrar_csv(rows) == "student,published,amended,cause\nAnn,F,P,extend\n"
}

test "a user can pass the amendments by their label" {
  amendments = [on_final("credit", :full_credit(WholeQuestion { question: "a" }))]
  outcomes = regrade(course(), [ann()], corrections: amendments)
  expect outcomes[0].steps()[0].name(corrections: amendments) == "credit"
  expect registrar_list(outcomes, course(), corrections: amendments).is_empty()
}

test "a user can tell which input was refused" {
  expect regrade(course(), [ann(), ann()], []) fails Refusal {
    input: Input.marks,
    reason: "two students are named Ann",
  }
}

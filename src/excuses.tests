// Excuses, in a course with four pieces of homework and two exams.
import ./amendments { Amendment }
import ./explanation
import ./fraction { Fraction, whole }
import ./marks { Posted, Student, Submission }
import ./registrar
import ./regrading { Outcome, regrade }
import ./report
import ./sample_amendments { binding, correction, excuse, named, void }
import ./syllabus { Assignment, Category, Letter, Syllabus }

fn only(name: Str, number: Size) -> Map<Text, Fraction> {
  Map.of_pairs([(Text(name), whole(number))])
}

fn worth(name: Str, points: Size) -> Assignment {
  Assignment { name, questions: only("all", points) }
}

fn rules() -> Syllabus {
  homework = Category {
    name: "homework",
    weight: whole(50),
    assignments: ["hw1", "hw2", "hw3", "hw4"].map(name => worth(name, 10)),
    drop_lowest: 1,
    takes_late_days: true,
  }

  exams = Category {
    name: "exams",
    weight: whole(50),
    assignments: [worth("midterm", 40), worth("final", 60)],
    scoring: :points,
    minimums: only("C", 55),
  }

  boundaries = [("A", 90), ("B", 80), ("C", 70), ("D", 60), ("F", 0)]
  Syllabus {
    categories: [homework, exams],
    letters: boundaries.map(((name, from)) => Letter { name, from: whole(from) }),
    free_late_days: 2,
    late_penalty_per_day: whole(10),
  }
}

// `marks` is in the syllabus's order, with a dash for work that isn't listed.
fn student(name: Str, marks: Str, two_days_late: [Str] = []) -> Student {
  var work = Map<Text, Submission>()
  for at, assignment in ["hw1", "hw2", "hw3", "hw4", "midterm", "final"] {
    points = marks.words().list()[at].to_int() else continue
    days_late: Size = if two_days_late.has(assignment) { 2 } else { 0 }
    work[assignment] = Submission { marks: only("all", points), days_late }
  }

  Student { name, work }
}

fn ann() -> Student { student("Ann", "10 8 4 - 32 48") }
fn bo() -> Student { student("Bo", "10 7 7 10 32 48") }

fn cy() -> Student {
  student("Cy", "10 10 9 5 32 48", two_days_late: ["hw1", "hw2"])
}

fn di() -> Student { student("Di", "10 10 10 10 - 48") }
fn class() -> List<Student> { [ann(), bo(), cy(), di()] }

fn outcome(of: Student, amendments: [Amendment]) -> Outcome {
  regrade(rules(), [of], amendments)[0]
}

fn block(of: Student, amendments: [Amendment]) -> List<Text> {
  report.student_lines(outcome(of, amendments), rules(), amendments)
}

// What became of each piece of homework. For one that counts, it's the late days spent on it.
fn homework(of: Student, amendments: [Amendment]) -> Text {
  outcome(of, amendments).computed.amended.categories[0].treatments
    .map(each => {
      match (each.is_excused, each.is_dropped, each.late_days_spent) {
        (true, false, 0) => Text("excused")
        (false, true, 0) => Text("dropped")
        (false, false, spent) => "{spent}"
        else => panic("work that's left out uses nothing else")
      }
    })
    .join(" ")
}

test "an excuse for missing work leaves the drop for another score" {
  amendments = [excuse("hw4", "Ann")]
  outcomes = regrade(rules(), class(), amendments)
  expect homework(ann(), amendments) == "0 0 dropped excused"
  expect report.summary(outcomes, rules(), amendments) == """
    Ann: 76.66 C -> 85.00 B
      ann-ill: 76.66 C -> 85.00 B

    ann-ill changed 1 total and 1 letter.
    In all, 1 total and 1 letter changed among 4 students.

    """
  expect registrar.to_csv(registrar.list(outcomes, rules(), amendments))
    == "student,published,amended,cause\nAnn,C,B,ann-ill\n"
}

test "a harmless excuse for everyone is waived for those whom it would hurt" {
  amendments = [excuse("hw4")]
  expect report.summary(regrade(rules(), class(), amendments), rules(), amendments) == """
    Ann: 76.66 C -> 85.00 B
      no-hw4: 76.66 C -> 85.00 B

    Bo: stays at 85.00 B
      no-hw4: waived, since it would have hurt

    Cy: 85.00 B -> 87.50 B
      no-hw4: 85.00 B -> 87.50 B

    no-hw4 changed 2 totals and 1 letter, and was waived for 1 student.
    In all, 2 totals and 1 letter changed among 4 students.

    """
}

test "an excuse that isn't harmless may lower a grade, and outlasts later amendments" {
  cut = correction("hw4", "Bo", "all", "0")
  later = each(binding(cut), cut, named("again", excuse("hw4")))
  expect block(bo(), [binding(excuse("hw4")), later])
    == ["Bo: 85.00 B -> 82.50 B", "  no-hw4: 85.00 B -> 82.50 B"]
}

test "an excuse for late work leaves the late days for other work" {
  amendments = [excuse("hw1", "Cy")]
  expect block(cy(), amendments) == ["Cy: 85.00 B -> 87.50 B", "  cy-ill: 85.00 B -> 87.50 B"]
  expect homework(cy(), amendments) == "excused 2 0 dropped"
}

test "a minimum is measured on the rest of the category, and a locked grade stays" {
  amendments = [excuse("midterm", "Di")]
  expect block(di(), amendments) == ["Di: 74.00 D -> 90.00 A", "  di-ill: 74.00 D -> 90.00 A"]
  expect block(Student { ..di(), posted: Posted { letter: "D", locked: true } }, amendments)
    == ["Di: stays at 74.00 D", "  by the syllabus: 74.00 D -> 90.00 A"]
}

test "a harmless excuse is waived once the work turns out to help" {
  found = named("found", correction("hw4", "Ann", "all", "10"))
  expect block(ann(), [excuse("hw4", "Ann"), found]) == [
    "Ann: 76.66 C -> 86.66 B",
    "  ann-ill: 76.66 C -> 85.00 B",
    "  found: 85.00 B -> 86.66 B",
    "  ann-ill: waived, since it would have hurt",
  ]
}

test "work that's excused twice only counts if both excuses can be waived" {
  (first, second) = (named("first", excuse("hw4", "Bo")), named("second", excuse("hw4")))
  expect outcome(bo(), [first, second]).waived() == ["first", "second"]
  expect block(bo(), [first, binding(second)])
    == ["Bo: 85.00 B -> 82.50 B", "  second: 85.00 B -> 82.50 B"]
}

test "a category keeps its last score, even if a drop is left" {
  amendments = ["hw1", "hw2", "hw3"].map(name => named("no-{name}", binding(excuse(name, "Ann"))))
  expect block(ann(), amendments) == [
    "Ann: 76.66 C -> 40.00 F",
    "  no-hw1: 76.66 C -> 70.00 C",
    "  no-hw2: 70.00 C -> 60.00 D",
    "  no-hw3: 60.00 D -> 40.00 F",
  ]
}

// The rows for homework in the working for the amended grade.
fn working(of: Student, amendments: [Amendment]) -> List<Text> {
  text = explanation.explain(outcome(of, amendments), rules(), amendments)
  text.split_text("\nAmended: ").list()[1].lines()[2..6].map(line => Text(line.trim()))
}

test "the working tells excused work from dropped work, and shows a waived excuse" {
  expect working(cy(), [excuse("hw1", "Cy")]) == [
    "hw1      10 of 10   80.00  excused, 2 days late",
    "hw2      10 of 10  100.00  2 days late, 2 late days spent",
    "hw3       9 of 10   90.00",
    "hw4       5 of 10   50.00  dropped",
  ]

  no_hw4 = [excuse("hw4")]
  expect working(ann(), no_hw4)[3] == "hw4       0 of 10    0.00  excused"
  expect working(bo(), no_hw4)[3] == "hw4      10 of 10  100.00  no-hw4 waived"
}

fn reason(students: [Student], amendments: [Amendment]) -> Text? {
  _ = regrade(rules(), students, amendments) catch refusal { return refusal.reason }
  none
}

test "an excuse for an unknown student is refused" {
  expect reason(class(), [excuse("hw1", "Zed")]) == "zed-ill: there's no student named Zed"
}

test "excuses and voids can't take all of a student's points in a category" {
  di_ill = excuse("midterm", "Di")
  students: List<Student> = each(class(), [di()])
  no_points = "it would leave exams with no points for Di to earn"
  expect reason(students, [di_ill, void("final", "all")]) == "void-all: {no_points}"
  expect reason(students, [void("final", "all"), di_ill]) == "di-ill: {no_points}"
  expect reason(students, [di_ill, named("x", excuse("final", each<Text?>("Di", none)))])
    == "x: {no_points}"
}

test "the refusal names nobody if it's so for everyone" {
  no_points = "void-all: it would leave exams with no points to earn"
  (for_all, for_di) = (excuse("midterm"), excuse("midterm", "Di"))
  expect reason(each<List<Student>>(class(), []), [for_all, void("final", "all")]) == no_points
  expect reason(class(), [for_di, for_all, void("final", "all")]) == no_points
  expect reason([bo(), di()], [for_di, excuse("midterm", "Bo"), void("final", "all")]) == no_points
}

test "different students' excuses don't add up" {
  amendments = [excuse("midterm", "Di"), excuse("final", "Bo")]
  expect report.student_lines(regrade(rules(), class(), amendments)[1], rules(), amendments)
    == ["Bo: stays at 85.00 B"]
}

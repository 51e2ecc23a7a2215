// A course whose only assignment is its final, for tests that follow one paper through a report.
import json
import ./amendments { Amendment }
import ./fraction { Fraction, whole }
import ./marks { Posted, Student, Submission }
import ./regrading { regrade }
import ./report
import ./sample_amendments { accept, correction, full_credit }
import ./samples { number }
import ./syllabus { Assignment, Category, Letter, Syllabus }

fn by_question(q1: Size, q2: Size, q3: Size) -> Map<Text, Fraction> {
  Map.of([("q1", q1), ("q2", q2), ("q3", q3)], ((name, points)) => (Text(name), whole(points)))
}

pub fn exam_rules() -> Syllabus {
  final = Assignment { name: "final", questions: by_question(40, 40, 20) }
  boundaries = [("A", 90), ("B", 80), ("C", 70), ("D", 60), ("F", 0)]
  Syllabus {
    categories: [Category { name: "exams", weight: whole(100), assignments: [final] }],
    letters: boundaries.map(((name, from)) => Letter { name, from: whole(from) }),
  }
}

// A student with 36 on q1 and 30 on q2.
pub fn sitting(name: Str, q3: Size, answer: Str? = none) -> Student {
  var final = Submission { marks: by_question(36, 30, q3) }, student = unlisted(name)
  if answer is some(recorded) { final.answers["q3"] = recorded }
  student.work["final"] = final
  student
}

pub fn unlisted(name: Str) -> Student { Student { name, work: Map() } }

// `marks` is as in "36 34.6 19", and `posted` is JSON.
pub fn marked(name: Str, marks: Str, posted: Str = "null") -> Student {
  var final = Submission { marks: Map() }, student = unlisted(name)
  for at, mark in marks.words().list() { final.marks["q{at + 1}"] = number(mark) }
  student.work["final"] = final
  student.posted = json.decode_strict<Posted?>(posted) catch _ { panic("that's a posted grade") }
  student
}

// Ann was rounded up by hand, Bo was posted too low, and Cy has a fixed F.
pub fn ann() -> Student { marked("Ann", "36 34.6 19", `{"letter": "A"}`) }

pub fn bo(posted: Str = `{"total": 78, "letter": "C"}`) -> Student {
  marked("Bo", "36 30 14", posted)
}

pub fn cy() -> Student { marked("Cy", "36 30 0", `{"letter": "F", "locked": true}`) }
pub fn di() -> Student { marked("Di", "30 30 10") }

pub fn eve(posted_total: Str) -> Student {
  marked("Eve", "40 40 29/3", "\{\"total\": {posted_total}, \"letter\": \"B\"}")
}

pub fn ann_q1() -> Amendment { correction("final", "Ann", "q1", "37.2") }
pub fn q3_free() -> Amendment { full_credit("final", "q3") }
pub fn accept_c() -> Amendment { accept("final", "q3", "C") }

pub fn exam_report(students: [Student], amendments: [Amendment]) -> Text {
  report.summary(regrade(exam_rules(), students, amendments), exam_rules(), amendments)
}

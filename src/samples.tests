// Helpers that the tests of several modules share.
import json
import ./fraction { Fraction, whole }
import ./marks { Student, Submission }
import ./syllabus { Assignment, Category, Letter, Scoring, Syllabus }

pub fn number(text: Str) -> Fraction { Fraction.read(text) else panic("that's a number") }

pub const syllabus_json = """
  \{
    "free_late_days": 2,
    "late_penalty_per_day": 10,
    "categories": [
      \{"name": "homework", "weight": 60, "drop_lowest": 1, "takes_late_days": true, "assignments": [
        \{"name": "hw1", "questions": \{"a": 5, "b": 5}},
        \{"name": "hw2", "questions": \{"a": 10}},
        \{"name": "project", "required": true, "questions": \{"a": 50}}
      ]},
      \{"name": "exams", "weight": 40, "minimums": \{"C": 50, "A": 80}, "assignments": [
        \{"name": "final", "questions": \{"q1": 40, "q2": 40, "q3": 20}}
      ]}
    ],
    "letters": [
      \{"name": "A", "from": 90}, \{"name": "B", "from": 80}, \{"name": "C", "from": 70},
      \{"name": "F", "from": 0}
    ]
  }
  """

pub fn sample_syllabus() -> Syllabus {
  json.decode_strict<Syllabus>(syllabus_json) catch _ { panic("the sample is a syllabus") }
}

// A student with full marks in the sample course, all on time.
pub fn perfect(name: Str) -> Student {
  var student = Student { name, work: Map() }
  for category in sample_syllabus().categories {
    for assignment in category.assignments {
      student.work[assignment.name] = Submission { marks: assignment.questions }
    }
  }

  student
}

// Returns the student with one submission replaced by the one in this JSON.
pub fn handing_in(take student: Student, assignment: Str, submission: Str) -> Student {
  student.work[assignment] = json.decode_strict<Submission>(submission) catch _ {
    panic("that's a submission")
  }

  student
}

// A course with one letter and one category, which takes late days. Its penalty is 10% a day.
pub fn one_category(
  take assignments: List<Assignment>,
  scoring: Scoring,
  drops: Size,
  allowance: Size,
) -> Syllabus {
  category = Category {
    name: "all",
    weight: whole(100),
    assignments,
    scoring,
    drop_lowest: drops,
    takes_late_days: true,
  }

  Syllabus {
    categories: [category],
    letters: [Letter { name: "P", from: whole(0) }],
    free_late_days: allowance,
    late_penalty_per_day: whole(10),
  }
}

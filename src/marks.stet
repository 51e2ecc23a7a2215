// What each student handed in, and how it was marked when grades were published.
import json { Json }
import ./fraction { Fraction }
import ./refusal { Refusal, first_repeat }
import ./syllabus { Assignment, Syllabus }

pub data Student {
  name: Text,
  // By assignment. One that isn't here wasn't handed in, and scores 0.
  work: Map<Text, Submission>,
  // Replaces the syllabus's allowance for this student.
  free_late_days: Size? = none,
  // The grade that was really posted, which needn't be the one that the marks give.
  posted: Posted? = none,
}

pub data Posted { letter: Text, total: Fraction? = none, locked: Bool = false }

pub data Submission {
  marks: Map<Text, Fraction>,        // the points earned on every question
  answers: Map<Text, Text> = Map(),  // what was answered, where that was recorded
  days_late: Size = 0,
}

pub Student is Json
pub Submission is Json
pub Posted is Json

pub fn Student.allowance(self, rules: Syllabus) -> Size {
  @free_late_days else rules.free_late_days
}

// Fails unless the marks fit the syllabus. A misspelled name would otherwise become a silent zero.
pub fn check(students: [Student], rules: Syllabus) fails Refusal {
  if first_repeat(students.map(student => student.name)) is some(name) {
    fail refuse("two students are named {name}")
  }

  for student in students {
    if student.posted is some(posted) and rules.rank_of(posted.letter) is none {
      fail refuse("{student.name} was posted as {posted.letter}, which isn't a letter")
    }

    for name, submission in student.work {
      place = rules.find(name)
        else fail refuse("{student.name} has marks for {name}, which isn't an assignment")
      if submission.mistake(rules.assignment(place)) is some(mistake) {
        fail refuse("{student.name}'s {name} {mistake}")
      }
    }
  }
}

fn Submission.mistake(self, assignment: Assignment) -> Text? {
  for question in @marks.keys() + @answers.keys() {
    if not assignment.questions.has(question) { return "has {question}, which isn't a question" }
  }

  for question, points in assignment.questions {
    mark = @marks.get(question) else return "has no mark for {question}"
    if not points.is_at_least(mark) { return "has more than {points} points for {question}" }
  }

  none
}

fn refuse(take reason: Text) -> Refusal { Refusal { input: :marks, reason } }

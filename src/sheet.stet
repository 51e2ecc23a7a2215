// One student's marks, laid out in the syllabus's order, as amended so far.
import ./amendments { Amendment, Change }
import ./fraction { Fraction, whole }
import ./marks { Student, Submission }
import ./syllabus { Assignment, Syllabus }

pub data Sheet { student: Text, categories: List<List<Work>> }

pub data Work { is_handed_in: Bool, days_late: Size, questions: List<Question> }

pub data Question {
  name: Text,
  points: Fraction,
  answer: Text?,
  earned: Fraction,
  is_void: Bool = false,
}

// The student's marks have to have passed their check.
pub fn Sheet.of(student: Student, rules: Syllabus) -> Sheet {
  categories = rules.categories.map(category => category.assignments.map(assignment => {
    Work.of(student.work.get(assignment.name), assignment)
  }))

  Sheet { student: student.name, categories }
}

fn Work.of(submission: read Submission?, assignment: Assignment) -> Work {
  questions = assignment.questions.map((name, points) => {
    earned = match submission {
      some(handed_in) => copy handed_in.marks.get(name) else panic("every question has a mark")
      none => whole(0)
    }

    Question { name, points, answer: submission?.answers.get(name), earned }
  })

  Work { is_handed_in: submission is not none, days_late: submission?.days_late else 0, questions }
}

// The amendment has to have passed its check. Returns whether it changed the sheet.
pub fn Sheet.amend(edit self, amendment: Amendment, rules: Syllabus) -> Bool {
  if amendment.change.student() is some(name) and name != @student { return false }
  place = amendment.place(rules)
  edit work = @categories[place.category][place.assignment]
  before = copy work
  work.amend(amendment.change)
  work != before
}

fn Work.amend(edit self, change: Change) {
  if change is :extend_deadline(extension) { @days_late = max(@days_late - extension.days, 0) }
  for edit question in @questions {
    if change.question() == question.name { question.amend(change, @is_handed_in) }
  }
}

fn Question.amend(edit self, change: Change, is_handed_in: Bool) {
  match change {
    :void_question(_) => @is_void = true
    :full_credit(_) => if is_handed_in { @earned = @points }
    :accept_answer(second) => if @answer == second.answer { @earned = @points }
    :correct_mark(mark) => @earned = mark.points
    :extend_deadline(_) => {}
  }
}

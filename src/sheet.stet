// One student's marks, laid out in the syllabus's order, as amended so far.
part sheet_proofs

import ./amendments { Amendment, Change, is_unvoided }
import ./fraction { Fraction, whole }
import ./marks { Student, Submission }
import ./ratios { exactly }
import ./rivals { Pick, Rival }
import ./syllabus { Assignment, Category, Place, Syllabus }

pub data Sheet { student: Text, categories: List<List<Work>> }

// Work that isn't handed in earns nothing. Its questions are still amended like any others, so that
// they've missed nothing if it's found later.
pub data Work {
  is_handed_in: Bool,
  days_late: Size,
  questions: List<Question>,
  excusal: Excusal = :not_excused,
}

pub type Excusal =
  | not_excused
  | waivable(List<Text>)  // The work can still count, if all of these harmless excuses are waived.
  | binding

// A question has several readings once harmless amendments have changed it, since each of those
// may be applied or waived. The first reading has none waived.
pub data Question { name: Text, answer: Text?, readings: List<Marks> }

// Points before any late penalty, for a question or a whole assignment. A void question has 0 of 0.
pub data Marks {
  earned: Fraction,
  possible: Fraction,
  waived: List<Text> = [],  // the harmless amendments that these marks leave out
}

pub fn Work.can_be_excused(self) -> Bool { @excusal is not :not_excused }
pub fn Work.can_count(self) -> Bool { @excusal is not :binding }

// The student's marks have to have passed their check.
pub fn Sheet.of(student: Student, rules: Syllabus) -> Sheet {
  claim result.student == student.name and result.suits(rules) and result.has_excuses_of([], rules)
  claim result.has_points_left_by([], rules)

  categories = rules.categories.map(category => category.assignments.map(assignment => {
    Work.of(student.work.get(assignment.name), assignment)
  }))

  Sheet { student: student.name, categories }
}

fn Work.of(submission: read Submission?, assignment: Assignment) -> Work {
  claim result.excusal is :not_excused
  claim every name, points in assignment.questions {
    if not points.is_zero() { result.has_points_on(name) }
  }

  questions = assignment.questions.map((name, points) => {
    earned = match submission {
      some(handed_in) => copy handed_in.marks.get(name) else panic("every question has a mark")
      none => whole(0)
    }

    readings: List<Marks> = [Marks { earned, possible: points }]
    Question { name, answer: submission?.answers.get(name), readings }
  })

  Work { is_handed_in: submission is not none, days_late: submission?.days_late else 0, questions }
}

// The amendment has to have passed its check. Returns whether it changed the sheet.
pub fn Sheet.amend(edit self, amendment: Amendment, rules: Syllabus) -> Bool {
  claim if amendment.harmless { @keeps_choices_of(old self) }
  claim @adds_excuse(old self, amendment, rules)
  claim @keeps_points_of(old self, amendment, rules)
  claim if amendment.is_for_another(@student) { not result }

  if amendment.change.student() is some(name) and name != @student { return false }
  place = amendment.place(rules)
  edit work = @categories[place.category][place.assignment]
  before = copy work
  work.amend(amendment)
  work != before
}

internal fn Work.amend(edit self, amendment: Amendment) {
  claim @follows(old self, amendment.change is :excuse(_), amendment.harmless)
  claim if amendment.harmless { @keeps_choices_of(old self) } by { marks_remain(self, old self) }
  claim every name: Text {
    if (old self).has_points_on(name) and not amendment.change.voids(name) { @has_points_on(name) }
  }

  // An extension can't hurt anyone, so it's never waived.
  if amendment.change is :extend_deadline(extension) {
    @days_late = max(@days_late - extension.days, 0)
  }

  // A corrected mark shows that there's a paper, even if the mark itself is waived.
  if amendment.change is :correct_mark(_) { @is_handed_in = true }

  if amendment.change is :excuse(_) { @excusal = @excusal.after(amendment) }

  for edit question in @questions {
    if amendment.change.question() == question.name { question.amend(amendment) }
  }
}

fn Excusal.after(self, excuse: Amendment) -> Excusal {
  if self is :binding or not excuse.harmless { return :binding }
  :waivable(@waivers() + [excuse.name])
}

// Names the excuses that are waived if the work counts.
internal fn Excusal.waivers(self) -> List<Text> {
  if self is :waivable(names) { names } else { [] }
}

fn Question.amend(edit self, amendment: Amendment) {
  // A harmless amendment takes away no marks that the student could have had before it.
  claim if amendment.harmless { @keeps_readings_of(old self) }
  claim if (old self).has_points() and amendment.change is not :void_question(_) { @has_points() }

  var readings = List<Marks>()
  for marks in @readings {
    add_reading(edit readings, marks.amended(amendment.change, @answer))
  }

  if amendment.harmless {
    for marks in @readings {
      add_reading(edit readings, Marks { ..marks, waived: marks.waived + [amendment.name] })
    }
  }

  @readings = readings
}

// Of two readings with the same points, keeps the one that waives fewer amendments.
fn add_reading(edit readings: List<Marks>, take marks: Marks) {
  at = readings.find_where(other => other.has_points_of(marks)) else return readings.push(marks)
  if marks.waived.size < readings[at].waived.size { readings[at] = marks }
}

fn Marks.has_points_of(self, other: Marks) -> Bool {
  @earned == other.earned and @possible == other.possible
}

fn Marks.amended(self, change: Change, answer: Text?) -> Marks {
  var marks = copy self
  match change {
    :void_question(_) => {
      marks.earned = whole(0)
      marks.possible = whole(0)
    }
    :full_credit(_) => marks.earned = @possible
    :accept_answer(second) => if answer == second.answer { marks.earned = @possible }
    :correct_mark(mark) => if not @possible.is_zero() { marks.earned = mark.points }
    :extend_deadline(_) | :excuse(_) => {}
  }

  marks
}

internal fn Marks.counted(self, is_handed_in: Bool) -> Marks {
  if is_handed_in { self } else { Marks { ..self, earned: whole(0) } }
}

// Changes that are made after grades have been published.
part points_left

import json { Json }
import ./fraction { Fraction }
import ./marks { Student }
import ./refusal { Refusal, first_repeat }
import ./syllabus { Assignment, Category, Place, Syllabus }

pub data Amendment {
  name: Text,
  assignment: Text,
  change: Change,
  // A promise that it lowers nobody's grade. It's waived for each student whom it would hurt.
  harmless: Bool,
}

pub type Change =
  | void_question(WholeQuestion)  // It leaves both the points earned and the points possible.
  | full_credit(WholeQuestion)    // All who handed the work in get its points.
  | accept_answer(SecondAnswer)   // All who gave this answer get its points.
  | correct_mark(NewMark)
  | extend_deadline(Extension)
  | excuse(Excuse)  // The whole assignment leaves the student's grade.

pub data WholeQuestion { question: Text }
pub data SecondAnswer { question: Text, answer: Text }
pub data NewMark { student: Text, question: Text, points: Fraction }
pub data Extension { days: Size, student: Text? = none }  // With no student, it's for everyone.
pub data Excuse { student: Text? = none }                 // With no student, it's for everyone.

// The name of the change that raises a grade that was posted too low, before any amendment.
pub const recount = "recount"

pub Amendment is Json
pub Change is Json { tag = :member("type") }

// A null is more likely a name that was lost than a wish to amend everyone's work.
pub Extension is Json { null_is_none = false }
pub Excuse is Json { null_is_none = false }

pub fn Change.question(self) -> Str? {
  match self {
    :void_question(target) | :full_credit(target) => target.question
    :accept_answer(second) => second.question
    :correct_mark(mark) => mark.question
    :extend_deadline(_) | :excuse(_) => none
  }
}

// Returns none if the change is for the whole class.
pub fn Change.student(self) -> Text? {
  match self {
    :void_question(_) | :full_credit(_) | :accept_answer(_) => none
    :correct_mark(mark) => mark.student
    :extend_deadline(extension) => extension.student
    :excuse(excuse) => excuse.student
  }
}

// This is an excuse for that student, or for everyone, from the assignment at that place.
internal spec fn Amendment.excuses(self, student: Str, place: Place, rules: Syllabus) -> Bool {
  @change is :excuse(excuse)
    and (excuse.student is none or excuse.student == student)
    and rules.find(@assignment) == place
}

internal spec fn Amendment.voids(self, question: Str, place: Place, rules: Syllabus) -> Bool {
  @change.voids(question) and rules.find(@assignment) == place
}

internal spec fn Change.voids(self, question: Str) -> Bool {
  self is :void_question(target) and target.question == question
}

internal spec fn Amendment.is_for_another(self, student: Str) -> Bool {
  @change.student() is some(name) and name != student
}

internal spec fn Amendment.spares_required_work(self, rules: Syllabus) -> Bool {
  if @change is :excuse(_) and rules.find(@assignment) is some(place) {
    not rules.assignment(place).required
  }
}

// Each required assignment that has points has some on a question that's never voided.
pub spec fn leave_required_points(amendments: [Amendment], rules: Syllabus) -> Bool {
  opaque
  every category, each in rules.categories {
    every assignment, work in each.assignments {
      if work.required and work.has_points() {
        any question, points in work.questions {
          not points.is_zero()
            and is_unvoided(question, Place { category, assignment }, amendments, rules)
        }
      }
    }
  }
}

pub spec fn is_unvoided(
  question: Str,
  place: Place,
  amendments: [Amendment],
  rules: Syllabus,
) -> Bool {
  every amendment in amendments { not amendment.voids(question, place, rules) }
}

// Fails unless every amendment fits the syllabus and the class.
pub fn check(amendments: [Amendment], rules: Syllabus, students: [Student]) fails Refusal {
  claim if succeeds {
    every amendment in amendments { amendment.spares_required_work(rules) }
  }

  claim if succeeds { leave_required_points(amendments, rules) }

  if first_repeat(amendments.map(amendment => amendment.name)) is some(name) {
    fail Refusal { input: :amendments, reason: "two amendments are named {name}" }
  }

  if students.any(student => student.posted is not none)
      and amendments.first_where(amendment => amendment.name == recount) is some(amendment) {
    fail amendment.refuse("that name is kept for raising grades that were posted too low")
  }

  for amendment in amendments { amendment.check_target(rules, students) }
  check_points_left(amendments, rules, students)
}

fn Amendment.check_target(self, rules: Syllabus, students: [Student]) {
  claim if succeeds { @spares_required_work(rules) }

  place = rules.find(@assignment) else fail @refuse("there's no assignment named {@assignment}")
  if @change.student() is some(name) and not students.any(student => student.name == name) {
    fail @refuse("there's no student named {name}")
  }

  if @change is :excuse(_) and rules.assignment(place).required {
    fail @refuse("{@assignment} is required, so it can't be excused")
  }

  question = @change.question() else return
  points = rules.assignment(place).questions.get(question)
    else fail @refuse("{@assignment} has no question named {question}")
  if @change is :correct_mark(mark) and not points.is_at_least(mark.points) {
    fail @refuse("{question} is only worth {points} points")
  }
}

// The amendment has to have passed its check.
internal fn Amendment.place(self, rules: Syllabus) -> Place {
  rules.find(@assignment) else panic("a checked amendment names an assignment")
}

fn Amendment.refuse(self, reason: Str) -> Refusal {
  Refusal { input: :amendments, reason: "{@name}: {reason}" }
}

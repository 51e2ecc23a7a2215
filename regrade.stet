// Applies amendments to published course grades. This is all that a user of the library imports.
//
// A parameter named `corrections` is the whole list of amendments. Users may pass it by that label,
// so it keeps the name. Everywhere else, a correction is a `correct_mark`.

pub module

import ./src/amendments
import ./src/fraction
import ./src/grading
import ./src/marks
import ./src/refusal
import ./src/registrar
import ./src/regrading
import ./src/sheet
import ./src/standings
import ./src/syllabus
import ./src/treatments

// Applies the amendments in order. Returns an outcome for each student, in the same order.
pub fn regrade(rules: Syllabus, students: [Student], corrections: [Amendment]) -> List<Outcome>
    fails Refusal {
  claim if succeeds { regrading.are_fair(result, rules, students, corrections) }

  regrading.regrade(rules, students, corrections)
}

// Lists the students whose amended letter differs from their published one, in the same order. Give
// it what `regrade` returned, with the same syllabus and amendments.
pub fn registrar_list(
  outcomes: [Outcome],
  rules: Syllabus,
  corrections: [Amendment],
) -> List<LetterChange> {
  claim registrar.lists_changed_letters(result, outcomes, rules)

  registrar.list(outcomes, rules, corrections)
}

// Writes the registrar's list as the command prints it.
pub fn registrar_csv(rows: [LetterChange]) -> Text { registrar.to_csv(rows) }

// Every number is exact. Make one with `Fraction.read("89.5")`.
pub type Fraction = fraction.Fraction

// The rules of a course.
pub type Syllabus = syllabus.Syllabus
pub type Category = syllabus.Category
pub type Scoring = syllabus.Scoring
pub type Assignment = syllabus.Assignment
pub type Letter = syllabus.Letter

// The marks that were published.
pub type Student = marks.Student
pub type Submission = marks.Submission
pub type Posted = marks.Posted

// The amendments.
pub type Amendment = amendments.Amendment
pub type Change = amendments.Change
pub type WholeQuestion = amendments.WholeQuestion
pub type SecondAnswer = amendments.SecondAnswer
pub type NewMark = amendments.NewMark
pub type Extension = amendments.Extension
pub type Excuse = amendments.Excuse

// What became of a student's grade.
pub type Outcome = regrading.Outcome
pub type Step = regrading.Step
pub type Standing = standings.Standing
pub type Computed = regrading.Computed
pub type Grade = grading.Grade
pub type CategoryGrade = grading.CategoryGrade
pub type Treatment = treatments.Treatment
pub type Marks = sheet.Marks
pub type LetterChange = registrar.LetterChange

// Which input can't be graded, and why.
pub type Refusal = refusal.Refusal
pub type Input = refusal.Input

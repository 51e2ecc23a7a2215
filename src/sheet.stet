// One student's marks, laid out in the syllabus's order, with nothing left out.
import ./fraction { Fraction, whole }
import ./marks { Student, Submission }
import ./syllabus { Assignment, Syllabus }

pub data Sheet { categories: List<List<Work>> }

pub data Work { days_late: Size, questions: List<Question> }

pub data Question { name: Text, points: Fraction, earned: Fraction }

// The student's marks have to have passed their check.
pub fn Sheet.of(student: Student, rules: Syllabus) -> Sheet {
  categories = rules.categories.map(category => category.assignments.map(assignment => {
    Work.of(student.work.get(assignment.name), assignment)
  }))

  Sheet { categories }
}

fn Work.of(submission: read Submission?, assignment: Assignment) -> Work {
  questions = assignment.questions.map((name, points) => {
    earned = match submission {
      some(handed_in) => copy handed_in.marks.get(name) else panic("every question has a mark")
      none => whole(0)
    }

    Question { name, points, earned }
  })

  Work { days_late: submission?.days_late else 0, questions }
}

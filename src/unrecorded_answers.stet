// Finds the papers that a second answer may have passed over, since no answer is recorded for them.
import ./amendments { Amendment, NewMark }
import ./fraction { whole }
import ./marks { Student, Submission }
import ./ratios { Ratio, exactly }
import ./syllabus { Syllabus }

// Names the second answers that someone has to check by hand for this student, in order. The
// inputs have to have passed their checks.
pub fn unchecked(student: Student, rules: Syllabus, amendments: [Amendment]) -> List<Text> {
  claim result == unchecked_among(amendments.size, student, rules, amendments)

  var names = List<Text>()
  for at, amendment in amendments {
    invariant names == unchecked_among(at, student, rules, amendments)

    if needs_checking(at, student, rules, amendments) { names.push(amendment.name) }
  }

  names
}

fn needs_checking(at: Size, student: Student, rules: Syllabus, amendments: [Amendment]) -> Bool {
  claim result == is_unchecked(at, student, rules, amendments)

  amendment = amendments[at]
  :accept_answer(second) = amendment.change else return false
  submission = student.work.get(amendment.assignment)
  if submission?.answers.get(second.question) is not none { return false }

  var is_handed_in = submission is not none
  var entered = submission?.marks.get(second.question) else whole(0)
  for position, other in amendments {
    spec so_far = new_marks(student, amendment.assignment, amendments[..position])

    invariant is_handed_in == (submission is not none or not so_far.is_empty())
    invariant entered.value() == last_entered(second.question, submission, so_far)

    :correct_mark(mark) = other.change else continue
    if other.assignment != amendment.assignment or mark.student != student.name { continue }
    is_handed_in = true
    if mark.question != second.question { continue }
    if position > at { return false }
    entered = mark.points
  }

  points = rules.assignment(amendment.place(rules)).questions.get(second.question)
    else panic("a checked amendment names a question")
  is_handed_in and not entered.is_at_least(points)
}

// The names of those among the first `count` amendments that are unchecked.
pub spec fn unchecked_among(
  count: Int,
  student: Student,
  rules: Syllabus,
  amendments: [Amendment],
) -> [Text] {
  last = amendments.get(count - 1) else return []
  earlier = unchecked_among(count - 1, student, rules, amendments)
  if is_unchecked(count - 1, student, rules, amendments) { earlier + [last.name] } else { earlier }
}

// There's a paper with no recorded answer, which wasn't marked again and doesn't have full marks.
spec fn is_unchecked(at: Int, student: Student, rules: Syllabus, amendments: [Amendment]) -> Bool {
  amendment = amendments.get(at) else return false
  :accept_answer(second) = amendment.change else return false
  (assignment, question) = (amendment.assignment, second.question)
  submission = student.work.get(assignment)
  corrected = new_marks(student, assignment, amendments)
  (submission is not none or not corrected.is_empty())
    and submission?.answers.get(question) is none
    and new_marks(student, assignment, amendments[at + 1..]).all(mark => mark.question != question)
    and rules.find(assignment) is some(place)
    and rules.assignment(place).questions.get(question) is some(points)
    and not last_entered(question, submission, corrected).reaches(points.value())
}

spec fn new_marks(student: Student, assignment: Str, amendments: [Amendment]) -> [NewMark] {
  amendments.filter_map(amendment => {
    if amendment.assignment == assignment
        and amendment.change is :correct_mark(mark)
        and mark.student == student.name {
      mark
    } else {
      none
    }
  })
}

spec fn last_entered(question: Str, submission: read Submission?, corrected: [NewMark]) -> Ratio {
  corrected.last_where(mark => mark.question == question)?.points.value()
    else submission?.marks.get(question)?.value()
    else exactly(0)
}

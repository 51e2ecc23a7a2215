// Papers that a second answer passes over, since what they answered was never recorded.
import ./marks { Student }
import ./one_exam { accept_c, correction, exam_report, sitting, unlisted }

fn class() -> List<Student> {
  [
    sitting("Ann", 0, answer: "C"),
    sitting("Bo", 0),
    sitting("Cy", 20),
    sitting("Di", 0, answer: "D"),
    unlisted("Eve"),
  ]
}

test "the report names whose paper to check, and gives them no block of their own" {
  expect exam_report(class(), [accept_c()]) == """
    Ann: 66.00 D -> 86.00 B
      accept-C: 66.00 D -> 86.00 B

    accept-C changed 1 total and 1 letter.
      No answer is recorded for Bo. Check by hand.
    In all, 1 total and 1 letter changed among 5 students.

    """
}

test "a corrected mark only shows that the paper was checked if it comes afterwards" {
  expect not exam_report(class(), [accept_c(), correction("Bo", "q3", 0)]).contains("No answer")
  report = exam_report(class(), [correction("Bo", "q3", 5), accept_c()])
  expect report.contains("Bo: 66.00 D -> 71.00 C\n")
  expect report.contains("\n  No answer is recorded for Bo. Check by hand.\n")
}

test "a paper that's found after the second answer has to be checked too" {
  expect exam_report(class(), [accept_c(), correction("Eve", "q1", 36)]) == """
    Ann: 66.00 D -> 86.00 B
      accept-C: 66.00 D -> 86.00 B

    Eve: 0.00 F -> 36.00 F
      eve-q1: 0.00 F -> 36.00 F

    accept-C changed 1 total and 1 letter.
      No answer is recorded for Bo, Eve. Check by hand.
    eve-q1 changed 1 total and 0 letters.
    In all, 2 totals and 1 letter changed among 5 students.

    """
}

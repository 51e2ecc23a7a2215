// How the reports show grades that were posted.
import json
import ./amendments { Amendment }
import ./explanation
import ./json_report
import ./marks { Student }
import ./one_exam { accept_c, ann, ann_q1, bo, cy, di, eve, exam_report, exam_rules, q3_free }
import ./regrading { regrade }
import ./sample_amendments { binding, void }

test "the report is of the grades that stand, with the computed ones where they differ" {
  expect exam_report([ann(), bo(), cy(), di()], [q3_free()]) == """
    Ann: 89.60 A -> 90.60 A
      q3-free: 89.60 A -> 90.60 A
      by the syllabus: 89.60 B -> 90.60 A

    Bo: 78.00 C -> 86.00 B
      recount: 78.00 C -> 80.00 B
      q3-free: 80.00 B -> 86.00 B
      by the syllabus: 80.00 B -> 86.00 B

    Cy: stays at 66.00 F
      by the syllabus: 66.00 D -> 86.00 B

    Di: 70.00 C -> 80.00 B
      q3-free: 70.00 C -> 80.00 B

    recount changed 1 total and 1 letter.
    q3-free changed 3 totals and 1 letter.
    In all, 3 totals and 2 letters changed among 4 students.

    """
}

test "the computed grades follow any waivers, and a recount that changed nothing is counted" {
  expect exam_report([ann()], [void("final", "q3")]) == """
    Ann: stays at 89.60 A
      void-q3: waived, since it would have hurt
      by the syllabus: stays at 89.60 B

    recount changed 0 totals and 0 letters.
    void-q3 changed 0 totals and 0 letters, and was waived for 1 student.
    In all, 0 totals and 0 letters changed among 1 student.

    """
}

// The report's first paragraph, which is the counts if the student has no block.
fn block(student: Student, amendments: [Amendment]) -> List<Text> {
  exam_report([student], amendments).cut_text("\n\n").0.lines().map(line => Text(line))
}

test "losing protection and regaining it are both reported" {
  expect block(ann(), [binding(void("final", "q3"))]) == [
    "Ann: 89.60 A -> 88.25 B",
    "  void-q3: 89.60 A -> 88.25 B",
    "  by the syllabus: 89.60 B -> 88.25 B",
  ]

  expect block(ann(), [binding(void("final", "q3")), ann_q1()]) == [
    "Ann: 89.60 A -> 89.75 A",
    "  void-q3: 89.60 A -> 88.25 B",
    "  ann-q1: 88.25 B -> 89.75 A",
    "  by the syllabus: 89.60 B -> 89.75 B",
  ]
}

test "a total that was only rounded gets no block" {
  expect block(eve(each("89.66", "89.67")), []) == [
    "recount changed 0 totals and 0 letters.",
    "In all, 0 totals and 0 letters changed among 1 student.",
  ]

  expect block(eve("89.68"), []) == ["Eve: stays at 89.68 B", "  by the syllabus: stays at 89.66 B"]
  expect block(bo(`{"total": 79.99, "letter": "B"}`), [])[1] == "  recount: 79.99 B -> 80.00 B"
}

test "a recount may change only the letter" {
  expect block(bo(`{"total": 91, "letter": "C"}`), [q3_free()]) == [
    "Bo: 91.00 C -> 91.00 B",
    "  recount: 91.00 C -> 91.00 B",
    "  by the syllabus: 80.00 B -> 86.00 B",
  ]
}

test "a grade that was posted correctly only shows the computed ones if it's left behind" {
  expect block(bo(`{"letter": "B"}`), [q3_free()])
    == ["Bo: 80.00 B -> 86.00 B", "  q3-free: 80.00 B -> 86.00 B"]
  expect block(bo(`{"letter": "B", "locked": true}`), [q3_free()])
    == ["Bo: stays at 80.00 B", "  by the syllabus: 80.00 B -> 86.00 B"]
}

fn explain(student: Student, amendments: [Amendment]) -> Text {
  explanation.explain(regrade(exam_rules(), [student], amendments)[0], exam_rules(), amendments)
}

test "the working is of the computed grades, and follows the block and any unchecked lines" {
  expect explain(cy(), [accept_c(), q3_free()]) == """
    Cy: stays at 66.00 F
      by the syllabus: 66.00 D -> 86.00 B
      accept-C: unchecked, since no answer is recorded

    Computed before: 66.00 D
      exams               66.00
        final  66 of 100  66.00

    Computed after: 86.00 B
      exams               86.00
        final  86 of 100  86.00

    """
}

test "the working's headings depend only on whether this student's grade was posted" {
  expect explain(bo(`{"letter": "B"}`), []).contains("\nComputed before: 80.00 B\n")
  expect explain(di(), []).contains("\nPublished: 70.00 C\n")
}

test "the JSON ends with the computed grades, for just those who were posted" {
  outcomes = regrade(exam_rules(), [eve("89.67"), bo(), cy(), di()], [q3_free()])
  entries = json.decode<List<json.RawJson>>(json_report.encode(outcomes, exam_rules(), [q3_free()]))
    .map(entry => json.encode(entry))
  expect entries.map(entry => entry.contains("computed")) == [true, true, true, false]
  expect entries[1].contains(
    `"changes":[{"amendment":"recount","before":{"total":"78","letter":"C"},`
      + `"after":{"total":"80","letter":"B"}},{"amendment":"q3-free",`
  )
  expect entries[2]
    == `{"student":"Cy","published":{"total":"66","letter":"F"},`
      + `"amended":{"total":"66","letter":"F"},"changes":[],"waived":[],"unchecked":[],`
      + `"computed":{"published":{"total":"66","letter":"D"},"amended":{"total":"86","letter":"B"}}}`
}

// Papers that a second answer passes over, since what they answered was never recorded.
import json
import ./courses { Course, Fix, Pupil, course_with_a_found_paper, random_course }
import ./explanation
import ./json_report
import ./one_exam { accept_c, exam_report, exam_rules, q3_free, sitting, unlisted }
import ./regrading { regrade }
import ./report
import ./sample_amendments { binding, correction, void }

fn class() -> List<Student> {
  [
    sitting("Ann", 0, answer: "C"),
    sitting("Bo", 0),
    sitting("Cy", 20),
    sitting("Di", 0, answer: "D"),
    unlisted("Eve"),
  ]
}

test "the report names whose paper to check, and gives them no block of their own" {
  expect exam_report(class(), [accept_c()]) == """
    Ann: 66.00 D -> 86.00 B
      accept-C: 66.00 D -> 86.00 B

    accept-C changed 1 total and 1 letter.
      No answer is recorded for Bo. Check by hand.
    In all, 1 total and 1 letter changed among 5 students.

    """
}

test "a corrected mark only shows that the paper was checked if it comes afterwards" {
  expect not exam_report(class(), [accept_c(), correction("final", "Bo", "q3", "0")])
    .contains("No answer")
  report = exam_report(class(), [correction("final", "Bo", "q3", "5"), accept_c()])
  expect report.contains("Bo: 66.00 D -> 71.00 C\n")
  expect report.contains("\n  No answer is recorded for Bo. Check by hand.\n")
}

test "a paper that's found after the second answer has to be checked too" {
  expect exam_report(class(), [accept_c(), correction("final", "Eve", "q1", "36")]) == """
    Ann: 66.00 D -> 86.00 B
      accept-C: 66.00 D -> 86.00 B

    Eve: 0.00 F -> 36.00 F
      eve-q1: 0.00 F -> 36.00 F

    accept-C changed 1 total and 1 letter.
      No answer is recorded for Bo, Eve. Check by hand.
    eve-q1 changed 1 total and 0 letters.
    In all, 2 totals and 1 letter changed among 5 students.

    """
}

test "the JSON ends each student's entry with their unchecked amendments" {
  outcomes = regrade(exam_rules(), class(), [accept_c()])
  entries =
    json.decode<List<json.RawJson>>(json_report.encode(outcomes, exam_rules(), [accept_c()]))
  expect entries.map(
    entry => Text(json.encode(entry).cut_text(`"waived":[],"unchecked":`).1 else "")
  ) == [`[]}`, `["accept-C"]}`, `[]}`, `[]}`, `[]}`]
}

fn explain_bo(amendments: [Amendment]) -> Text {
  explanation.explain(regrade(exam_rules(), class(), amendments)[1], exam_rules(), amendments)
}

test "the working lists unchecked amendments after any waivers" {
  expect explain_bo([accept_c()])
    .starts_with("Bo: stays at 66.00 D\n  accept-C: unchecked, since no answer is recorded\n\n")
  expect explain_bo([accept_c(), correction("final", "Bo", "q1", "0")]).lines()[1..3] == [
    "  bo-q1: waived, since it would have hurt",
    "  accept-C: unchecked, since no answer is recorded",
  ]
}

// In the last two, most of the fixes are to one paper, which is found late or was always listed.
fn courses_from(seed: Size) -> List<Course> {
  plain = random_course(u64(seed))
  (found, _) = course_with_a_found_paper(u64(seed))
  [plain, found, Course { ..plain, fixes: found.fixes }]
}

// The students whom the report names directly under this amendment's counts.
fn named_under(summary: Str, amendment: Str) -> List<Text> {
  lines = summary.lines()
  at = lines.find_where(line => line.starts_with("{amendment} changed "))
    else panic("every amendment is counted")
  rest = lines[at + 1].strip_prefix("  No answer is recorded for ") else return []
  rest.trim_suffix(". Check by hand.").split_text(", ").map(name => Text(name))
}

fn marks_paper(fix: Fix, pupil: Pupil, task: Size) -> Bool {
  fix.kind == :mark and fix.only_for == pupil.name and fix.task == task
}

// Says whether the pupil's grade would differ if their paper turned out to have the answer that
// this fix accepts, and nobody has marked that question since.
fn might_have_gained(course: Course, pupil_at: Size, fix_at: Size) -> Bool {
  (pupil, second) = (course.pupils[pupil_at], course.fixes[fix_at])
  is_marked_again = course.fixes[fix_at..].any(
    fix => marks_paper(fix, pupil, second.task) and fix.item == second.item
  )
  var lucky = copy course
  edit task = lucky.pupils[pupil_at].tasks[second.task]
  if second.kind != :accept or task.items[second.item].answer != :not_recorded or is_marked_again {
    return false
  }

  task.items[second.item].answer = :accepted
  if course.fixes.any(fix => marks_paper(fix, pupil, second.task)) { task.is_handed_in = true }
  lucky.outcomes()[pupil_at].computed.amended != course.outcomes()[pupil_at].computed.amended
}

test "whoever might have gained by a second answer is named, unless they were marked again" {
  var gains = 0
  for course in List.filled_by(300, courses_from).flat_map(courses => courses) {
    outcomes = course.outcomes() catch _ { continue }
    summary = report.summary(outcomes, course.syllabus(), course.amendments())
    for fix_at, fix in course.fixes {
      for pupil_at, pupil in course.pupils {
        if not might_have_gained(course, pupil_at, fix_at) { continue }
        expect named_under(summary, fix.name).has(pupil.name)
        gains += 1
      }
    }
  }

  expect gains > 50
}

test "each amendment's line names just those for whom it's unchecked, in order" {
  for course in List.filled_by(300, courses_from).flat_map(courses => courses) {
    outcomes = course.outcomes() catch _ { continue }
    summary = report.summary(outcomes, course.syllabus(), course.amendments())
    for fix in course.fixes {
      expect named_under(summary, fix.name)
        == outcomes.filter(each => each.unchecked.has(fix.name)).map(each => each.student)
    }
  }
}

fn unchecked_for(student: Student, amendments: [Amendment]) -> List<Text> {
  regrade(exam_rules(), [student], amendments)[0].unchecked
}

test "the last mark that was entered decides, whatever is waived, voided or credited" {
  (bo, cy) = (sitting("Bo", 0), sitting("Cy", 20))
  expect unchecked_for(bo, [q3_free(), accept_c()]) == ["accept-C"]
  expect unchecked_for(bo, [binding(void("final", "q3")), accept_c()]) == ["accept-C"]
  expect unchecked_for(bo, [correction("final", "Bo", "q3", "20"), accept_c()]).is_empty()

  // These corrections are waived.
  expect unchecked_for(cy, [correction("final", "Cy", "q3", "5"), accept_c()]) == ["accept-C"]
  expect unchecked_for(bo, [q3_free(), accept_c(), correction("final", "Bo", "q3", "5")]).is_empty()
}

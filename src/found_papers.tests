// Work that the marks don't list, and that's entered later by corrections.
import ./amendments { Amendment }
import ./courses { Course, course_with_a_found_paper, with_postings }
import ./one_exam { exam_report, q3_free, sitting, unlisted }
import ./sample_amendments { binding, correction }

fn report_on(amendments: [Amendment]) -> Text {
  exam_report([sitting("Ann", 0), unlisted("Eve"), unlisted("Fay")], amendments)
}

test "a paper's first correction brings the full credit that was given before it" {
  expect report_on([
    q3_free(),
    correction("final", "Eve", "q1", "36"),
    correction("final", "Eve", "q2", "30"),
  ]) == """
    Ann: 66.00 D -> 86.00 B
      q3-free: 66.00 D -> 86.00 B

    Eve: 0.00 F -> 86.00 B
      eve-q1: 0.00 F -> 56.00 F
      eve-q2: 56.00 F -> 86.00 B

    q3-free changed 1 total and 1 letter.
    eve-q1 changed 1 total and 0 letters.
    eve-q2 changed 1 total and 1 letter.
    In all, 2 totals and 2 letters changed among 3 students.

    """
}

test "full credit reaches a paper that was found before it" {
  expect report_on([
    correction("final", "Eve", "q1", "36"),
    correction("final", "Eve", "q2", "30"),
    q3_free(),
  ]) == """
    Ann: 66.00 D -> 86.00 B
      q3-free: 66.00 D -> 86.00 B

    Eve: 0.00 F -> 86.00 B
      eve-q1: 0.00 F -> 36.00 F
      eve-q2: 36.00 F -> 66.00 D
      q3-free: 66.00 D -> 86.00 B

    eve-q1 changed 1 total and 0 letters.
    eve-q2 changed 1 total and 1 letter.
    q3-free changed 2 totals and 2 letters.
    In all, 2 totals and 2 letters changed among 3 students.

    """
}

test "a paper stays handed in where its only correction is waived" {
  expect report_on([q3_free(), correction("final", "Eve", "q3", "5")]).contains("""
    Eve: 0.00 F -> 20.00 F
      eve-q3: 0.00 F -> 20.00 F
      eve-q3: waived, since it would have hurt

    """)
}

test "a correction that isn't harmless replaces the full credit before it" {
  report = report_on([q3_free(), binding(correction("final", "Eve", "q3", "5"))])
  expect report.contains("Eve: 0.00 F -> 5.00 F\n") and not report.contains("waived")
}

test "from its first correction, a paper counts as if the marks had listed it with zeros" {
  is_posted = each(false, true)
  for seed in 0..500 {
    (plain, task) = course_with_a_found_paper(u64(seed))
    course = if is_posted { with_postings(plain, u64(seed)) } else { plain }
    outcomes = course.outcomes() catch _ { continue }
    found = outcomes[0]
    var with_zeros = copy course
    with_zeros.pupils[0].tasks[task].is_handed_in = true
    first = course.fixes.find_where(fix => {
      fix.kind == :mark and fix.task == task and fix.only_for == found.student
    }) else panic("the paper is corrected")

    listed = with_zeros.outcomes()[0]
    expect found.history[first + 1..] == listed.history[first + 1..]
      and found.amended == listed.amended
      and found.computed.amended == listed.computed.amended

    // The grades before that don't depend on whether the paper will be found.
    missing = Course { ..course, fixes: course.fixes[..first] }.outcomes()[0]
    expect found.history[..first + 1] == missing.history
      and found.published == missing.published
      and found.computed.published == missing.computed.published
  }
}

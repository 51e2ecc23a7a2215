// What `regrade` promises each student, and why. Only claims and proofs use this.
part of regrading

pub spec fn are_fair(
  outcomes: [Outcome],
  rules: Syllabus,
  students: [Student],
  amendments: [Amendment],
) -> Bool {
  outcomes.size == students.size
    and rules.total_weight() == exactly(100)
    and every at, student in students { is_fair(outcomes[at], student, rules, amendments) }
}

spec fn is_fair(
  outcome: Outcome,
  student: Student,
  rules: Syllabus,
  amendments: [Amendment],
) -> Bool {
  outcome.student == student.name
    and is_computed_fairly(outcome.computed, student, rules, amendments)
    and outcome.history.size == amendments.size + 1
    and outcome.amended == outcome.history[amendments.size]
    and follows_what_was_posted(outcome, student, rules)
    and does_no_harm(outcome, student, amendments)
    and outcome.unchecked == unchecked_among(amendments.size, student, rules, amendments)
}

spec fn follows_what_was_posted(outcome: Outcome, student: Student, rules: Syllabus) -> Bool {
  computed = outcome.computed.history
  original = computed.first() else return false
  posted = student.posted
    else return not outcome.is_posted
      and outcome.published == original
      and outcome.history == computed

  outcome.is_posted
    and is_as_posted(outcome.published, posted, original, rules)
    and outcome.history.size == computed.size
    and every at, grade in outcome.history {
      stands(grade, posted, outcome.published, original, computed[at])
    }
}

// What a student is promised about the grade that stands, however it's chosen.
spec fn does_no_harm(outcome: Outcome, student: Student, amendments: [Amendment]) -> Bool {
  keeps_promises(outcome.history, amendments)
    and ignores_others(outcome.history, student, amendments)
    and outcome.history[0].reaches(outcome.published)
    and (if amendments.all(amendment => amendment.harmless) {
      outcome.amended.reaches(outcome.published)
    })
    and if student.posted is some(posted) and posted.locked {
      every grade in outcome.history { grade == outcome.published }
    } else {
      outcome.amended.total.reaches(outcome.computed.amended.total)
        and outcome.amended.rank <= outcome.computed.amended.rank
    }
}

spec fn is_computed_fairly(
  computed: Computed,
  student: Student,
  rules: Syllabus,
  amendments: [Amendment],
) -> Bool {
  is_fair_grade(computed.published, student, rules, [])
    and is_fair_grade(computed.amended, student, rules, amendments)
    and is_fair_history(computed.history, computed.published, computed.amended, student, amendments)
    and if amendments.all(amendment => amendment.harmless) {
      computed.amended.is_at_least(computed.published)
    }
}

// What holds of the student's computed grade once these amendments have been made.
spec fn is_fair_grade(
  grade: Grade,
  student: Student,
  rules: Syllabus,
  amendments: [Amendment],
) -> Bool {
  allowance = student.free_late_days else rules.free_late_days
  keeps_the_rules(grade, rules, allowance)
    and has_the_best_plan(grade, rules, allowance)
    and counts_required_work(grade, rules)
    and honors_excuses(grade, student.name, amendments, rules)
}

// The history leads from the first grade to the last, with one step for each amendment.
spec fn is_fair_history(
  history: [Standing],
  first: Grade,
  last: Grade,
  student: Student,
  amendments: [Amendment],
) -> Bool {
  history.size == amendments.size + 1
    and is_standing_of(history[0], first)
    and is_standing_of(history[amendments.size], last)
    and keeps_promises(history, amendments)
    and ignores_others(history, student, amendments)
}

spec fn keeps_promises(history: [Standing], amendments: [Amendment]) -> Bool {
  history.size == amendments.size + 1 and every at, amendment in amendments {
    if amendment.harmless {
      history[at + 1].total.reaches(history[at].total) and history[at + 1].rank <= history[at].rank
    }
  }
}

// An excuse, or any other amendment, that's for another student leaves this one's grade as it was.
spec fn ignores_others(history: [Standing], student: Student, amendments: [Amendment]) -> Bool {
  history.size == amendments.size + 1 and every at, amendment in amendments {
    if amendment.is_for_another(student.name) { history[at + 1] == history[at] }
  }
}

spec fn is_standing_of(standing: Standing, grade: Grade) -> Bool {
  standing.total == grade.total and standing.rank == grade.rank
}

// What the proofs need from the checks of the inputs.
spec fn were_checked(rules: Syllabus, amendments: [Amendment]) -> Bool {
  rules.minimums_take_no_late_days()
    and (every amendment in amendments { amendment.spares_required_work(rules) })
    and leave_required_points(amendments, rules)
}

// The grader is this student's, and has been given just these amendments.
spec fn has_applied(grader: Grader, student: Student, amendments: [Amendment]) -> Bool {
  grader.sheet.student == student.name
    and grader.allowance == (student.free_late_days else grader.rules.free_late_days)
    and grader.sheet.has_excuses_of(amendments, grader.rules)
    and grader.sheet.has_points_left_by(amendments, grader.rules)
}

proof fn best_is_fair(grader: Grader, grade: Grade, student: Student, amendments: [Amendment]) {
  require grader.is_best(grade), has_applied(grader, student, amendments)
  require leave_required_points(amendments, grader.rules)
  claim is_fair_grade(grade, student, grader.rules, amendments)

  // The best of all grades is also the best of those with the same marks.
  grading.best_has_the_best_plan(grader, grade)

  // Any grade that the sheet allows has the sheet's excuses, and its points for required work.
  grading.allowed_honors_excuses(grader, grade, amendments)
  grading.allowed_counts_required_work(grader, grade, amendments)
}

// If no amendment lowers the grade, all of them together don't.
proof fn promises_add_up(history: [Standing], amendments: [Amendment]) {
  require keeps_promises(history, amendments)
  decreases amendments.size

  claim if amendments.all(amendment => amendment.harmless) {
    history[amendments.size].reaches(history[0])
  }

  if not amendments.is_empty() {
    last = amendments.size - 1
    promises_add_up(history[..last + 1], amendments[..last])
  }
}

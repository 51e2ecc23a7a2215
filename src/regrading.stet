// Regrades a class, and says which amendment made each change.
import ./amendments { Amendment }
import ./grading {
  Grade, Grader, counts_required_work, has_the_best_plan, honors_excuses, keeps_the_rules,
}
import ./marks { Student }
import ./ratios { exactly }
import ./refusal { Refusal }
import ./standings { Standing, is_as_posted, stands }
import ./syllabus { Syllabus }
import ./unrecorded_answers { unchecked_among }
import ./sheet

// `published`, `amended` and `history` are of the grade that stands.
pub data Outcome {
  student: Text,
  published: Standing,
  amended: Standing,
  // The standing after the recount, and then the one after each amendment.
  history: List<Standing>,
  // Whether the marks give a posted grade. If not, the computed grade is the one that stands.
  is_posted: Bool,
  computed: Computed,
  // Names the second answers to check by hand, since this student's answer isn't recorded.
  unchecked: List<Text>,
}

// What the syllabus gives for the marks, with the drops, late days and waivers behind it.
pub data Computed {
  published: Grade,
  amended: Grade,
  // The total and letter before any amendment, and then those after each.
  history: List<Standing>,
}

// These are the totals and letters of `published` and of `amended`.
internal fn Computed.first(self) -> read Standing { @history[0] }
internal fn Computed.last(self) -> read Standing { @history[@history.size - 1] }

// What one amendment did, on top of the ones before it. `amendment` is its place in the list, or
// none for the recount, which raises a grade that was posted too low.
pub data Step { amendment: Size?, before: Standing, after: Standing }

pub fn Step.name(self, corrections: [Amendment]) -> Text {
  if @amendment is some(at) { corrections[at].name } else { amendments.recount }
}

// Applies the amendments in order. Returns an outcome for each student, in the same order.
pub fn regrade(rules: Syllabus, students: [Student], corrections: [Amendment]) -> List<Outcome>
    fails Refusal {
  claim if succeeds { are_fair(result, rules, students, corrections) }

  rules.check()
  marks.check(students, rules)
  amendments.check(corrections, rules, students)
  students.map(student => regrade_student(student, rules, corrections))
}

pub spec fn are_fair(
  outcomes: [Outcome],
  rules: Syllabus,
  students: [Student],
  corrections: [Amendment],
) -> Bool {
  outcomes.size == students.size
    and rules.total_weight() == exactly(100)
    and every at, student in students { is_fair(outcomes[at], student, rules, corrections) }
}

spec fn is_fair(
  outcome: Outcome,
  student: Student,
  rules: Syllabus,
  corrections: [Amendment],
) -> Bool {
  outcome.student == student.name
    and is_computed_fairly(outcome.computed, student, rules, corrections)
    and outcome.history.size == corrections.size + 1
    and outcome.amended == outcome.history[corrections.size]
    and follows_what_was_posted(outcome, student, rules)
    and does_no_harm(outcome, student, corrections)
    and outcome.unchecked == unchecked_among(corrections.size, student, rules, corrections)
}

spec fn follows_what_was_posted(outcome: Outcome, student: Student, rules: Syllabus) -> Bool {
  computed = outcome.computed.history
  original = computed.first() else return false
  posted = student.posted
    else return not outcome.is_posted
      and outcome.published == original
      and outcome.history == computed

  outcome.is_posted
    and is_as_posted(outcome.published, posted, original, rules)
    and outcome.history.size == computed.size
    and every at, grade in outcome.history {
      stands(grade, posted, outcome.published, original, computed[at])
    }
}

// What a student is promised about the grade that stands, however it's chosen.
spec fn does_no_harm(outcome: Outcome, student: Student, corrections: [Amendment]) -> Bool {
  keeps_promises(outcome.history, corrections)
    and ignores_others(outcome.history, student, corrections)
    and outcome.history[0].reaches(outcome.published)
    and (if corrections.all(amendment => amendment.harmless) {
      outcome.amended.reaches(outcome.published)
    })
    and if student.posted is some(posted) and posted.locked {
      every grade in outcome.history { grade == outcome.published }
    } else {
      outcome.amended.total.reaches(outcome.computed.amended.total)
        and outcome.amended.rank <= outcome.computed.amended.rank
    }
}

spec fn is_computed_fairly(
  computed: Computed,
  student: Student,
  rules: Syllabus,
  corrections: [Amendment],
) -> Bool {
  allowance = student.free_late_days else rules.free_late_days
  keeps_the_rules(computed.published, rules, allowance)
    and keeps_the_rules(computed.amended, rules, allowance)
    and has_the_best_plan(computed.published, rules, allowance)
    and has_the_best_plan(computed.amended, rules, allowance)
    and counts_required_work(computed.published, rules)
    and counts_required_work(computed.amended, rules)
    and honors_excuses(computed.published, student.name, [], rules)
    and honors_excuses(computed.amended, student.name, corrections, rules)
    and computed.history.size == corrections.size + 1
    and is_standing_of(computed.history[0], computed.published)
    and is_standing_of(computed.history[corrections.size], computed.amended)
    and keeps_promises(computed.history, corrections)
    and ignores_others(computed.history, student, corrections)
    and if corrections.all(amendment => amendment.harmless) {
      computed.amended.is_at_least(computed.published)
    }
}

spec fn keeps_promises(history: [Standing], corrections: [Amendment]) -> Bool {
  history.size == corrections.size + 1 and every at, amendment in corrections {
    if amendment.harmless {
      history[at + 1].total.reaches(history[at].total) and history[at + 1].rank <= history[at].rank
    }
  }
}

// An excuse, or any other amendment, that's for another student leaves this one's grade as it was.
spec fn ignores_others(history: [Standing], student: Student, corrections: [Amendment]) -> Bool {
  history.size == corrections.size + 1 and every at, amendment in corrections {
    if amendment.is_for_another(student.name) { history[at + 1] == history[at] }
  }
}

spec fn is_standing_of(standing: Standing, grade: Grade) -> Bool {
  standing.total == grade.total and standing.rank == grade.rank
}

fn regrade_student(student: Student, rules: Syllabus, corrections: [Amendment]) -> Outcome {
  proved require rules.minimums_take_no_late_days()
  proved require every amendment in corrections { amendment.spares_required_work(rules) }
  proved require amendments.leave_required_points(corrections, rules)
  claim is_fair(result, student, rules, corrections)

  computed = compute(student, rules, corrections)
  original = computed.first()
  var published = copy original, history = copy computed.history
  if student.posted is some(posted) {
    published = standings.published(posted, original, rules)
    history = computed.history.map(now => standings.standing(posted, published, original, now))
  }

  Outcome {
    student: student.name,
    published,
    amended: history[corrections.size],
    history,
    is_posted: student.posted is not none,
    computed,
    unchecked: unrecorded_answers.unchecked(student, rules, corrections),
  }
}

fn compute(student: Student, rules: Syllabus, corrections: [Amendment]) -> Computed {
  proved require rules.minimums_take_no_late_days()
  proved require every amendment in corrections { amendment.spares_required_work(rules) }
  proved require amendments.leave_required_points(corrections, rules)
  claim is_computed_fairly(result, student, rules, corrections)

  var grader = Grader.new(student, rules)
  published = grader.grade()
  proof grading.best_has_the_best_plan(grader, published)
  proof grading.allowed_honors_excuses(grader, published, [])
  proof grading.allowed_counts_required_work(grader, published, [])
  var amended = copy published
  var history: List<Standing> = [Standing.of(published)]
  for at, amendment in corrections {
    invariant grader.is_best(amended)
    invariant grader.sheet.student == student.name
      and grader.sheet.has_excuses_of(corrections[..at], rules)
    invariant grader.sheet.has_points_left_by(corrections[..at], rules)
    invariant ignores_others(history, student, corrections[..at])
    invariant keeps_promises(history, corrections[..at]) and is_standing_of(history[at], amended)
    invariant if corrections.all(each => each.harmless) { amended.is_at_least(published) }

    spec before = grader.sheet
    spec earlier = amended
    if grader.amend(amendment) { amended = grader.grade() }
    proof sheet.points_remain(grader.sheet, before, corrections, at, rules)
    prove if amendment.harmless { amended.is_at_least(earlier) }
    proof ratios.reaching_is_transitive(
      amended.total.value(),
      earlier.total.value(),
      published.total.value(),
    )
    history.push(Standing.of(amended))
  }

  amended = grader.without_drafts(amended)
  amended = grader.without_idle_waivers(amended)

  // The best of all grades is also the best of those with the same marks.
  proof grading.best_has_the_best_plan(grader, amended)
  proof grading.allowed_honors_excuses(grader, amended, corrections)
  proof grading.allowed_counts_required_work(grader, amended, corrections)
  Computed { published, amended, history }
}

// Names the harmless amendments that were left out, since they would have hurt the computed grade.
pub fn Outcome.waived(self) -> List<Text> { @computed.amended.waived() }

// Says whether the published or the amended grade isn't the computed one.
pub fn Outcome.departs_from_syllabus(self) -> Bool {
  @published != @computed.first() or @amended != @computed.last()
}

// Lists the changes to the student's total or letter, in order.
pub fn Outcome.steps(self) -> List<Step> {
  // No change is left out, and none is made up.
  claim if @published != @history[0] {
    any step in result { step.amendment is none }
  }

  claim every at in 0..@history.size - 1 {
    if @history[at] != @history[at + 1] {
      any step in result { step.amendment == at }
    }
  }

  claim every step in result {
    step.before != step.after
      and if step.amendment is some(at) {
        at + 1 < @history.size and step.before == @history[at] and step.after == @history[at + 1]
      } else {
        step.before == @published and step.after == @history[0]
      }
  }

  // Each is listed once, in order.
  claim every at in 1..result.size { result[at - 1].position() < result[at].position() }

  var steps = List<Step>()
  recount = Step { amendment: none, before: @published, after: @history[0] }
  if recount.before != recount.after { steps.push(recount) }
  for at in 0..@history.size - 1 {
    step = Step { amendment: at, before: @history[at], after: @history[at + 1] }
    if step.before != step.after { steps.push(step) }
  }

  steps
}

// The recount comes before the first amendment.
spec fn Step.position(self) -> Int {
  if @amendment is some(at) { at } else { -1 }
}

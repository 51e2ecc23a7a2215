// Regrades a class, and says which amendment made each change.
part fairness

import ./amendments { Amendment, check, leave_required_points, recount }
import ./grading {
  Grade, Grader, counts_required_work, has_the_best_plan, honors_excuses, keeps_the_rules,
}
import ./marks { Student }
import ./ratios { exactly }
import ./refusal { Refusal }
import ./standings { Standing, is_as_posted, stands }
import ./syllabus { Syllabus }
import ./unrecorded_answers { unchecked_among }
import ./sheet

// `published`, `amended` and `history` are of the grade that stands.
pub data Outcome {
  student: Text,
  published: Standing,
  amended: Standing,
  // The standing after the recount, and then the one after each amendment.
  history: List<Standing>,
  // Whether the marks give a posted grade. If not, the computed grade is the one that stands.
  is_posted: Bool,
  computed: Computed,
  // Names the second answers to check by hand, since this student's answer isn't recorded.
  unchecked: List<Text>,
}

// What the syllabus gives for the marks, with the drops, late days and waivers behind it.
pub data Computed {
  published: Grade,
  amended: Grade,
  // The total and letter before any amendment, and then those after each.
  history: List<Standing>,
}

// These are the totals and letters of `published` and of `amended`.
internal fn Computed.first(self) -> read Standing { @history[0] }
internal fn Computed.last(self) -> read Standing { @history[@history.size - 1] }

// What one amendment did, on top of the ones before it. `amendment` is its place in the list, or
// none for the recount, which raises a grade that was posted too low.
pub data Step { amendment: Size?, before: Standing, after: Standing }

// `corrections` is the list of amendments. Users may pass it by that label, so it keeps the name.
pub fn Step.name(self, corrections: [Amendment]) -> Text {
  if @amendment is some(at) { corrections[at].name } else { recount }
}

// Applies the amendments in order. Returns an outcome for each student, in the same order.
pub fn regrade(rules: Syllabus, students: [Student], amendments: [Amendment]) -> List<Outcome>
    fails Refusal {
  claim if succeeds { are_fair(result, rules, students, amendments) }

  rules.check()
  marks.check(students, rules)
  check(amendments, rules, students)
  students.map(student => regrade_student(student, rules, amendments))
}

fn regrade_student(student: Student, rules: Syllabus, amendments: [Amendment]) -> Outcome {
  proved require were_checked(rules, amendments)
  claim is_fair(result, student, rules, amendments)

  computed = compute(student, rules, amendments)
  original = computed.first()
  var published = copy original, history = copy computed.history
  if student.posted is some(posted) {
    published = standings.published(posted, original, rules)
    history = computed.history.map(now => standings.standing(posted, published, original, now))
  }

  Outcome {
    student: student.name,
    published,
    amended: history[amendments.size],
    history,
    is_posted: student.posted is not none,
    computed,
    unchecked: unrecorded_answers.unchecked(student, rules, amendments),
  }
}

// Grades the student before any amendment, and again after each.
fn compute(student: Student, rules: Syllabus, amendments: [Amendment]) -> Computed {
  proved require were_checked(rules, amendments)
  claim is_computed_fairly(result, student, rules, amendments)

  var grader = Grader.new(student, rules)
  published = grader.grade()
  proof best_is_fair(grader, published, student, [])

  var amended = copy published
  var history: List<Standing> = [Standing.of(published)]
  for at, amendment in amendments {
    invariant has_applied(grader, student, amendments[..at]) and grader.is_best(amended)
    invariant is_fair_history(history, published, amended, student, amendments[..at])

    spec before = grader.sheet
    if grader.amend(amendment) { amended = grader.grade() }
    history.push(Standing.of(amended))
    proof sheet.points_remain(grader.sheet, before, amendments, at, rules)
  }

  amended = grader.without_drafts(amended)
  amended = grader.without_idle_waivers(amended)
  proof best_is_fair(grader, amended, student, amendments)
  proof promises_add_up(history, amendments)
  Computed { published, amended, history }
}

// Names the harmless amendments that were left out, since they would have hurt the computed grade.
pub fn Outcome.waived(self) -> List<Text> { @computed.amended.waived() }

// Says whether the published or the amended grade isn't the computed one.
pub fn Outcome.departs_from_syllabus(self) -> Bool {
  @published != @computed.first() or @amended != @computed.last()
}

// Lists the changes to the student's total or letter, in order.
pub fn Outcome.steps(self) -> List<Step> {
  // No change is left out, and none is made up.
  claim if @published != @history[0] {
    any step in result { step.amendment is none }
  }

  claim every at in 0..@history.size - 1 {
    if @history[at] != @history[at + 1] {
      any step in result { step.amendment == at }
    }
  }

  claim every step in result {
    step.before != step.after
      and if step.amendment is some(at) {
        at + 1 < @history.size and step.before == @history[at] and step.after == @history[at + 1]
      } else {
        step.before == @published and step.after == @history[0]
      }
  }

  // Each is listed once, in order.
  claim every at in 1..result.size { result[at - 1].position() < result[at].position() }

  var steps = List<Step>()
  first = Step { amendment: none, before: @published, after: @history[0] }
  if first.before != first.after { steps.push(first) }
  for at in 0..@history.size - 1 {
    step = Step { amendment: at, before: @history[at], after: @history[at + 1] }
    if step.before != step.after { steps.push(step) }
  }

  steps
}

// The recount comes before the first amendment.
spec fn Step.position(self) -> Int {
  if @amendment is some(at) { at } else { -1 }
}

// What the syllabus says a score is. Only claims use this, and it shares no code with the search.
import ./fraction { Fraction }
import ./ratios { Ratio, exactly, sum_of }
import ./rivals { Pick }
import ./syllabus { Category, Syllabus }
import ./treatments { Treatment }

// The mean of the categories' scores, by their weights.
pub spec fn course_total(scores: [Fraction], rules: Syllabus) -> Ratio {
  require scores.size == rules.categories.size

  sum_of(weighted(scores, rules)).over(rules.total_weight())
}

pub spec fn weighted(scores: [Fraction], rules: Syllabus) -> [Ratio] {
  require scores.size == rules.categories.size

  range_list(0, scores.size)
    .map(at => scores[at].value().times(rules.categories[at].weight.value()))
}

pub spec fn category_score(treatments: [Treatment], category: Category, rules: Syllabus) -> Ratio {
  gains = treatments.map(treatment => gain_of(treatment, category, rules))
  sizes = treatments.map(treatment => size_of(treatment, category))
  sum_of(gains).over(sum_of(sizes))
}

// Work is left out only if it's listed as dropped or excused, or has no points to earn.
spec fn counts(treatment: Treatment) -> Bool {
  not treatment.is_left_out() and treatment.marks.possible.value() != exactly(0)
}

pub spec fn size_of(treatment: Treatment, category: Category) -> Ratio {
  opaque
  if not counts(treatment) { return exactly(0) }
  match category.scoring {
    :equal => exactly(1)
    :points => treatment.marks.possible.value()
  }
}

pub spec fn gain_of(treatment: Treatment, category: Category, rules: Syllabus) -> Ratio {
  opaque
  if not counts(treatment) { return exactly(0) }
  earned = treatment.marks.earned.value().times(kept_by(treatment, rules))
  match category.scoring {
    :equal => earned.over(treatment.marks.possible.value())
    :points => earned
  }
}

pub spec fn kept_by(treatment: Treatment, rules: Syllabus) -> Ratio {
  after_penalty(treatment.days_late - treatment.late_days_spent, rules)
}

// The percentage of a score that's left after this many days that no free late day covers.
pub spec fn after_penalty(days: Int, rules: Syllabus) -> Ratio {
  exactly(100).minus(rules.late_penalty_per_day.value().times(exactly(days)))
}

// What a treatment really costs and brings.
pub spec fn pick_of(treatment: Treatment, category: Category, rules: Syllabus) -> Pick {
  Pick {
    size: size_of(treatment, category),
    gain: gain_of(treatment, category, rules),
    late_days: treatment.late_days_spent,
    drops: if treatment.is_dropped { 1 } else { 0 },
  }
}

pub proof fn later_never_keeps_more(fewer: Int, more: Int, rules: Syllabus) {
  require fewer <= more
  claim after_penalty(fewer, rules).reaches(after_penalty(more, rules))

  penalty = rules.late_penalty_per_day.value()
  ratios.times_grows(penalty, exactly(more), penalty, exactly(fewer))
  ratios.minus_shrinks(exactly(100), penalty.times(exactly(more)), penalty.times(exactly(fewer)))
}

// Neither is left out, and the first earns and keeps as much with no more late days.
pub spec fn is_as_good(better: Treatment, worse: Treatment, rules: Syllabus) -> Bool {
  not better.is_left_out()
    and not worse.is_left_out()
    and better.marks.matches(worse.marks.points())
    and kept_by(better, rules).reaches(kept_by(worse, rules))
    and better.late_days_spent <= worse.late_days_spent
}

pub proof fn better_work_gains_more(
  better: Treatment,
  worse: Treatment,
  category: Category,
  rules: Syllabus,
) {
  require is_as_good(better, worse, rules)
  claim size_of(better, category) == size_of(worse, category)
  claim gain_of(better, category, rules).reaches(gain_of(worse, category, rules))

  ratios.times_grows(
    better.marks.earned.value(),
    kept_by(better, rules),
    worse.marks.earned.value(),
    kept_by(worse, rules),
  )
}

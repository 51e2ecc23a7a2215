// What the syllabus says a score is. Only claims use this, and it shares no code with the search.
import ./fraction { Fraction }
import ./ratios { Ratio, exactly, sum_of }
import ./syllabus { Category, Syllabus }
import ./treatments { Treatment }

// The mean of the categories' scores, by their weights.
pub spec fn course_total(scores: [Fraction], rules: Syllabus) -> Ratio {
  require scores.size == rules.categories.size

  sum_of(weighted(scores, rules)).over(rules.total_weight())
}

pub spec fn weighted(scores: [Fraction], rules: Syllabus) -> [Ratio] {
  require scores.size == rules.categories.size

  range_list(0, scores.size)
    .map(at => scores[at].value().times(rules.categories[at].weight.value()))
}

pub spec fn category_score(treatments: [Treatment], category: Category, rules: Syllabus) -> Ratio {
  gains = treatments.map(treatment => gain_of(treatment, category, rules))
  sizes = treatments.map(treatment => size_of(treatment, category))
  sum_of(gains).over(sum_of(sizes))
}

// Work is left out only if it's listed as dropped, or has no points to earn.
spec fn counts(treatment: Treatment) -> Bool {
  not treatment.is_dropped and treatment.marks.possible.value() != exactly(0)
}

pub spec fn size_of(treatment: Treatment, category: Category) -> Ratio {
  if not counts(treatment) { return exactly(0) }
  match category.scoring {
    :equal => exactly(1)
    :points => treatment.marks.possible.value()
  }
}

pub spec fn gain_of(treatment: Treatment, category: Category, rules: Syllabus) -> Ratio {
  if not counts(treatment) { return exactly(0) }
  kept = after_penalty(treatment.days_late - treatment.late_days_spent, rules)
  earned = treatment.marks.earned.value().times(kept)
  match category.scoring {
    :equal => earned.over(treatment.marks.possible.value())
    :points => earned
  }
}

// The percentage of a score that's left after this many days that no free late day covers.
pub spec fn after_penalty(days: Int, rules: Syllabus) -> Ratio {
  exactly(100).minus(rules.late_penalty_per_day.value().times(exactly(days)))
}

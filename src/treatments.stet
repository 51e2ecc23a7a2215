// The ways in which one assignment may count toward a student's grade.
import ./fraction { Fraction, whole }
import ./knapsack { Limits, Menu, Offer, Tally }
import ./ratios
import ./scores { after_penalty, gain_of, size_of }
import ./sheet { Marks, Work }
import ./syllabus { Assignment, Category, Syllabus }

pub data Treatment {
  assignment: Text,
  marks: Marks,
  days_late: Size,
  late_days_spent: Size = 0,
  is_dropped: Bool = false,
}

// Required work isn't dropped, and late days only cover lateness, in a category that takes them.
pub spec fn Treatment.is_allowed(self, assignment: Assignment, category: Category) -> Bool {
  @assignment == assignment.name
    and not (assignment.required and @is_dropped)
    and @late_days_spent <= if category.takes_late_days { @days_late } else { 0 }
}

// The search is told what the treatment really costs and brings.
pub spec fn is_honest(offer: Offer<Treatment>, category: Category, rules: Syllabus) -> Bool {
  offer.tally.late_days == offer.item.late_days_spent
    and offer.tally.drops == (if offer.item.is_dropped { 1 } else { 0 })
    and offer.tally.size.value() == size_of(offer.item, category)
    and offer.tally.gain.value() == gain_of(offer.item, category, rules)
}

// Lists every treatment of this work that could be the best one.
pub fn menu(
  work: Work,
  assignment: Assignment,
  category: Category,
  rules: Syllabus,
  limits: Limits,
) -> Menu<Treatment> {
  claim every offer in result {
    offer.item.is_allowed(assignment, category) and is_honest(offer, category, rules)
  }

  spendable = if category.takes_late_days { min(limits.late_days, work.days_late) } else { 0 }
  late_days = useful_late_days(work.days_late, spendable, rules)
  plain = Treatment {
    assignment: assignment.name,
    marks: work.fully_amended(),
    days_late: work.days_late,
  }

  var offers: Menu<Treatment> = []
  for marks in work.versions(limits.waivers) {
    for late_days_spent in late_days {
      offers.push(offer_of(Treatment { ..plain, marks, late_days_spent }, category, rules))
    }
  }

  // A version may waive an amendment to earn more, which is no use if the penalty takes it all.
  if percent_kept(work.days_late, rules).is_zero() { offers.push(offer_of(plain, category, rules)) }
  if not assignment.required {
    offers.push(offer_of(Treatment { ..plain, is_dropped: true }, category, rules))
  }

  offers
}

// Returns 0, and each number of late days up to `spendable` that would save part of the score.
fn useful_late_days(days_late: Size, spendable: Size, rules: Syllabus) -> List<Size> {
  claim every spent in result { spent <= spendable }

  var useful: List<Size> = [0]
  if rules.late_penalty_per_day.is_zero() { return useful }
  for spent in reverse 1..=spendable {
    if percent_kept(days_late - spent, rules).is_zero() { break }
    useful.push(spent)
  }

  useful
}

// The penalty can take the whole score, but no more.
fn percent_kept(uncovered_days: Size, rules: Syllabus) -> Fraction {
  claim result.value() == after_penalty(uncovered_days, rules)

  whole(100).minus(rules.late_penalty_per_day.times(whole(uncovered_days))) else whole(0)
}

// The score after any late penalty. It's none if there are no points to earn.
pub fn Treatment.percent(self, rules: Syllabus) -> Fraction? {
  kept = percent_kept(@days_late - @late_days_spent, rules)
  @marks.earned.times(kept).divided_by(@marks.possible)
}

fn offer_of(
  take treatment: Treatment,
  category: Category,
  rules: Syllabus,
) -> Frozen<Offer<Treatment>> {
  claim result.item == treatment and is_honest(result, category, rules)

  var tally = Tally {
    size: whole(0),
    gain: whole(0),
    late_days: treatment.late_days_spent,
    waivers: treatment.marks.waived.size,
  }

  if treatment.is_dropped {
    tally.drops = 1
  } else if treatment.percent(rules) is some(percent) {
    tally.size = match category.scoring {
      :equal => whole(1)
      :points => treatment.marks.possible
    }

    tally.gain = percent.times(tally.size)
    proof {
      kept = after_penalty(treatment.days_late - treatment.late_days_spent, rules)
      ratios.dividing_is_undone(
        treatment.marks.earned.value().times(kept),
        treatment.marks.possible.value(),
      )
      ratios.times_one(percent.value())
    }
  }

  Frozen.of(Offer { item: treatment, tally })
}

// The ways in which one assignment may count toward a student's grade.
import ./fraction { Fraction, whole }
import ./knapsack { Limits, Menu, Offer, Tally }
import ./ratios
import ./rivals { Pick, is_offered }
import ./scores { after_penalty, kept_by, pick_of }
import ./sheet { Marks, Work }
import ./syllabus { Assignment, Category, Syllabus }
import ./versions { fully_amended, versions_of }

pub data Treatment {
  assignment: Text,
  marks: Marks,
  days_late: Size,
  late_days_spent: Size = 0,
  is_dropped: Bool = false,  // by one of its category's drops
  is_excused: Bool = false,  // by an amendment, which takes no drop and no late days
}

internal spec fn Treatment.is_left_out(self) -> Bool { @is_dropped or @is_excused }

// Required work isn't dropped or excused, and late days only cover lateness, in a category that
// takes them. Excused work uses no drop and no late days.
internal spec fn Treatment.is_allowed(self, assignment: Assignment, category: Category) -> Bool {
  @assignment == assignment.name
    and not (assignment.required and @is_left_out())
    and (if @is_excused { not @is_dropped and @late_days_spent == 0 })
    and @late_days_spent <= if category.takes_late_days { @days_late } else { 0 }
}

// The search is told what the treatment really costs and brings.
pub spec fn is_honest(offer: Offer<Treatment>, category: Category, rules: Syllabus) -> Bool {
  Pick.of(offer.tally) == pick_of(offer.item, category, rules)
}

// The treatment has marks that the work can have, doesn't understate how late it was, and neither
// makes up an excuse nor ignores a binding one.
internal spec fn Treatment.fits(self, work: Work) -> Bool {
  work.can_have(@marks.points())
    and @days_late >= work.days_late
    and if @is_excused { work.can_be_excused() } else { work.can_count() }
}

// Each offer is one that the work can have, and no treatment within the limits beats them all.
pub spec fn is_menu_for(
  offers: Menu<Treatment>,
  work: Work,
  assignment: Assignment,
  category: Category,
  rules: Syllabus,
  limits: Limits,
) -> Bool {
  (every offer in offers {
    offer.item.is_allowed(assignment, category)
      and offer.item.fits(work)
      and is_honest(offer, category, rules)
  })
    and every other: Treatment {
      if other.is_allowed(assignment, category)
          and other.fits(work)
          and other.late_days_spent <= limits.late_days
          and limits.waivers is none {
        is_offered(pick_of(other, category, rules), offers)
      }
    }
}

// Lists every treatment of this work that could be the best one.
pub fn menu(
  work: Work,
  assignment: Assignment,
  category: Category,
  rules: Syllabus,
  limits: Limits,
) -> Menu<Treatment> {
  proved require not (assignment.required and work.can_be_excused())
  claim is_menu_for(result, work, assignment, category, rules, limits)

  spendable = if category.takes_late_days { min(limits.late_days, work.days_late) } else { 0 }
  late_days = useful_late_days(work.days_late, spendable, rules)
  plain = Treatment {
    assignment: assignment.name,
    marks: fully_amended(work),
    days_late: work.days_late,
  }

  if not work.can_count() {
    return [offer_of(Treatment { ..plain, is_excused: true }, category, rules)]
  }

  versions = versions_of(work, limits.waivers)
  var offers = every_pairing(plain, versions, late_days, category, rules)
  prove every other: Treatment {
    if other.is_allowed(assignment, category)
        and other.fits(work)
        and other.late_days_spent <= limits.late_days
        and limits.waivers is none
        and not other.is_left_out() {
      is_offered(pick_of(other, category, rules), offers)
    }
  } by {
    spent = min(other.late_days_spent, work.days_late)
    scores.later_never_keeps_more(
      work.days_late - spent,
      other.days_late - other.late_days_spent,
      rules,
    )
    a_pairing_matches(other, offers, plain, versions, late_days, category, rules)
  }

  // An excuse costs nothing, so it's as good as a drop, and as work that keeps none of its score.
  if work.can_be_excused() {
    offers.push(offer_of(Treatment { ..plain, is_excused: true }, category, rules))
    return offers
  }

  // A version may waive an amendment to earn more, which is no use if the penalty takes it all.
  if percent_kept(work.days_late, rules).is_zero() { offers.push(offer_of(plain, category, rules)) }
  if not assignment.required {
    offers.push(offer_of(Treatment { ..plain, is_dropped: true }, category, rules))
  }

  offers
}

fn every_pairing(
  plain: Treatment,
  versions: [Marks],
  late_days: [Size],
  category: Category,
  rules: Syllabus,
) -> Menu<Treatment> {
  claim every offer in result {
    is_honest(offer, category, rules)
      and versions.has(offer.item.marks)
      and late_days.has(offer.item.late_days_spent)
      and is_pairing(offer.item, plain, offer.item.marks, offer.item.late_days_spent)
  }

  claim every marks in versions { has_pairings(result, plain, marks, late_days) }

  var offers: Menu<Treatment> = []
  for marks in versions {
    for late_days_spent in late_days {
      offers.push(offer_of(Treatment { ..plain, marks, late_days_spent }, category, rules))
    }
  }

  offers
}

spec fn is_pairing(treatment: Treatment, plain: Treatment, marks: Marks, spent: Size) -> Bool {
  treatment == Treatment { ..plain, marks, late_days_spent: spent }
}

spec fn has_pairings(
  offers: Menu<Treatment>,
  plain: Treatment,
  marks: Marks,
  late_days: [Size],
) -> Bool {
  every spent in late_days {
    any offer in offers { is_pairing(offer.item, plain, marks, spent) }
  }
}

proof fn a_pairing_matches(
  other: Treatment,
  offers: Menu<Treatment>,
  plain: Treatment,
  versions: [Marks],
  late_days: [Size],
  category: Category,
  rules: Syllabus,
) {
  require not other.is_left_out(), not plain.is_left_out()
  require every offer in offers { is_honest(offer, category, rules) }
  require every marks in versions { has_pairings(offers, plain, marks, late_days) }
  require any marks in versions { marks.matches(other.marks.points()) }
  require any spent in late_days {
    spent <= other.late_days_spent
      and after_penalty(plain.days_late - spent, rules).reaches(kept_by(other, rules))
  }

  claim is_offered(pick_of(other, category, rules), offers)

  if offers.first_where(each => scores.is_as_good(each.item, other, rules)) is some(offer) {
    scores.better_work_gains_more(offer.item, other, category, rules)
  }
}

// One of these numbers of late days is no more than `spent`, and saves as much of the score.
spec fn saves_as_much(choices: [Size], spent: Int, days_late: Int, rules: Syllabus) -> Bool {
  any fewer in choices {
    fewer <= spent
      and after_penalty(days_late - fewer, rules).reaches(after_penalty(days_late - spent, rules))
  }
}

// Returns 0, and each number of late days up to `spendable` that would save part of the score.
fn useful_late_days(days_late: Size, spendable: Size, rules: Syllabus) -> List<Size> {
  claim every spent in result { spent <= spendable }
  claim every spent in 0..=spendable { saves_as_much(result, spent, days_late, rules) }

  var useful: List<Size> = [0]
  if rules.late_penalty_per_day.is_zero() { return useful }
  for spent in reverse 1..spendable + 1 {
    invariant every done in spent..=spendable { saves_as_much(useful, done, days_late, rules) }

    if percent_kept(days_late - spent, rules).is_zero() {
      // Fewer days would save nothing either.
      prove every fewer in 0..=spent { saves_as_much(useful, fewer, days_late, rules) } by {
        scores.later_never_keeps_more(days_late - spent, days_late - fewer, rules)
        prove after_penalty(days_late - useful[0], rules).reaches(ratios.exactly(0))
      }

      break
    }

    useful.push(spent)
  }

  useful
}

// The penalty can take the whole score, but no more.
fn percent_kept(uncovered_days: Size, rules: Syllabus) -> Fraction {
  claim result.value() == after_penalty(uncovered_days, rules)

  whole(100).minus(rules.late_penalty_per_day.times(whole(uncovered_days))) else whole(0)
}

// The score after any late penalty. It's none if there are no points to earn.
pub fn Treatment.percent(self, rules: Syllabus) -> Fraction? {
  kept = percent_kept(@days_late - @late_days_spent, rules)
  @marks.earned.times(kept).divided_by(@marks.possible)
}

fn offer_of(
  take treatment: Treatment,
  category: Category,
  rules: Syllabus,
) -> Frozen<Offer<Treatment>> {
  claim result.item == treatment and is_honest(result, category, rules)

  var tally = Tally {
    size: whole(0),
    gain: whole(0),
    late_days: treatment.late_days_spent,
    waivers: treatment.marks.waived.size,
  }

  if treatment.is_dropped {
    tally.drops = 1
  } else if not treatment.is_excused and treatment.percent(rules) is some(percent) {
    tally.size = match category.scoring {
      :equal => whole(1)
      :points => treatment.marks.possible
    }

    tally.gain = percent.times(tally.size)
    proof {
      kept = kept_by(treatment, rules)
      ratios.dividing_is_undone(
        treatment.marks.earned.value().times(kept),
        treatment.marks.possible.value(),
      )
      ratios.times_one(percent.value())
    }
  }

  Frozen.of(Offer { item: treatment, tally })
}

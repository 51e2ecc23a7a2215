// Why no other plan gives a better grade than the one that the search finds.
part of grading

// Each of the grade's treatments fits the work on this sheet.
spec fn Grade.fits(self, sheet: Sheet) -> Bool {
  every at, part in @categories { sheet.categories.get(at) is some(works) and part.fits(works) }
}

spec fn CategoryGrade.fits(self, works: [Work]) -> Bool {
  opaque
  every at, treatment in @treatments { works.get(at) is some(work) and treatment.fits(work) }
}

spec fn menus_fit(menus: [Menu<CategoryGrade>], sheet: Sheet) -> Bool {
  menus.size == sheet.categories.size and every at, menu in menus {
    every offer in menu { offer.item.fits(sheet.categories[at]) }
  }
}

// The menu has a score that's as high as that of any plan for this category.
spec fn is_full_menu(
  menu: Menu<CategoryGrade>,
  works: [Work],
  category: Category,
  rules: Syllabus,
  allowance: Int,
) -> Bool {
  opaque
  every other: CategoryGrade {
    if is_proper(other, category, rules)
        and other.fits(works)
        and late_days_spent(other) <= allowance {
      is_outscored(other, menu, category)
    }
  }
}

spec fn is_outscored(other: CategoryGrade, menu: Menu<CategoryGrade>, category: Category) -> Bool {
  (any offer in menu {
    offer.item.score.reaches(other.score) and offer.tally.late_days <= late_days_spent(other)
  })
    // With no late days to share, whichever offer is chosen is the category's best.
    and (category.takes_late_days or every offer in menu { offer.item.score.reaches(other.score) })
}

spec fn CategoryGrade.as_rival(self, category: Category, rules: Syllabus) -> Rival {
  Rival { picks: @treatments.map(treatment => pick_of(treatment, category, rules)) }
}

proof fn plan_competes(
  other: CategoryGrade,
  menus: [Menu<Treatment>],
  limits: Limits,
  category: Category,
  rules: Syllabus,
) {
  spec rival = other.as_rival(category, rules)

  require is_proper(other, category, rules), menus.size == category.assignments.size
  require late_days_spent(other) <= limits.late_days,
    limits.drops == category.drop_lowest,
    limits.waivers is none
  require every at, treatment in other.treatments {
    if treatment.late_days_spent <= limits.late_days {
      is_offered(pick_of(treatment, category, rules), menus[at])
    }
  }

  claim competes(rival, menus, limits)
  claim rival.sum().score() == other.score.value()
    and rival.sum().late_days == late_days_spent(other)

  prove rival.picks.map(pick => pick.size) == other.treatments.map(each => size_of(each, category))
  prove rival.picks.map(pick => pick.gain)
    == other.treatments.map(each => gain_of(each, category, rules))
  prove rival.sum().late_days == late_days_spent(other)
  prove rival.sum().drops == other.treatments.count(each => each.is_dropped)
}

proof fn best_outscores(
  other: CategoryGrade,
  menu: Menu<CategoryGrade>,
  selections: [Selection<Treatment>],
  menus: [Menu<Treatment>],
  limits: Limits,
  category: Category,
  rules: Syllabus,
) {
  spec rival = other.as_rival(category, rules)

  require knapsack.are_best(selections, menus, limits), competes(rival, menus, limits)
  require rival.sum().score() == other.score.value(),
    rival.sum().late_days == late_days_spent(other)
  require menu.size == selections.size
  require every at, selection in selections { is_offer_of(menu[at], selection, category) }

  claim is_outscored(other, menu, category)

  if selections.find_where(each => knapsack.outscores(each.tally, rival.sum())) is some(at) {
    prove menu[at].item.score.reaches(other.score)
      and menu[at].tally.late_days <= late_days_spent(other)
  }
}

spec fn Grade.as_rival(self, rules: Syllabus) -> Rival {
  require @categories.size == rules.categories.size

  picks = range_list(0, @categories.size).map(at => {
    (part, weight) = (@categories[at], rules.categories[at].weight.value())
    Pick {
      size: weight,
      gain: part.score.value().times(weight),
      late_days: late_days_spent(part),
      drops: 0,
    }
  })

  Rival { picks }
}

proof fn grade_competes(
  other: Grade,
  menus: [Menu<CategoryGrade>],
  rules: Syllabus,
  allowance: Size,
) {
  require keeps_the_rules(other, rules, allowance), are_proper_menus(menus, rules)
  require is_outscored_throughout(other, menus, rules)
  claim is_possible(other.as_rival(rules), menus, Limits { late_days: allowance })
  claim other.as_rival(rules).sum().size == rules.total_weight()
  claim other.as_rival(rules).sum().score() == other.total.value()

  rival = other.as_rival(rules)
  prove rival.picks.map(pick => pick.size) == rules.categories.map(each => each.weight.value())
  prove rival.picks.map(pick => pick.gain) == scores.weighted(other.scores(), rules)
  prove every at, menu in menus { is_offered(rival.picks[at], menu) } by {
    weighing_keeps_order(other.categories[at].score, menu, rules.categories[at], rules)
  }
}

proof fn weighing_keeps_order(
  score: Fraction,
  menu: Menu<CategoryGrade>,
  category: Category,
  rules: Syllabus,
) {
  spec weight = category.weight.value()

  require is_proper_menu(menu, category, rules)

  claim every offer in menu {
    if offer.item.score.reaches(score) {
      offer.tally.gain.value().reaches(score.value().times(weight))
    }
  } by {
    ratios.times_grows(offer.item.score.value(), weight, score.value(), weight)
  }
}

spec fn is_outscored_throughout(
  other: Grade,
  menus: [Menu<CategoryGrade>],
  rules: Syllabus,
) -> Bool {
  other.categories.size == rules.categories.size
    and menus.size == rules.categories.size
    and every at, category in rules.categories {
      is_outscored(other.categories[at], menus[at], category)
    }
}

// A category with a minimum takes no late days, so the best total has the best score there too.
proof fn best_total_has_best_letter(
  grade: Grade,
  other: Grade,
  menus: [Menu<CategoryGrade>],
  rules: Syllabus,
  allowance: Size,
) {
  require keeps_the_rules(grade, rules, allowance), keeps_the_rules(other, rules, allowance)
  require is_chosen_from(grade, menus), is_outscored_throughout(other, menus, rules)
  require rules.minimums_take_no_late_days(), grade.total.reaches(other.total)
  claim grade.rank <= other.rank

  // The other grade can only be ahead in a category that takes late days.
  prove every at, category in rules.categories {
    category.takes_late_days or grade.categories[at].score.reaches(other.categories[at].score)
  }

  letters.more_never_earns_less(
    rules,
    other.rank,
    other.total,
    other.scores(),
    grade.total,
    grade.scores(),
  )
}

spec fn is_chosen_from(grade: Grade, menus: [Menu<CategoryGrade>]) -> Bool {
  grade.categories.size == menus.size and every at, menu in menus {
    any offer in menu { offer.item == grade.categories[at] }
  }
}

pub proof fn best_has_the_best_plan(grader: Grader, grade: Grade) {
  require grader.is_best(grade)
  claim has_the_best_plan(grade, grader.rules, grader.allowance)

  prove every other: Grade {
    if other.has_marks_of(grade) { other.fits(grader.sheet) }
  }
}

pub proof fn allowed_honors_excuses(grader: Grader, grade: Grade, amendments: [Amendment]) {
  require grader.allows(grade), grader.sheet.has_excuses_of(amendments, grader.rules)
  claim honors_excuses(grade, grader.sheet.student, amendments, grader.rules)
}

pub proof fn allowed_counts_required_work(grader: Grader, grade: Grade, amendments: [Amendment]) {
  require grader.allows(grade), grader.sheet.has_points_left_by(amendments, grader.rules)
  require leave_required_points(amendments, grader.rules)
  claim counts_required_work(grade, grader.rules)

  prove every at, works in grader.sheet.categories {
    every place, work in works {
      every question: Text {
        if work.has_points_on(question) {
          grade.categories[at].treatments[place].marks.possible.value() != exactly(0)
        }
      }
    }
  } by {
    sheet.some_points_are_possible(
      work,
      question,
      grade.categories[at].treatments[place].marks.points(),
    )
  }
}

proof fn grade_still_fits(grade: Grade, before: Sheet, after: Sheet) {
  require grade.fits(before), after.keeps_choices_of(before)
  claim grade.fits(after)
}

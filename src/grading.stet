// Finds a student's best grade, choosing the drops, the late days and the waivers together.
part best_grades

import ./amendments { Amendment, leave_required_points }
import ./fraction { Fraction }
import ./knapsack { Limits, Menu, Offer, Selection, Tally }
import ./letters
import ./marks { Student }
import ./ratios { exactly, sum_of }
import ./rivals { Pick, Rival, competes, is_offered, is_possible }
import ./scores { category_score, course_total, gain_of, pick_of, size_of }
import ./searches { Choice, Search }
import ./sheet { Sheet, Work, suit }
import ./syllabus { Category, Place, Syllabus }
import ./treatments { Treatment, is_honest }

pub data Grade {
  total: Fraction,
  rank: Size,  // the letter's place in the syllabus, where 0 is the best
  categories: List<CategoryGrade>,
}

pub data CategoryGrade { score: Fraction, treatments: List<Treatment> }

pub fn Grade.letter(self, rules: Syllabus) -> Str { rules.letters[@rank].name }

// Names the harmless amendments that this grade leaves out, since they would have hurt.
pub fn Grade.waived(self) -> List<Text> { @categories.flat_map(part => part.waived()) }

fn CategoryGrade.waived(self) -> List<Text> {
  @treatments.flat_map(treatment => treatment.marks.waived)
}

internal spec fn Grade.scores(self) -> [Fraction] { @categories.map(part => part.score) }

internal spec fn Grade.is_at_least(self, other: Grade) -> Bool {
  @total.reaches(other.total) and @rank <= other.rank
}

// What holds of every grade that a student is given.
pub spec fn keeps_the_rules(grade: Grade, rules: Syllabus, allowance: Int) -> Bool {
  opaque
  grade.categories.size == rules.categories.size
    and (every at, category in rules.categories {
      is_proper(grade.categories[at], category, rules)
    })
    and grade.categories.sum(part => late_days_spent(part)) <= allowance
    and grade.total.value() == course_total(grade.scores(), rules)
    and letters.is_best_earned(rules, grade.rank, grade.total, grade.scores())
}

// With the same marks and excuses, no other drops or late days give a higher total or a better
// letter.
pub spec fn has_the_best_plan(grade: Grade, rules: Syllabus, allowance: Int) -> Bool {
  opaque
  every other: Grade {
    if keeps_the_rules(other, rules, allowance) and other.has_marks_of(grade) {
      grade.is_at_least(other)
    }
  }
}

// Required work that has points in the syllabus is part of its category's score.
pub spec fn counts_required_work(grade: Grade, rules: Syllabus) -> Bool {
  opaque
  every at, category in rules.categories {
    every place, assignment in category.assignments {
      if assignment.required and assignment.has_points() {
        grade.categories.get(at) is some(part)
          and part.treatments.get(place) is some(treatment)
          and size_of(treatment, category) != exactly(0)
      }
    }
  }
}

// Only work that an amendment excuses this student from is excused, and it always is unless every
// such amendment is harmless.
pub spec fn honors_excuses(
  grade: Grade,
  student: Str,
  amendments: [Amendment],
  rules: Syllabus,
) -> Bool {
  opaque
  every category, part in grade.categories {
    every assignment, treatment in part.treatments {
      place = Place { category, assignment }
      if treatment.is_excused {
        amendments.any(each => each.excuses(student, place, rules))
      } else {
        amendments.all(each => each.harmless or not each.excuses(student, place, rules))
      }
    }
  }
}

spec fn Grade.has_marks_of(self, other: Grade) -> Bool {
  every at, part in @categories {
    other.categories.get(at) is some(theirs) and part.has_marks_of(theirs)
  }
}

spec fn CategoryGrade.has_marks_of(self, other: CategoryGrade) -> Bool {
  every at, treatment in @treatments {
    other.treatments.get(at) is some(theirs)
      and theirs.marks == treatment.marks
      and theirs.days_late == treatment.days_late
      and theirs.is_excused == treatment.is_excused
  }
}

spec fn is_proper(part: CategoryGrade, category: Category, rules: Syllabus) -> Bool {
  opaque
  part.treatments.size == category.assignments.size
    and (every at, assignment in category.assignments {
      part.treatments[at].is_allowed(assignment, category)
    })
    and part.treatments.count(treatment => treatment.is_dropped) <= category.drop_lowest
    and sum_of(part.treatments.map(treatment => size_of(treatment, category))) != exactly(0)
    and part.score.value() == category_score(part.treatments, category, rules)
}

spec fn late_days_spent(part: CategoryGrade) -> Int {
  part.treatments.sum(treatment => treatment.late_days_spent)
}

// Grades one student again and again as amendments arrive. Each amendment is to one category, so
// the search of every other category is kept.
pub type Grader {
  pub readonly rules: read Syllabus,
  pub readonly allowance: Size,
  pub readonly sheet: Sheet,
  menus: List<Menu<CategoryGrade>>,
  drafts: Set<Size> = Set(),  // the categories whose menus are drafts (see searches.stet)
}
  claim are_proper_menus(@menus, @rules) and @rules.minimums_take_no_late_days()
  claim @sheet.suits(@rules)
  // No menu is out of date.
  claim menus_fit(@menus, @sheet)
  claim every at, category in @rules.categories {
    is_full_menu(@menus[at], @sheet.categories[at], category, @rules, @allowance)
  }

// Some choice of drops, late days and waivers gives the student this grade.
pub spec fn Grader.allows(self, grade: Grade) -> Bool {
  keeps_the_rules(grade, @rules, @allowance) and grade.fits(@sheet)
}

// No other choice gives a higher total, or a better letter.
pub spec fn Grader.is_best(self, grade: Grade) -> Bool {
  @allows(grade) and every other: Grade {
    if @allows(other) { grade.is_at_least(other) }
  }
}

// The syllabus and the student's marks have to have passed their checks.
pub fn Grader.new(student: Student, rules: Syllabus) -> Grader {
  proved require rules.minimums_take_no_late_days()
  claim identical(result.rules, rules)
  claim result.allowance == (student.free_late_days else rules.free_late_days)
  claim result.sheet.student == student.name and result.sheet.has_excuses_of([], rules)
  claim result.sheet.has_points_left_by([], rules)

  allowance = student.allowance(rules)
  sheet = Sheet.of(student, rules)
  menus = List.filled_by(rules.categories.size, at => {
    category_menu(sheet.categories[at], rules.categories[at], rules, allowance)
  })

  Grader { rules, allowance, sheet, menus }
}

// The amendment has to have passed its check. Returns whether it changed the student's sheet.
pub fn Grader.amend(edit self, amendment: Amendment) -> Bool {
  proved require amendment.spares_required_work(@rules)
  claim result or identical(self, old self)
  claim if amendment.is_for_another(@sheet.student) { not result }
  claim @sheet.adds_excuse(old @sheet, amendment, @rules)
  claim @sheet.keeps_points_of(old @sheet, amendment, @rules)
  claim identical(@rules, old @rules) and @allowance == old @allowance

  // A harmless amendment only adds choices, so the best grade can't fall.
  claim every grade: Grade {
    if amendment.harmless and (old self).allows(grade) { @allows(grade) }
  } by {
    grade_still_fits(grade, old @sheet, @sheet)
  }

  if not @sheet.amend(amendment, @rules) { return false }
  at = amendment.place(@rules).category
  options = Options.of(@sheet.categories[at], @rules.categories[at], @rules, @allowance)
  choice = options.choose_search()
  @menus[at] = options.menu(choice.quickest)
  if choice.quickest == choice.for_reports { _ = @drafts.swap_remove(at) } else { @drafts.add(at) }
  true
}

// Replaces any drafts. Returns the grade to report, which has the same total and letter as `best`.
pub fn Grader.without_drafts(edit self, take best: Grade) -> Grade {
  proved require @is_best(best)
  claim @is_best(result)
  claim result.total == (old best).total and result.rank == (old best).rank
  claim identical(@sheet, old @sheet)
    and identical(@rules, old @rules)
    and @allowance == old @allowance

  if @drafts.is_empty() { return best }
  for at in replace(edit @drafts, Set()) {
    @menus[at] = category_menu(@sheet.categories[at], @rules.categories[at], @rules, @allowance)
  }

  grade = @grade()
  proof fraction.equality_is_by_value(grade.total, best.total)
  grade
}

pub fn Grader.grade(self) -> Grade {
  claim @is_best(result)

  prove every other: Grade {
    if @allows(other) { is_outscored_throughout(other, @menus, @rules) }
  }

  best_grade(@menus, @rules, @allowance)
}

// Returns a grade with the same total and letter as `best`, which waives nothing in vain. The
// search gives every category its best score, but one with no weight only needs enough for its
// minimum.
pub fn Grader.without_idle_waivers(self, best: Grade) -> Grade {
  proved require @is_best(best)
  claim @is_best(result)
  claim result.total == best.total and result.rank == best.rank

  var grade = copy best, menus = copy @menus
  for at, category in @rules.categories {
    invariant are_proper_menus(menus, @rules) and menus_fit(menus, @sheet) and @allows(grade)

    if not category.weight.is_zero() { continue }
    for most_waivers in 0..=best.categories[at].waived().size {
      menus[at] = category_menu(@sheet.categories[at], category, @rules, @allowance, most_waivers)
      simpler = best_grade(menus, @rules, @allowance)
      if simpler.total == best.total and simpler.rank == best.rank {
        grade = simpler
        break
      }
    }
  }

  grade
}

fn best_grade(menus: [Menu<CategoryGrade>], rules: Syllabus, allowance: Size) -> Grade {
  proved require are_proper_menus(menus, rules), rules.minimums_take_no_late_days()
  claim keeps_the_rules(result, rules, allowance) and is_chosen_from(result, menus)
  claim every other: Grade {
    if keeps_the_rules(other, rules, allowance) and is_outscored_throughout(other, menus, rules) {
      result.is_at_least(other)
    }
  } by {
    grade_competes(other, menus, rules, allowance)
    prove competes(other.as_rival(rules), menus, Limits { late_days: allowance })
    best_total_has_best_letter(result, other, menus, rules, allowance)
  }

  best = knapsack.best(menus, Limits { late_days: allowance })
    else panic("every category has points to earn, and some category has a weight")
  categories = best.offers.map(offer => offer.item)
  total = best.tally.score()
  prove best.offers.map(offer => offer.tally.size.value())
    == rules.categories.map(category => category.weight.value())
  prove best.offers.map(offer => offer.tally.gain.value())
    == scores.weighted(categories.map(part => part.score), rules)

  // Each offer's tally has its category's late days, so together they're within the allowance.
  prove best.offers.map(offer => offer.tally.late_days)
    == categories.map(part => late_days_spent(part))
  rank = letters.best_rank(rules, total, categories.map(part => part.score))
  Grade { total, rank, categories }
}

spec fn are_proper_menus(menus: [Menu<CategoryGrade>], rules: Syllabus) -> Bool {
  menus.size == rules.categories.size
    and every at, category in rules.categories { is_proper_menu(menus[at], category, rules) }
}

spec fn is_proper_menu(menu: Menu<CategoryGrade>, category: Category, rules: Syllabus) -> Bool {
  every offer in menu {
    is_proper(offer.item, category, rules) and is_weighted(offer, category)
  }
}

spec fn is_weighted(offer: Offer<CategoryGrade>, category: Category) -> Bool {
  offer.tally.late_days == late_days_spent(offer.item)
    and offer.tally.drops == 0
    and offer.tally.size == category.weight
    and offer.tally.gain.value() == offer.item.score.value().times(category.weight.value())
}

// Lists the category's best grade for each number of late days, with plans that may be reported.
fn category_menu(
  works: [Work],
  category: Category,
  rules: Syllabus,
  allowance: Size,
  most_waivers: Size? = none,
) -> Menu<CategoryGrade> {
  proved require suit(works, category)
  claim is_proper_menu(result, category, rules)
  claim every offer in result { offer.item.fits(works) }
  claim if most_waivers is none { is_full_menu(result, works, category, rules, allowance) }

  options = Options.of(works, category, rules, allowance, most_waivers)
  options.menu(options.choose_search().for_reports)
}

// The ways in which each of a category's assignments could count, ready to be searched.
type Options {
  works: [Work],
  category: read Category,
  rules: read Syllabus,
  limits: Limits,
  menus: List<Menu<Treatment>>,
}
  claim @limits.par is none and @limits.drops == @category.drop_lowest
  claim @works.size == @category.assignments.size and @menus.size == @works.size
  claim every at, assignment in @category.assignments {
    treatments.is_menu_for(@menus[at], @works[at], assignment, @category, @rules, @limits)
  }

fn Options.of(
  works: [Work],
  category: Category,
  rules: Syllabus,
  allowance: Size,
  most_waivers: Size? = none,
) -> Options {
  proved require suit(works, category)

  limits = Limits { late_days: allowance, drops: category.drop_lowest, waivers: most_waivers }
  menus = List.filled_by(category.assignments.size, at => {
    treatments.menu(works[at], category.assignments[at], category, rules, limits)
  })

  Options { works, category, rules, limits, menus }
}

fn Options.choose_search(self) -> Choice { searches.choose(@menus, @limits, @category.scoring) }

// Lists the category's best grade for each number of late days that could be spent on it.
fn Options.menu(self, search: Search) -> Menu<CategoryGrade> {
  claim is_proper_menu(result, @category, @rules)
  claim every offer in result { offer.item.fits(@works) }
  claim if @limits.waivers is none {
    is_full_menu(result, @works, @category, @rules, @limits.late_days)
  }

  selections = search.run(@menus, @limits)
  prove every selection in selections { is_proper_selection(selection, @category, @rules) }
  menu = selections.map(selection => category_offer(selection, @category, @rules))
  prove every other: CategoryGrade {
    if @limits.waivers is none
        and is_proper(other, @category, @rules)
        and other.fits(@works)
        and late_days_spent(other) <= @limits.late_days {
      is_outscored(other, menu, @category)
    }
  } by {
    plan_competes(other, @menus, @limits, @category, @rules)
    best_outscores(other, menu, selections, @menus, @limits, @category, @rules)
  }

  menu
}

spec fn is_proper_selection(
  selection: Selection<Treatment>,
  category: Category,
  rules: Syllabus,
) -> Bool {
  selection.offers.size == category.assignments.size
    and (every at, offer in selection.offers {
      offer.item.is_allowed(category.assignments[at], category)
        and is_honest(offer, category, rules)
    })
    and knapsack.adds_up(selection)
    and selection.tally.size.value() != exactly(0)
    and selection.tally.drops <= category.drop_lowest
}

spec fn is_offer_of(
  offer: Offer<CategoryGrade>,
  selection: Selection<Treatment>,
  category: Category,
) -> Bool {
  offer.item.score.value() == knapsack.score_of(selection.tally)
    and offer.tally.late_days == selection.tally.late_days
    and (category.takes_late_days or offer.tally.late_days == 0)
}

fn category_offer(
  selection: Selection<Treatment>,
  category: Category,
  rules: Syllabus,
) -> Frozen<Offer<CategoryGrade>> {
  proved require is_proper_selection(selection, category, rules)
  claim is_proper(result.item, category, rules) and is_weighted(result, category)
  claim result.item.treatments == selection.offers.map(offer => offer.item)
  claim is_offer_of(result, selection, category)

  score = selection.tally.score()
  item = CategoryGrade { score, treatments: selection.offers.map(offer => offer.item) }
  prove selection.offers.map(offer => offer.tally.size.value())
    == item.treatments.map(treatment => size_of(treatment, category))
  prove selection.offers.map(offer => offer.tally.gain.value())
    == item.treatments.map(treatment => gain_of(treatment, category, rules))
  prove every offer in selection.offers {
    offer.tally.late_days == offer.item.late_days_spent
      and offer.tally.drops == if offer.item.is_dropped { 1 } else { 0 }
  }

  prove late_days_spent(item) == selection.tally.late_days
  prove item.treatments.count(treatment => treatment.is_dropped) == selection.tally.drops
  tally = Tally {
    size: category.weight,
    gain: score.times(category.weight),
    late_days: selection.tally.late_days,
    waivers: selection.tally.waivers,
  }

  Frozen.of(Offer { item, tally })
}

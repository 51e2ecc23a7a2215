// Decides which of three searches finds a category's best plans.
//
// All three find the same scores, at the same cost in waivers, late days and drops. But where
// several plans tie on all of those, the search by sizes may pick one and the other two another.
// So a change to which search a reported plan comes from would change some reports.
//
// That's why there are drafts. Only two plans are reported, the one before the first amendment and
// the one after the last. The grades between them need just a total and a letter, so they can use
// the quickest search. If that isn't the one for reports, what it finds is a draft, and the
// category is searched again after the last amendment.
import ./knapsack { Limits, Menu, Selection, are_best }
import ./pars
import ./syllabus { Scoring }

pub type Search =
  | sizes     // Keeps every size apart, so it suits a category with few (knapsack.stet).
  | rounds    // Ignores sizes, but repeats its work for each number of late days (pars.stet).
  | envelope  // Picks just what rounds would, for all the late days at once (envelopes.stet).

pub data Choice { for_reports: Search, quickest: Search }

// Each number of late days takes rounds of its own, which cost about as much as this many sizes.
const sizes_per_late_day = 4.0

// With no more late days than this, rounds are always quick enough.
const few_late_days = 10

// `menus` has one menu for each of the category's assignments.
pub fn choose<T: Owned>(menus: [Menu<T>], limits: Limits, scoring: Scoring) -> Choice {
  // Scored equally, a size is just a count of assignments, so there are never many.
  if scoring == :equal { return Choice { for_reports: :sizes, quickest: :sizes } }

  drops = min(limits.drops, menus.size)
  size_counts = menus.map(menu => kept_sizes(menu))
  late_days = spendable(menus, limits)
  by_points(
    has_many_sizes(size_counts, drops, late_days),
    has_many_late_days(size_counts, drops, late_days),
  )
}

table by_points(many_sizes: Bool, many_late_days: Bool) -> Choice {
  false | false => Choice { for_reports: :sizes, quickest: :sizes }
  false | true  => Choice { for_reports: :sizes, quickest: :envelope }
  true  | false => Choice { for_reports: :rounds, quickest: :rounds }
  true  | true  => Choice { for_reports: :envelope, quickest: :envelope }
}

// Estimates whether rounds are quicker than keeping sizes apart. By points, nearly every choice of
// drops and waivers can leave a different size.
fn has_many_sizes(size_counts: [Size], drops: Size, late_days: F64) -> Bool {
  var sizes = F64(size_counts.size).powi(drops)
  for count in size_counts { sizes *= F64(count) }
  sizes > sizes_per_late_day * (late_days + 1.0)
}

// Estimates whether one search of an envelope is quicker than rounds for each number of late days.
// Each drop, and each choice of size, tends to add a selection to an envelope.
fn has_many_late_days(size_counts: [Size], drops: Size, late_days: F64) -> Bool {
  late_days > F64(few_late_days + drops + size_counts.sum(count => count - 1))
}

// Counts the different sizes that an assignment can have if it isn't dropped.
fn kept_sizes<T: Owned>(menu: Menu<T>) -> Size {
  Set.of(menu.filter(offer => offer.tally.drops == 0).map(offer => offer.tally.size)).size
}

// Returns the most late days that one plan could spend.
fn spendable<T: Owned>(menus: [Menu<T>], limits: Limits) -> F64 {
  wanted = menus.sum(menu => F64(menu.map(offer => offer.tally.late_days).max() else 0))
  min(wanted, F64(limits.late_days))
}

// Returns the best selection for each number of late days that could raise the score.
pub fn Search.run<T: Owned>(self, menus: [Menu<T>], limits: Limits) -> List<Selection<T>> {
  proved require limits.par is none
  claim are_best(result, menus, limits)

  match self {
    :sizes => knapsack.best_by_late_days(menus, limits)
    :rounds => pars.by_rounds(menus, limits)
    :envelope => pars.by_envelope(menus, limits)
  }
}

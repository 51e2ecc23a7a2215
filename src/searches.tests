import random
import ./fraction { whole }
import ./knapsack { Offer, Tally }

// The numbers are small, so that scores often tie, and some offers have no size.
fn random_menu(edit rng: random.Rng) -> Menu<Size> {
  List.filled_by(1 + rng.below(4), at => {
    size = rng.below(4)
    tally = Tally {
      size: whole(size),
      gain: whole(rng.below(2 * size + 1)),
      late_days: rng.below(3),
      drops: rng.below(3) / 2,
      waivers: rng.below(2),
    }

    Frozen.of(Offer<Size> { item: at, tally })
  })
}

// The score and the costs of the best selection that spends no more than this.
fn best_within(found: [Selection<Size>], late_days: Size) -> Text? {
  tally = (try pars.highest(found, late_days)).tally
  "{tally.score()} for {(tally.waivers, tally.late_days, tally.drops)}"
}

test "every search finds the same scores, at the same costs" {
  search = each(Search.rounds, Search.envelope)
  for seed in 0..3_000 {
    var rng = random.new(u64(seed))
    menus = List.filled_by(rng.below(7), _ => random_menu(edit rng))
    waivers: Size? = if rng.below(4) == 0 { rng.below(4) } else { none }
    limits = Limits { late_days: rng.below(8), drops: rng.below(4), waivers }
    (by_par, by_size) = (search.run(menus, limits), Search.sizes.run(menus, limits))
    for late_days in 0..=limits.late_days {
      expect best_within(by_par, late_days) == best_within(by_size, late_days)
    }
  }
}

// The offers of late work that may be dropped, and has a version or two. Its scores are halves, so
// selections of different sizes are often level.
fn late_work(edit rng: random.Rng) -> Menu<Size> {
  var tallies = List<Tally>()
  days_late = rng.below(4)
  for waivers in 0..=rng.below(4) / 2 {
    (size, halves) = (1 + rng.below(4), rng.below(3))
    for late_days in 0..=days_late {
      gain = whole(size * halves * max(2 + late_days - days_late, 0))
      tallies.push(Tally { size: whole(size), gain, late_days, waivers })
    }
  }

  if rng.below(5) > 0 {
    tallies.push(Tally { size: whole(0), gain: whole(0), drops: 1 })
  }

  List.filled_by(tallies.size, at => Frozen.of(Offer<Size> { item: at, tally: tallies[at] }))
}

fn items_of(found: [Selection<Size>]) -> List<List<Size>> {
  found.map(selection => selection.offers.map(offer => offer.item))
}

test "an envelope gives the very offers that rounds do, in the same order" {
  set_time_limit(120s)
  is_late_work = each(false, true)
  for seed in 0..2_000 {
    var rng = random.new(u64(seed))
    menus = List.filled_by(rng.below(9), _ => {
      if is_late_work { late_work(edit rng) } else { random_menu(edit rng) }
    })

    waivers: Size? = if rng.below(4) == 0 { rng.below(4) } else { none }
    limits = Limits { late_days: rng.below(12), drops: rng.below(4), waivers }
    expect items_of(Search.envelope.run(menus, limits))
      == items_of(Search.rounds.run(menus, limits))
  }
}

// This is the reason for drafts.
test "of plans that tie on everything, the search by sizes may pick another one" {
  tallies =
    [(3, 3), (2, 1), (6, 3)].map(((gain, size)) => Tally { size: whole(size), gain: whole(gain) })
  menu = List.filled_by(3, at => Frozen.of(Offer<Size> { item: at, tally: tallies[at] }))
  expect items_of(Search.sizes.run([menu], Limits {})) == [[2]]
  expect items_of(each(Search.rounds, Search.envelope).run([menu], Limits {})) == [[1]]
}

// The choice for 30 assignments that could each take a late day.
fn choice_for(drops: Size, late_days: Size, scoring: Scoring = :points) -> (Search, Search) {
  tally = Tally { size: whole(1), gain: whole(1), late_days: 1 }
  menu: Menu<Size> = [Frozen.of(Offer<Size> { item: 0, tally })]
  choice = choose(List.filled(30, menu), Limits { late_days, drops }, scoring)
  (choice.for_reports, choice.quickest)
}

test "only a category by points with few sizes and many late days gets a draft" {
  expect choice_for(drops: 1, late_days: 11) == (:sizes, :sizes)
  expect choice_for(drops: 1, late_days: 12) == (:sizes, :envelope)
  expect choice_for(drops: 2, late_days: 12) == (:rounds, :rounds)
  expect choice_for(drops: 2, late_days: 13) == (:envelope, :envelope)
  expect choice_for(each(1, 2), each(11, 13), :equal) == (:sizes, :sizes)
}

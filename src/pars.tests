import random

// The numbers are small, so that scores often tie, and some offers have no size.
fn random_menu(edit rng: random.Rng) -> Menu<Size> {
  List.filled_by(1 + rng.below(4), at => {
    size = rng.below(4)
    tally = Tally {
      size: whole(size),
      gain: whole(rng.below(2 * size + 1)),
      late_days: rng.below(3),
      drops: rng.below(3) / 2,
      waivers: rng.below(2),
    }

    Frozen.of(Offer<Size> { item: at, tally })
  })
}

// The score and the costs of the best selection that spends no more than this.
fn best_within(found: [Selection<Size>], late_days: Size) -> Text? {
  tally = (try highest(found, late_days)).tally
  "{tally.score()} for {(tally.waivers, tally.late_days, tally.drops)}"
}

test "it agrees with the search of every size, down to how ties are broken" {
  for seed in 0..3_000 {
    var rng = random.new(u64(seed))
    menus = List.filled_by(rng.below(7), _ => random_menu(edit rng))
    waivers: Size? = if rng.below(4) == 0 { rng.below(4) } else { none }
    limits = Limits { late_days: rng.below(8), drops: rng.below(4), waivers }
    (by_par, by_size) =
      (best_by_late_days(menus, limits), knapsack.best_by_late_days(menus, limits))
    for late_days in 0..=limits.late_days {
      expect best_within(by_par, late_days) == best_within(by_size, late_days)
    }
  }
}

// The offers of late work that may be dropped, and has a version or two. Its scores are halves, so
// selections of different sizes are often level.
fn late_work(edit rng: random.Rng) -> Menu<Size> {
  var tallies = List<Tally>()
  days_late = rng.below(4)
  for waivers in 0..=rng.below(4) / 2 {
    (size, halves) = (1 + rng.below(4), rng.below(3))
    for late_days in 0..=days_late {
      gain = whole(size * halves * max(2 + late_days - days_late, 0))
      tallies.push(Tally { size: whole(size), gain, late_days, waivers })
    }
  }

  if rng.below(5) > 0 {
    tallies.push(Tally { size: whole(0), gain: whole(0), drops: 1 })
  }

  List.filled_by(tallies.size, at => Frozen.of(Offer<Size> { item: at, tally: tallies[at] }))
}

fn items_of(found: [Selection<Size>]) -> List<List<Size>> {
  found.map(selection => selection.offers.map(offer => offer.item))
}

test "an envelope gives the very offers that rounds do, in the same order" {
  set_time_limit(120s)
  is_late_work = each(false, true)
  for seed in 0..2_000 {
    var rng = random.new(u64(seed))
    menus = List.filled_by(rng.below(9), _ => {
      if is_late_work { late_work(edit rng) } else { random_menu(edit rng) }
    })

    waivers: Size? = if rng.below(4) == 0 { rng.below(4) } else { none }
    limits = Limits { late_days: rng.below(12), drops: rng.below(4), waivers }
    expect items_of(by_envelope(menus, limits)) == items_of(by_rounds(menus, limits))
  }
}

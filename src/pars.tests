import random
import ./knapsack { Offer, Tally }

// The numbers are small, so that scores often tie, and some offers have no size.
fn random_menu(edit rng: random.Rng) -> Menu<Size> {
  List.filled_by(1 + rng.below(4), at => {
    size = rng.below(4)
    tally = Tally {
      size: whole(size),
      gain: whole(rng.below(2 * size + 1)),
      late_days: rng.below(3),
      drops: rng.below(3) / 2,
      waivers: rng.below(2),
    }

    Frozen.of(Offer<Size> { item: at, tally })
  })
}

// The score and the costs of the best selection that spends no more than this.
fn best_within(found: [Selection<Size>], late_days: Size) -> Text? {
  tally = (try highest(found, late_days)).tally
  "{tally.score()} for {(tally.waivers, tally.late_days, tally.drops)}"
}

test "it agrees with the search of every size, down to how ties are broken" {
  for seed in 0..3_000 {
    var rng = random.new(u64(seed))
    menus = List.filled_by(rng.below(7), _ => random_menu(edit rng))
    waivers: Size? = if rng.below(4) == 0 { rng.below(4) } else { none }
    limits = Limits { late_days: rng.below(8), drops: rng.below(4), waivers }
    (by_par, by_size) =
      (best_by_late_days(menus, limits), knapsack.best_by_late_days(menus, limits))
    for late_days in 0..=limits.late_days {
      expect best_within(by_par, late_days) == best_within(by_size, late_days)
    }
  }
}

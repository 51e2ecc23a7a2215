// Finds the highest scores without trying every size, by Dinkelbach's method.
//
// A selection scores above some par just when `gain - par * size` is above 0. That's a plain sum
// over its offers, so the search for the largest one can ignore sizes. The score of what it finds
// is the next par, until nothing beats that. It takes only a few rounds, but each number of late
// days needs its own. So where there are many, one search covers all their pars (envelopes.stet).
import ./envelopes { Span }
import ./fraction { Fraction, whole }
import ./knapsack { Limits, Menu, Offer, Selection, Tally, are_best, are_best_from, score_of }
import ./margins
import ./ratios { exactly }
import ./rivals { Pick, Rival, competes }

// Returns just what `by_rounds` would, and leaves it only the scores that late days don't raise.
pub fn by_envelope<T: Owned>(menus: [Menu<T>], limits: Limits) -> List<Selection<T>> {
  proved require limits.par is none
  claim are_best(result, menus, limits)

  pars = Span {
    low: score_without_late_days(menus, limits),
    high: score_without_late_days(menus.map(menu => at_no_cost(menu)), limits),
  }

  found = envelopes.selections(menus, limits, pars)
  tops = knapsack.top_scorers(found)
  var winners = List<Selection<T>>(), late_days = limits.late_days
  while highest(tops, late_days) is some(winner) and pars.has(winner.tally.score()) {
    invariant late_days <= limits.late_days and are_best_from(winners, late_days + 1, menus, limits)

    spec par = winner.tally.score()
    prove every rival: Rival {
      if competes(rival, menus, limits) and rival.sum().late_days <= late_days {
        score_of(winner.tally).reaches(rival.sum().score())
      }
    } by {
      prove rivals.is_possible(rival, menus, Limits { ..limits, par })
      prove rivals.is_matched(rival.sum(), found, Limits { ..limits, par })
    }

    winners.push(winner)
    if winner.tally.late_days == 0 { return winners }
    late_days = winner.tally.late_days - 1
  }

  winners + by_rounds(menus, Limits { ..limits, late_days })
}

fn score_without_late_days<T: Owned>(menus: [Menu<T>], limits: Limits) -> Fraction {
  by_rounds(menus, Limits { ..limits, late_days: 0 }).first()?.tally.score() else whole(0)
}

// The same offers, as if none needed a late day.
fn at_no_cost<T: Owned>(menu: Menu<T>) -> Menu<Frozen<Offer<T>>> {
  menu.map(offer => Frozen.of(Offer { item: offer, tally: Tally { ..offer.tally, late_days: 0 } }))
}

// Returns the selection with the highest score, then the best one with fewer late days, and so on.
pub fn by_rounds<T: Owned>(menus: [Menu<T>], limits: Limits) -> List<Selection<T>> {
  claim are_best(result, menus, limits)

  var winners = List<Selection<T>>(), late_days = limits.late_days, par = whole(0)
  loop {
    invariant late_days <= limits.late_days and are_best_from(winners, late_days + 1, menus, limits)

    found = knapsack.selections(menus, Limits { ..limits, late_days, par: copy par })
    winner = highest(found, late_days) else return winners
    if winner.tally.score() != par {
      par = winner.tally.score()
      continue
    }

    winners.push(winner)
    if winner.tally.late_days == 0 { return winners }
    late_days = winner.tally.late_days - 1

    // Any par would do for the next round, but this one is often right at once.
    if highest(found, late_days) is some(next) { par = next.tally.score() }
  }
}

// Returns the selection with the highest score, of those that have one and spend no more than this.
internal fn highest<T: Owned>(found: [Selection<T>], late_days: Size) -> Selection<T>? {
  claim if result is some(winner) {
    (any selection in found { identical(selection, winner) }) and can_win(winner, late_days)
  }

  claim every selection in found {
    if can_win(selection, late_days) {
      result is some(winner) and score_of(winner.tally).reaches(score_of(selection.tally))
    }
  }

  var winner: Selection<T>? = none
  for selection in found {
    if selection.tally.size.is_zero() or selection.tally.late_days > late_days { continue }
    if winner is some(rival) and not selection.tally.beats(rival.tally) { continue }
    winner = selection
  }

  winner
}

spec fn can_win<T: Owned>(selection: Selection<T>, late_days: Int) -> Bool {
  selection.tally.size.value() != exactly(0) and selection.tally.late_days <= late_days
}

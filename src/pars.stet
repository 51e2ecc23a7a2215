// Finds the highest scores without trying every size, by Dinkelbach's method.
//
// A selection scores above some par just when `gain - par * size` is above 0. That's a plain sum
// over its offers, so the search for the largest one can ignore sizes. The score of what it finds
// is the next par, until nothing beats that. It takes only a few rounds.
import ./fraction { whole }
import ./knapsack { Limits, Menu, Selection, is_allowed, outscores, score_of }
import ./margins
import ./ratios { exactly }
import ./rivals { Pick, Rival, competes }

// Each number of late days takes rounds of its own, which cost about as much as this many sizes.
const sizes_per_late_day = 4.0

// Estimates whether this is quicker than keeping sizes apart. Both give the same scores.
pub fn is_quicker<T: Owned>(menus: [Menu<T>], limits: Limits) -> Bool {
  var sizes = F64(menus.size).powi(min(limits.drops, menus.size)), late_days = 0.0
  for menu in menus {
    kept = menu.filter(offer => offer.tally.drops == 0)
    sizes *= F64(Set.of(kept.map(offer => offer.tally.size)).size)
    late_days += F64(kept.map(offer => offer.tally.late_days).max() else 0)
  }

  sizes > sizes_per_late_day * (min(late_days, F64(limits.late_days)) + 1.0)
}

// Returns the selection with the highest score, then the best one with fewer late days, and so on.
pub fn best_by_late_days<T: Owned>(menus: [Menu<T>], limits: Limits) -> List<Selection<T>> {
  claim every selection in result { is_allowed(selection, menus, limits) }
  claim every selection in result { selection.tally.size.value() != exactly(0) }
  claim every one in result {
    every other in result {
      if one.tally.late_days == other.tally.late_days { one.tally == other.tally }
    }
  }

  claim every rival: Rival {
    if competes(rival, menus, limits) {
      any selection in result { outscores(selection.tally, rival.sum()) }
    }
  }

  var winners = List<Selection<T>>(), late_days = limits.late_days, par = whole(0)
  loop {
    invariant late_days <= limits.late_days
    invariant every winner in winners {
      is_allowed(winner, menus, limits)
        and winner.tally.size.value() != exactly(0)
        and winner.tally.late_days > late_days
    }

    invariant every rival: Rival {
      if competes(rival, menus, limits) and rival.sum().late_days > late_days {
        any winner in winners { outscores(winner.tally, rival.sum()) }
      }
    }

    found = knapsack.selections(menus, Limits { ..limits, late_days, par: copy par })
    winner = highest(found, late_days) else return winners
    if winner.tally.score() != par {
      par = winner.tally.score()
      continue
    }

    winners.push(winner)
    if winner.tally.late_days == 0 { return winners }
    late_days = winner.tally.late_days - 1

    // Any par would do for the next round, but this one is often right at once.
    if highest(found, late_days) is some(next) { par = next.tally.score() }
  }
}

// Returns the selection with the highest score, of those that have one and spend no more than this.
fn highest<T: Owned>(found: [Selection<T>], late_days: Size) -> Selection<T>? {
  claim if result is some(winner) {
    (any selection in found { identical(selection, winner) }) and can_win(winner, late_days)
  }

  claim every selection in found {
    if can_win(selection, late_days) {
      result is some(winner) and score_of(winner.tally).reaches(score_of(selection.tally))
    }
  }

  var winner: Selection<T>? = none
  for selection in found {
    if selection.tally.size.is_zero() or selection.tally.late_days > late_days { continue }
    if winner is some(rival) and not selection.tally.beats(rival.tally) { continue }
    winner = selection
  }

  winner
}

spec fn can_win<T: Owned>(selection: Selection<T>, late_days: Int) -> Bool {
  selection.tally.size.value() != exactly(0) and selection.tally.late_days <= late_days
}

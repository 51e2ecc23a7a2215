// What it means for the search to miss nothing. A rival is any other way to pick from the menus.
import ./knapsack { Limits, Menu, Selection, Tally }
import ./margins { leads }
import ./ratios { Ratio, exactly, sum_of }

// What a rival takes from one menu, or from all of them.
pub spec data Pick { size: Ratio, gain: Ratio, late_days: Int, drops: Int }

pub spec data Rival { picks: List<Pick> }

pub spec fn Rival.sum(self) -> Pick {
  opaque
  Pick {
    size: sum_of(@picks.map(pick => pick.size)),
    gain: sum_of(@picks.map(pick => pick.gain)),
    late_days: @picks.sum(pick => pick.late_days),
    drops: @picks.sum(pick => pick.drops),
  }
}

pub spec fn Pick.of(tally: Tally) -> Pick {
  Pick {
    size: tally.size.value(),
    gain: tally.gain.value(),
    late_days: tally.late_days,
    drops: tally.drops,
  }
}

pub spec fn Pick.plus(self, other: Pick) -> Pick {
  Pick {
    size: @size.plus(other.size),
    gain: @gain.plus(other.gain),
    late_days: @late_days + other.late_days,
    drops: @drops + other.drops,
  }
}

pub proof fn one_more_pick(picks: [Pick], last: Pick) {
  claim Rival { picks: picks + [last] }.sum() == Rival { picks }.sum().plus(last)

  prove (picks + [last]).map(pick => pick.size)[..picks.size] == picks.map(pick => pick.size)
  prove (picks + [last]).map(pick => pick.gain)[..picks.size] == picks.map(pick => pick.gain)
}

pub proof fn picks_regroup(a: Pick, b: Pick, c: Pick) {
  claim a.plus(b).plus(c) == a.plus(c).plus(b) and a.plus(b).plus(c) == a.plus(b.plus(c))

  ratios.plus_swaps(a.size, b.size, c.size)
  ratios.plus_swaps(a.gain, b.gain, c.gain)
  ratios.plus_swaps(b.size, a.size, c.size)
  ratios.plus_swaps(b.gain, a.gain, c.gain)
}

pub spec fn Pick.score(self) -> Ratio { @gain.over(@size) }

pub spec fn Pick.fits(self, limits: Limits) -> Bool {
  // A rival's waivers aren't counted, so nothing is promised of a search that limits them.
  @late_days <= limits.late_days and @drops <= limits.drops and limits.waivers is none
}

// The tally has the pick's size, and gains as much at no more cost.
pub spec fn matches(tally: Tally, pick: Pick) -> Bool {
  tally.size.value() == pick.size
    and tally.gain.value().reaches(pick.gain)
    and tally.late_days <= pick.late_days
    and tally.drops <= pick.drops
}

// Whatever is added to both, the tally is as good as the pick for a search within these limits.
pub spec fn stands_in(tally: Tally, pick: Pick, limits: Limits) -> Bool {
  (if limits.par is none {
    tally.size.value() == pick.size
  } else {
    (tally.size.value() == exactly(0)) == (pick.size == exactly(0))
  })
    and Pick.of(tally).gains_as_much(pick, limits)
    and tally.late_days <= pick.late_days
    and tally.drops <= pick.drops
}

pub spec fn Pick.gains_as_much(self, other: Pick, limits: Limits) -> Bool {
  if limits.par is some(par) { leads(self, other, par.value()) } else { @gain.reaches(other.gain) }
}

pub spec fn is_offered<T: Owned>(pick: Pick, menu: Menu<T>) -> Bool {
  any offer in menu { matches(offer.tally, pick) }
}

pub spec fn is_matched<T: Owned>(pick: Pick, found: [Selection<T>], limits: Limits) -> Bool {
  any selection in found { stands_in(selection.tally, pick, limits) }
}

pub spec fn is_possible<T: Owned>(rival: Rival, menus: [Menu<T>], limits: Limits) -> Bool {
  rival.picks.size == menus.size
    and (every at, menu in menus { is_offered(rival.picks[at], menu) })
    and rival.sum().fits(limits)
}

// The rival is possible, and has a score.
pub spec fn competes<T: Owned>(rival: Rival, menus: [Menu<T>], limits: Limits) -> Bool {
  is_possible(rival, menus, limits) and rival.sum().size != exactly(0)
}

pub spec fn matches_all<T: Owned>(found: [Selection<T>], menus: [Menu<T>], limits: Limits) -> Bool {
  every rival: Rival {
    if is_possible(rival, menus, limits) { is_matched(rival.sum(), found, limits) }
  }
}

// `longer` matches each way to add one of the menu's offers to one of `found`.
pub spec fn extends_all<T: Owned>(
  longer: [Selection<T>],
  found: [Selection<T>],
  menu: Menu<T>,
  limits: Limits,
) -> Bool {
  every selection in found {
    every offer in menu {
      sum = Pick.of(selection.tally).plus(Pick.of(offer.tally))
      if sum.fits(limits) { is_matched(sum, longer, limits) }
    }
  }
}

// Nothing is lost by extending only the best selections.
pub proof fn one_more_menu<T: Owned>(
  longer: [Selection<T>],
  found: [Selection<T>],
  menus: [Menu<T>],
  at: Int,
  limits: Limits,
) {
  require 0 <= at < menus.size
  require matches_all(found, menus[..at], limits), extends_all(longer, found, menus[at], limits)
  claim matches_all(longer, menus[..at + 1], limits)

  prove every rival: Rival {
    if is_possible(rival, menus[..at + 1], limits) { is_matched(rival.sum(), longer, limits) }
  } by {
    start = Rival { picks: rival.picks[..at] }
    last = rival.picks[at]

    // Without its last pick, it's a rival for the earlier menus, so one of `found` matches it.
    prove is_possible(start, menus[..at], limits)
    sums_are_matched(longer, found, menus[at], limits, start.sum(), last)
  }
}

proof fn sums_are_matched<T: Owned>(
  longer: [Selection<T>],
  found: [Selection<T>],
  menu: Menu<T>,
  limits: Limits,
  start: Pick,
  last: Pick,
) {
  require extends_all(longer, found, menu, limits)
  require is_matched(start, found, limits), is_offered(last, menu), start.plus(last).fits(limits)
  claim is_matched(start.plus(last), longer, limits)

  if found.first_where(each => stands_in(each.tally, start, limits)) is some(selection)
      and menu.first_where(each => matches(each.tally, last)) is some(offer) {
    (so_far, next) = (Pick.of(selection.tally), Pick.of(offer.tally))
    ratios.only_zeros_add_to_zero(so_far.size, next.size)
    match limits.par {
      none => ratios.plus_grows(so_far.gain, next.gain, start.gain, last.gain)
      some(par) => margins.leads_add_up(so_far, next, start, last, par.value())
    }

    prove is_matched(Pick.of(selection.tally).plus(Pick.of(offer.tally)), longer, limits)
  }
}

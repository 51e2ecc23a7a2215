// Picks one offer from each of several menus, within limits on late days and drops.
//
// Picking greedily goes wrong. The lowest percentage isn't always the best score to drop, a late
// day is wasted on work that's then dropped, and very late work gains nothing from its first day.
// So this keeps the best selection so far for each combination of late days, drops and size. Where
// there would be too many sizes, it measures selections against a par instead (see pars.stet).
import ./fraction { Fraction, whole }
import ./ratios { Ratio, exactly, sum_of }
import ./rivals { Pick, Rival, competes, extends_all, matches_all }

// What an offer costs and brings, or several together. A score is `gain / size`.
pub data Tally {
  size: Fraction,
  gain: Fraction,
  late_days: Size = 0,
  drops: Size = 0,
  waivers: Size = 0,
}

pub data Offer<T: Owned> { item: T, tally: Tally }

// Offers are frozen because many selections share each one.
pub type Menu<T: Owned> = List<Frozen<Offer<T>>>

pub data Selection<T: Owned> {
  offers: List<Frozen<Offer<T>>>,
  tally: Tally,
  turn: Size = 0,  // when it was tried for its last menu, since the first to be tried wins a tie
}

pub data Limits {
  late_days: Size = 0,
  drops: Size = 0,
  waivers: Size? = none,  // With no limit, they only break ties, and the search is smaller.
  // A score to aim at. With one, sizes aren't kept apart, and what counts is the gain above par.
  par: Fraction? = none,
}

// The selection has one offer from each menu, and stays within the limits.
pub spec fn is_allowed<T: Owned>(
  selection: Selection<T>,
  menus: [Menu<T>],
  limits: Limits,
) -> Bool {
  selection.offers.size == menus.size
    and (every at, menu in menus {
      any offer in menu { identical(offer, selection.offers[at]) }
    })
    and adds_up(selection)
    and selection.tally.late_days <= limits.late_days
    and selection.tally.drops <= limits.drops
}

pub spec fn adds_up<T: Owned>(selection: Selection<T>) -> Bool {
  opaque
  (offers, tally) = (selection.offers, selection.tally)
  offers.sum(offer => offer.tally.late_days) == tally.late_days
    and offers.sum(offer => offer.tally.drops) == tally.drops
    and sum_of(offers.map(offer => offer.tally.size.value())) == tally.size.value()
    and sum_of(offers.map(offer => offer.tally.gain.value())) == tally.gain.value()
}

// Tallies of one kind can be added to in the same ways, so only the one with the most gain matters.
// An empty one has no score, so it can never stand in for one that has.
pub data Kind { late_days: Size, drops: Size, waivers: Size, size: Fraction?, is_empty: Bool }

pub fn Tally.kind(self, limits: Limits) -> Kind {
  waivers = if limits.waivers is none { 0 } else { @waivers }
  size: Fraction? = if limits.par is none { @size } else { none }
  Kind { late_days: @late_days, drops: @drops, waivers, size, is_empty: @size.is_zero() }
}

// Returns the selection with the most gain of each kind.
pub fn selections<T: Owned>(menus: [Menu<T>], limits: Limits) -> List<Selection<T>> {
  claim every selection in result { is_allowed(selection, menus, limits) }
  claim matches_all(result, menus, limits)

  var found: List<Selection<T>> = [nothing<T>()]
  for at, menu in menus {
    invariant matches_all(found, menus[..at], limits)

    longer = extend(found, menu, limits)
    proof rivals.one_more_menu(longer, found, menus, at, limits)
    found = longer
  }

  found
}

pub fn nothing<T: Owned>() -> Selection<T> {
  Selection { offers: [], tally: Tally { size: whole(0), gain: whole(0) } }
}

// Adds each of the menu's offers to each selection, and keeps the best of each kind.
pub fn extend<T: Owned>(
  found: [Selection<T>],
  menu: Menu<T>,
  limits: Limits,
) -> List<Selection<T>> {
  proved require every selection in found { adds_up(selection) }
  claim every longer in result { is_extension(longer, found, menu, limits) }
  claim extends_all(result, found, menu, limits)

  var best = Map<Kind, Selection<T>>()
  for at, selection in found {
    for place, offer in menu {
      invariant every key, longer in best {
        key == longer.tally.kind(limits) and is_extension(longer, found, menu, limits)
      }

      invariant every done in 0..at {
        every other in menu { has_tried(best, found[done].tally, other.tally, limits) }
      }

      invariant every done in 0..place {
        has_tried(best, selection.tally, menu[done].tally, limits)
      }

      try_offer(edit best, selection, offer, at * menu.size + place, limits)
    }
  }

  best.values()
}

spec fn is_extension<T: Owned>(
  longer: Selection<T>,
  found: [Selection<T>],
  menu: Menu<T>,
  limits: Limits,
) -> Bool {
  any selection in found {
    any offer in menu { adds_offer(longer, selection, offer, limits) }
  }
}

spec fn adds_offer<T: Owned>(
  longer: Selection<T>,
  selection: Selection<T>,
  offer: Frozen<Offer<T>>,
  limits: Limits,
) -> Bool {
  identical(longer.offers, selection.offers + [offer])
    and adds_up(longer)
    and longer.tally.late_days <= limits.late_days
    and longer.tally.drops <= limits.drops
}

spec fn has_tried<T: Owned>(
  best: Map<Kind, Selection<T>>,
  start: Tally,
  last: Tally,
  limits: Limits,
) -> Bool {
  sum = Pick.of(start).plus(Pick.of(last))
  if sum.fits(limits) { has_match(best, sum, limits) }
}

spec fn has_match<T: Owned>(best: Map<Kind, Selection<T>>, pick: Pick, limits: Limits) -> Bool {
  any _, selection in best { rivals.stands_in(selection.tally, pick, limits) }
}

fn try_offer<T: Owned>(
  edit best: Map<Kind, Selection<T>>,
  selection: Selection<T>,
  offer: Frozen<Offer<T>>,
  turn: Size,
  limits: Limits,
) {
  proved require adds_up(selection)
  proved require every key, longer in best { key == longer.tally.kind(limits) }
  claim every key, longer in best { key == longer.tally.kind(limits) }
  claim every key, longer in best {
    adds_offer(longer, selection, offer, limits)
      or ((old best).get(key) is some(before) and identical(before, longer))
  }

  claim every pick: Pick {
    if has_match(old best, pick, limits) { has_match(best, pick, limits) }
  }

  claim has_tried(best, selection.tally, offer.tally, limits)

  tally = selection.tally.plus(offer.tally, limits) else return
  key = tally.kind(limits)
  if best.get(key) is some(rival) and not tally.gains_more_than(rival.tally, limits) { return }
  best[key] = selection.with_offer(offer, tally, turn)
}

fn Selection.with_offer(
  self,
  offer: Frozen<Offer<T>>,
  take sum: Tally,
  turn: Size,
) -> Selection<T> {
  proved require adds_up(self), Pick.of(sum) == Pick.of(@tally).plus(Pick.of(offer.tally))
  claim identical(result.offers, @offers + [offer]) and result.tally == sum and adds_up(result)

  offers = @offers + [offer]
  prove offers.map(each => each.tally.size.value())[..@offers.size]
    == @offers.map(each => each.tally.size.value())
  prove offers.map(each => each.tally.gain.value())[..@offers.size]
    == @offers.map(each => each.tally.gain.value())
  Selection { offers, tally: sum, turn }
}

// Returns none if the sum is over a limit.
fn Tally.plus(self, other: Tally, limits: Limits) -> Tally? {
  spec exact = Pick.of(self).plus(Pick.of(other))

  claim if exact.fits(limits) { result is not none }
  claim if result is some(sum) {
    Pick.of(sum) == exact and sum.late_days <= limits.late_days and sum.drops <= limits.drops
  }

  late_days = @late_days + other.late_days
  drops = @drops + other.drops
  waivers = @waivers + other.waivers
  if late_days > limits.late_days or drops > limits.drops { return none }
  if limits.waivers is some(most) and waivers > most { return none }
  Tally { size: @size.plus(other.size), gain: @gain.plus(other.gain), late_days, drops, waivers }
}

fn Tally.gains_more_than(self, other: Tally, limits: Limits) -> Bool {
  spec mine = Pick.of(self)
  spec theirs = Pick.of(other)

  claim if result { mine.gains_as_much(theirs, limits) } else { theirs.gains_as_much(mine, limits) }

  order = match limits.par {
    none => @gain.compare(other.gain)
    // This compares `gain - par * size`, which could be below 0.
    some(par) => @gain.plus(par.times(other.size)).compare(other.gain.plus(par.times(@size)))
  }

  if order != 0 { order > 0 } else { @waivers < other.waivers }
}

// What every search for the highest scores promises.
pub spec fn are_best<T: Owned>(winners: [Selection<T>], menus: [Menu<T>], limits: Limits) -> Bool {
  are_best_from(winners, fewest_late_days: 0, menus, limits)
}

// The winners are allowed, have scores and spend at least this many late days. For each rival that
// does too, one of them scores as much with no more. A search that works down from the most late
// days keeps this true as it goes.
pub spec fn are_best_from<T: Owned>(
  winners: [Selection<T>],
  fewest_late_days: Int,
  menus: [Menu<T>],
  limits: Limits,
) -> Bool {
  (every winner in winners {
    is_allowed(winner, menus, limits)
      and winner.tally.size.value() != exactly(0)
      and winner.tally.late_days >= fewest_late_days
  })
    and (every one in winners {
      every other in winners {
        if one.tally.late_days == other.tally.late_days { one.tally == other.tally }
      }
    })
    and every rival: Rival {
      if competes(rival, menus, limits) and rival.sum().late_days >= fewest_late_days {
        any winner in winners { outscores(winner.tally, rival.sum()) }
      }
    }
}

// Returns the selection with the highest score for each number of late days. One whose size is 0
// has no score, so it's never chosen.
pub fn best_by_late_days<T: Owned>(menus: [Menu<T>], limits: Limits) -> List<Selection<T>> {
  proved require limits.par is none
  claim are_best(result, menus, limits)

  top_scorers(selections(menus, limits))
}

// Keeps the first selection with the highest score for each number of late days.
pub fn top_scorers<T: Owned>(found: [Selection<T>]) -> List<Selection<T>> {
  claim every kept in result {
    (any selection in found { identical(selection, kept) })
      and kept.tally.size.value() != exactly(0)
  }

  claim every one in result {
    every other in result {
      if one.tally.late_days == other.tally.late_days { one.tally == other.tally }
    }
  }

  claim every selection in found {
    pick = Pick.of(selection.tally)
    pick.size == exactly(0) or any kept in result { outscores(kept.tally, pick) }
  }

  var best = Map<Size, Selection<T>>()
  for at, selection in found {
    invariant every days, kept in best {
      (any other in found { identical(other, kept) })
        and kept.tally.late_days == days
        and kept.tally.size.value() != exactly(0)
    }

    invariant every done in 0..at {
      pick = Pick.of(found[done].tally)
      pick.size == exactly(0)
        or (best.get(pick.late_days) is some(kept) and outscores(kept.tally, pick))
    }

    tally = selection.tally
    if tally.size.is_zero() { continue }
    if best.get(tally.late_days) is some(rival) and not tally.beats(rival.tally) { continue }
    best[tally.late_days] = selection
  }

  best.values()
}

// The tally scores at least as much, with no more late days.
pub spec fn outscores(tally: Tally, pick: Pick) -> Bool {
  score_of(tally).reaches(pick.score()) and tally.late_days <= pick.late_days
}

// Returns the selection with the highest score, or none if none has a score.
pub fn best<T: Owned>(menus: [Menu<T>], limits: Limits) -> Selection<T>? {
  proved require limits.par is none
  claim if result is some(selection) { is_allowed(selection, menus, limits) }
  claim every rival: Rival {
    if competes(rival, menus, limits) {
      result is some(selection) and score_of(selection.tally).reaches(rival.sum().score())
    }
  }

  var winner: Selection<T>? = none
  found = best_by_late_days(menus, limits)
  for at, selection in found {
    invariant every done in 0..at {
      winner is some(kept) and score_of(kept.tally).reaches(score_of(found[done].tally))
    }

    if winner is some(rival) and not selection.tally.beats(rival.tally) { continue }
    winner = selection
  }

  winner
}

pub spec fn score_of(tally: Tally) -> Ratio { tally.gain.value().over(tally.size.value()) }

pub fn Tally.score(self) -> Fraction {
  claim result.value() == score_of(self)

  @gain.divided_by(@size) else panic("only a tally with a size is asked for its score")
}

// Of two equal scores, the cheaper one wins, so that nothing is spent without a reason.
pub fn Tally.beats(self, other: Tally) -> Bool {
  claim if result {
    score_of(self).reaches(score_of(other))
  } else {
    score_of(other).reaches(score_of(self))
  }

  order = @score().compare(other.score())
  if order != 0 { return order > 0 }
  (@waivers, @late_days, @drops) < (other.waivers, other.late_days, other.drops)
}

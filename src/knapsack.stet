// Picks one offer from each of several menus, within limits on late days and drops.
//
// Picking greedily goes wrong. The lowest percentage isn't always the best score to drop, a late
// day is wasted on work that's then dropped, and very late work gains nothing from its first day.
// So this keeps the best selection so far for each combination of late days, drops and size.
import ./fraction { Fraction, whole }
import ./ratios { sum_of }

// What an offer costs and brings, or several together. A score is `gain / size`.
pub data Tally {
  size: Fraction,
  gain: Fraction,
  late_days: Size = 0,
  drops: Size = 0,
  waivers: Size = 0,
}

pub data Offer<T: Owned> { item: T, tally: Tally }

// Offers are frozen because many selections share each one.
pub type Menu<T: Owned> = List<Frozen<Offer<T>>>

pub data Selection<T: Owned> { offers: List<Frozen<Offer<T>>>, tally: Tally }

pub data Limits {
  late_days: Size = 0,
  drops: Size = 0,
  waivers: Size? = none,  // With no limit, they only break ties, and the search is smaller.
}

// The selection has one offer from each menu, and stays within the limits.
pub spec fn is_allowed<T: Owned>(
  selection: Selection<T>,
  menus: [Menu<T>],
  limits: Limits,
) -> Bool {
  selection.offers.size == menus.size
    and (every at, menu in menus {
      any offer in menu { identical(offer, selection.offers[at]) }
    })
    and adds_up(selection)
    and selection.tally.late_days <= limits.late_days
    and selection.tally.drops <= limits.drops
}

pub spec fn adds_up<T: Owned>(selection: Selection<T>) -> Bool {
  opaque
  (offers, tally) = (selection.offers, selection.tally)
  offers.sum(offer => offer.tally.late_days) == tally.late_days
    and offers.sum(offer => offer.tally.drops) == tally.drops
    and sum_of(offers.map(offer => offer.tally.size.value())) == tally.size.value()
    and sum_of(offers.map(offer => offer.tally.gain.value())) == tally.gain.value()
}

// Tallies of one kind can be added to in the same ways, so only the one with the most gain matters.
data Kind { late_days: Size, drops: Size, waivers: Size, size: Fraction }

fn Tally.kind(self, limits: Limits) -> Kind {
  waivers = if limits.waivers is none { 0 } else { @waivers }
  Kind { late_days: @late_days, drops: @drops, waivers, size: @size }
}

// Returns the selection with the most gain of each kind.
pub fn selections<T: Owned>(menus: [Menu<T>], limits: Limits) -> List<Selection<T>> {
  claim every selection in result { is_allowed(selection, menus, limits) }

  nothing = Selection<T> { offers: [], tally: Tally { size: whole(0), gain: whole(0) } }
  var found: List<Selection<T>> = [nothing]
  for at, menu in menus {
    invariant every selection in found { is_allowed(selection, menus[..at], limits) }

    var best = Map<Kind, Selection<T>>()
    for selection in found {
      invariant every _, longer in best { is_allowed(longer, menus[..at + 1], limits) }

      for offer in menu {
        tally = selection.tally.plus(offer.tally, limits) else continue
        key = tally.kind(limits)
        if best.get(key) is some(rival) and not tally.gains_more_than(rival.tally) { continue }
        best[key] = selection.with_offer(offer, tally)
      }
    }

    found = best.values()
  }

  found
}

fn Selection.with_offer(self, offer: Frozen<Offer<T>>, take sum: Tally) -> Selection<T> {
  proved require adds_up(self), sum.is_sum_of(@tally, offer.tally)
  claim identical(result.offers, @offers + [offer]) and result.tally == sum and adds_up(result)

  offers = @offers + [offer]
  prove offers.map(each => each.tally.size.value())[..@offers.size]
    == @offers.map(each => each.tally.size.value())
  prove offers.map(each => each.tally.gain.value())[..@offers.size]
    == @offers.map(each => each.tally.gain.value())
  Selection { offers, tally: sum }
}

spec fn Tally.is_sum_of(self, first: Tally, second: Tally) -> Bool {
  @size.value() == first.size.value().plus(second.size.value())
    and @gain.value() == first.gain.value().plus(second.gain.value())
    and @late_days == first.late_days + second.late_days
    and @drops == first.drops + second.drops
}

// Returns none if the sum is over a limit.
fn Tally.plus(self, other: Tally, limits: Limits) -> Tally? {
  claim if result is some(sum) {
    sum.is_sum_of(self, other) and sum.late_days <= limits.late_days and sum.drops <= limits.drops
  }

  late_days = @late_days + other.late_days
  drops = @drops + other.drops
  waivers = @waivers + other.waivers
  if late_days > limits.late_days or drops > limits.drops { return none }
  if limits.waivers is some(most) and waivers > most { return none }
  Tally { size: @size.plus(other.size), gain: @gain.plus(other.gain), late_days, drops, waivers }
}

fn Tally.gains_more_than(self, other: Tally) -> Bool {
  order = @gain.compare(other.gain)
  if order != 0 { order > 0 } else { @waivers < other.waivers }
}

// Returns the selection with the highest score for each number of late days. One whose size is 0
// has no score, so it's never chosen.
pub fn best_by_late_days<T: Owned>(menus: [Menu<T>], limits: Limits) -> List<Selection<T>> {
  claim every selection in result { is_allowed(selection, menus, limits) }

  var best = Map<Size, Selection<T>>()
  for selection in selections(menus, limits) {
    tally = selection.tally
    if tally.size.is_zero() { continue }
    if best.get(tally.late_days) is some(rival) and not tally.beats(rival.tally) { continue }
    best[tally.late_days] = selection
  }

  best.values()
}

// Returns the selection with the highest score, or none if none has a score.
pub fn best<T: Owned>(menus: [Menu<T>], limits: Limits) -> Selection<T>? {
  claim if result is some(selection) { is_allowed(selection, menus, limits) }

  var winner: Selection<T>? = none
  for selection in best_by_late_days(menus, limits) {
    if winner is some(rival) and not selection.tally.beats(rival.tally) { continue }
    winner = selection
  }

  winner
}

pub fn Tally.score(self) -> Fraction {
  claim result.value() == @gain.value().over(@size.value())

  @gain.divided_by(@size) else panic("only a tally with a size is asked for its score")
}

// Of two equal scores, the cheaper one wins, so that nothing is spent without a reason.
fn Tally.beats(self, other: Tally) -> Bool {
  order = @score().compare(other.score())
  if order != 0 { return order > 0 }
  (@waivers, @late_days, @drops) < (other.waivers, other.late_days, other.drops)
}

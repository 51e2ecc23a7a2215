// Searches at every par in a span at once (see pars.stet).
//
// A selection's margin, `gain - par * size`, is a line that falls as the par rises. Of those with
// the same late days and drops, only the few on the upper envelope of their lines ever lead. So
// this keeps sizes apart, and after each menu forgets the selections that lead nowhere in the span.
part leading

import ./fraction { Fraction }
import ./knapsack { Limits, Menu, Selection, Tally, is_allowed }
import ./margins { leads }
import ./ratios { exactly }
import ./rivals { Pick, extends_all, is_matched, matches_all }

// The pars that are above `low`, up to `high`.
pub data Span { low: Fraction, high: Fraction }

pub spec fn Span.covers(self, par: Fraction) -> Bool {
  not @low.reaches(par) and @high.reaches(par)
}

pub fn Span.has(self, par: Fraction) -> Bool {
  claim result == @covers(par)

  not @low.is_at_least(par) and @high.is_at_least(par)
}

// Returns every selection that `knapsack.selections` would for any par in the span. If several of
// one kind are level at some par, the one that it would keep has the fewest waivers and comes
// first.
pub fn selections<T: Owned>(menus: [Menu<T>], limits: Limits, pars: Span) -> List<Selection<T>> {
  proved require limits.par is none
  claim every selection in result { is_allowed(selection, menus, limits) }
  claim every par: Fraction {
    if pars.covers(par) { matches_all(result, menus, Limits { ..limits, par }) }
  }

  var found: List<Selection<T>> = [knapsack.nothing<T>()]
  for at, menu in menus {
    invariant every selection in found { is_allowed(selection, menus[..at], limits) }
    invariant every par: Fraction {
      if pars.covers(par) { matches_all(found, menus[..at], Limits { ..limits, par }) }
    }

    longer = knapsack.extend(found, menu, limits)
    kept = leaders(longer, limits, pars)
    prove every par: Fraction {
      if pars.covers(par) { matches_all(kept, menus[..at + 1], Limits { ..limits, par }) }
    } by {
      leaders_extend_all(kept, longer, found, menu, limits, pars, par)
      rivals.one_more_menu(kept, found, menus, at, Limits { ..limits, par })
    }

    found = kept
  }

  found
}

// Keeps the envelope of each kind, with the kinds in the order that they were found.
fn leaders<T: Owned>(found: [Selection<T>], limits: Limits, pars: Span) -> List<Selection<T>> {
  claim every leader in result {
    any selection in found { identical(selection, leader) }
  }

  claim every selection in found { has_stand_ins(selection, result, limits, pars) }

  any_size = Limits { ..limits, par: pars.high }
  kinds = List.filled_by(found.size, at => Size(at)).group_by(at => found[at].tally.kind(any_size))
  var kept = List<Selection<T>>()
  for kind, group in kinds {
    invariant every selection in found {
      _rest.has(selection.tally.kind(any_size)) or has_stand_ins(selection, kept, limits, pars)
    }

    prove every at in group { at < found.size and found[at].tally.kind(any_size) == kind }

    positions = envelope(group, found, pars)
    kept.append(positions.map(at => found[at]))

    prove every at in group { has_stand_ins(found[at], kept, limits, pars) } by {
      leaders_stand_in(at, positions, found, kept, limits, pars)
    }
  }

  kept
}

// `group` and the result are positions in `found`.
fn envelope<T: Owned>(group: [Size], found: [Selection<T>], pars: Span) -> List<Size> {
  proved require every at in group { at < found.size }
  claim every at in result { group.has(at) }
  claim are_led(group, result, found, pars)

  var by_size = copy group, kept = List<Size>()
  by_size.sort_with((a, b) => not found[a].tally.size.is_at_least(found[b].tally.size))
  for done, next in by_size {
    invariant are_led(by_size[..done], kept, found, pars)

    if kept.last() is some(last) and not ever_overtakes(found[next], found[last], pars) { continue }

    proof members_lead(kept, kept + [next], found, pars)
    proof leading_passes_on(by_size[..done], kept, kept + [next], found, pars)
    while is_last_hidden(kept, next, found, pars) {
      invariant every at in kept { group.has(at) }
      invariant are_led(by_size[..done], kept + [next], found, pars)

      spec before = kept + [next]
      _ = kept.pop()
      proof members_lead(kept + [next], kept + [next], found, pars)

      // Whatever the hidden one led is led by those that hide it.
      proof leading_passes_on(by_size[..done], before, kept + [next], found, pars)
    }

    kept.push(next)
    proof members_lead([next], kept, found, pars)
  }

  // The next menu is tried on them in this order, which settles its ties as a single par would.
  spec in_order_of_size = kept
  kept.sort_by(at => found[at].turn)
  proof members_lead(in_order_of_size, kept, found, pars)
  kept
}

fn ever_overtakes<T: Owned>(larger: Selection<T>, smaller: Selection<T>, pars: Span) -> Bool {
  claim every par: Fraction {
    if not result and pars.covers(par) {
      leads(Pick.of(smaller.tally), Pick.of(larger.tally), par.value())
    }
  }

  crossing(smaller.tally, larger.tally) is some(par) and not pars.low.is_at_least(par)
}

// Says whether `next`, which is larger, leaves no par at which the last of `kept` would be chosen.
fn is_last_hidden<T: Owned>(kept: [Size], next: Size, found: [Selection<T>], pars: Span) -> Bool {
  claim if result {
    kept.size > 0 and is_led(kept[kept.size - 1], kept[..kept.size - 1] + [next], found, pars)
  }

  last = found[kept.last() else return false]
  from = crossing(last.tally, found[next].tally) else return false
  var to = copy pars.high, loses_tie = wins_ties(found[next], last)
  if kept.size > 1 {
    before = found[kept[kept.size - 2]]
    to = crossing(before.tally, last.tally) else return false
    loses_tie = loses_tie or wins_ties(before, last)
  }

  // The last one leads only from the first of those pars to the second.
  order = from.compare(to)
  prove every par: Fraction {
    if order >= 0 and pars.covers(par) {
      leads_at(next, kept[kept.size - 1], found, par)
        or (kept.size > 1 and leads_at(kept[kept.size - 2], kept[kept.size - 1], found, par))
    }
  } by {
    ratios.reaching_is_an_order(from.value(), par.value())
  }

  order > 0 or (order == 0 and loses_tie)
}

fn wins_ties<T: Owned>(first: Selection<T>, second: Selection<T>) -> Bool {
  (first.tally.waivers, first.turn) < (second.tally.waivers, second.turn)
}

// Returns the par below which the larger one leads, or none if the smaller one always does.
fn crossing(smaller: Tally, larger: Tally) -> Fraction? {
  claim every par: Fraction {
    (if result is none or (result is some(level) and par.reaches(level)) {
      leads(Pick.of(smaller), Pick.of(larger), par.value())
    })
      and if result is some(level) and level.reaches(par) {
        leads(Pick.of(larger), Pick.of(smaller), par.value())
      }
  } by {
    margins.lines_cross(Pick.of(smaller), Pick.of(larger), par.value())
  }

  extra_size =
    larger.size.minus(smaller.size) else panic("a kind's selections are in order of size")
  if extra_size.is_zero() { panic("a kind has one selection of each size") }
  (try larger.gain.minus(smaller.gain)).divided_by(extra_size)
}

// Why an envelope loses nothing at any par in its span.
part of envelopes

spec fn has_stand_ins<T: Owned>(
  selection: Selection<T>,
  kept: [Selection<T>],
  limits: Limits,
  pars: Span,
) -> Bool {
  opaque
  every par: Fraction {
    if pars.covers(par) {
      is_matched(Pick.of(selection.tally), kept, Limits { ..limits, par })
    }
  }
}

proof fn leaders_extend_all<T: Owned>(
  kept: [Selection<T>],
  longer: [Selection<T>],
  found: [Selection<T>],
  menu: Menu<T>,
  limits: Limits,
  pars: Span,
  par: Fraction,
) {
  require limits.par is none, extends_all(longer, found, menu, limits)
  require pars.covers(par),
    every selection in longer { has_stand_ins(selection, kept, limits, pars) }
  claim extends_all(kept, found, menu, Limits { ..limits, par })

  prove every pick: Pick {
    if is_matched(pick, longer, limits) { is_matched(pick, kept, Limits { ..limits, par }) }
  } by {
    if longer.first_where(each => rivals.stands_in(each.tally, pick, limits)) is some(selection) {
      margins.more_gain_leads(Pick.of(selection.tally), pick, par.value())
    }
  }
}

// At every par in the span, one of `kept` leads the selection at this position.
spec fn is_led<T: Owned>(at: Size, kept: [Size], found: [Selection<T>], pars: Span) -> Bool {
  opaque
  every par: Fraction {
    if pars.covers(par) {
      any leader in kept { leads_at(leader, at, found, par) }
    }
  }
}

spec fn leads_at<T: Owned>(
  first: Size,
  second: Size,
  found: [Selection<T>],
  par: Fraction,
) -> Bool {
  first < found.size
    and second < found.size
    and leads(Pick.of(found[first].tally), Pick.of(found[second].tally), par.value())
}

spec fn are_led<T: Owned>(all: [Size], kept: [Size], found: [Selection<T>], pars: Span) -> Bool {
  every at in all { is_led(at, kept, found, pars) }
}

proof fn members_lead<T: Owned>(all: [Size], kept: [Size], found: [Selection<T>], pars: Span) {
  require every at in all { at < found.size and kept.has(at) }
  claim are_led(all, kept, found, pars)
}

proof fn leading_passes_on<T: Owned>(
  all: [Size],
  middle: [Size],
  kept: [Size],
  found: [Selection<T>],
  pars: Span,
) {
  require are_led(all, middle, found, pars), are_led(middle, kept, found, pars)
  claim are_led(all, kept, found, pars)

  prove every at in all {
    every par: Fraction {
      if pars.covers(par) {
        any leader in kept { leads_at(leader, at, found, par) }
      }
    }
  } by {
    if middle.first_where(each => leads_at(each, at, found, par)) is some(between)
        and kept.first_where(each => leads_at(each, between, found, par)) is some(leader) {
      prove leads_at(leader, at, found, par)
    }
  }
}

// A leader of the same kind can be added to in the same ways.
proof fn leaders_stand_in<T: Owned>(
  at: Size,
  positions: [Size],
  found: [Selection<T>],
  kept: [Selection<T>],
  limits: Limits,
  pars: Span,
) {
  spec any_size = Limits { ..limits, par: pars.high }

  require at < found.size, is_led(at, positions, found, pars)
  require every position in positions {
    position < found.size
      and found[position].tally.kind(any_size) == found[at].tally.kind(any_size)
      and any leader in kept { identical(leader, found[position]) }
  }

  claim has_stand_ins(found[at], kept, limits, pars)

  prove every par: Fraction {
    if pars.covers(par) {
      is_matched(Pick.of(found[at].tally), kept, Limits { ..limits, par })
    }
  }
}

// Why only the questions that have several readings have to be searched for an assignment's
// versions. Only claims and proofs use this.
part of versions

spec fn as_rival(parts: [Marks]) -> Rival { Rival { picks: parts.map(part => part.points()) } }

spec fn picks_in(selection: Selection<Marks>) -> [Pick] {
  selection.offers.map(offer => Pick.of(offer.tally))
}

spec fn open_among(questions: [Question]) -> [Question] {
  questions.filter(question => is_open(question))
}

// The points of the questions that aren't open.
spec fn settled_among(questions: [Question], is_handed_in: Bool) -> Pick {
  claim result.late_days == 0 and result.drops == 0

  last = questions.last()
    else return Pick { size: exactly(0), gain: exactly(0), late_days: 0, drops: 0 }
  earlier = settled_among(questions[..questions.size - 1], is_handed_in)
  if is_open(last) { earlier } else { earlier.plus(only_points(last, is_handed_in)) }
}

spec fn only_points(question: Question, is_handed_in: Bool) -> Pick {
  require not is_open(question)

  question.readings[0].counted(is_handed_in).points()
}

proof fn settled_readings_add_up(questions: [Question], is_handed_in: Bool) {
  spec parts = questions.filter_map(question => {
    if is_open(question) { none } else { first_reading(question, is_handed_in) }
  })

  decreases questions.size

  claim as_rival(parts).sum() == settled_among(questions, is_handed_in)

  if questions.last() is some(last) {
    settled_readings_add_up(questions[..questions.size - 1], is_handed_in)
    if not is_open(last) {
      rivals.one_more_pick(as_rival(parts[..parts.size - 1]).picks, only_points(last, is_handed_in))
    }
  }
}

// Keeps the picks that are for open questions.
spec fn open_picks(questions: [Question], picks: [Pick]) -> [Pick] {
  last = questions.last() else return []
  pick = picks.last() else return []
  earlier = open_picks(questions[..questions.size - 1], picks[..picks.size - 1])
  if is_open(last) { earlier + [pick] } else { earlier }
}

// Given picks for the open questions, adds those for the others.
spec fn all_picks(questions: [Question], is_handed_in: Bool, picks: [Pick]) -> [Pick] {
  last = questions.last() else return []
  earlier = questions[..questions.size - 1]
  if not is_open(last) {
    return all_picks(earlier, is_handed_in, picks) + [only_points(last, is_handed_in)]
  }

  pick = picks.last() else return []
  all_picks(earlier, is_handed_in, picks[..picks.size - 1]) + [pick]
}

proof fn open_picks_lose_nothing(questions: [Question], is_handed_in: Bool, picks: [Pick]) {
  spec open = open_picks(questions, picks)
  spec sum = settled_among(questions, is_handed_in).plus(Rival { picks: open }.sum())

  require can_read(questions, is_handed_in, picks)
  decreases questions.size

  claim can_read(open_among(questions), is_handed_in, open)
  claim sum.size == Rival { picks }.sum().size and sum.gain.reaches(Rival { picks }.sum().gain)

  if questions.last() is some(last) {
    (earlier, start) = (questions[..questions.size - 1], picks[..picks.size - 1])
    pick = picks[picks.size - 1]
    open_picks_lose_nothing(earlier, is_handed_in, start)
    (settled, rest) = (settled_among(earlier, is_handed_in), open_picks(earlier, start))
    taken = if is_open(last) { pick } else { only_points(last, is_handed_in) }
    prove open_among(questions) == open_among(earlier) + if is_open(last) { [last] } else { [] }
    rivals.one_more_pick(start, pick)
    rivals.one_more_pick(rest, pick)
    prove start + [pick] == picks
    rivals.picks_regroup(settled, Rival { picks: rest }.sum(), taken)
    ratios.plus_grows(
      settled.plus(Rival { picks: rest }.sum()).gain,
      taken.gain,
      Rival { picks: start }.sum().gain,
      pick.gain,
    )
  }
}

proof fn all_picks_add_up(questions: [Question], is_handed_in: Bool, picks: [Pick]) {
  spec all = all_picks(questions, is_handed_in, picks)

  require can_read(open_among(questions), is_handed_in, picks)
  decreases questions.size

  claim can_read(questions, is_handed_in, all)
  claim Rival { picks: all }.sum()
    == settled_among(questions, is_handed_in).plus(Rival { picks }.sum())

  if questions.last() is some(last) {
    earlier = questions[..questions.size - 1]
    rest = if is_open(last) { picks[..picks.size - 1] } else { picks }
    taken = if is_open(last) { picks[picks.size - 1] } else { only_points(last, is_handed_in) }
    all_picks_add_up(earlier, is_handed_in, rest)
    rivals.one_more_pick(all_picks(earlier, is_handed_in, rest), taken)
    rivals.one_more_pick(rest, taken)
    rivals.picks_regroup(settled_among(earlier, is_handed_in), Rival { picks: rest }.sum(), taken)
  }
}

spec fn is_offered_by(question: Question, menu: Menu<Marks>, is_handed_in: Bool) -> Bool {
  every points: Pick {
    if question.can_have(points, is_handed_in) { rivals.is_offered(points, menu) }
  }
}

spec fn is_sum_of(marks: Marks, settled: Marks, tally: Tally) -> Bool {
  opaque
  marks.possible.value() == settled.possible.value().plus(tally.size.value())
    and marks.earned.value() == settled.earned.value().plus(tally.gain.value())
}

// A reading of the open questions, with the others added, is a reading of them all.
proof fn version_is_a_reading(
  work: Work,
  settled: Marks,
  selection: Selection<Marks>,
  marks: Marks,
) {
  spec picks = picks_in(selection)

  require knapsack.adds_up(selection),
    can_read(open_among(work.questions), work.is_handed_in, picks)
  require settled.points() == settled_among(work.questions, work.is_handed_in)
  require is_sum_of(marks, settled, selection.tally)

  claim work.can_have(marks.points())

  all_picks_add_up(work.questions, work.is_handed_in, picks)
  prove picks.map(pick => pick.size) == selection.offers.map(offer => offer.tally.size.value())
  prove picks.map(pick => pick.gain) == selection.offers.map(offer => offer.tally.gain.value())
  prove Rival { picks }.sum().late_days == 0 and Rival { picks }.sum().drops == 0
  rival = Rival { picks: all_picks(work.questions, work.is_handed_in, picks) }
  prove work.can_read_as(rival) and rival.sum() == marks.points()
}

// A search of the open questions matches any reading of them all, once the others are added.
proof fn reading_is_matched(
  work: Work,
  rival: Rival,
  menus: [Menu<Marks>],
  found: [Selection<Marks>],
  settled: Marks,
  versions: [Marks],
) {
  spec open = open_among(work.questions)

  require work.can_read_as(rival), rivals.matches_all(found, menus, Limits {})
  require menus.size == open.size
  require every at, menu in menus { is_offered_by(open[at], menu, work.is_handed_in) }

  require settled.points() == settled_among(work.questions, work.is_handed_in)
  require versions.size == found.size
  require every at, selection in found { is_sum_of(versions[at], settled, selection.tally) }

  claim any marks in versions { marks.matches(rival.sum()) }

  open_picks_lose_nothing(work.questions, work.is_handed_in, rival.picks)
  part = Rival { picks: open_picks(work.questions, rival.picks) }
  prove rivals.is_possible(part, menus, Limits {})
  if found.find_where(each => rivals.stands_in(each.tally, part.sum(), Limits {})) is some(at) {
    gain = settled.earned.value()
    ratios.plus_grows(gain, found[at].tally.gain.value(), gain, part.sum().gain)
    prove versions[at].matches(rival.sum())
  }
}

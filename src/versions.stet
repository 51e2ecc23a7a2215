// Works out an assignment's marks from the readings of its questions. Each choice of which harmless
// amendments to waive gives a version of those marks.
part version_proofs

import ./fraction { whole }
import ./knapsack { Limits, Menu, Offer, Selection, Tally }
import ./ratios { exactly, sum_of }
import ./rivals { Pick, Rival }
import ./sheet { Marks, Question, Work, can_read }

// Returns the assignment's marks with every amendment applied.
pub fn fully_amended(work: Work) -> Marks {
  claim work.can_have(result.points())

  add_up(work, work.questions.map(question => question.readings[0].counted(work.is_handed_in)))
}

// Lists the assignment's best marks for each number of points possible that waivers could leave.
// They're for work that counts, so each also waives any harmless excuses.
pub fn versions_of(work: Work, most_waivers: Size?) -> List<Marks> {
  claim every marks in result { work.can_have(marks.points()) }
  claim every points: Pick {
    if most_waivers is none and work.can_have(points) {
      any marks in result { marks.matches(points) }
    }
  }

  open = work.questions.filter(question => is_open(question))
  menus = open.map(question => menu_of(question, work.is_handed_in))
  selections = knapsack.selections(menus, Limits { waivers: most_waivers })
  settled = settled_marks(work)
  versions = selections.map(selection => version(work, settled, selection))
  prove every at, menu in menus { is_offered_by(open[at], menu, work.is_handed_in) }
  prove every at, selection in selections { is_sum_of(versions[at], settled, selection.tally) }

  prove every rival: Rival {
    if most_waivers is none and work.can_read_as(rival) {
      any marks in versions { marks.matches(rival.sum()) }
    }
  } by {
    reading_is_matched(work, rival, menus, selections, settled, versions)
  }

  versions
}

// A question with only one reading is the same in every version, so it needs no search.
fn is_open(question: Question) -> Bool { question.readings.size != 1 }

// Adds up the questions that aren't open. They waive nothing.
fn settled_marks(work: Work) -> Marks {
  claim result.points() == settled_among(work.questions, work.is_handed_in)

  var sum = Marks { earned: whole(0), possible: whole(0) }
  for question in work.questions {
    if is_open(question) { continue }
    marks = question.readings[0].counted(work.is_handed_in)
    sum.earned = sum.earned.plus(marks.earned)
    sum.possible = sum.possible.plus(marks.possible)
  }

  sum
}

fn menu_of(question: Question, is_handed_in: Bool) -> Menu<Marks> {
  claim every offer in result {
    question.can_have(offer.item.points(), is_handed_in)
      and Pick.of(offer.tally) == offer.item.points()
  }

  claim is_offered_by(question, result, is_handed_in)

  question.readings.map(reading => {
    marks = reading.counted(is_handed_in)
    tally = Tally { size: marks.possible, gain: marks.earned, waivers: marks.waived.size }
    Frozen.of(Offer { item: marks, tally })
  })
}

// `selection` has a reading of each open question.
fn version(work: Work, settled: Marks, selection: Selection<Marks>) -> Marks {
  spec picks = selection.offers.map(offer => Pick.of(offer.tally))

  proved require knapsack.adds_up(selection),
    can_read(open_among(work.questions), work.is_handed_in, picks)
  proved require settled.points() == settled_among(work.questions, work.is_handed_in)
  claim work.can_have(result.points())
  claim is_sum_of(result, settled, selection.tally)

  marks = Marks {
    earned: settled.earned.plus(selection.tally.gain),
    possible: settled.possible.plus(selection.tally.size),
    waived: selection.offers.flat_map(offer => offer.item.waived) + work.excusal.waivers(),
  }

  proof {
    all_picks_add_up(work.questions, work.is_handed_in, picks)
    prove picks.map(pick => pick.size) == selection.offers.map(offer => offer.tally.size.value())
    prove picks.map(pick => pick.gain) == selection.offers.map(offer => offer.tally.gain.value())
    prove Rival { picks }.sum().late_days == 0 and Rival { picks }.sum().drops == 0
    rival = Rival { picks: all_picks(work.questions, work.is_handed_in, picks) }
    prove work.can_read_as(rival) and rival.sum() == marks.points()
  }

  marks
}

// Adds up one reading of each question.
fn add_up(work: Work, parts: [Marks]) -> Marks {
  spec rival = Rival { picks: parts.map(part => part.points()) }

  proved require work.can_read_as(rival)
  claim result.possible.value() == sum_of(parts.map(part => part.possible.value()))
  claim result.earned.value() == sum_of(parts.map(part => part.earned.value()))
  claim work.can_have(result.points()) by { prove rival.sum() == result.points() }

  // The rival's sizes and gains are the very numbers that are added up.
  prove rival.picks.map(pick => pick.size) == parts.map(part => part.possible.value())
    and rival.picks.map(pick => pick.gain) == parts.map(part => part.earned.value())

  Marks {
    earned: fraction.sum(parts.map(part => part.earned)),
    possible: fraction.sum(parts.map(part => part.possible)),
    waived: parts.flat_map(part => part.waived),
  }
}

// Works out an assignment's marks from the readings of its questions. Each choice of which harmless
// amendments to waive gives a version of those marks.
part version_proofs

import ./fraction { whole }
import ./knapsack { Limits, Menu, Offer, Selection, Tally }
import ./ratios { exactly }
import ./rivals { Pick, Rival }
import ./sheet { Marks, Question, Work, can_read }

// Returns the assignment's marks with every amendment applied.
pub fn fully_amended(work: Work) -> Marks {
  claim work.can_have(result.points())

  add_up(work.questions.map(question => first_reading(question, work.is_handed_in)))
}

// Lists the assignment's best marks for each number of points possible that waivers could leave.
// They're for work that counts, so each also waives any harmless excuses.
pub fn versions_of(work: Work, most_waivers: Size?) -> List<Marks> {
  claim every marks in result { work.can_have(marks.points()) }
  claim every points: Pick {
    if most_waivers is none and work.can_have(points) {
      any marks in result { marks.matches(points) }
    }
  }

  open = work.questions.filter(question => is_open(question))
  menus = open.map(question => menu_of(question, work.is_handed_in))
  selections = knapsack.selections(menus, Limits { waivers: most_waivers })
  settled = settled_marks(work)
  versions = selections.map(selection => version(work, settled, selection))

  // The search is offered every reading of each open question.
  prove every at, menu in menus { is_offered_by(open[at], menu, work.is_handed_in) }

  // Each version is what it found, with the settled marks added.
  prove every at, selection in selections { is_sum_of(versions[at], settled, selection.tally) }

  prove every rival: Rival {
    if most_waivers is none and work.can_read_as(rival) {
      any marks in versions { marks.matches(rival.sum()) }
    }
  } by {
    reading_is_matched(work, rival, menus, selections, settled, versions)
  }

  versions
}

// A question with only one reading is the same in every version, so it needs no search.
fn is_open(question: Question) -> Bool { question.readings.size != 1 }

// Adds up the questions that aren't open. They waive nothing.
fn settled_marks(work: Work) -> Marks {
  claim result.points() == settled_among(work.questions, work.is_handed_in)

  proof settled_readings_add_up(work.questions, work.is_handed_in)
  add_up(work.questions.filter_map(question => {
    if is_open(question) { none } else { first_reading(question, work.is_handed_in) }
  }))
}

fn first_reading(question: Question, is_handed_in: Bool) -> Marks {
  question.readings[0].counted(is_handed_in)
}

fn menu_of(question: Question, is_handed_in: Bool) -> Menu<Marks> {
  claim every offer in result {
    question.can_have(offer.item.points(), is_handed_in)
      and Pick.of(offer.tally) == offer.item.points()
  }

  claim is_offered_by(question, result, is_handed_in)

  question.readings.map(reading => {
    marks = reading.counted(is_handed_in)
    tally = Tally { size: marks.possible, gain: marks.earned, waivers: marks.waived.size }
    Frozen.of(Offer { item: marks, tally })
  })
}

// `selection` has a reading of each open question, and its tally has their points.
fn version(work: Work, settled: Marks, selection: Selection<Marks>) -> Marks {
  proved require knapsack.adds_up(selection)
  proved require can_read(open_among(work.questions), work.is_handed_in, picks_in(selection))
  proved require settled.points() == settled_among(work.questions, work.is_handed_in)
  claim is_sum_of(result, settled, selection.tally)
  claim work.can_have(result.points()) by { version_is_a_reading(work, settled, selection, result) }

  var marks = Marks {
    earned: selection.tally.gain,
    possible: selection.tally.size,
    waived: selection.offers.flat_map(offer => offer.item.waived) + work.excusal.waivers(),
  }

  add(edit marks, settled)
  marks
}

fn add_up(parts: [Marks]) -> Marks {
  claim result.points() == as_rival(parts).sum()

  var sum = Marks { earned: whole(0), possible: whole(0) }
  for at, part in parts {
    invariant sum.points() == as_rival(parts[..at]).sum()

    add(edit sum, part)
    proof rivals.one_more_pick(as_rival(parts[..at]).picks, part.points())
  }

  sum
}

fn add(edit sum: Marks, more: Marks) {
  claim sum.points() == (old sum).points().plus(more.points())

  sum.earned = sum.earned.plus(more.earned)
  sum.possible = sum.possible.plus(more.possible)
  sum.waived.extend(more.waived)
}

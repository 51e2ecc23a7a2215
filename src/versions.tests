import random
import ./sample_amendments { binding, correction, full_credit, named, void }

// The numbers are small, so that versions often tie.
fn randomly_amended(edit rng: random.Rng) -> Work {
  questions = List.filled_by(1 + rng.below(8), at => {
    points = rng.below(3)
    marks = Marks { earned: whole(rng.below(points + 1)), possible: whole(points) }
    Question { name: "q{at}", answer: none, readings: [marks] }
  })

  var work = Work { is_handed_in: rng.below(5) > 0, days_late: 0, questions }
  for at in 0..rng.below(8) {
    question = "q{rng.below(work.questions.size)}"
    amendment = named("f{at}", match rng.below(4) {
      0 => full_credit("t", question)
      1 => correction("t", "Ann", question, "0")
      else => void("t", question)
    })

    work.amend(if rng.below(4) > 0 { amendment } else { binding(amendment) })
  }

  work
}

test "the versions are those of a search through every question, down to order and ties" {
  for seed in 0..2_000 {
    var rng = random.new(u64(seed))
    work = randomly_amended(edit rng)
    waivers: Size? = if rng.below(4) == 0 { rng.below(3) } else { none }
    menus = work.questions.map(question => menu_of(question, work.is_handed_in))
    expect versions_of(work, waivers)
      == knapsack.selections(menus, Limits { waivers }).map(each => {
        waived = each.offers.flat_map(offer => offer.item.waived)
        Marks { earned: each.tally.gain, possible: each.tally.size, waived }
      })
  }
}

import random
import ./amendments { NewMark, WholeQuestion }
import ./grading { Grader }
import ./samples { amendment, handing_in, number, perfect, sample_syllabus }

const final = `{"marks": {"q1": 40, "q2": 20, "q3": 0}, "answers": {"q3": "B"}, "days_late": 2}`

// Returns the student's exam score after these changes to the final.
fn exam_score(student: Student, changes: [Str]) -> Fraction {
  rules = sample_syllabus()
  var grader = Grader.new(student, rules)
  for change in changes { _ = grader.amend(amendment("x", "final", change)) }
  grader.grade().categories[1].score
}

fn anns_score(changes: [Str]) -> Fraction {
  exam_score(handing_in(perfect("Ann"), "final", final), changes)
}

test "a void question leaves the points earned and the points possible" {
  expect anns_score([]) == whole(48)
  expect anns_score([`{"type": "void_question", "question": "q3"}`]) == whole(60)
  expect anns_score([`{"type": "void_question", "question": "q1"}`]) == number("80/3")
}

test "a second answer earns the points for those who gave it" {
  expect anns_score([`{"type": "accept_answer", "question": "q3", "answer": "B"}`]) == whole(64)
  expect anns_score([`{"type": "accept_answer", "question": "q3", "answer": "b"}`]) == whole(48)
  expect anns_score([`{"type": "accept_answer", "question": "q2", "answer": "B"}`]) == whole(48)
}

test "full credit is only for work that was handed in" {
  credit = `{"type": "full_credit", "question": "q2"}`
  expect anns_score([credit]) == whole(64)
  expect exam_score(Student { name: "Bo", work: Map() }, [credit]) == whole(0)
}

test "a corrected mark is for one student" {
  mark = `{"type": "correct_mark", "student": "Ann", "question": "q1", "points": 30}`
  expect anns_score([mark]) == whole(40)
  expect anns_score([mark.replace("Ann", "Bo")]) == whole(48)
}

test "extensions add up, and early work earns no bonus" {
  one_day = `{"type": "extend_deadline", "days": 1}`
  expect anns_score([one_day]) == whole(54)
  expect anns_score([one_day, one_day, one_day]) == whole(60)
  expect anns_score([`{"type": "extend_deadline", "days": 1, "student": "Bo"}`]) == whole(48)
}

// The numbers are small, so that versions often tie.
fn randomly_amended(edit rng: random.Rng) -> Work {
  questions = List.filled_by(1 + rng.below(8), at => {
    points = rng.below(3)
    marks = Marks { earned: whole(rng.below(points + 1)), possible: whole(points) }
    Question { name: "q{at}", answer: none, readings: [marks] }
  })

  var work = Work { is_handed_in: rng.below(5) > 0, days_late: 0, questions }
  for at in 0..rng.below(8) {
    question = "q{rng.below(work.questions.size)}"
    change: Change = match rng.below(4) {
      0 => :full_credit(WholeQuestion { question })
      1 => :correct_mark(NewMark { student: "Ann", question, points: whole(0) })
      else => :void_question(WholeQuestion { question })
    }

    work.amend(Amendment { name: "f{at}", assignment: "t", change, harmless: rng.below(4) > 0 })
  }

  work
}

test "the versions are those of a search through every question, down to order and ties" {
  for seed in 0..2_000 {
    var rng = random.new(u64(seed))
    work = randomly_amended(edit rng)
    waivers: Size? = if rng.below(4) == 0 { rng.below(3) } else { none }
    menus = work.questions.map(question => question.menu(work.is_handed_in))
    expect work.versions(waivers) == knapsack.selections(menus, Limits { waivers }).map(each => {
      waived = each.offers.flat_map(offer => offer.item.waived)
      Marks { earned: each.tally.gain, possible: each.tally.size, waived }
    })
  }
}

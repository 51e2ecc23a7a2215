import ./courses { random_course, with_excuses }
import ./samples { amendment, perfect, sample_syllabus }

fn reason(amendments: [Amendment]) -> Text? {
  check(amendments, sample_syllabus(), [perfect("Ann")]) catch refusal { return refusal.reason }
  none
}

fn void(question: Str) -> Amendment {
  Amendment {
    name: question,
    assignment: "final",
    change: :void_question(WholeQuestion { question }),
    harmless: true,
  }
}

test "an amendment has to name things that exist" {
  expect reason([Amendment { ..void("q1"), assignment: "quiz" }])
    == "q1: there's no assignment named quiz"
  expect reason([void("q9")]) == "q9: final has no question named q9"
  expect reason([amendment("x", "hw1", `{"type": "extend_deadline", "days": 1, "student": "Al"}`)])
    == "x: there's no student named Al"
}

test "a corrected mark can't be over the question's points" {
  mark = `{"type": "correct_mark", "student": "Ann", "question": "q3", "points": 20}`
  expect reason([amendment("x", "final", mark)]) is none
  expect reason([amendment("x", "final", mark.replace("20", "20.5"))])
    == "x: q3 is only worth 20 points"
}

test "amendments need different names, so that a report can tell them apart" {
  expect reason([void("q1"), void("q1")]) == "two amendments are named q1"
}

test "a category can't lose all its points" {
  expect reason([void("q1"), void("q2")]) is none
  expect reason([void("q1"), void("q2"), void("q3")])
    == "q3: it would leave exams with no points to earn"
}

// Makes the final required, and gives its three questions these points.
fn reason_if_required(points: [Size], amendments: [Amendment]) -> Text? {
  var rules = sample_syllabus()
  edit final = rules.categories[1].assignments[0]
  final.required = true
  for at, each in points { final.questions["q{at + 1}"] = whole(each) }
  if not final.has_points() {
    rules.categories[1].assignments.push(rules.categories[0].assignments.remove(0))
  }

  check(amendments, rules, []) catch refusal { return refusal.reason }
  none
}

test "the refusal names required work and the void that takes its last points" {
  voids = [void("q1"), void("q2"), void("q3")]
  emptied = "it would leave final, which is required, with no points to earn"
  expect reason_if_required([1, 1, 1], voids[..2]) is none
  expect reason_if_required([1, 1, 1], voids) == "q3: {emptied}"
  expect reason_if_required([0, 1, 0], voids) == "q2: {emptied}"
}

test "required work that the syllabus gives no points may be voided" {
  expect reason_if_required([0, 0, 0], [void("q1"), void("q2"), void("q3")]) is none
}

test "required work can't be excused, since it's never dropped" {
  change: Change = :excuse(Excuse { student: each<Text?>("Ann", none) })
  expect reason([
    Amendment { name: "x", assignment: "project", change, harmless: each(false, true) },
  ]) == "x: project is required, so it can't be excused"
}

// These have every kind of change, for one student and for everyone.
fn random_amendments() -> List<Amendment> {
  List
    .filled_by(200, at => with_excuses(random_course(u64(at)), u64(at)).amendments())
    .flat_map(amendments => amendments)
}

test "an amendment that's written as JSON reads back the same" {
  amendments = random_amendments()
  expect json.decode_strict<List<Amendment>>(json.encode(amendments)) == amendments
}

test "an amendment for one student is refused if that name is lost, however it's lost" {
  damaged = each(
    `"student":null`,
    `"student":false`,
    `"student":0`,
    `"student":[]`,
    `"student":{}`,
    `"student":NAME,"student":null`,
    `"Student":NAME`,
    `"studnet":NAME`,
  )
  var tried = 0
  for amendment in random_amendments() {
    name = json.quote(amendment.change.student() else continue)
    text = json.encode(amendment).replace("\"student\":{name}", damaged.replace("NAME", name))
    expect json.decode_strict<Amendment>(text) fails json.Error { .. }
    tried += 1
  }

  expect tried > 100
}

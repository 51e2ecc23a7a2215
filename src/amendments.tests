import ./courses { random_course, with_excuses }
import ./fraction { whole }
import ./sample_amendments {
  accept, binding, correction, excuse, extension, full_credit, named, void,
}
import ./samples { perfect, sample_syllabus }

fn reason(amendments: [Amendment]) -> Text? {
  check(amendments, sample_syllabus(), [perfect("Ann")]) catch refusal { return refusal.reason }
  none
}

test "an amendment has to name things that exist" {
  expect reason([void("quiz", "q1")]) == "void-q1: there's no assignment named quiz"
  expect reason([void("final", "q9")]) == "void-q9: final has no question named q9"
  expect reason([binding(extension("hw1", 1, "Al"))]) == "extend-hw1: there's no student named Al"
}

test "a corrected mark can't be over the question's points" {
  expect reason([binding(correction("final", "Ann", "q3", "20"))]) is none
  expect reason([binding(correction("final", "Ann", "q3", "20.5"))])
    == "ann-q3: q3 is only worth 20 points"
}

test "amendments need different names, so that a report can tell them apart" {
  expect reason([void("final", "q1"), void("final", "q1")]) == "two amendments are named void-q1"
}

test "a category can't lose all its points" {
  expect reason([void("final", "q1"), void("final", "q2")]) is none
  expect reason([void("final", "q1"), void("final", "q2"), void("final", "q3")])
    == "void-q3: it would leave exams with no points to earn"
}

// Makes the final required, and gives its three questions these points.
fn reason_if_required(points: [Size], amendments: [Amendment]) -> Text? {
  var rules = sample_syllabus()
  edit final = rules.categories[1].assignments[0]
  final.required = true
  for at, each in points { final.questions["q{at + 1}"] = whole(each) }
  if not final.has_points() {
    rules.categories[1].assignments.push(rules.categories[0].assignments.remove(0))
  }

  check(amendments, rules, []) catch refusal { return refusal.reason }
  none
}

test "the refusal names required work and the void that takes its last points" {
  voids = [void("final", "q1"), void("final", "q2"), void("final", "q3")]
  emptied = "it would leave final, which is required, with no points to earn"
  expect reason_if_required([1, 1, 1], voids[..2]) is none
  expect reason_if_required([1, 1, 1], voids) == "void-q3: {emptied}"
  expect reason_if_required([0, 1, 0], voids) == "void-q2: {emptied}"
}

test "required work that the syllabus gives no points may be voided" {
  expect reason_if_required(
    [0, 0, 0],
    [void("final", "q1"), void("final", "q2"), void("final", "q3")],
  ) is none
}

test "required work can't be excused, since it's never dropped" {
  ill = named("x", excuse("project", each<Text?>("Ann", none)))
  expect reason([each(binding(ill), ill)]) == "x: project is required, so it can't be excused"
}

test "each kind of change is read from the JSON that README.md describes" {
  for (text, amendment) in [
    (`{"type": "void_question", "question": "q"}`, void("t", "q")),
    (`{"type": "full_credit", "question": "q"}`, full_credit("t", "q")),
    (`{"type": "accept_answer", "question": "q", "answer": "B"}`, accept("t", "q", "B")),
    (
      `{"type": "correct_mark", "student": "Al", "question": "q", "points": 20.5}`,
      correction("t", "Al", "q", "20.5"),
    ),
    (`{"type": "extend_deadline", "days": 2}`, extension("t", 2)),
    (`{"type": "extend_deadline", "days": 2, "student": "Al"}`, extension("t", 2, "Al")),
    (`{"type": "excuse"}`, excuse("t")),
    (`{"type": "excuse", "student": "Al"}`, excuse("t", "Al")),
  ] {
    expect json.decode_strict<Change>(text) == amendment.change
  }
}

// These have every kind of change, for one student and for everyone.
fn random_amendments() -> List<Amendment> {
  List
    .filled_by(200, at => with_excuses(random_course(u64(at)), u64(at)).amendments())
    .flat_map(amendments => amendments)
}

test "an amendment that's written as JSON reads back the same" {
  amendments = random_amendments()
  expect json.decode_strict<List<Amendment>>(json.encode(amendments)) == amendments
}

test "an amendment for one student is refused if that name is lost, however it's lost" {
  damaged = each(
    `"student":null`,
    `"student":false`,
    `"student":0`,
    `"student":[]`,
    `"student":{}`,
    `"student":NAME,"student":null`,
    `"Student":NAME`,
    `"studnet":NAME`,
  )
  var tried = 0
  for amendment in random_amendments() {
    name = json.quote(amendment.change.student() else continue)
    text = json.encode(amendment).replace("\"student\":{name}", damaged.replace("NAME", name))
    expect json.decode_strict<Amendment>(text) fails json.Error { .. }
    tried += 1
  }

  expect tried > 100
}

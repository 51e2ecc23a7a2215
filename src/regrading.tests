import ./sample_amendments { accept, binding, correction, extension, named, void }
import ./samples { handing_in, perfect, sample_syllabus }
import ./fraction

fn outcome(student: Student, amendments: [Amendment]) -> Outcome {
  regrade(sample_syllabus(), [student], amendments)[0]
}

// Describes each step, as in "void-q3: 80 B to 90 A".
fn story(student: Student, amendments: [Amendment]) -> List<Text> {
  outcome(student, amendments).steps().map(step => {
    "{step.name(amendments)}: {describe(step.before)} to {describe(step.after)}"
  })
}

fn describe(standing: Standing) -> Text {
  "{standing.total} {sample_syllabus().letters[standing.rank].name}"
}

fn sitting_final(q1: Int, q2: Int, q3: Int) -> Student {
  marks = "\{\"q1\": {q1}, \"q2\": {q2}, \"q3\": {q3}}"
  handing_in(perfect("Ann"), "final", "\{\"marks\": {marks}, \"answers\": \{\"q3\": \"B\"}}")
}

fn accept_b() -> Amendment { binding(accept("final", "q3", "B")) }

test "a void question can lift a student over an exam minimum, or put them under it" {
  expect story(sitting_final(20, 20, 0), [binding(void("final", "q3"))])
    == ["void-q3: 76 F to 80 B"]
  expect story(sitting_final(20, 10, 20), [binding(void("final", "q3"))])
    == ["void-q3: 80 B to 75 F"]
}

test "each amendment answers for what it adds to the ones before it" {
  ann = sitting_final(40, 20, 0)
  expect story(ann, [accept_b(), binding(void("final", "q3"))])
    == ["accept-B: 84 B to 92 A", "void-q3: 92 A to 90 B"]
  expect story(ann, [binding(void("final", "q3")), accept_b()]) == ["void-q3: 84 B to 90 B"]
  expect story(ann, []).is_empty()
}

test "a void question changes which score is dropped" {
  var ann = handing_in(perfect("Ann"), "hw1", `{"marks": {"a": 5, "b": 0}}`)
  ann = handing_in(ann, "hw2", `{"marks": {"a": 7}}`)
  found = outcome(ann, [binding(void("hw1", "b"))])
  expect found.computed.published.categories[0].treatments.map(each => each.is_dropped)
    == [true, false, false]
  expect found.computed.amended.categories[0].treatments.map(each => each.is_dropped)
    == [false, true, false]
}

test "an assignment with no questions left doesn't count, and doesn't use a drop" {
  var ann = handing_in(perfect("Ann"), "hw1", `{"marks": {"a": 0, "b": 0}}`)
  ann = handing_in(ann, "hw2", `{"marks": {"a": 0}}`)
  expect story(ann, [binding(void("hw2", "a"))]) == ["void-a: 70 C to 100 A"]
}

test "an extension frees late days for other work" {
  var ann = handing_in(perfect("Ann"), "project", `{"marks": {"a": 50}, "days_late": 2}`)
  ann = handing_in(ann, "hw1", `{"marks": {"a": 0, "b": 0}}`)
  ann = handing_in(ann, "hw2", `{"marks": {"a": 5}, "days_late": 2}`)
  extend = binding(extension("project", 2))
  found = outcome(ann, [extend])
  expect found.computed.published.categories[0].treatments.map(each => each.late_days_spent)
    == [0, 0, 2]
  expect found.computed.amended.categories[0].treatments.map(each => each.late_days_spent)
    == [0, 2, 0]
  expect story(ann, [extend]) == ["extend-project: 82 B to 85 B"]
}

fn waived(student: Student, amendments: [Amendment]) -> List<Text> {
  outcome(student, amendments).waived()
}

test "a harmless amendment is waived only for those whom it would hurt" {
  promise = [void("final", "q3")]
  expect story(sitting_final(20, 10, 20), promise).is_empty()
  expect waived(sitting_final(20, 10, 20), promise) == ["void-q3"]
  expect story(sitting_final(20, 20, 0), promise) == ["void-q3: 76 F to 80 B"]
  expect waived(sitting_final(20, 20, 0), promise).is_empty()
  expect waived(perfect("Ann"), promise).is_empty()
}

test "a promise outlasts the amendments that follow it" {
  cut = binding(correction("final", "Ann", "q1", "35"))
  expect story(sitting_final(40, 20, 20), [void("final", "q3"), cut]) == ["ann-q1: 92 A to 90 B"]
}

test "a harmless amendment doesn't cancel the good that a later one does" {
  expect story(sitting_final(40, 20, 0), [void("final", "q3"), accept_b()])
    == ["void-q3: 84 B to 90 B", "accept-B: 90 B to 92 A"]
}

test "one harmless void can be waived while another applies" {
  promises = [void("final", "q1"), void("final", "q3")]
  expect story(sitting_final(40, 20, 0), promises) == ["void-q3: 84 B to 90 B"]
  expect waived(sitting_final(40, 20, 0), promises) == ["void-q1"]
}

test "nothing is waived on work that the late penalty takes all of" {
  ann = handing_in(perfect("Ann"), "project", `{"marks": {"a": 50}, "days_late": 12}`)
  expect waived(ann, [correction("project", "Ann", "a", "35")]).is_empty()
}

// Regrades the student in the sample course, with all of its weight on one category.
fn weighing_only(name: Str, student: Student, amendments: [Amendment]) -> Grade {
  var rules = sample_syllabus()
  for edit category in rules.categories {
    category.weight = fraction.whole(if category.name == name { 100 } else { 0 })
  }

  regrade(rules, [student], amendments)[0].computed.amended
}

test "nothing is waived in a category with no weight and no minimum" {
  var ann = handing_in(perfect("Ann"), "hw1", `{"marks": {"a": 5, "b": 3}}`)
  ann = handing_in(ann, "hw2", `{"marks": {"a": 0}}`)
  promise = [void("hw1", "a")]
  expect weighing_only("homework", ann, promise).waived() == ["void-a"]
  expect weighing_only("exams", ann, promise).waived().is_empty()
}

test "a category with no weight waives just what its minimum needs" {
  promises = [void("final", "q1"), void("final", "q3")]
  for (q2, waivers, rank) in [(32, 0, 0), (24, 1, 0), (20, 2, 0), (19, 1, 1)] {
    grade = weighing_only("homework", sitting_final(40, q2, 20), promises)
    expect grade.waived().size == waivers and grade.rank == rank
  }
}

test "a small waiver doesn't crowd out the one that a minimum needs" {
  promises = [
    named("small", correction("final", "Ann", "q1", "39")),
    named("large", correction("final", "Ann", "q2", "10")),
  ]

  expect weighing_only("homework", perfect("Ann"), promises).waived() == ["large"]
}

test "each of the three inputs is checked" {
  rules = sample_syllabus()
  expect regrade(Syllabus { ..rules, categories: [] }, [], []) fails Refusal {
    input: :syllabus,
    ..,
  }

  expect regrade(rules, [sitting_final(41, 0, 0)], []) fails Refusal { input: :marks, .. }
  expect regrade(rules, [], [binding(void("final", "q9"))]) fails Refusal { input: :amendments, .. }
}

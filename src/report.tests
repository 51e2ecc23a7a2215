import ./regrade { regrade }
import ./samples { amendment, handing_in, perfect, sample_syllabus }

fn mark(name: Str, points: Str) -> Amendment {
  change = `{"type": "correct_mark", "student": "Ann", "question": "q3", "points": POINTS}`
  amendment(name, "final", change.replace("POINTS", points))
}

fn report_on(corrections: [Amendment]) -> List<Text> {
  ann = handing_in(perfect("Ann"), "final", `{"marks": {"q1": 40, "q2": 40, "q3": 10}}`)
  rules = sample_syllabus()
  outcomes = regrade(rules, [ann, perfect("Bo")], corrections)
  summary(outcomes, rules, corrections).lines().map(line => Text(line))
}

test "amendments that cancel out are still reported, and untouched students aren't" {
  expect report_on([mark("down", "0"), mark("up", "10"), mark("again", "10")]) == [
    "Ann: stays at 96.00 A",
    "  down: 96.00 A -> 92.00 A",
    "  up: 92.00 A -> 96.00 A",
    "",
    "down changed 1 total and 0 letters.",
    "up changed 1 total and 0 letters.",
    "again changed 0 totals and 0 letters.",
    "In all, 0 totals and 0 letters changed among 2 students.",
  ]
}

test "a tiny change is shown with enough places to see it" {
  expect report_on([mark("tiny", "10.001")])[0] == "Ann: 96.0000 A -> 96.0004 A"
}

test "a name can't forge a line of the report" {
  expect report_on([mark("x\nBo", "0")])[1] == "  x\u{FFFD}Bo: 96.00 A -> 92.00 A"
}

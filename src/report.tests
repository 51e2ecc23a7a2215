import ./courses { random_course, with_excuses, with_postings }
import ./regrading { regrade }
import ./sample_amendments { binding, correction, named }
import ./samples { handing_in, number, perfect, sample_syllabus }

fn mark(name: Str, points: Str) -> Amendment {
  named(name, binding(correction("final", "Ann", "q3", points)))
}

fn report_on(amendments: [Amendment]) -> List<Text> {
  ann = handing_in(perfect("Ann"), "final", `{"marks": {"q1": 40, "q2": 40, "q3": 10}}`)
  rules = sample_syllabus()
  outcomes = regrade(rules, [ann, perfect("Bo")], amendments)
  summary(outcomes, rules, amendments).lines().map(line => Text(line))
}

test "amendments that cancel out are still reported, and untouched students aren't" {
  expect report_on([mark("down", "0"), mark("up", "10"), mark("again", "10")]) == [
    "Ann: stays at 96.00 A",
    "  down: 96.00 A -> 92.00 A",
    "  up: 92.00 A -> 96.00 A",
    "",
    "down changed 1 total and 0 letters.",
    "up changed 1 total and 0 letters.",
    "again changed 0 totals and 0 letters.",
    "In all, 0 totals and 0 letters changed among 2 students.",
  ]
}

test "a tiny change is shown with enough places to see it" {
  expect report_on([mark("tiny", "10.001")])[0] == "Ann: 96.0000 A -> 96.0004 A"
}

test "a name can't forge a line of the report" {
  expect report_on([mark("x\nBo", "0")])[1] == "  x\u{FFFD}Bo: 96.00 A -> 92.00 A"
}

// The lines under a student's name, which are none if the report leaves them out.
fn causes_listed(report: Str, student: Str) -> List<Text> {
  for paragraph in report.split_text("\n\n") {
    if paragraph.starts_with("{student}: ") {
      return paragraph.lines()[1..].map(line => Text(line.trim()))
    }
  }

  []
}

test "every change and waiver is listed under its student, and counted" (seed: u64) {
  course = each(
    random_course(seed),
    with_postings(random_course(seed), seed),
    with_excuses(random_course(seed), seed),
  )
  (rules, amendments) = (course.syllabus(), course.amendments())
  outcomes = course.outcomes() catch _ { return }
  report = summary(outcomes, rules, amendments)
  for at, amendment in amendments {
    var totals = 0, letters = 0, waivers = 0
    for outcome in outcomes {
      (before, after) = (outcome.history[at], outcome.history[at + 1])
      (total_moved, letter_moved) =
        (before.total.compare(after.total) != 0, before.rank != after.rank)
      is_waived = outcome.waived().has(amendment.name)
      lines = causes_listed(report, outcome.student)
        .filter(line => line.starts_with("{amendment.name}: "))
      (was, now) = (rules.letters[before.rank].name, rules.letters[after.rank].name)
      expect lines.any(line => line.contains("{was} -> ") and line.ends_with(now))
        == (total_moved or letter_moved)
      expect lines.any(line => line.contains("waived")) == is_waived
      if total_moved { totals += 1 }
      if letter_moved { letters += 1 }
      if is_waived { waivers += 1 }
    }

    ending = if waivers == 0 { "." } else { ", and was waived for {waivers} " }
    expect report.contains("{amendment.name} changed {changes(totals, letters)}{ending}")
  }

  totals = outcomes.count(each => each.published.total.compare(each.amended.total) != 0)
  letters = outcomes.count(each => each.published.letter(rules) != each.amended.letter(rules))
  expect report.contains("In all, {changes(totals, letters)} changed among {outcomes.size} ")
}

test "a letter that changes with no change to the total is reported" {
  var rules = sample_syllabus()
  rules.categories[0].weight = number("100")
  rules.categories[1].weight = number("0")
  ann = handing_in(perfect("Ann"), "final", `{"marks": {"q1": 40, "q2": 30, "q3": 0}}`)
  amendments = [mark("up", "10")]
  expect summary(regrade(rules, [ann], amendments), rules, amendments) == """
    Ann: 100.00 B -> 100.00 A
      up: 100.00 B -> 100.00 A

    up changed 0 totals and 1 letter.
    In all, 0 totals and 1 letter changed among 1 student.

    """
}

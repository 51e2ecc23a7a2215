// The working behind one student's computed grade, before and after the amendments.
import unicode
import ./amendments { Amendment }
import ./fraction { Fraction }
import ./grading { Grade }
import ./letters
import ./regrading { Outcome }
import ./report
import ./standings { Standing }
import ./syllabus { Syllabus }
import ./treatments { Treatment }

pub fn explain(outcome: Outcome, rules: Syllabus, amendments: [Amendment]) -> Text {
  var lines = report.student_lines(outcome, rules, amendments)
  for name in outcome.unchecked {
    lines.push("  {name}: unchecked, since no answer is recorded")
  }

  before = if outcome.is_posted { "Computed before" } else { "Published" }
  after = if outcome.is_posted { "Computed after" } else { "Amended" }
  lines.append(grade_lines(before, outcome.computed.published, rules))
  lines.append(grade_lines(after, outcome.computed.amended, rules))
  report.printable(lines)
}

fn grade_lines(title: Str, grade: Grade, rules: Syllabus) -> List<Text> {
  var rows = List<List<Text>>()
  for at, part in grade.categories {
    rows.push([rules.categories[at].name, "", part.score.to_decimal(2)])
    for treatment in part.treatments { rows.push(treatment_row(treatment, rules)) }
  }

  var lines: List<Text> = ["", "{title}: {report.describe(Standing.of(grade), rules)}"]
  for line in unicode.format_table(rows, [:left, :right, :right]).lines() { lines.push("  {line}") }
  if held_back_by(grade, rules) is some(missed) {
    lines.push("  {missed.letter} or better needs {points(missed.minimum)} in {missed.category}.")
  }

  lines
}

fn treatment_row(treatment: Treatment, rules: Syllabus) -> List<Text> {
  var notes = List<Text>()
  if treatment.is_dropped { notes.push("dropped") }
  if treatment.is_excused { notes.push("excused") }
  if treatment.days_late > 0 {
    notes.push("{treatment.days_late.with_noun("day", "days")} late")
  }

  if treatment.late_days_spent > 0 {
    notes.push("{treatment.late_days_spent.with_noun("late day", "late days")} spent")
  }

  for name in treatment.marks.waived { notes.push("{name} waived") }
  marks = "{points(treatment.marks.earned)} of {points(treatment.marks.possible)}"
  percent = treatment.percent(rules)?.to_decimal(2) else "void"
  ["  {treatment.assignment}", marks, percent, notes.join(", ")]
}

// Returns the minimum that keeps the student from a letter that their total is enough for.
fn held_back_by(grade: Grade, rules: Syllabus) -> letters.MissedMinimum? {
  if grade.rank == 0 or not grade.total.is_at_least(rules.letters[grade.rank - 1].from) {
    return none
  }

  letters.missed_minimum(rules, grade.rank - 1, grade.categories.map(part => part.score))
}

// Writes 28.5 as a decimal, and 100/3 as a fraction.
fn points(number: Fraction) -> Text {
  decimal = number.to_decimal(2)
  if Fraction.read(decimal) == number { decimal.without_trailing_zeros() } else { "{number}" }
}

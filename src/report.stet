// The report for an instructor: whose grades changed, and what each amendment did.
import printf
import ./amendments { Amendment, recount }
import ./quoting { list_item }
import ./regrading { Outcome }
import ./standings { Standing }
import ./syllabus { Syllabus }

pub fn summary(outcomes: [Outcome], rules: Syllabus, amendments: [Amendment]) -> Text {
  var lines = List<Text>()
  for outcome in outcomes {
    if has_block(outcome) {
      lines.append(student_lines(outcome, rules, amendments))
      lines.push("")
    }
  }

  if outcomes.any(outcome => outcome.is_posted) {
    changed = count_changes(outcomes, each => each.published, each => each.history[0])
    lines.push("{recount} changed {changed}.")
  }

  for at, amendment in amendments {
    changed = count_changes(outcomes, each => each.history[at], each => each.history[at + 1])
    waivers = outcomes.count(outcome => outcome.waived().has(amendment.name))
    waived = if waivers == 0 { "" } else { ", and was waived for {students(waivers)}" }
    lines.push("{amendment.name} changed {changed}{waived}.")
    if unchecked_notice(amendment, outcomes) is some(notice) { lines.push("  {notice}") }
  }

  changed = count_changes(outcomes, each => each.published, each => each.amended)
  lines.push("In all, {changed} changed among {students(outcomes.size)}.")
  printable(lines)
}

// Returns a printable line for each amendment that's unchecked for anyone, in order.
pub fn unchecked_warnings(outcomes: [Outcome], amendments: [Amendment]) -> List<Text> {
  amendments.filter_map(amendment => {
    notice = try unchecked_notice(amendment, outcomes)
    printf.replace_control_chars("{amendment.name}: {notice}")
  })
}

fn unchecked_notice(amendment: Amendment, outcomes: [Outcome]) -> Text? {
  names = outcomes.filter_map(outcome => {
    if outcome.unchecked.has(amendment.name) { list_item(outcome.student) } else { none }
  })

  if names.is_empty() { return none }
  "No answer is recorded for {names.join(", ")}. Check by hand."
}

fn has_block(outcome: Outcome) -> Bool {
  not outcome.steps().is_empty()
    or not outcome.waived().is_empty()
    or outcome.departs_from_syllabus()
}

// Says how many students' totals and letters differ between two of their standings.
fn count_changes(
  outcomes: [Outcome],
  before: fn(Outcome) -> read Standing,
  after: fn(Outcome) -> read Standing,
) -> Text {
  totals = outcomes.count(outcome => before(outcome).total != after(outcome).total)
  letters = outcomes.count(outcome => before(outcome).rank != after(outcome).rank)
  changes(totals, letters)
}

fn changes(totals: Int, letters: Int) -> Text {
  "{totals.with_noun("total", "totals")} and {letters.with_noun("letter", "letters")}"
}

fn students(count: Int) -> Text { count.with_noun("student", "students") }

pub fn student_lines(outcome: Outcome, rules: Syllabus, amendments: [Amendment]) -> List<Text> {
  overall = movement(outcome.published, outcome.amended, rules)
  var lines: List<Text> = ["{outcome.student}: {overall}"]
  for step in outcome.steps() {
    lines.push("  {step.name(amendments)}: {movement(step.before, step.after, rules)}")
  }

  for name in outcome.waived() { lines.push("  {name}: waived, since it would have hurt") }
  if outcome.departs_from_syllabus() {
    computed = movement(outcome.computed.first(), outcome.computed.last(), rules)
    lines.push("  by the syllabus: {computed}")
  }

  lines
}

// Shows two decimal places, or as many as it takes for different totals to look different.
fn movement(before: Standing, after: Standing, rules: Syllabus) -> Text {
  if before == after { return "stays at {describe(before, rules)}" }
  var places: Size = 2
  while before.total != after.total
      and before.total.to_decimal(places) == after.total.to_decimal(places) {
    places += 1
  }

  "{describe(before, rules, places)} -> {describe(after, rules, places)}"
}

pub fn describe(standing: Standing, rules: Syllabus, places: Size = 2) -> Text {
  "{standing.total.to_decimal(places)} {standing.letter(rules)}"
}

// Names come from files, so they mustn't be able to start a line or control the terminal.
pub fn printable(lines: [Text]) -> Text {
  lines.map(line => "{printf.replace_control_chars(line)}\n").join("")
}

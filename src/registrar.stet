// The registrar's list, which has the students whose letter has to be changed.
import ./amendments { Amendment }
import ./quoting { csv_field }
import ./regrading { Outcome }
import ./syllabus { Syllabus }

pub data LetterChange {
  student: Text,
  published: Text,
  amended: Text,
  // Names each change that altered the letter, in order.
  causes: List<Text>,
}

// Lists the students whose amended letter differs from their published one, in the same order.
pub fn list(outcomes: [Outcome], rules: Syllabus, amendments: [Amendment]) -> List<LetterChange> {
  claim lists_changed_letters(result, outcomes, rules)

  outcomes
    .filter(outcome => outcome.published.rank != outcome.amended.rank)
    .map(outcome => LetterChange.of(outcome, rules, amendments))
}

pub spec fn lists_changed_letters(
  rows: [LetterChange],
  outcomes: [Outcome],
  rules: Syllabus,
) -> Bool {
  changed = outcomes.filter(outcome => outcome.published.rank != outcome.amended.rank)
  rows.size == changed.size and every at, outcome in changed {
    rows[at].student == outcome.student
      and rules.letters.get(outcome.published.rank)?.name == rows[at].published
      and rules.letters.get(outcome.amended.rank)?.name == rows[at].amended
  }
}

fn LetterChange.of(outcome: Outcome, rules: Syllabus, amendments: [Amendment]) -> LetterChange {
  steps = outcome.steps().filter(step => step.before.rank != step.after.rank)
  LetterChange {
    student: outcome.student,
    published: outcome.published.letter(rules),
    amended: outcome.amended.letter(rules),
    causes: steps.map(step => step.name(amendments)),
  }
}

pub fn to_csv(rows: [LetterChange]) -> Text {
  var text = "student,published,amended,cause\n"
  for row in rows {
    fields = [row.student, row.published, row.amended, row.causes.join("; ")]
    text.add("{fields.map(field => csv_field(field)).join(",")}\n")
  }

  text
}

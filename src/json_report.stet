// The report for another program. It lists every student, and its totals are exact.
import json { Json }
import ./amendments { Amendment }
import ./fraction { Fraction }
import ./regrading { Outcome }
import ./standings { Standing }
import ./syllabus { Syllabus }

data Entry {
  student: Text,
  published: Result,
  amended: Result,
  changes: List<Cause>,
  waived: List<Text>,
  unchecked: List<Text>,
  computed: Computed?,  // left out unless a grade was posted
}

data Result { total: Fraction, letter: Text }
data Computed { published: Result, amended: Result }
data Cause { amendment: Text, before: Result, after: Result }

Entry is Json

pub fn encode(outcomes: [Outcome], rules: Syllabus, amendments: [Amendment]) -> Text {
  "{json.encode(outcomes.map(outcome => Entry.of(outcome, rules, amendments)))}\n"
}

fn Entry.of(outcome: Outcome, rules: Syllabus, amendments: [Amendment]) -> Entry {
  changes = outcome.steps().map(step => Cause {
    amendment: step.name(amendments),
    before: Result.of(step.before, rules),
    after: Result.of(step.after, rules),
  })

  computed = Computed {
    published: Result.of(outcome.computed.first(), rules),
    amended: Result.of(outcome.computed.last(), rules),
  }

  Entry {
    student: outcome.student,
    published: Result.of(outcome.published, rules),
    amended: Result.of(outcome.amended, rules),
    changes,
    waived: outcome.waived(),
    unchecked: outcome.unchecked,
    computed: if outcome.is_posted { computed } else { none },
  }
}

fn Result.of(standing: Standing, rules: Syllabus) -> Result {
  Result { total: standing.total, letter: standing.letter(rules) }
}

// How the library fails when it's given something that it can't grade.

pub type Input = syllabus | marks | amendments

pub data Refusal { input: Input, reason: Text }

pub Refusal is Shown {
  fn text(self) -> Text { "{@input.name}: {@reason}" }
}

// Returns the first name that appears twice.
pub fn first_repeat(names: [Text]) -> Text? {
  var seen = Set<Text>()
  for name in names {
    if seen.has(name) { return name }
    seen.add(name)
  }

  none
}

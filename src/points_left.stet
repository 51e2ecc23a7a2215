// Refuses voids and excuses that together would leave too little to grade.
part of amendments

// What the amendments so far have taken from one assignment. Harmless ones count like any others.
data Loss {
  void_questions: Set<Text> = Set(),
  excused_students: Set<Text> = Set(),
  excuses_everyone: Bool = false,
}

// Fails at the first amendment that takes too much. Each has to have passed `check_target`.
fn check_points_left(amendments: [Amendment], rules: Syllabus, students: [Student]) {
  claim if succeeds { leave_required_points(amendments, rules) }

  var losses = rules.categories.map(category => category.assignments.map(_ => Loss {}))
  for at, amendment in amendments {
    invariant are_losses_from(losses, amendments[..at], rules)

    if amendment.change is not :void_question(_) | :excuse(_) { continue }
    place = amendment.place(rules)
    edit in_category = losses[place.category]
    in_category[place.assignment].add(amendment.change)
    amendment.check_required_work(rules.assignment(place), in_category[place.assignment])
    amendment.check_category(rules.categories[place.category], in_category, students)
  }
}

// Required work with no points left would be as good as dropped.
fn Amendment.check_required_work(self, assignment: Assignment, loss: Loss) {
  if assignment.required and assignment.has_points() and not loss.leaves_points_on(assignment) {
    fail @refuse("it would leave {assignment.name}, which is required, with no points to earn")
  }
}

// The syllabus doesn't say where the weight of a category with no points would go.
fn Amendment.check_category(self, category: Category, losses: [Loss], students: [Student]) {
  left = List
    .filled_by(losses.size, at => Size(at))
    .filter(at => losses[at].leaves_points_on(category.assignments[at]))
  stranded = students.filter_map(student => {
    if left.all(at => losses[at].excused_students.has(student.name)) { student.name } else { none }
  })

  // If every student is stranded, naming the first would suggest that the others aren't. A class of
  // one has no others, and there the name points to that student's own excuses.
  is_all_of_several = students.size > 1 and stranded.size == students.size
  if left.is_empty() or is_all_of_several {
    fail @refuse("it would leave {category.name} with no points to earn")
  }

  if stranded.first() is some(name) {
    fail @refuse("it would leave {category.name} with no points for {name} to earn")
  }
}

fn Loss.add(edit self, change: Change) {
  if change is :void_question(target) { @void_questions.add(target.question) }
  if change is :excuse(excuse) {
    match excuse.student {
      some(name) => @excused_students.add(name)
      none => @excuses_everyone = true
    }
  }
}

// Says whether a student with no excuse of their own still has points to earn on the assignment.
fn Loss.leaves_points_on(self, assignment: Assignment) -> Bool {
  not @excuses_everyone and assignment.questions.any((name, points) => {
    not points.is_zero() and not @void_questions.has(name)
  })
}

// The losses have every void among these amendments, and leave required work some points.
spec fn are_losses_from(losses: [List<Loss>], amendments: [Amendment], rules: Syllabus) -> Bool {
  losses.size == rules.categories.size and every category, each in rules.categories {
    losses[category].size == each.assignments.size and every assignment, work in each.assignments {
      loss = losses[category][assignment]
      (if work.required and work.has_points() { loss.leaves_points_on(work) })
        and every question, _ in work.questions {
          loss.void_questions.has(question)
            or is_unvoided(question, Place { category, assignment }, amendments, rules)
        }
    }
  }
}

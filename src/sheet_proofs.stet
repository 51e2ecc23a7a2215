// What a sheet's marks can be, and what amending it keeps. Only claims and proofs use this.
part of sheet

internal spec fn Marks.points(self) -> Pick {
  Pick { size: @possible.value(), gain: @earned.value(), late_days: 0, drops: 0 }
}

// These marks earn at least as much, out of the same points.
internal spec fn Marks.matches(self, points: Pick) -> Bool {
  @possible.value() == points.size and @earned.value().reaches(points.gain)
}

// Some reading of each question adds up to these points, or earns more out of as many.
pub spec fn Work.can_have(self, points: Pick) -> Bool {
  opaque
  any rival: Rival { @can_read_as(rival) and rival.sum() == points }
}

internal spec fn Work.can_read_as(self, rival: Rival) -> Bool {
  can_read(@questions, @is_handed_in, rival.picks)
}

internal spec fn can_read(questions: [Question], is_handed_in: Bool, picks: [Pick]) -> Bool {
  picks.size == questions.size
    and every at, question in questions { question.can_have(picks[at], is_handed_in) }
}

internal spec fn Question.can_have(self, points: Pick, is_handed_in: Bool) -> Bool {
  points.late_days == 0
    and points.drops == 0
    and any marks in @readings { marks.counted(is_handed_in).matches(points) }
}

// The work is no later than it was, can still have any marks that it could before, and can still
// count or be excused if it could before.
pub spec fn Work.keeps_choices_of(self, before: Work) -> Bool {
  opaque
  @days_late <= before.days_late
    and (every points: Pick {
      if before.can_have(points) { @can_have(points) }
    })
    and (if before.can_be_excused() { @can_be_excused() })
    and if before.can_count() { @can_count() }
}

proof fn marks_remain(after: Work, before: Work) {
  require after.questions.size == before.questions.size
  require after.is_handed_in or not before.is_handed_in
  require every at, question in after.questions { question.keeps_readings_of(before.questions[at]) }
  claim every points: Pick {
    if before.can_have(points) { after.can_have(points) }
  }

  prove every rival: Rival {
    if before.can_read_as(rival) { after.can_read_as(rival) }
  }
}

spec fn Question.keeps_readings_of(self, before: Question) -> Bool {
  every marks in before.readings {
    any after in @readings { after.has_points_of(marks) }
  }
}

pub spec fn Sheet.keeps_choices_of(self, before: Sheet) -> Bool {
  @categories.size == before.categories.size
    and every at, works in before.categories { keep_choices(@categories[at], works) }
}

pub spec fn keep_choices(works: [Work], before: [Work]) -> Bool {
  works.size == before.size and every at, work in works { work.keeps_choices_of(before[at]) }
}

// There's work for each assignment, and none that's required can be excused.
pub spec fn Sheet.suits(self, rules: Syllabus) -> Bool {
  @categories.size == rules.categories.size
    and every at, category in rules.categories { suit(@categories[at], category) }
}

pub spec fn suit(works: [Work], category: Category) -> Bool {
  works.size == category.assignments.size and every at, assignment in category.assignments {
    not (assignment.required and works[at].can_be_excused())
  }
}

// The sheet has this student's excuses among these amendments, and no others.
pub spec fn Sheet.has_excuses_of(self, amendments: [Amendment], rules: Syllabus) -> Bool {
  every category, works in @categories {
    every assignment, work in works {
      place = Place { category, assignment }
      work.can_be_excused() == amendments.any(each => each.excuses(@student, place, rules))
        and work.can_count()
          == amendments.all(each => each.harmless or not each.excuses(@student, place, rules))
    }
  }
}

// The sheet has the excuses that it had before, and this amendment if it's one for the student.
pub spec fn Sheet.adds_excuse(self, before: Sheet, amendment: Amendment, rules: Syllabus) -> Bool {
  @student == before.student
    and @categories.size == before.categories.size
    and every category, works in @categories {
      works.size == before.categories[category].size and every assignment, work in works {
        is_excuse = amendment.excuses(@student, Place { category, assignment }, rules)
        work.follows(before.categories[category][assignment], is_excuse, amendment.harmless)
      }
    }
}

spec fn Work.follows(self, before: Work, is_excuse: Bool, harmless: Bool) -> Bool {
  @can_be_excused() == (before.can_be_excused() or is_excuse)
    and @can_count() == (before.can_count() and (harmless or not is_excuse))
}

// However it's read, this question of the work has points to earn.
pub spec fn Work.has_points_on(self, name: Str) -> Bool {
  opaque
  any question in @questions { question.name == name and question.has_points() }
}

spec fn Question.has_points(self) -> Bool {
  every marks in @readings { marks.possible.value() != exactly(0) }
}

// A question that has points in the syllabus still has, unless one of these amendments voids it.
pub spec fn Sheet.has_points_left_by(self, amendments: [Amendment], rules: Syllabus) -> Bool {
  opaque
  @suits(rules) and every category, works in @categories {
    every assignment, work in works {
      every question, points in rules.categories[category].assignments[assignment].questions {
        if not points.is_zero()
            and is_unvoided(question, Place { category, assignment }, amendments, rules) {
          work.has_points_on(question)
        }
      }
    }
  }
}

// No question has lost its points, unless this amendment voids it.
pub spec fn Sheet.keeps_points_of(
  self,
  before: Sheet,
  amendment: Amendment,
  rules: Syllabus,
) -> Bool {
  opaque
  every category, works in before.categories {
    every assignment, work in works {
      every question: Text {
        if work.has_points_on(question)
            and not amendment.voids(question, Place { category, assignment }, rules) {
          @categories.get(category)?.get(assignment) is some(after)
            and after.has_points_on(question)
        }
      }
    }
  }
}

pub proof fn points_remain(
  after: Sheet,
  before: Sheet,
  amendments: [Amendment],
  at: Int,
  rules: Syllabus,
) {
  require 0 <= at < amendments.size, before.has_points_left_by(amendments[..at], rules)
  require after.suits(rules), after.keeps_points_of(before, amendments[at], rules)
  claim after.has_points_left_by(amendments[..at + 1], rules)
}

pub proof fn some_points_are_possible(work: Work, name: Str, points: Pick) {
  require work.has_points_on(name), work.can_have(points)
  claim points.size != exactly(0)

  prove every rival: Rival {
    if work.can_read_as(rival) { rival.sum().size != exactly(0) }
  } by {
    if work.questions.find_where(question => question.has_points()) is some(at) {
      ratios.a_sum_has_its_parts(rival.picks.map(pick => pick.size), at)
    }
  }
}

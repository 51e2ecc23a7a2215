// What an excuse must leave alone, on random courses.
import random
import ./courses { Course, Item, Task, random_course, with_excuses, with_postings }
import ./grading { Grade }

fn accepted_courses() -> List<Course> {
  List
    .filled_by(1_000, at => with_excuses(with_postings(random_course(u64(at)), u64(at)), u64(at)))
    .filter(course => is_accepted(course))
}

fn is_accepted(course: Course) -> Bool {
  _ = course.outcomes() catch _ { return false }
  true
}

fn is_excused(grade: Grade, task: Size) -> Bool {
  grade.categories.flat_map(part => part.treatments)[task].is_excused
}

fn done_again(edit rng: random.Rng, task: Task) -> Task {
  items = task.items.map(item => Item { ..item, earned: rng.below(item.points + 1) })
  Task { ..task, is_handed_in: rng.below(5) > 0, days_late: rng.below(6), items }
}

test "marks and lateness on excused work make no difference to the computed grade" {
  set_time_limit(120s)
  var rng = random.new(0), compared = 0, waived = 0
  for course in accepted_courses() {
    grade = course.outcomes()[0].computed.amended
    for at, task in course.pupils[0].tasks {
      if not is_excused(grade, at) { continue }
      var changed = copy course
      changed.pupils[0].tasks[at] = done_again(edit rng, task)
      other = changed.outcomes()[0].computed.amended
      if is_excused(other, at) {
        expect other.total == grade.total and other.rank == grade.rank
        compared += 1
      } else {
        // The work only counts again if it now helps.
        expect other.total.is_at_least(grade.total) and other.rank <= grade.rank
        expect other.total != grade.total or other.rank != grade.rank
        waived += 1
      }
    }
  }

  expect compared > 200 and waived > 10
}

test "an excuse for one student changes nothing in anyone else's outcome" {
  set_time_limit(120s)
  var compared = 0
  for course in accepted_courses() {
    outcomes = course.outcomes()
    for at, fix in course.fixes {
      if fix.kind != :excuse or fix.only_for is none { continue }
      for student, other in course.without_fix(at).outcomes() {
        if fix.only_for == other.student { continue }
        var expected = copy other
        expected.history.insert(at, other.history[at])
        expected.computed.history.insert(at, other.computed.history[at])
        expect outcomes[student] == expected
        compared += 1
      }
    }
  }

  expect compared > 200
}

test "excuses make no difference to which answers are unchecked" {
  set_time_limit(120s)
  var compared = 0
  for course in accepted_courses() {
    without = Course { ..course, fixes: course.fixes.filter(fix => fix.kind != :excuse) }
    unchecked = course.outcomes().map(outcome => outcome.unchecked)
    expect unchecked == without.outcomes().map(outcome => outcome.unchecked)
    if without != course and unchecked.any(names => not names.is_empty()) { compared += 1 }
  }

  expect compared > 10
}

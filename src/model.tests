// Compares the library with a slow model, on small random courses. The model tries every set of
// waivers, drops and late days, and has its own arithmetic, so that it shares no mistakes.
import ./courses {
  Course, Fix, Pupil, Task, course_with_a_found_paper, hundred_percent, random_course, sixths,
  with_excuses, with_postings,
}
import ./fraction { Fraction }
import ./grading { Grade }
import ./regrading { Outcome }
import ./standings { Standing }

// What's done with a task.
data Use { is_dropped: Bool, late_days: Size }

// Scores and totals are in sixths of a percent.
data Ratio { top: i128, bottom: i128 }
data Result { total: Ratio, rank: Size }

fn Ratio.add(self, top: i128, bottom: i128) -> Ratio {
  Ratio { top: @top * bottom + top * @bottom, bottom: @bottom * bottom }
}

fn Ratio.exceeds(self, other: Ratio) -> Bool { @top * other.bottom > other.top * @bottom }

fn Ratio.matches(self, value: Fraction) -> Bool { Fraction.read("{@top}/{@bottom * 6}") == value }

fn Result.matches(self, standing: Standing) -> Bool {
  @total.matches(standing.total) and @rank == standing.rank
}

fn apply(edit tasks: List<Task>, fix: Fix, student: Str) {
  if fix.only_for is some(name) and name != student { return }
  edit task = tasks[fix.task]
  edit item = task.items[fix.item]
  match fix.kind {
    :void => item.is_void = true
    :credit => if task.is_handed_in { item.earned = item.points }
    :accept => if item.answer == :accepted { item.earned = item.points }
    :mark => item.earned = fix.amount
    :extend => task.days_late = max(task.days_late - fix.amount, 0)
    :excuse => task.is_excused = true
  }
}

fn possible_in(task: Task) -> Size {
  task.items.sum(item => if item.is_void { 0 } else { item.points })
}

fn earned_in(task: Task) -> Size {
  task.items.sum(item => if item.is_void { 0 } else { item.earned })
}

// Returns none if the plan isn't allowed.
fn group_score(course: Course, group: Size, tasks: [Task], plan: [Use]) -> Ratio? {
  rules = course.groups[group]
  var sum = Ratio { top: 0, bottom: 1 }, size = 0, drops = 0
  for at, task in tasks {
    if task.group != group { continue }
    if plan[at].late_days > 0 and not rules.takes_late_days { return none }
    if task.is_excused {
      if plan[at].is_dropped or plan[at].late_days > 0 { return none }
      continue
    }

    if plan[at].is_dropped {
      drops += 1
      if task.required or drops > rules.drops { return none }
      continue
    }

    possible = possible_in(task)
    if possible == 0 { continue }
    kept = max(hundred_percent - course.penalty * (task.days_late - plan[at].late_days), 0)
    sum = sum.add(earned_in(task) * kept, if rules.by_points { 1 } else { possible })
    size += if rules.by_points { possible } else { 1 }
  }

  if size == 0 { none } else { Ratio { top: sum.top, bottom: sum.bottom * size } }
}

// Returns none if the plan isn't allowed.
fn result_of(course: Course, pupil: Pupil, tasks: [Task], plan: [Use]) -> Result? {
  if plan.sum(use => use.late_days) > (pupil.own_allowance else course.allowance) { return none }
  var total = Ratio { top: 0, bottom: 1 }, rank: Size = 0
  for at, group in course.groups {
    score = try group_score(course, at, tasks, plan)
    total = total.add(score.top * group.weight, score.bottom)
    for letter, minimum in group.minimums {
      if score.top < score.bottom * minimum { rank = max(rank, letter + 1) }
    }
  }

  total.bottom *= hundred_percent
  while total.top < total.bottom * course.boundaries[rank] { rank += 1 }
  Result { total, rank }
}

fn every_plan(tasks: [Task]) -> List<List<Use>> {
  last = tasks.last() else return [[]]
  var uses: List<Use> = [Use { is_dropped: true, late_days: 0 }]
  for late_days in 0..=last.days_late { uses.push(Use { is_dropped: false, late_days }) }
  every_plan(tasks[..tasks.size - 1]).flat_map(plan => uses.map(use => plan + [use]))
}

fn every_waiving(fixes: [Fix]) -> List<List<Text>> {
  first = fixes.first() else return [[]]
  rests = every_waiving(fixes[1..])
  if first.harmless { rests + rests.map(rest => rest + [first.name]) } else { rests }
}

// A plan that's allowed: what it uses, and what it gives.
data Option { waived: List<Text>, late_days: Size, gives: Result }

fn every_option(course: Course, pupil: Pupil, fixes: [Fix]) -> List<Option> {
  var options = List<Option>()
  for waived in every_waiving(fixes) {
    tasks = amended_tasks(pupil, fixes, waived)
    for plan in every_plan(tasks) {
      gives = result_of(course, pupil, tasks, plan) else continue
      options.push(Option { waived, late_days: plan.sum(use => use.late_days), gives })
    }
  }

  options
}

// The best total of any plan, and the best letter of any plan.
fn best_result(options: [Option]) -> Result {
  var best = options[0].gives
  for option in options {
    if option.gives.total.exceeds(best.total) { best.total = option.gives.total }
    best.rank = min(best.rank, option.gives.rank)
  }

  best
}

// Nothing is waived, spent or dropped without a reason.
fn check_ties(course: Course, pupil: Pupil, fixes: [Fix], grade: Grade) {
  options = every_option(course, pupil, fixes)
  best = best_result(options)
  (waived, plan) = (grade.waived(), plan_of(grade))
  for option in options {
    if best.total.exceeds(option.gives.total) or option.gives.rank > best.rank { continue }
    expect (waived.size, plan.sum(use => use.late_days)) <= (option.waived.size, option.late_days)

    // No drops or late days would make up for applying an amendment that's reported as waived.
    for name in waived {
      expect option.waived != waived.filter(other => other != name)
    }
  }

  tasks = amended_tasks(pupil, fixes, waived)
  for at, task in tasks {
    if not plan[at].is_dropped { continue }
    var undropped = copy plan
    undropped[at].is_dropped = false
    expect group_score(course, task.group, tasks, plan) is some(score)
      and group_score(course, task.group, tasks, undropped) is some(lower)
      and score.exceeds(lower)
  }
}

fn amended_tasks(pupil: Pupil, fixes: [Fix], waived: [Text]) -> List<Task> {
  var tasks = copy pupil.tasks

  // Work that any of the fixes marks was handed in, even if that fix is waived.
  for fix in fixes {
    if fix.kind == :mark and fix.only_for == pupil.name { tasks[fix.task].is_handed_in = true }
  }

  for fix in fixes {
    if not waived.has(fix.name) { apply(edit tasks, fix, pupil.name) }
  }

  tasks
}

fn plan_of(grade: Grade) -> List<Use> {
  treatments = grade.categories.flat_map(part => part.treatments)
  treatments.map(each => Use { is_dropped: each.is_dropped, late_days: each.late_days_spent })
}

// Works out each number in the grade again, from the drops, late days and waivers that it lists.
fn replay(course: Course, pupil: Pupil, fixes: [Fix], grade: Grade) {
  tasks = amended_tasks(pupil, fixes, grade.waived())
  for at, treatment in grade.categories.flat_map(part => part.treatments) {
    expect treatment.marks.earned == sixths(earned_in(tasks[at]))
    expect treatment.marks.possible == sixths(possible_in(tasks[at]))
    expect treatment.late_days_spent <= treatment.days_late
    expect treatment.days_late == tasks[at].days_late
    expect treatment.is_excused == tasks[at].is_excused
    for name in treatment.marks.waived {
      expect fixes.any(fix => fix.name == name and fix.harmless and fix.task == at)
    }
  }

  plan = plan_of(grade)
  for at, part in grade.categories {
    expect group_score(course, at, tasks, plan) is some(score) and score.matches(part.score)
  }

  found = result_of(course, pupil, tasks, plan) else panic("the reported plan isn't allowed")
  expect found.total.matches(grade.total) and found.rank == grade.rank
}

fn counts(task: Task) -> Bool { not task.is_excused and possible_in(task) > 0 }

// Every task of a random course starts with some points.
fn is_refused(course: Course) -> Bool {
  course.pupils.any(pupil => {
    tasks = amended_tasks(pupil, course.fixes, waived: [])
    tasks.any(task => task.required and not counts(task)) or any group in 0..course.groups.size {
      tasks.all(task => task.group != group or not counts(task))
    }
  })
}

fn compare_with_model(course: Course) {
  outcomes = course.outcomes() catch refusal {
    expect is_refused(course) and refusal.input == :amendments
    return
  }

  expect not is_refused(course)
  for at, pupil in course.pupils { compare_outcome(course, pupil, outcomes[at]) }
}

// `first` is the computed grade before any amendment.
fn published_result(pupil: Pupil, first: Result) -> Result {
  posting = pupil.posting else return first
  total = Ratio { top: posting.total else return Result { ..first, rank: posting.rank }, bottom: 1 }

  // A hundredth is 6/100 of a sixth.
  is_rounded = total.add(6, 100).exceeds(first.total) and first.total.exceeds(total.add(-6, 100))
  Result { total: if is_rounded { first.total } else { total }, rank: posting.rank }
}

fn standing_result(pupil: Pupil, first: Result, now: Result) -> Result {
  posting = pupil.posting else return now
  var stands = published_result(pupil, first)
  if posting.locked { return stands }
  if first.total.exceeds(now.total) or now.rank > first.rank { return now }
  if now.total.exceeds(stands.total) { stands.total = now.total }
  if now.rank < stands.rank { stands.rank = now.rank }
  stands
}

fn compare_outcome(course: Course, pupil: Pupil, outcome: Outcome) {
  first = best_result(every_option(course, pupil, []))
  expect published_result(pupil, first).matches(outcome.published)
  expect outcome.amended == outcome.history[course.fixes.size]
  for count, computed in outcome.computed.history {
    best = best_result(every_option(course, pupil, course.fixes[..count]))
    expect best.matches(computed)
    expect standing_result(pupil, first, best).matches(outcome.history[count])
  }

  replay(course, pupil, [], outcome.computed.published)
  replay(course, pupil, course.fixes, outcome.computed.amended)
  check_ties(course, pupil, [], outcome.computed.published)
  check_ties(course, pupil, course.fixes, outcome.computed.amended)
}

test "every grade is the best that any plan gives, and follows from its own plan" (seed: u64) {
  compare_with_model(each(random_course(seed), with_excuses(random_course(seed), seed)))
}

test "nobody would be better off without a harmless amendment" (seed: u64) {
  course = each(
    random_course(seed),
    course_with_a_found_paper(seed).0,
    with_postings(random_course(seed), seed),
    with_excuses(with_postings(random_course(seed), seed), seed),
  )
  if is_refused(course) { return }
  outcomes = course.outcomes()
  for at, fix in course.fixes {
    if not fix.harmless { continue }
    for student, other in course.without_fix(at).outcomes() {
      given = outcomes[student].amended
      expect given.total.is_at_least(other.amended.total) and given.rank <= other.amended.rank
    }
  }
}

// Generated seeds often repeat, so this makes sure of a number of different courses.
test "the first 1,500 courses agree with the model" {
  set_time_limit(120s)
  for seed in 0..1_500 { compare_with_model(random_course(u64(seed))) }
}

test "the first 500 courses with a paper that's found late agree with the model" {
  set_time_limit(120s)
  for seed in 0..500 { compare_with_model(course_with_a_found_paper(u64(seed)).0) }
}

test "the first 500 courses with posted grades agree with the model" {
  set_time_limit(120s)
  for seed in 0..500 {
    compare_with_model(with_postings(random_course(u64(seed)), u64(seed)))
  }
}

test "the first 1,500 courses with excuses agree with the model" {
  set_time_limit(120s)
  for number in 0..1_500 {
    seed = u64(number)
    course = match seed % 4 {
      0 => course_with_a_found_paper(seed).0
      1 => with_postings(random_course(seed), seed)
      else => random_course(seed)
    }

    compare_with_model(with_excuses(course, seed))
  }
}

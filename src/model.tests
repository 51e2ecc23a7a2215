// Compares the library with a slow model, on small random courses. The model tries every set of
// waivers, drops and late days, and has its own arithmetic, so that it shares no mistakes.
import random
import ./amendments { Amendment, Change, Extension, NewMark, SecondAnswer, WholeQuestion }
import ./fraction { Fraction, whole }
import ./grading { Grade }
import ./marks { Student, Submission }
import ./regrade { regrade }
import ./syllabus { Assignment, Category, Letter, Syllabus }

data Item { points: Size, earned: Size, chose_b: Bool, is_void: Bool = false }
data Task { group: Size, required: Bool, is_handed_in: Bool, days_late: Size, items: List<Item> }

data Group {
  weight: Size,
  by_points: Bool,
  drops: Size,
  takes_late_days: Bool,
  minimums: List<Size>,
}

type Kind = void | credit | accept | mark | extend
data Fix { kind: Kind, task: Size, item: Size, amount: Size, harmless: Bool }

data Course {
  groups: List<Group>,
  tasks: List<Task>,
  allowance: Size,
  penalty: Size,
  fixes: List<Fix>,
}

const boundaries: List<Size> = [75, 50, 25, 0]

// What's done with a task.
data Use { is_dropped: Bool, late_days: Size }

data Ratio { top: i128, bottom: i128 }
data Result { total: Ratio, rank: Size }

fn Ratio.add(self, top: i128, bottom: i128) -> Ratio {
  Ratio { top: @top * bottom + top * @bottom, bottom: @bottom * bottom }
}

fn Ratio.matches(self, value: Fraction) -> Bool { Fraction.read("{@top}/{@bottom}") == value }

fn apply(edit tasks: List<Task>, fix: Fix) {
  edit task = tasks[fix.task]
  edit item = task.items[fix.item]
  match fix.kind {
    :void => item.is_void = true
    :credit => if task.is_handed_in { item.earned = item.points }
    :accept => if task.is_handed_in and item.chose_b { item.earned = item.points }
    :mark => item.earned = fix.amount
    :extend => task.days_late = max(task.days_late - fix.amount, 0)
  }
}

// Returns none if the plan isn't allowed.
fn group_score(course: Course, group: Size, tasks: [Task], plan: [Use]) -> Ratio? {
  rules = course.groups[group]
  var sum = Ratio { top: 0, bottom: 1 }, size = 0, drops = 0
  for at, task in tasks {
    if task.group != group { continue }
    if plan[at].late_days > 0 and not rules.takes_late_days { return none }
    if plan[at].is_dropped {
      drops += 1
      if task.required or drops > rules.drops { return none }
      continue
    }

    possible = task.items.sum(item => if item.is_void { 0 } else { item.points })
    earned = task.items.sum(item => if item.is_void { 0 } else { item.earned })
    if possible == 0 { continue }
    kept = max(100 - course.penalty * (task.days_late - plan[at].late_days), 0)
    sum = sum.add(earned * kept, if rules.by_points { 1 } else { possible })
    size += if rules.by_points { possible } else { 1 }
  }

  if size == 0 { none } else { Ratio { top: sum.top, bottom: sum.bottom * size } }
}

// Returns none if the plan isn't allowed.
fn result_of(course: Course, tasks: [Task], plan: [Use]) -> Result? {
  if plan.sum(use => use.late_days) > course.allowance { return none }
  var total = Ratio { top: 0, bottom: 1 }, rank: Size = 0
  for at, group in course.groups {
    score = try group_score(course, at, tasks, plan)
    total = total.add(score.top * group.weight, score.bottom * 100)
    for letter, minimum in group.minimums {
      if score.top < score.bottom * minimum { rank = max(rank, letter + 1) }
    }
  }

  while total.top < total.bottom * boundaries[rank] { rank += 1 }
  Result { total, rank }
}

fn every_plan(tasks: [Task]) -> List<List<Use>> {
  last = tasks.last() else return [[]]
  var uses: List<Use> = [Use { is_dropped: true, late_days: 0 }]
  for late_days in 0..=last.days_late { uses.push(Use { is_dropped: false, late_days }) }
  every_plan(tasks[..tasks.size - 1]).flat_map(plan => uses.map(use => plan + [use]))
}

fn every_waiving(tasks: List<Task>, fixes: [Fix]) -> List<List<Task>> {
  first = fixes.first() else return [tasks]
  var fixed = copy tasks
  apply(edit fixed, first)
  applied = every_waiving(fixed, fixes[1..])
  if first.harmless { applied + every_waiving(tasks, fixes[1..]) } else { applied }
}

// The best total of any plan, and the best letter of any plan.
fn best_result(course: Course, fixes: [Fix]) -> Result {
  var best = Result { total: Ratio { top: 0, bottom: 1 }, rank: boundaries.size - 1 }
  for tasks in every_waiving(course.tasks, fixes) {
    for plan in every_plan(tasks) {
      found = result_of(course, tasks, plan) else continue
      if found.total.top * best.total.bottom > best.total.top * found.total.bottom {
        best.total = found.total
      }

      best.rank = min(best.rank, found.rank)
    }
  }

  best
}

// Works the grade out again from the drops, late days and waivers that it reports.
fn replay(course: Course, grade: Grade) -> Result? {
  treatments = grade.categories.flat_map(part => part.treatments)
  waived = treatments.flat_map(treatment => treatment.marks.waived)
  var tasks = copy course.tasks
  for at, fix in course.fixes {
    if not (fix.harmless and waived.has("f{at}")) { apply(edit tasks, fix) }
  }

  plan =
    treatments.map(each => Use { is_dropped: each.is_dropped, late_days: each.late_days_spent })
  result_of(course, tasks, plan)
}

fn random_course(seed: u64) -> Course {
  var rng = random.new(seed)
  var groups = List<Group>(), tasks = List<Task>(), weight_left: Size = 100
  group_count = 1 + rng.below(3)
  for group in 0..group_count {
    weight = if group == group_count - 1 {
      weight_left
    } else {
      rng.below(weight_left / 10 + 1) * 10
    }

    weight_left -= weight
    takes_late_days = rng.below(3) > 0
    minimums = List.filled_by(if takes_late_days { 0 } else { 3 }, _ => Size(rng.below(4) * 20))
    by_points = rng.below(2) == 0
    groups.push(Group { weight, by_points, drops: rng.below(3), takes_late_days, minimums })
    for _ in 0..=rng.below(5 - group_count) { tasks.push(random_task(edit rng, group)) }
  }

  fixes = List.filled_by(rng.below(6), _ => random_fix(edit rng, tasks))
  Course { groups, tasks, allowance: rng.below(5), penalty: [0, 10, 40, 100][rng.below(4)], fixes }
}

fn random_task(edit rng: random.Rng, group: Size) -> Task {
  is_handed_in = rng.below(8) > 0
  items = List.filled_by(1 + rng.below(3), _ => {
    points = 1 + rng.below(6)
    earned = if is_handed_in { rng.below(points + 1) } else { 0 }
    Item { points, earned, chose_b: rng.below(2) == 0 }
  })

  days_late = if is_handed_in and rng.below(2) == 0 { rng.below(4) } else { 0 }
  Task { group, required: rng.below(4) == 0, is_handed_in, days_late, items }
}

fn random_fix(edit rng: random.Rng, tasks: [Task]) -> Fix {
  task = rng.below(tasks.size)
  item = rng.below(tasks[task].items.size)
  kind: Kind = if rng.below(3) == 0 { :void } else { Kind.all[rng.below(Kind.all.size)] }
  amount = rng.below(tasks[task].items[item].points + 1)
  Fix { kind, task, item, amount, harmless: rng.below(3) > 0 }
}

fn by_question<T: Owned>(task: Task, value: fn(Item) -> T) -> Map<Text, T> {
  var values = Map<Text, T>()
  for at, item in task.items { values["q{at}"] = value(item) }
  values
}

fn Course.syllabus(self) -> Syllabus {
  var categories = List<Category>()
  for at, group in @groups {
    var minimums = Map<Text, Fraction>()
    for letter, minimum in group.minimums { minimums["L{letter}"] = whole(minimum) }
    categories.push(Category {
      name: "g{at}",
      weight: whole(group.weight),
      assignments: [],
      scoring: if group.by_points { :points } else { :equal },
      drop_lowest: group.drops,
      takes_late_days: group.takes_late_days,
      minimums,
    })
  }

  for at, task in @tasks {
    questions = by_question(task, item => whole(item.points))
    assignment = Assignment { name: "t{at}", questions, required: task.required }
    categories[task.group].assignments.push(assignment)
  }

  letters =
    List.filled_by(boundaries.size, at => Letter { name: "L{at}", from: whole(boundaries[at]) })
  Syllabus {
    categories,
    letters,
    free_late_days: @allowance,
    late_penalty_per_day: whole(@penalty),
  }
}

fn Course.student(self) -> Student {
  var student = Student { name: "Ann", work: Map() }
  for at, task in @tasks {
    if not task.is_handed_in { continue }
    student.work["t{at}"] = Submission {
      marks: by_question(task, item => whole(item.earned)),
      answers: by_question(task, item => Text(if item.chose_b { "B" } else { "C" })),
      days_late: task.days_late,
    }
  }

  student
}

fn Course.amendments(self) -> List<Amendment> {
  List.filled_by(@fixes.size, at => {
    fix = @fixes[at]
    question = "q{fix.item}"
    change: Change = match fix.kind {
      :void => :void_question(WholeQuestion { question })
      :credit => :full_credit(WholeQuestion { question })
      :accept => :accept_answer(SecondAnswer { question, answer: "B" })
      :mark => :correct_mark(NewMark { student: "Ann", question, points: whole(fix.amount) })
      :extend => :extend_deadline(Extension { days: fix.amount })
    }

    Amendment { name: "f{at}", assignment: "t{fix.task}", change, harmless: fix.harmless }
  })
}

fn Course.voids_a_whole_group(self) -> Bool {
  var tasks = copy @tasks
  for fix in @fixes { apply(edit tasks, fix) }
  any group in 0..@groups.size {
    tasks.all(task => task.group != group or task.items.all(item => item.is_void))
  }
}

fn compare_with_model(course: Course) {
  outcomes = regrade(course.syllabus(), [course.student()], course.amendments()) catch refusal {
    expect course.voids_a_whole_group() and refusal.input == :amendments
    return
  }

  expect not course.voids_a_whole_group()
  for count, standing in outcomes[0].history {
    best = best_result(course, course.fixes[..count])
    expect best.total.matches(standing.total) and best.rank == standing.rank
  }

  amended = outcomes[0].amended
  replayed = replay(course, amended) else panic("the reported plan isn't allowed")
  expect replayed.total.matches(amended.total) and replayed.rank == amended.rank
}

test "every grade is the best that any plan gives, and follows from its own plan" (seed: u64) {
  compare_with_model(random_course(seed))
}

test "nobody would be better off without a harmless amendment" (seed: u64) {
  course = random_course(seed)
  if course.voids_a_whole_group() { return }
  all = course.amendments()
  given = regrade(course.syllabus(), [course.student()], all)[0].amended
  for at, amendment in all {
    if not amendment.harmless { continue }
    without = regrade(course.syllabus(), [course.student()], all[..at] + all[at + 1..])[0].amended
    expect given.total.is_at_least(without.total) and given.rank <= without.rank
  }
}

// Generated seeds often repeat, so this makes sure of a number of different courses.
test "the first 1,500 courses agree with the model" {
  set_time_limit(120s)
  for seed in 0..1_500 { compare_with_model(random_course(u64(seed))) }
}

// Small random courses, as plain numbers for the model and as the library's inputs. Points and
// percentages are counted in sixths, so the library is given halves, thirds and sixths.
import random
import ./amendments { Amendment, Change, Excuse, Extension, NewMark, SecondAnswer, WholeQuestion }
import ./fraction { Fraction }
import ./marks { Posted, Student, Submission }
import ./regrading { Outcome, regrade }
import ./samples { number }
import ./syllabus { Assignment, Category, Letter, Syllabus }

pub const hundred_percent = 600

pub type Answer = accepted | wrong | not_recorded
pub data Item { points: Size, earned: Size, answer: Answer, is_void: Bool = false }

pub data Task {
  group: Size,
  required: Bool,
  is_handed_in: Bool,
  days_late: Size,
  items: List<Item>,
  is_excused: Bool = false,
}

pub data Group {
  weight: Size,
  by_points: Bool,
  drops: Size,
  takes_late_days: Bool,
  minimums: List<Size>,  // by letter, with 0 for none
}

pub data Posting { rank: Size, total: Size?, locked: Bool }
pub data Pupil { name: Text, own_allowance: Size?, tasks: List<Task>, posting: Posting? = none }

pub type Kind = void | credit | accept | mark | extend | excuse

// Only `with_excuses` makes excuses, since they get more courses refused.
const usual_kinds: List<Kind> = [:void, :credit, :accept, :mark, :extend]

pub data Fix {
  name: Text,
  kind: Kind,
  task: Size,
  item: Size,
  amount: Size,
  only_for: Text?,
  harmless: Bool,
}

pub data Course {
  groups: List<Group>,
  boundaries: List<Size>,
  allowance: Size,
  penalty: Size,
  pupils: List<Pupil>,
  fixes: List<Fix>,
}

pub fn random_course(seed: u64) -> Course {
  var rng = random.new(seed)
  var groups = List<Group>(), tasks = List<Task>(), weight_left: Size = hundred_percent

  // Half the courses have only round numbers, which tie and land on boundaries more often.
  is_round = rng.below(2) == 0
  (point_step, percent_step) = if is_round { (6, 60) } else { (1, 25) }
  group_count = 1 + rng.below(3)
  for group in 0..group_count {
    is_last = group == group_count - 1
    weight = if is_last { weight_left } else { up_to(edit rng, weight_left, percent_step) }
    weight_left -= weight
    groups.push(random_group(edit rng, weight, percent_step))
    for _ in 0..=rng.below(5 - group_count) { tasks.push(blank_task(edit rng, group, point_step)) }
  }

  pupils = List.filled_by(1 + rng.below(3), at => Pupil {
    name: "s{at}",
    own_allowance: if rng.below(3) == 0 { rng.below(5) } else { none },
    tasks: tasks.map(task => attempt(edit rng, task, point_step)),
  })

  Course {
    groups,
    boundaries: if is_round { [450, 300, 150, 0] } else { [400, 225, 200, 0] },
    allowance: rng.below(5),
    penalty: (if is_round { [0, 60, 240, 600] } else { [1, 75, 200, 375] })[rng.below(4)],
    pupils,
    fixes: List.filled_by(rng.below(6), at => random_fix(edit rng, "f{at}", pupils, point_step)),
  }
}

// The marks leave out this task of the first pupil's, and most of the fixes are to it. One or more
// of them correct that pupil's marks on it.
pub fn course_with_a_found_paper(seed: u64) -> (Course, Size) {
  var course = random_course(seed), rng = random.new(~seed)
  found = rng.below(course.pupils[0].tasks.size)
  edit task = course.pupils[0].tasks[found]
  items = task.items.map(item => Item { ..item, earned: 0, answer: :not_recorded })
  task = Task { ..task, is_handed_in: false, days_late: 0, items }

  pupil = course.pupils[0]
  var kinds = List.filled_by(1 + rng.below(3), _ => usual_kinds[rng.below(usual_kinds.size)])
  kinds.append([:mark, :credit])
  course.fixes.truncate(1)
  for at, kind in kinds {
    item = rng.below(pupil.tasks[found].items.size)
    course.fixes.push(fix_of_kind(edit rng, kind, "p{at}", pupil, found, item, step: 1))
  }

  rng.shuffle(edit course.fixes)
  (course, found)
}

// Posts a grade for most of the pupils, which has nothing to do with their marks.
pub fn with_postings(take course: Course, seed: u64) -> Course {
  var rng = random.new(seed ^ 0x5555_5555)
  for edit pupil in course.pupils {
    if rng.below(5) == 0 { continue }
    pupil.posting = Posting {
      rank: rng.below(course.boundaries.size),
      total: if rng.below(3) == 0 { none } else { up_to(edit rng, hundred_percent + 50, step: 25) },
      locked: rng.below(5) == 0,
    }
  }

  course
}

// Keeps up to four of the fixes, and mixes in excuses. Half are for work that another fix is to.
pub fn with_excuses(take course: Course, seed: u64) -> Course {
  var rng = random.new(seed ^ 0x3333_3333)
  course.fixes.truncate(4)
  for at in 0..=rng.below(3) {
    pupil = course.pupils[rng.below(course.pupils.size)]
    task = if rng.below(2) == 0 and rng.choice(course.fixes) is some(other) {
      other.task
    } else {
      rng.below(pupil.tasks.size)
    }

    // Few are for required work, or for a group's only task, since those are refused.
    is_alone = pupil.tasks.count(each => each.group == pupil.tasks[task].group) == 1
    if (pupil.tasks[task].required or is_alone) and rng.below(10) > 0 { continue }
    excuse = fix_of_kind(edit rng, :excuse, "e{at}", pupil, task, item: 0, step: 1)
    course.fixes.insert(rng.below(course.fixes.size + 1), excuse)
  }

  course
}

// Returns a multiple of `step`, from 0 to `most`.
fn up_to(edit rng: random.Rng, most: Size, step: Size) -> Size { rng.below(most / step + 1) * step }

fn random_group(edit rng: random.Rng, weight: Size, step: Size) -> Group {
  takes_late_days = rng.below(3) > 0
  minimums = List.filled_by(if takes_late_days { 0 } else { 3 }, _ => {
    if rng.below(4) == 0 { Size(0) } else { up_to(edit rng, 400, step) }
  })

  Group { weight, by_points: rng.below(2) == 0, drops: rng.below(3), takes_late_days, minimums }
}

// Only the first question is sure to be worth something.
fn blank_task(edit rng: random.Rng, group: Size, step: Size) -> Task {
  items = List.filled_by(1 + rng.below(3), at => {
    points = if at > 0 and rng.below(12) == 0 { 0 } else { step + up_to(edit rng, 30, step) }
    Item { points, earned: 0, answer: :not_recorded }
  })

  Task { group, required: rng.below(4) == 0, is_handed_in: false, days_late: 0, items }
}

fn attempt(edit rng: random.Rng, blank: Task, step: Size) -> Task {
  if rng.below(8) == 0 { return blank }
  items = blank.items.map(item => Item {
    points: item.points,
    earned: up_to(edit rng, item.points, step),
    answer: Answer.all[rng.below(Answer.all.size)],
  })

  days_late = if rng.below(2) == 0 { rng.below(4) } else { 0 }
  Task { ..blank, is_handed_in: true, days_late, items }
}

fn random_fix(edit rng: random.Rng, name: Str, pupils: [Pupil], step: Size) -> Fix {
  pupil = pupils[rng.below(pupils.size)]
  task = rng.below(pupil.tasks.size)
  item = rng.below(pupil.tasks[task].items.size)
  kind: Kind = if rng.below(3) == 0 { :void } else { usual_kinds[rng.below(usual_kinds.size)] }
  fix_of_kind(edit rng, kind, name, pupil, task, item, step)
}

fn fix_of_kind(
  edit rng: random.Rng,
  kind: Kind,
  name: Str,
  pupil: Pupil,
  task: Size,
  item: Size,
  step: Size,
) -> Fix {
  points = pupil.tasks[task].items[item].points
  amount = if kind == :extend { rng.below(5) } else { up_to(edit rng, points, step) }
  is_personal = kind == :mark or (kind is :extend | :excuse and rng.below(2) == 0)
  only_for: Text? = if is_personal { pupil.name } else { none }
  Fix { name, kind, task, item, amount, only_for, harmless: rng.below(3) > 0 }
}

pub fn sixths(count: Size) -> Fraction { number("{count}/6") }

fn by_question(task: Task, value: fn(Item) -> Size) -> Map<Text, Fraction> {
  var values = Map<Text, Fraction>()
  for at, item in task.items { values["q{at}"] = sixths(value(item)) }
  values
}

pub fn Course.syllabus(self) -> Syllabus {
  var categories = List<Category>()
  for at, group in @groups {
    var minimums = Map<Text, Fraction>()
    for letter, minimum in group.minimums {
      if minimum > 0 { minimums["L{letter}"] = sixths(minimum) }
    }

    categories.push(Category {
      name: "g{at}",
      weight: sixths(group.weight),
      assignments: [],
      scoring: if group.by_points { :points } else { :equal },
      drop_lowest: group.drops,
      takes_late_days: group.takes_late_days,
      minimums,
    })
  }

  for at, task in @pupils[0].tasks {
    questions = by_question(task, item => item.points)
    assignment = Assignment { name: "t{at}", questions, required: task.required }
    categories[task.group].assignments.push(assignment)
  }

  letters =
    List.filled_by(@boundaries.size, at => Letter { name: "L{at}", from: sixths(@boundaries[at]) })
  Syllabus {
    categories,
    letters,
    free_late_days: @allowance,
    late_penalty_per_day: sixths(@penalty),
  }
}

pub fn Course.students(self) -> List<Student> {
  @pupils.map(pupil => {
    var student = Student { name: pupil.name, work: Map(), free_late_days: pupil.own_allowance }
    student.posted = pupil.posting.map(posting => Posted {
      letter: "L{posting.rank}",
      total: posting.total.map(total => sixths(total)),
      locked: posting.locked,
    })

    for at, task in pupil.tasks {
      if task.is_handed_in { student.work["t{at}"] = task.submission() }
    }

    student
  })
}

fn Task.submission(self) -> Submission {
  var answers = Map<Text, Text>()
  for at, item in @items {
    if item.answer != :not_recorded { answers["q{at}"] = item.answer.name }
  }

  Submission { marks: by_question(self, item => item.earned), answers, days_late: @days_late }
}

pub fn Course.amendments(self) -> List<Amendment> {
  @fixes.map(fix => {
    question = "q{fix.item}"
    change: Change = match fix.kind {
      :void => :void_question(WholeQuestion { question })
      :credit => :full_credit(WholeQuestion { question })
      :accept => :accept_answer(SecondAnswer { question, answer: Answer.accepted.name })
      :mark => {
        student = fix.only_for else panic("a mark is one student's")
        :correct_mark(NewMark { student, question, points: sixths(fix.amount) })
      }
      :extend => :extend_deadline(Extension { days: fix.amount, student: fix.only_for })
      :excuse => :excuse(Excuse { student: fix.only_for })
    }

    Amendment { name: fix.name, assignment: "t{fix.task}", change, harmless: fix.harmless }
  })
}

// Fails if the course is refused, as some are. The model checks which ones.
pub fn Course.outcomes(self) -> List<Outcome> { regrade(@syllabus(), @students(), @amendments()) }

pub fn Course.without_fix(self, at: Size) -> Course {
  Course { ..self, fixes: @fixes[..at] + @fixes[at + 1..] }
}

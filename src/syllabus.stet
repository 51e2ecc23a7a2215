// The rules of a course. Weights, boundaries, minimums and penalties are all percentages.
import json { Json }
import ./fraction { Fraction, whole }
import ./ratios { Ratio, exactly, sum_of }
import ./refusal { Refusal, first_repeat }

pub data Syllabus {
  categories: List<Category>,
  letters: List<Letter>,  // best first
  free_late_days: Size = 0,
  // What each late day that isn't covered takes from an assignment's score.
  late_penalty_per_day: Fraction = whole(0),
}

pub data Category {
  name: Text,
  weight: Fraction,
  assignments: List<Assignment>,
  scoring: Scoring = :equal,
  drop_lowest: Size = 0,
  takes_late_days: Bool = false,
  // By a letter's name, the score that this category needs for that letter or any better one.
  minimums: Map<Text, Fraction> = Map(),
}

pub type Scoring =
  | equal   // the mean of the assignments' percentages
  | points  // all the points earned, over all the points possible

pub data Assignment {
  name: Text,
  questions: Map<Text, Fraction>,  // the points that each is worth
  required: Bool = false,
}

pub data Letter { name: Text, from: Fraction }

pub Syllabus is Json

// Where an assignment is in a syllabus.
pub data Place { category: Size, assignment: Size }

internal fn Syllabus.find(self, name: Str) -> Place? {
  claim if result is some(place) { @assignment(place).name == name }

  for at, category in @categories {
    if category.assignments.find_where(each => each.name == name) is some(assignment) {
      return Place { category: at, assignment }
    }
  }

  none
}

internal fn Syllabus.assignment(self, place: Place) -> read Assignment {
  @categories[place.category].assignments[place.assignment]
}

internal fn Syllabus.rank_of(self, letter: Str) -> Size? {
  @letters.find_where(each => each.name == letter)
}

pub fn Category.has_points(self) -> Bool { @assignments.any(each => each.has_points()) }

internal fn Assignment.has_points(self) -> Bool {
  @questions.any((_, points) => not points.is_zero())
}

internal spec fn Syllabus.total_weight(self) -> Ratio {
  sum_of(@categories.map(category => category.weight.value()))
}

internal spec fn Syllabus.minimums_take_no_late_days(self) -> Bool {
  every category in @categories { category.minimums.is_empty() or not category.takes_late_days }
}

// Fails unless every student can be given a grade by these rules.
pub fn Syllabus.check(self) fails Refusal {
  claim if succeeds {
    @total_weight() == exactly(100) and @minimums_take_no_late_days()
  }

  @check_letters()
  for category in @categories { category.check(@letters) }
  prove @minimums_take_no_late_days()

  if first_repeat(@categories.map(category => category.name)) is some(name) {
    fail refuse("two categories are named {name}")
  }

  names = @categories.flat_map(category => category.assignments.map(each => each.name))
  if first_repeat(names) is some(name) { fail refuse("two assignments are named {name}") }

  weights = fraction.sum(@categories.map(category => category.weight))
  if weights != whole(100) { fail refuse("the weights add up to {weights}, and not 100") }
  if not is_percentage(@late_penalty_per_day) { fail refuse("the late penalty is over 100") }
}

fn Syllabus.check_letters(self) {
  lowest = @letters.last() else fail refuse("there are no letters")
  if not lowest.from.is_zero() { fail refuse("the last letter has to start from 0") }
  if first_repeat(@letters.map(letter => letter.name)) is some(name) {
    fail refuse("two letters are named {name}")
  }

  for rank, letter in @letters {
    if not is_percentage(letter.from) { fail refuse("{letter.name} starts above 100") }
    if rank > 0 and not @letters[rank - 1].from.is_at_least(letter.from) {
      fail refuse("{letter.name} starts above the letter before it")
    }
  }
}

fn Category.check(self, letters: [Letter]) {
  claim if succeeds { @minimums.is_empty() or not @takes_late_days }

  if not @has_points() { fail refuse("{@name} has no points to earn") }

  // Otherwise the best letter and the best total could need different uses of the late days, and a
  // harmless amendment that raised one could lower the other.
  if @takes_late_days and not @minimums.is_empty() {
    fail refuse("{@name} has a minimum, so it can't take free late days")
  }

  for name, minimum in @minimums {
    rank = letters.find_where(letter => letter.name == name)
      else fail refuse("{@name} has a minimum for {name}, which isn't a letter")
    if rank == letters.size - 1 { fail refuse("{@name} has a minimum for the last letter") }
    if not is_percentage(minimum) { fail refuse("{@name} has a minimum over 100") }
  }
}

fn is_percentage(number: Fraction) -> Bool { whole(100).is_at_least(number) }

fn refuse(take reason: Text) -> Refusal { Refusal { input: :syllabus, reason } }

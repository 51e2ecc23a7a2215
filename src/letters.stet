// Turns a total into a letter. A letter's rank is its place in the syllabus, so 0 is the best.
// `scores` has the student's percentage in each category.
import ./fraction { Fraction }
import ./syllabus { Syllabus }

pub spec fn earns(rules: Syllabus, rank: Int, total: Fraction, scores: [Fraction]) -> Bool {
  0 <= rank < rules.letters.size
    and total.reaches(rules.letters[rank].from)
    and meets_minimums(rules, rank, scores)
}

spec fn meets_minimums(rules: Syllabus, rank: Int, scores: [Fraction]) -> Bool {
  0 <= rank and scores.size == rules.categories.size and every lower in rank..rules.letters.size {
    every at, category in rules.categories {
      if category.minimums.get(rules.letters[lower].name) is some(minimum) {
        scores[at].reaches(minimum)
      }
    }
  }
}

pub spec fn is_best_earned(
  rules: Syllabus,
  rank: Int,
  total: Fraction,
  scores: [Fraction],
) -> Bool {
  earns(rules, rank, total, scores)
    and every better in 0..rank { not earns(rules, better, total, scores) }
}

// The syllabus has to have passed its check, so that anyone earns the last letter.
pub fn best_rank(rules: Syllabus, total: Fraction, scores: [Fraction]) -> Size {
  require scores.size == rules.categories.size
  claim is_best_earned(rules, result, total, scores)

  for rank, letter in rules.letters {
    if total.is_at_least(letter.from) and missed_minimum(rules, rank, scores) is none {
      return rank
    }
  }

  panic("anyone earns the last letter")
}

pub data MissedMinimum { category: Text, minimum: Fraction, letter: Text }

// Returns the minimum for the lowest letter, of those that keep the student from this rank.
pub fn missed_minimum(rules: Syllabus, rank: Size, scores: [Fraction]) -> MissedMinimum? {
  require scores.size == rules.categories.size
  claim (result is none) == meets_minimums(rules, rank, scores)

  for lower in reverse rank..rules.letters.size {
    letter = rules.letters[lower].name
    for at, category in rules.categories {
      if category.minimums.get(letter) is some(minimum) and not scores[at].is_at_least(minimum) {
        return MissedMinimum { category: category.name, minimum, letter }
      }
    }
  }

  none
}

// A higher total never loses a letter, unless a score that has a minimum is lower.
pub proof fn more_never_earns_less(
  rules: Syllabus,
  rank: Int,
  total: Fraction,
  scores: [Fraction],
  new_total: Fraction,
  new_scores: [Fraction],
) {
  require earns(rules, rank, total, scores), new_scores.size == scores.size
  require new_total.reaches(total)
  require every at, category in rules.categories {
    category.minimums.is_empty() or new_scores[at].reaches(scores[at])
  }

  claim earns(rules, rank, new_total, new_scores)
}

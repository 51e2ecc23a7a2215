// Decides which grade stands, given the one that was posted and the one that the syllabus gives.
import ./fraction { Fraction, whole }
import ./grading { Grade }
import ./marks { Posted }
import ./ratios { exactly }
import ./syllabus { Syllabus }

// A total and a letter, without the working behind them.
pub data Standing { total: Fraction, rank: Size }

pub fn Standing.of(grade: Grade) -> Standing { Standing { total: grade.total, rank: grade.rank } }

pub fn Standing.letter(self, rules: Syllabus) -> Str { rules.letters[@rank].name }

pub spec fn Standing.reaches(self, other: Standing) -> Bool {
  @total.reaches(other.total) and @rank <= other.rank
}

fn Standing.is_at_least(self, other: Standing) -> Bool {
  claim result == @reaches(other)

  @total.is_at_least(other.total) and @rank <= other.rank
}

// Returns the grade that was published. `original` is the computed grade before any amendment. The
// marks have to have passed their check.
pub fn published(posted: Posted, original: Standing, rules: Syllabus) -> Standing {
  claim is_as_posted(result, posted, original, rules)

  rank = rules.rank_of(posted.letter) else panic("a checked posted grade names a letter")
  total = posted.total else original.total
  Standing { total: if is_near(total, original.total) { original.total } else { total }, rank }
}

// Says whether they're less than 0.01 apart, as when a gradebook has rounded one to two places.
fn is_near(a: Fraction, b: Fraction) -> Bool {
  hundredth = whole(1).divided_by(whole(100)) else panic("100 isn't 0")
  not a.is_at_least(b.plus(hundredth)) and not b.is_at_least(a.plus(hundredth))
}

pub spec fn is_as_posted(
  published: Standing,
  posted: Posted,
  original: Standing,
  rules: Syllabus,
) -> Bool {
  rules.letters.get(published.rank) is some(letter)
    and letter.name == posted.letter
    and if posted.total is some(total)
        and (is_clear_of(total, original.total) or is_clear_of(original.total, total)) {
          published.total == total
        } else {
          published.total == original.total
        }
}

spec fn is_clear_of(high: Fraction, low: Fraction) -> Bool {
  high.value().reaches(low.value().plus(exactly(1).over(exactly(100))))
}

// Returns the grade that stands while the syllabus gives `computed`.
pub fn standing(
  posted: Posted,
  published: Standing,
  original: Standing,
  computed: Standing,
) -> Standing {
  claim stands(result, posted, published, original, computed)

  if posted.locked { return published }
  if not computed.is_at_least(original) { return computed }
  Standing {
    total: if computed.total.is_at_least(published.total) {
      computed.total
    } else {
      published.total
    },
    rank: min(computed.rank, published.rank),
  }
}

pub spec fn stands(
  grade: Standing,
  posted: Posted,
  published: Standing,
  original: Standing,
  computed: Standing,
) -> Bool {
  if posted.locked {
    grade == published
  } else if computed.reaches(original) {
    grade.reaches(published)
      and grade.reaches(computed)
      and (grade.total == published.total or grade.total == computed.total)
      and (grade.rank == published.rank or grade.rank == computed.rank)
  } else {
    grade == computed
  }
}

// Decides which grade stands, given the one that was posted and the one that the syllabus gives.
import ./fraction { Fraction, whole }
import ./grading { Grade }
import ./marks { Posted }
import ./syllabus { Syllabus }

// A total and a letter, without the working behind them.
pub data Standing { total: Fraction, rank: Size }

pub fn Standing.of(grade: Grade) -> Standing { Standing { total: grade.total, rank: grade.rank } }

pub fn Standing.letter(self, rules: Syllabus) -> Str { rules.letters[@rank].name }

fn Standing.is_at_least(self, other: Standing) -> Bool {
  @total.is_at_least(other.total) and @rank <= other.rank
}

// Returns the grade that was published. `original` is the computed grade before any amendment. The
// marks have to have passed their check.
pub fn published(posted: Posted, original: Standing, rules: Syllabus) -> Standing {
  rank = rules.rank_of(posted.letter) else panic("a checked posted grade names a letter")
  total = posted.total else original.total
  Standing { total: if is_near(total, original.total) { original.total } else { total }, rank }
}

// Says whether they're less than 0.01 apart, as when a gradebook has rounded one to two places.
fn is_near(a: Fraction, b: Fraction) -> Bool {
  gap = a.minus(b) else b.minus(a) else panic("one of two numbers is the larger")
  not gap.times(whole(100)).is_at_least(whole(1))
}

// Returns the grade that stands while the syllabus gives `computed`.
pub fn standing(
  posted: Posted,
  published: Standing,
  original: Standing,
  computed: Standing,
) -> Standing {
  if posted.locked { return published }
  if not computed.is_at_least(original) { return computed }
  Standing {
    total: if computed.total.is_at_least(published.total) {
      computed.total
    } else {
      published.total
    },
    rank: min(computed.rank, published.rank),
  }
}

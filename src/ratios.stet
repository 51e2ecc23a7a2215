// Rational numbers that are 0 or more, for stating how a grade is worked out. They're only for
// claims, where they're to a Fraction what an unbounded Int is to a Nat.
import ./divisors { gcd }

pub spec type Ratio { pub readonly top: Int, pub readonly bottom: Int }
  claim @top >= 0 and @bottom > 0 and gcd(@top, @bottom) == 1

// Says whether this has the value top / bottom.
pub spec fn Ratio.equals(self, top: Int, bottom: Int) -> Bool { @top * bottom == top * @bottom }

// It's 0 if `top` is negative or `bottom` is 0.
pub spec fn ratio(top: Int, bottom: Int) -> Ratio {
  opaque

  claim if top >= 0 and bottom > 0 { result.equals(top, bottom) } else { result == exactly(0) }

  if top < 0 or bottom <= 0 { return exactly(0) }
  divisors.cancelling_is_complete(top, bottom)
  Ratio { top: top / gcd(top, bottom), bottom: bottom / gcd(top, bottom) }
}

pub spec fn exactly(number: Int) -> Ratio { Ratio { top: max(number, 0), bottom: 1 } }

pub spec fn Ratio.reaches(self, other: Ratio) -> Bool {
  opaque

  claim if self == other { result }

  @top * other.bottom >= other.top * @bottom
}

pub spec fn Ratio.plus(self, other: Ratio) -> Ratio {
  opaque
  ratio(@top * other.bottom + other.top * @bottom, @bottom * other.bottom)
}

// It's 0 if `other` is larger.
pub spec fn Ratio.minus(self, other: Ratio) -> Ratio {
  opaque
  ratio(@top * other.bottom - other.top * @bottom, @bottom * other.bottom)
}

pub spec fn Ratio.times(self, other: Ratio) -> Ratio {
  opaque
  ratio(@top * other.top, @bottom * other.bottom)
}

// It's 0 if `other` is 0.
pub spec fn Ratio.over(self, other: Ratio) -> Ratio {
  opaque
  ratio(@top * other.bottom, @bottom * other.top)
}

pub spec fn sum_of(parts: [Ratio]) -> Ratio {
  if parts.is_empty() { return exactly(0) }
  sum_of(parts[..parts.size - 1]).plus(parts[parts.size - 1])
}

// Only one Ratio has each value.
pub proof fn is_unique(number: Ratio, top: Int, bottom: Int) {
  require top >= 0, bottom > 0, number.equals(top, bottom)
  claim number == ratio(top, bottom)

  other = ratio(top, bottom)
  divisors.lowest_terms_are_unique(number.top, number.bottom, other.top, other.bottom)
}

pub proof fn reaching_is_an_order(a: Ratio, b: Ratio) {
  claim a.reaches(b) or b.reaches(a)
  claim (a.reaches(b) and b.reaches(a)) == (a == b)

  divisors.lowest_terms_are_unique(a.top, a.bottom, b.top, b.bottom)
}

pub proof fn reaching_is_transitive(high: Ratio, middle: Ratio, low: Ratio) {
  about high.reaches(middle), middle.reaches(low)
  claim if high.reaches(middle) and middle.reaches(low) { high.reaches(low) }
}

pub proof fn dividing_is_undone(a: Ratio, b: Ratio) {
  require b != exactly(0)
  claim a.over(b).times(b) == a

  is_unique(a, a.over(b).top * b.top, a.over(b).bottom * b.bottom)
}

pub proof fn times_one(a: Ratio) { claim a.times(exactly(1)) == a }

// Two ratios can be compared before they're put in lowest terms.
proof fn compare_terms(a: Int, b: Int, c: Int, d: Int) {
  require b > 0, d > 0, a * d >= c * b
  claim ratio(a, b).reaches(ratio(c, d))
}

pub proof fn plus_grows(a: Ratio, b: Ratio, c: Ratio, d: Ratio) {
  require a.reaches(c), b.reaches(d)
  claim a.plus(b).reaches(c.plus(d))

  compare_terms(
    a.top * b.bottom + b.top * a.bottom,
    a.bottom * b.bottom,
    c.top * d.bottom + d.top * c.bottom,
    c.bottom * d.bottom,
  )
}

pub proof fn over_grows(high: Ratio, low: Ratio, divisor: Ratio) {
  about high.over(divisor), low.over(divisor)
  claim if high.reaches(low) { high.over(divisor).reaches(low.over(divisor)) }

  if high.reaches(low) and divisor.top > 0 {
    compare_terms(
      high.top * divisor.bottom,
      high.bottom * divisor.top,
      low.top * divisor.bottom,
      low.bottom * divisor.top,
    )
  }
}

pub proof fn times_grows(a: Ratio, b: Ratio, c: Ratio, d: Ratio) {
  require a.reaches(c), b.reaches(d)
  claim a.times(b).reaches(c.times(d))

  compare_terms(a.top * b.top, a.bottom * b.bottom, c.top * d.top, c.bottom * d.bottom)
}

pub proof fn minus_shrinks(start: Ratio, high: Ratio, low: Ratio) {
  require high.reaches(low)
  claim start.minus(low).reaches(start.minus(high))

  compare_terms(
    start.top * low.bottom - low.top * start.bottom,
    start.bottom * low.bottom,
    start.top * high.bottom - high.top * start.bottom,
    start.bottom * high.bottom,
  )
}

proof fn order_of_terms(a: Int, b: Int, c: Int, d: Int) {
  require a >= 0, b > 0, c >= 0, d > 0
  claim ratio(a, b).reaches(ratio(c, d)) == (a * d >= c * b)
}

// Two ratios can be added before they're put in lowest terms.
proof fn add_terms(x: Ratio, a: Int, b: Int, y: Ratio, c: Int, d: Int) {
  require a >= 0, b > 0, c >= 0, d > 0, x.equals(a, b), y.equals(c, d)
  claim x.plus(y) == ratio(a * d + c * b, b * d)

  (top, bottom) = (x.top * y.bottom + y.top * x.bottom, x.bottom * y.bottom)
  same_terms(top, bottom, a * d + c * b, b * d)
}

proof fn same_terms(a: Int, b: Int, c: Int, d: Int) {
  require a >= 0, b > 0, c >= 0, d > 0, a * d == c * b
  claim ratio(a, b) == ratio(c, d)

  reaching_is_an_order(ratio(a, b), ratio(c, d))
}

pub proof fn only_zeros_add_to_zero(a: Ratio, b: Ratio) {
  claim (a.plus(b) == exactly(0)) == (a == exactly(0) and b == exactly(0))
}

pub proof fn a_sum_has_its_parts(parts: [Ratio], at: Int) {
  require 0 <= at < parts.size, parts[at] != exactly(0)
  decreases parts.size
  claim sum_of(parts) != exactly(0)

  earlier = parts[..parts.size - 1]
  if at < earlier.size { a_sum_has_its_parts(earlier, at) }

  // Either the earlier parts or the last one isn't 0.
  only_zeros_add_to_zero(sum_of(earlier), parts[earlier.size])
}

pub proof fn plus_cancels(a: Ratio, b: Ratio, both: Ratio) {
  require a.plus(both).reaches(b.plus(both))
  claim a.reaches(b)

  order_of_terms(
    a.top * both.bottom + both.top * a.bottom,
    a.bottom * both.bottom,
    b.top * both.bottom + both.top * b.bottom,
    b.bottom * both.bottom,
  )
}

pub proof fn plus_swaps(a: Ratio, b: Ratio, c: Ratio) {
  claim a.plus(b).plus(c) == a.plus(c).plus(b)

  sum_of_three(a, b, c)
}

proof fn sum_of_three(a: Ratio, b: Ratio, c: Ratio) {
  spec top = a.top * b.bottom * c.bottom + b.top * a.bottom * c.bottom + c.top * a.bottom * b.bottom

  claim a.plus(b).plus(c) == ratio(top, a.bottom * b.bottom * c.bottom)

  add_terms(a.plus(b), a.top * b.bottom + b.top * a.bottom, a.bottom * b.bottom, c, c.top, c.bottom)
}

pub proof fn subtracting_is_undone(high: Ratio, low: Ratio) {
  require high.reaches(low)
  claim low.plus(high.minus(low)) == high

  (top, bottom) = (high.top * low.bottom - low.top * high.bottom, high.bottom * low.bottom)
  add_terms(low, low.top, low.bottom, high.minus(low), top, bottom)
  is_unique(high, low.top * bottom + top * low.bottom, low.bottom * bottom)
}

pub proof fn plus_regroups(a: Ratio, b: Ratio, c: Ratio, d: Ratio) {
  claim a.plus(b).plus(c.plus(d)) == a.plus(c).plus(b.plus(d))

  plus_swaps(c, d, a.plus(b))
  plus_swaps(b, d, a.plus(c))
  plus_swaps(a, b, c)
}

pub proof fn times_distributes(factor: Ratio, a: Ratio, b: Ratio) {
  claim factor.times(a.plus(b)) == factor.times(a).plus(factor.times(b))

  top = factor.top * (a.top * b.bottom + b.top * a.bottom)
  bottom = factor.bottom * a.bottom * b.bottom
  is_unique(factor.times(a.plus(b)), top, bottom)
  (a_top, a_bottom) = (factor.top * a.top, factor.bottom * a.bottom)
  (b_top, b_bottom) = (factor.top * b.top, factor.bottom * b.bottom)
  add_terms(factor.times(a), a_top, a_bottom, factor.times(b), b_top, b_bottom)
  same_terms(a_top * b_bottom + b_top * a_bottom, a_bottom * b_bottom, top, bottom)
}

pub proof fn over_is_under(a: Ratio, divisor: Ratio, limit: Ratio) {
  claim limit.reaches(a.over(divisor)) == (divisor == exactly(0) or limit.times(divisor).reaches(a))

  if divisor != exactly(0) {
    order_of_terms(limit.top, limit.bottom, a.top * divisor.bottom, a.bottom * divisor.top)
    order_of_terms(limit.top * divisor.top, limit.bottom * divisor.bottom, a.top, a.bottom)
  }
}

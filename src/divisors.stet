// Greatest common divisors. The one in `big` isn't proved, and comparing fractions by `==` depends
// on this being right.
import big { Nat }

// Euclid's definition.
pub spec fn gcd(a: Int, b: Int) -> Int {
  decreases max(b, 0)
  claim if a >= 0 and b >= 0 and a + b > 0 { result > 0 }

  if a < 0 or b <= 0 { a } else { gcd(b, a % b) }
}

pub fn common_divisor(first: Nat, second: Nat) -> Nat {
  claim result.value() == gcd(first.value(), second.value())

  if first.to_u64() is some(a) and second.to_u64() is some(b) {
    return Nat.from_u64(small_common_divisor(a, b))
  }

  var a = copy first, b = copy second
  while a.div_rem(b) is some(division) {
    invariant gcd(a.value(), b.value()) == gcd(first.value(), second.value())

    if b.to_u64() is some(small) and division.remainder.to_u64() is some(rest) {
      return Nat.from_u64(small_common_divisor(small, rest))
    }

    a = b
    b = division.remainder
  }

  a
}

pub fn small_common_divisor(first: u64, second: u64) -> u64 {
  claim result == gcd(first, second)

  var a = first, b = second
  while b != 0 { (a, b) = (b, a % b) }

  a
}

// Dividing by the greatest common divisor leaves no remainder, and nothing more to cancel.
pub proof fn cancelling_is_complete(a: Int, b: Int) {
  require a >= 0, b > 0
  claim a / gcd(a, b) * gcd(a, b) == a and b / gcd(a, b) * gcd(a, b) == b
  claim gcd(a / gcd(a, b), b / gcd(a, b)) == 1

  gcd_divides(a, b)
  gcd_scales(a / gcd(a, b), b / gcd(a, b), gcd(a, b))
}

// If a / b and c / d are equal and both in lowest terms, they're written alike.
pub proof fn lowest_terms_are_unique(a: Int, b: Int, c: Int, d: Int) {
  require a >= 0, b > 0, c >= 0, d > 0, gcd(a, b) == 1, gcd(c, d) == 1
  claim if a * d == c * b { a == c and b == d }

  gcd_scales(a, b, d)
  gcd_scales(c, d, b)
}

proof fn gcd_divides(a: Int, b: Int) {
  require a >= 0, b >= 0, a + b > 0
  decreases b
  claim a % gcd(a, b) == 0 and b % gcd(a, b) == 0

  if b > 0 { gcd_divides(b, a % b) }
}

proof fn gcd_scales(a: Int, b: Int, factor: Int) {
  require a >= 0, b >= 0, factor > 0
  decreases b
  claim gcd(a * factor, b * factor) == gcd(a, b) * factor

  if b > 0 { gcd_scales(b, a % b, factor) }
}

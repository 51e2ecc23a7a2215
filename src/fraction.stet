// Exact fractions that are 0 or more. They have no size limit, since the denominator of a course
// total grows with each assignment that has a different number of points.
import big { Nat }
import ./divisors { common_divisor, gcd, small_common_divisor }
import ./ratios { Ratio, exactly, ratio, sum_of }

// A Fraction is kept in lowest terms, so `==` compares values and it can be a Map's key.
pub type Fraction { pub readonly numerator: Nat, pub readonly denominator: Nat }
  claim @denominator.value() > 0
  claim gcd(@numerator.value(), @denominator.value()) == 1

internal spec fn Fraction.value(self) -> Ratio {
  opaque

  claim result.top == @numerator.value() and result.bottom == @denominator.value()

  ratio(@numerator.value(), @denominator.value())
}

internal spec fn Fraction.reaches(self, other: Fraction) -> Bool { @value().reaches(other.value()) }

// Two fractions are `==` exactly when they're the same number.
pub proof fn equality_is_by_value(a: Fraction, b: Fraction) {
  claim (a == b) == (a.value() == b.value())
  claim (a == b) == (a.reaches(b) and b.reaches(a))

  ratios.reaching_is_an_order(a.value(), b.value())
  a.numerator.equals_by_value(b.numerator)
  a.denominator.equals_by_value(b.denominator)
}

pub fn whole(number: Size) -> Fraction {
  claim result.value() == exactly(number)

  Fraction { numerator: Nat.from_u64(u64(number)), denominator: Nat.from_u64(1) }
}

fn in_lowest_terms(take numerator: Nat, take denominator: Nat) -> Fraction {
  proved require denominator.value() > 0
  claim result.value() == ratio(numerator.value(), denominator.value())

  proof divisors.cancelling_is_complete(numerator.value(), denominator.value())
  divisor = common_divisor(numerator, denominator)
  if divisor.to_u64() == 1 { return Fraction { numerator, denominator } }
  Fraction {
    numerator: divide_evenly(numerator, divisor),
    denominator: divide_evenly(denominator, divisor),
  }
}

// Most fractions are small enough to be multiplied and added in a u64, which is much quicker.
inline fn Fraction.small_terms(self) -> (u64, u64)? {
  (top, bottom) = (try @numerator.to_u64(), try @denominator.to_u64())
  if top < 1 << 31 and bottom < 1 << 31 { (top, bottom) } else { none }
}

fn in_small_lowest_terms(top: u64, bottom: u64) -> Fraction {
  proved require bottom > 0
  claim result.value() == ratio(top, bottom)

  proof divisors.cancelling_is_complete(top, bottom)
  if bottom == 1 {
    return Fraction { numerator: Nat.from_u64(top), denominator: Nat.from_u64(1) }
  }

  divisor = small_common_divisor(top, bottom)
  Fraction { numerator: Nat.from_u64(top / divisor), denominator: Nat.from_u64(bottom / divisor) }
}

fn divide_evenly(number: Nat, divisor: Nat) -> Nat {
  claim divisor.value() > 0 and result.value() * divisor.value() == number.value()

  division = number.div_rem(divisor) else panic("a common divisor isn't 0")
  if not division.remainder.is_zero() { panic("a common divisor leaves no remainder") }
  division.quotient
}

pub fn Fraction.is_zero(self) -> Bool {
  claim result == (@value() == exactly(0))

  @numerator.is_zero()
}

// Returns -1, 0 or 1, as this is less than, equal to or greater than `other`.
pub fn Fraction.compare(self, other: Fraction) -> Int {
  claim (result >= 0) == @reaches(other)
  claim (result <= 0) == other.reaches(self)

  if @small_terms() is some((a, b)) and other.small_terms() is some((c, d)) {
    return (Int(a * d) - Int(c * b)).sign()
  }

  @numerator.mul(other.denominator).compare(other.numerator.mul(@denominator))
}

pub fn Fraction.is_at_least(self, other: Fraction) -> Bool {
  claim result == @reaches(other)

  @compare(other) >= 0
}

pub fn Fraction.plus(self, other: Fraction) -> Fraction {
  claim result.value() == @value().plus(other.value())

  if @small_terms() is some((a, b)) and other.small_terms() is some((c, d)) {
    return in_small_lowest_terms(a * d + c * b, b * d)
  }

  sum = @numerator.mul(other.denominator).add(other.numerator.mul(@denominator))
  in_lowest_terms(sum, @denominator.mul(other.denominator))
}

// Returns none if `other` is larger.
pub fn Fraction.minus(self, other: Fraction) -> Fraction? {
  claim (result is not none) == @reaches(other)
  claim (result?.value() else exactly(0)) == @value().minus(other.value())

  if @small_terms() is some((a, b)) and other.small_terms() is some((c, d)) {
    return in_small_lowest_terms(try (a * d).checked_sub(c * b), b * d)
  }

  rest = try @numerator.mul(other.denominator).checked_sub(other.numerator.mul(@denominator))
  in_lowest_terms(rest, @denominator.mul(other.denominator))
}

pub fn Fraction.times(self, other: Fraction) -> Fraction {
  claim result.value() == @value().times(other.value())

  if @small_terms() is some((a, b)) and other.small_terms() is some((c, d)) {
    return in_small_lowest_terms(a * c, b * d)
  }

  in_lowest_terms(@numerator.mul(other.numerator), @denominator.mul(other.denominator))
}

// Returns none if `other` is 0.
pub fn Fraction.divided_by(self, other: Fraction) -> Fraction? {
  claim (result is none) == (other.value() == exactly(0))
  claim if result is some(quotient) { quotient.value() == @value().over(other.value()) }

  if other.is_zero() { return none }
  if @small_terms() is some((a, b)) and other.small_terms() is some((c, d)) {
    return in_small_lowest_terms(a * d, b * c)
  }

  in_lowest_terms(@numerator.mul(other.denominator), @denominator.mul(other.numerator))
}

pub fn sum(parts: [Fraction]) -> Fraction {
  claim result.value() == sum_of(parts.map(part => part.value()))

  var total = whole(0)
  for at, part in parts {
    invariant total.value() == sum_of(parts.map(each => each.value())[..at])

    total = total.plus(part)
  }

  total
}

// Rounds down, so that a total just under a boundary never looks as if it had reached it.
pub fn Fraction.to_decimal(self, places: Size) -> Text {
  require places > 0

  scaled =
    @numerator.mul(power_of_ten(places)).div_rem(@denominator) else panic("a denominator isn't 0")
  digits = scaled.quotient.decimal().pad_start(places + 1, '0')
  "{digits[..digits.size - places]}.{digits[digits.size - places..]}"
}

fn power_of_ten(exponent: Size) -> Nat { Nat.from_u64(10).pow(exponent) }

pub Fraction is Equal

pub Fraction is Shown {
  fn text(self) -> Text {
    if @denominator.to_u64() == 1 { "{@numerator}" } else { "{@numerator}/{@denominator}" }
  }
}

// Reads "7", "89.5" or "100/3". A number in JSON is read from its digits, and never as a float.
pub Fraction is FromText {
  is_number = true
  misfit = "must be a number that's 0 or more, such as 7, 89.5 or \"100/3\""

  fn read(text: Str) -> Fraction? {
    (above, below) = text.cut('/')
    number = try read_decimal(above)
    if below is some(divisor) { number.divided_by(try read_decimal(divisor)) } else { number }
  }
}

fn read_decimal(text: Str) -> Fraction? {
  (units, after_point) = text.cut('.')
  decimals = after_point else ""
  denominator = power_of_ten(decimals.size)
  if denominator.is_zero() { panic("a power of ten isn't 0") }
  in_lowest_terms(try Nat.parse_decimal("{units}{decimals}"), denominator)
}

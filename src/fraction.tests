import json

fn number(text: Str) -> Fraction { Fraction.read(text) else panic("that's a number") }

test "sums that floats get wrong are exact" {
  expect number("0.1").plus(number("0.2")) == number("0.3")
  expect sum([number("100/3"), number("100/3"), number("100/3")]) == whole(100)
  expect not number("89.99999999999999999999999").is_at_least(whole(90))
}

test "arithmetic gives lowest terms" {
  expect "{number("1/6").plus(number("1/3"))}" == "1/2"
  expect "{number("3/4").times(number("8/3"))}" == "2"
  expect number("1/2").minus(number("1/2")) == whole(0)
  expect number("1/2").minus(whole(1)) is none
  expect whole(3).divided_by(number("1.5")) == whole(2)
  expect whole(3).divided_by(whole(0)) is none
}

test "a decimal is rounded down" {
  expect number("89.999").to_decimal(2) == "89.99"
  expect number("2/3").to_decimal(3) == "0.666"
  expect whole(0).to_decimal(2) == "0.00"
  expect whole(100).to_decimal(1) == "100.0"
}

test "text that isn't a number of 0 or more is refused" {
  expect Fraction.read(each("", ".", "-1", "1/0", "1/", "1/2/3", "1.2.3", "1e3", " 1", "x")) is none
}

test "a fraction reads back from its text" (top: u32, bottom: u16) {
  value = number("{top}/{Int(bottom) + 1}")
  expect number("{value}") == value
  expect value.times(whole(Int(bottom) + 1)) == whole(top)
}

test "JSON has a fraction as a number or as text" {
  values = json.decode<List<Fraction>>(`[7, 0.1, "100/3"]`)
  expect values == [whole(7), number("1/10"), number("100/3")]
  expect json.encode(values) == `["7","1/10","100/3"]`
}

test "arithmetic is exact on both sides of the size where it leaves machine words" {
  edge = i128(1 << each(31, 32))
  (a, b, c, d) = (edge - each(0, 1), edge - each(0, 3), edge - each(1, 2), edge - each(0, 1))
  (first, second) = (number("{a}/{b}"), number("{c}/{d}"))
  expect first.plus(second) == number("{a * d + c * b}/{b * d}")
  expect first.minus(second) == Fraction.read("{a * d - c * b}/{b * d}")
  expect first.times(second) == number("{a * c}/{b * d}")
  expect first.divided_by(second) == number("{a * d}/{b * c}")
  expect first.is_at_least(second) == (a * d >= c * b)
}

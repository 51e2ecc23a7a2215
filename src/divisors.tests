test "the common divisor is the one that big finds" (a: List<u8>, b: List<u8>, factor: List<u8>) {
  first = Nat.from_bytes(a).mul(Nat.from_bytes(factor))
  second = Nat.from_bytes(b).mul(Nat.from_bytes(factor))
  expect common_divisor(first, second) == first.gcd(second)
}

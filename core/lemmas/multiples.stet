part of multiples

// The greatest common divisor is a sum of multiples of the two numbers, and the rest is algebra.
proof fn divides_each_common_multiple(a: Side, b: Side, other: Side) {
  require other % a == 0, other % b == 0

  spec least = a / a.gcd(b) * b
  claim 0 < least <= other and other % least == 0

  (x, y) = euclid(a, b)
  divisor = a.gcd(b)
  prove (x * a + y * b) % divisor == 0
  prove divisor % (x * a + y * b) == 0
  prove divisor == x * a + y * b
  prove other == (x * (other / b) + y * (other / a)) * least
}

// Returns how many times to take each number, so that they add up to a divisor of both.
spec fn euclid(a: Int, b: Int) -> (Int, Int) {
  require a > 0, b >= 0
  decreases b

  claim divides_both(result.0 * a + result.1 * b, a, b)

  if b == 0 { return (1, 0) }
  (x, y) = euclid(b, a % b)
  d = x * b + y * (a % b)
  prove y * a + (x - a / b * y) * b == d
  prove a == (a / b * (b / d) + a % b / d) * d
  (y, x - a / b * y)
}

spec fn divides_both(divisor: Int, a: Int, b: Int) -> Bool {
  divisor > 0 and a % divisor == 0 and b % divisor == 0
}

part of multiples

pub proof fn divides_a_multiple(part: Int, middle: Int, whole: Int) {
  require part > 0, middle > 0, whole > 0, middle % part == 0, whole % middle == 0
  claim whole % part == 0

  prove whole == whole / middle * (middle / part) * part
}

proof fn divides_each_common_multiple(a: Side, b: Side, other: Side) {
  require other % a == 0, other % b == 0

  spec least = a / a.gcd(b) * b
  claim 0 < least <= other and other % least == 0

  (x, y) = euclid(a, b)
  divisor = a.gcd(b)
  prove (x * a + y * b) % divisor == 0 by {
    prove x * a + y * b == (x * (a / divisor) + y * (b / divisor)) * divisor
  }

  prove divisor % (x * a + y * b) == 0
  prove divisor == x * a + y * b
  prove least * divisor == a * b
  prove other * divisor == (x * (other / b) + y * (other / a)) * (a * b)
  prove other == (x * (other / b) + y * (other / a)) * least
}

// Returns how many times to take each number, so that they add up to a divisor of both.
spec fn euclid(a: Int, b: Int) -> (Int, Int) {
  require a > 0, b >= 0
  decreases b

  claim divides_both(result.0 * a + result.1 * b, a, b)

  if b == 0 { return (1, 0) }
  (x, y) = euclid(b, a % b)
  d = x * b + y * (a % b)
  prove y * a + (x - a / b * y) * b == d
  prove a == (a / b * (b / d) + a % b / d) * d
  (y, x - a / b * y)
}

spec fn divides_both(divisor: Int, a: Int, b: Int) -> Bool {
  divisor > 0 and a % divisor == 0 and b % divisor == 0
}

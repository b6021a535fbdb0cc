part lemmas/multiples

import ./geometry { Side }

// Returns none if it's too long for a side.
pub fn least_common_multiple(a: Side, b: Side) -> Side? {
  claim if result is some(least) { least % a == 0 and least % b == 0 }
  claim every other: Side {
    if other % a == 0 and other % b == 0 { result is some(least) and other % least == 0 }
  } by {
    if other % a == 0 and other % b == 0 { divides_each_common_multiple(a, b, other) }
  }

  Side.of(try (a / a.gcd(b)).checked_mul(b))
}

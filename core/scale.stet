// Turns floats, such as a sky's brightness, into whole weights.
import ./problem { Problem }
import ./weights { Weight }

// A value's weight is the value times 2^exponent. Keep the scale, so that edits use the same one.
pub type Scale { exponent: Int }

// A fitted total is from 2^51 to 2^52. That's as fine as an input can tell apart, and leaves room
// for edits to make the total 2,000 times larger.
pub const total_bits = 52

// Returns a scale that suits a map of these values. If they're all zero, it suits a total near 1.
pub fn Scale.fit(values: [F64]) -> Scale fails Problem {
  claim succeeds == values.all(value => value.is_finite() and value >= 0.0)

  var largest = 0.0
  for value in values { largest = max(largest, checked_value(value)) }

  // The values are brought below 1 first, since their plain sum could overflow.
  (_, largest_exponent) = largest.frexp()
  var sum = 0.0
  for value in values { sum += value.ldexp(-largest_exponent) }

  (_, sum_exponent) = sum.frexp()
  Scale { exponent: total_bits - largest_exponent - sum_exponent }
}

// Rounds up, so that points can still land on the faintest value that isn't zero.
pub fn Scale.weight(self, value: F64) -> Weight fails Problem {
  claim if succeeds { value >= 0.0 and (result == 0) == (value == 0.0) }

  if checked_value(value) == 0.0 { return 0 }
  rounded = value.ldexp(@exponent).ceil().to_int() else fail :too_heavy
  max(rounded, 1)
}

pub fn Scale.weights(self, values: [F64]) -> List<Int> fails Problem {
  claim if succeeds {
    result.size == values.size and every i, value in values { result[i] == @weight(value) }
  }

  values.map(value => Int(@weight(value)))
}

fn checked_value(value: F64) -> F64 fails Problem {
  if not value.is_finite() or value < 0.0 { fail :bad_value(value) }
  value
}

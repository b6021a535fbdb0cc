// The inputs that lead to one block of the pyramid.
//
// Rescaling a coordinate at every level would round it each time. So a descent leaves the input as
// it is, narrows the span around it, and rescales just once, from the span that it ends with.
part lemmas/span

import ./geometry { Point }
import ./problem { Problem }
import ./weights { Quad, Weight }

// The values of one coordinate, from low up to but not including high.
pub type Span { pub readonly low: F64, pub readonly high: F64 }
  claim 0.0 <= @low <= @high <= 1.0

pub fn Span.full() -> Span { Span { low: 0.0, high: 1.0 } }

pub fn Span.has(self, value: F64) -> Bool { @low <= value < @high }

pub fn Span.is_empty(self) -> Bool { @low == @high }

// Returns where the span divides in proportion to two weights. A zero weight gets exactly nothing,
// which the formula alone wouldn't ensure.
pub fn Span.cut(self, weights: (Weight, Weight)) -> F64 {
  claim @low <= result <= @high
  claim if weights.1 == 0 { result == @high } else if weights.0 == 0 { result == @low }

  (first, second) = weights
  if second == 0 { return @high }
  @at(F64(first) / (F64(first) + F64(second)))
}

// Returns the part of the span on one side of a cut.
pub fn Span.part(self, cut: F64, is_second: Bool) -> Span {
  proved require @low <= cut <= @high

  if is_second { Span { low: cut, high: @high } } else { Span { low: @low, high: cut } }
}

// Returns how far across the span a value is, from 0 to 1.
pub fn Span.fraction_at(self, value: F64) -> F64 {
  proved require @has(value)

  claim 0.0 <= result <= 1.0
  claim (@low + (@high - @low) * result - value).abs() <= 1e-15

  (value - @low) / (@high - @low)
}

// Returns the value that's a fraction of the way across the span.
pub fn Span.at(self, fraction: F64) -> F64 { (@low + (@high - @low) * fraction).clamp(@low, @high) }

// Like at, but never returns high, which belongs to the next span and so leads to another cell.
pub fn Span.member_at(self, fraction: F64) -> F64 {
  proved require not @is_empty(), 0.0 <= fraction <= 1.0

  claim @has(result) and (@low + (@high - @low) * fraction - result).abs() <= 1e-15

  value = @at(fraction)
  if value < @high { return value }
  last = @high * just_below_one
  if @has(last) { last } else { @low }
}

// A rectangle of inputs.
pub data Patch { x: Span, y: Span }

pub fn Patch.full() -> Patch { Patch { x: Span.full(), y: Span.full() } }

pub fn Patch.has(self, point: Point) -> Bool { @x.has(point.x) and @y.has(point.y) }

pub fn Patch.is_empty(self) -> Bool { @x.is_empty() or @y.is_empty() }

// Returns the part of the patch that leads to one corner of a quad.
pub fn Patch.corner(self, quad: Quad, is_right: Bool, is_lower: Bool) -> Patch {
  proved require quad.sum() <= Int.max_value()

  Patch {
    x: @x.part(@x.cut(quad.columns()), is_right),
    y: @y.part(@y.cut(quad.column(is_right)), is_lower),
  }
}

pub const just_below_one = 1.0 - F64.epsilon() / 2.0

// Checks a caller's input. Grids and rounding both produce coordinates of exactly 1, which no span
// includes, so those stand for the float just below.
pub fn checked_input(input: Point) -> Point fails Problem {
  claim succeeds == input.is_in_square()
  claim if succeeds { Patch.full().has(result) and result.is_near(input, 2e-16) }

  if not input.is_in_square() { fail :off_square(input) }
  Point { x: min(input.x, just_below_one), y: min(input.y, just_below_one) }
}

// The claims are written in terms of these definitions, which are never compiled.

pub spec fn Span.length(self) -> F64 {
  claim 0.0 <= result <= 1.0

  @high - @low
}

pub spec fn Span.is_within(self, other: Span) -> Bool { other.low <= @low and @high <= other.high }

pub spec fn Patch.area(self) -> F64 {
  claim 0.0 <= result <= 1.0

  @x.length() * @y.length()
}

// The fraction of a whole that a weight is.
pub spec fn ratio(weight: Int, whole: Int) -> F64 { F64(weight) / F64(whole) }

// The span is as long as a weight's fraction of the total, less the rounding of so many cuts.
pub spec fn is_in_proportion(span: Span, weight: Int, total: Int, cuts: Int) -> Bool {
  weight == 0 or (span.length() - ratio(weight, total)).abs() <= F64(cuts) * 1e-14
}

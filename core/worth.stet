// Rounds fair counts of dots to whole ones, in exact arithmetic.
import ./geometry { Point }
import ./span { Span }
import ./weights { Quad, Weight }

pub const max_dots = 1 << 26

pub type DotCount = Int where 0 <= it <= max_dots

// So much weight stands for so many dots. It's a fraction, since a dot's worth needn't be whole.
pub data Worth { weight: Weight, dots: DotCount } where weight >= 1

// Whether a weight's fair count is no more than one dot.
pub fn Worth.is_one_at_most(self, weight: Weight) -> Bool { i128(weight) * @dots <= @weight }

// Shares a block's dots among its quarters, so that each gets its fair count, rounded down or up.
// The aim is a point of the unit square, and settles which are rounded up.
pub fn Worth.share_out(self, count: DotCount, quad: Quad, aim: Point) -> Quad {
  (left, right) = @divide(count, quad.columns(), aim.x)
  (top_left, bottom_left) = @divide(left, quad.column(false), aim.y)

  // This column goes the other way, so that two dots are on a diagonal and not side by side.
  (bottom_right, top_right) = @divide(right, (quad.bottom_right, quad.top_right), aim.y)
  Quad { top_left, top_right, bottom_left, bottom_right }
}

// Divides a fair count between two weights. If the count is one more, so is one of the two parts,
// and the other is the same. That's what keeps an edit from disturbing the dots in other blocks.
fn Worth.divide(
  self,
  count: DotCount,
  weights: (Weight, Weight),
  aim: F64,
) -> (DotCount, DotCount) {
  (first, first_rest) = @fair_count(weights.0)
  (second, second_rest) = @fair_count(weights.1)
  spare = count - first - second
  if spare == 0 { return (first, second) }
  if spare == 2 { return (first + 1, second + 1) }

  // These odds round each part up as often as its remainder says, over all the aims. If the
  // remainders make more than a dot, that allows for the times when there are two to spare.
  (first_lack, second_lack) = (@weight - first_rest, @weight - second_rest)
  odds = if first_rest < second_lack {
    (first_rest, second_rest)
  } else {
    (second_lack, first_lack)
  }

  if aim < Span.full().cut(odds) { (first + 1, second) } else { (first, second + 1) }
}

// Returns a weight's fair count, as its whole part and a remainder that's out of @weight.
fn Worth.fair_count(self, weight: Weight) -> (DotCount, Weight) {
  scaled = i128(weight) * @dots
  (DotCount(scaled / @weight), Weight(scaled % @weight))
}

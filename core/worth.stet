// Rounds fair counts of dots to whole ones, in exact arithmetic.
import ./span { Span }
import ./weights { Quad, Weight }

pub const max_dots = 1 << 26

pub type DotCount = Int where 0 <= it <= max_dots

// So much weight stands for so many dots. It's a fraction, since a dot's worth needn't be whole.
pub data Worth { weight: Weight, dots: DotCount } where weight >= 1

// Whether a weight's fair count is no more than one dot.
pub fn Worth.is_one_at_most(self, weight: Weight) -> Bool { i128(weight) * @dots <= @weight }

// These settle which quarters are rounded up. The block is divided into two columns or rows, and
// then each of those in two. The lower an aim is, the likelier the first of its two parts is to get
// a dot.
pub data Aims { is_by_rows: Bool, halves: F64, first: F64, second: F64 }

pub spec fn Aims.are_fractions(self) -> Bool {
  0.0 <= @halves < 1.0 and 0.0 <= @first < 1.0 and 0.0 <= @second < 1.0
}

// Makes the halves that are divided first into columns, or puts them back.
fn Aims.turned(self, quad: Quad) -> Quad {
  if @is_by_rows { quad.transposed() } else { quad }
}

// Shares a block's dots among its quarters, so that each gets its fair count, rounded down or up.
pub fn Worth.share_out(self, count: DotCount, quad: Quad, aims: Aims) -> Quad {
  proved require quad.sum() <= Int.max_value(), @is_fair(count, quad.sum())
  proved require aims.are_fractions()

  claim result.sum() == count
  claim @is_fair(result.top_left, quad.top_left) and @is_fair(result.top_right, quad.top_right)
  claim @is_fair(result.bottom_left, quad.bottom_left)
    and @is_fair(result.bottom_right, quad.bottom_right)

  weights = aims.turned(quad)
  (left, right) = @divide(count, weights.columns(), aims.halves)
  (top_left, bottom_left) = @divide(left, weights.column(false), aims.first)
  (top_right, bottom_right) = @divide(right, weights.column(true), aims.second)
  aims.turned(Quad { top_left, top_right, bottom_left, bottom_right })
}

// Divides a fair count between two weights. If the count is one more, so is one of the two parts,
// and the other is the same. That's what keeps an edit from disturbing the dots in other blocks.
fn Worth.divide(
  self,
  count: DotCount,
  weights: (Weight, Weight),
  aim: F64,
) -> (DotCount, DotCount) {
  proved require @is_fair(count, weights.0 + weights.1), 0.0 <= aim < 1.0

  claim result.0 + result.1 == count
  claim @is_fair(result.0, weights.0) and @is_fair(result.1, weights.1)

  (first, first_rest) = @fair_count(weights.0)
  (second, second_rest) = @fair_count(weights.1)
  spare = count - first - second
  if spare == 0 { return (first, second) }
  if spare == 2 { return (first + 1, second + 1) }

  // These odds round each part up as often as its remainder says, over all the aims. If the
  // remainders make more than a dot, that allows for the times when there are two to spare.
  (first_lack, second_lack) = (@weight - first_rest, @weight - second_rest)
  odds = if first_rest < second_lack {
    (first_rest, second_rest)
  } else {
    (second_lack, first_lack)
  }

  if aim < Span.full().cut(odds) { (first + 1, second) } else { (first, second + 1) }
}

// Returns a weight's fair count, as its whole part and a remainder that's out of @weight.
fn Worth.fair_count(self, weight: Weight) -> (DotCount, Weight) {
  proved require weight * @dots < (max_dots + 1) * @weight

  claim result.0 * @weight + result.1 == weight * @dots and result.1 < @weight

  scaled = i128(weight) * @dots
  (DotCount(scaled / @weight), Weight(scaled % @weight))
}

// The count is less than one away from the weight over the worth. So it's that rounded down or up,
// and exactly that if it's whole.
pub spec fn Worth.is_fair(self, count: Int, weight: Int) -> Bool {
  (count - 1) * @weight < weight * @dots < (count + 1) * @weight
}

// No quarter loses a dot when its block gains one.
pub proof fn no_quarter_loses(
  worth: Worth,
  fewer: DotCount,
  more: DotCount,
  quad: Quad,
  aims: Aims,
) {
  require fewer <= more, quad.sum() <= Int.max_value(), aims.are_fractions()
  require worth.is_fair(fewer, quad.sum()), worth.is_fair(more, quad.sum())

  spec (before, after) = (worth.share_out(fewer, quad, aims), worth.share_out(more, quad, aims))
  claim before.top_left <= after.top_left and before.top_right <= after.top_right
  claim before.bottom_left <= after.bottom_left and before.bottom_right <= after.bottom_right

  weights = aims.turned(quad)
  (few, many) = (
    worth.divide(fewer, weights.columns(), aims.halves),
    worth.divide(more, weights.columns(), aims.halves),
  )

  // Neither half loses a dot, so neither part of a half does.
  no_part_loses(worth, fewer, more, weights.columns(), aims.halves)
  no_part_loses(worth, few.0, many.0, weights.column(false), aims.first)
  no_part_loses(worth, few.1, many.1, weights.column(true), aims.second)
}

proof fn no_part_loses(
  worth: Worth,
  fewer: DotCount,
  more: DotCount,
  weights: (Weight, Weight),
  aim: F64,
) {
  require fewer <= more, 0.0 <= aim < 1.0
  require worth.is_fair(fewer, weights.0 + weights.1), worth.is_fair(more, weights.0 + weights.1)

  spec (before, after) = (worth.divide(fewer, weights, aim), worth.divide(more, weights, aim))
  claim before.0 <= after.0 and before.1 <= after.1
}

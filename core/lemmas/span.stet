part of span

// Each part of a span is as long as its weight says.
proof fn cut_is_in_proportion(span: Span, first: Weight, second: Weight, is_second: Bool) {
  require 0 < first + second <= Int.max_value()

  spec part = span.part(span.cut((first, second)), is_second)
  spec weight = if is_second { second } else { first }
  claim (part.length() - span.length() * ratio(weight, first + second)).abs() <= 2e-15
}

// The column's share of the quad, times the corner's share of the column, is the corner's share.
internal proof fn corner_is_in_proportion(
  patch: Patch,
  quad: Quad,
  is_right: Bool,
  is_lower: Bool,
) {
  spec weight = if is_lower { quad.column(is_right).1 } else { quad.column(is_right).0 }

  require weight > 0, quad.sum() <= Int.max_value()

  claim (
    patch.corner(quad, is_right, is_lower).area() - patch.area() * ratio(weight, quad.sum())
  ).abs() <= 6e-15

  (left, right) = quad.columns()
  (top, bottom) = quad.column(is_right)
  corner = patch.corner(quad, is_right, is_lower)
  cut_is_in_proportion(patch.x, left, right, is_right)
  cut_is_in_proportion(patch.y, top, bottom, is_lower)
  sides_multiply(
    patch.x.length(),
    patch.y.length(),
    corner.x.length(),
    corner.y.length(),
    weight,
    top + bottom,
    quad.sum(),
  )
}

proof fn sides_multiply(
  x: F64,
  y: F64,
  new_x: F64,
  new_y: F64,
  weight: Int,
  column: Int,
  sum: Int,
) {
  require 0.0 <= x <= 1.0, 0.0 <= y <= 1.0, 0.0 <= new_x <= 1.0, 0.0 <= new_y <= 1.0
  require 0 < weight <= column <= sum <= Int.max_value()
  require (new_x - x * ratio(column, sum)).abs() <= 2e-15,
    (new_y - y * ratio(weight, column)).abs() <= 2e-15
  claim (new_x * new_y - x * y * ratio(weight, sum)).abs() <= 6e-15
}

proof fn ratios_multiply(weight: Int, middle: Int, whole: Int) {
  require 0 < weight <= middle <= whole <= Int.max_value()
  claim 0.0 <= ratio(weight, middle) <= 1.0
    and 0.0 <= ratio(middle, whole) <= 1.0
    and 0.0 <= ratio(weight, whole) <= 1.0
  claim (ratio(weight, middle) * ratio(middle, whole) - ratio(weight, whole)).abs() <= 1e-15
}

// A part has its share of a middle, which has its share of the whole.
internal proof fn shares_multiply(
  part: F64,
  middle: F64,
  whole: F64,
  weight: Int,
  sum: Int,
  total: Int,
  steps: Size,
) {
  require 0.0 <= part <= 1.0, 0.0 <= middle <= 1.0, 0.0 <= whole <= 1.0
  require 0 < weight <= sum <= total <= Int.max_value(), steps <= 1 << 48
  require (part - middle * ratio(weight, sum)).abs() <= 6e-15
  require (middle - whole * ratio(sum, total)).abs() <= F64(steps) * 1e-14
  claim (part - whole * ratio(weight, total)).abs() <= F64(steps + 1) * 1e-14

  errors_carry_over(
    part,
    middle,
    whole,
    ratio(weight, sum),
    ratio(sum, total),
    ratio(weight, total),
    F64(steps),
  )
}

proof fn errors_carry_over(
  part: F64,
  middle: F64,
  whole: F64,
  inner: F64,
  outer: F64,
  both: F64,
  steps: F64,
) {
  require 0.0 <= part <= 1.0, 0.0 <= middle <= 1.0, 0.0 <= whole <= 1.0, 0.0 <= steps <= 3e14
  require 0.0 <= inner <= 1.0,
    0.0 <= outer <= 1.0,
    0.0 <= both <= 1.0,
    (inner * outer - both).abs() <= 1e-15
  require (part - middle * inner).abs() <= 6e-15, (middle - whole * outer).abs() <= steps * 1e-14
  claim (part - whole * both).abs() <= (steps + 1.0) * 1e-14

  prove (middle * inner - whole * outer * inner).abs() <= steps * 1e-14 + 1.5e-15
}

internal proof fn part_gets_its_share(
  span: Span,
  first: Weight,
  second: Weight,
  is_second: Bool,
  total: Weight,
  cuts: Size,
) {
  require first + second <= total <= Int.max_value(),
    cuts <= 1 << 48,
    is_in_proportion(span, first + second, total, cuts)

  spec part = span.part(span.cut((first, second)), is_second)
  spec weight = if is_second { second } else { first }
  claim is_in_proportion(part, weight, total, cuts + 1)

  if weight == 0 { return }
  cut_is_in_proportion(span, first, second, is_second)
  ratios_multiply(weight, first + second, total)
  prove 1.0 * ratio(first + second, total) == ratio(first + second, total)
  prove 1.0 * ratio(weight, total) == ratio(weight, total)
  shares_multiply(part.length(), span.length(), 1.0, weight, first + second, total, cuts)
}

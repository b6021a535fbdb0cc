part of grid

// The rectangle is cut into four at column x and row y.
pub proof fn quarters_add_up(
  grid: Grid,
  left: Int,
  top: Int,
  right: Int,
  bottom: Int,
  x: Int,
  y: Int,
) {
  require left <= x <= right, top <= y <= bottom
  claim grid.sum_in(left, top, right, bottom)
    == grid.sum_in(left, top, x, y)
      + grid.sum_in(x, top, right, y)
      + grid.sum_in(left, y, x, bottom)
      + grid.sum_in(x, y, right, bottom)

  columns_add_up(grid, left, top, right, y, x)
  columns_add_up(grid, left, y, right, bottom, x)
}

proof fn columns_add_up(grid: Grid, left: Int, top: Int, right: Int, bottom: Int, cut: Int) {
  require left <= cut <= right
  claim grid.sum_in(left, top, right, bottom)
    == grid.sum_in(left, top, cut, bottom) + grid.sum_in(cut, top, right, bottom)
}

pub proof fn clipping_loses_nothing(grid: Grid, left: Int, top: Int, right: Int, bottom: Int) {
  spec x0 = max(left, 0)
  spec y0 = max(top, 0)
  spec x1 = min(right, grid.width)
  spec y1 = min(bottom, grid.height)
  claim grid.sum_in(left, top, right, bottom)
    == if x0 < x1 and y0 < y1 { grid.sum_in(x0, y0, x1, y1) } else { 0 }

  if x0 >= x1 or y0 >= y1 { return }

  columns_add_up(grid, left, y0, right, y1, x0)
  columns_add_up(grid, x0, y0, right, y1, x1)
  empty_sums_to_zero(grid, left, top, right, y0)
  empty_sums_to_zero(grid, left, y1, right, bottom)
  empty_sums_to_zero(grid, left, y0, x0, y1)
  empty_sums_to_zero(grid, x1, y0, right, y1)
}

proof fn empty_sums_to_zero(grid: Grid, left: Int, top: Int, right: Int, bottom: Int) {
  require max(left, 0) >= min(right, grid.width) or max(top, 0) >= min(bottom, grid.height)
  claim grid.sum_in(left, top, right, bottom) == 0

  prove every row in top..bottom { grid.sum_along(row, left, right) == 0 }
}

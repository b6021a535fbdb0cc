part of grid

// The rectangle is cut into four at column x and row y.
pub proof fn quarters_add_up(
  grid: Grid,
  left: Int,
  top: Int,
  right: Int,
  bottom: Int,
  x: Int,
  y: Int,
) {
  require left <= x <= right, top <= y <= bottom
  claim grid.sum_in(left, top, right, bottom)
    == grid.sum_in(left, top, x, y)
      + grid.sum_in(x, top, right, y)
      + grid.sum_in(left, y, x, bottom)
      + grid.sum_in(x, y, right, bottom)

  columns_add_up(grid, left, top, right, y, x)
  columns_add_up(grid, left, y, right, bottom, x)
}

proof fn columns_add_up(grid: Grid, left: Int, top: Int, right: Int, bottom: Int, cut: Int) {
  require left <= cut <= right
  claim grid.sum_in(left, top, right, bottom)
    == grid.sum_in(left, top, cut, bottom) + grid.sum_in(cut, top, right, bottom)
}

pub proof fn clipping_loses_nothing(grid: Grid, left: Int, top: Int, right: Int, bottom: Int) {
  spec x0 = max(left, 0)
  spec y0 = max(top, 0)
  spec x1 = min(right, grid.width)
  spec y1 = min(bottom, grid.height)
  claim grid.sum_in(left, top, right, bottom)
    == if x0 < x1 and y0 < y1 { grid.sum_in(x0, y0, x1, y1) } else { 0 }

  if x0 >= x1 or y0 >= y1 { return }

  columns_add_up(grid, left, y0, right, y1, x0)
  columns_add_up(grid, x0, y0, right, y1, x1)
  empty_sums_to_zero(grid, left, top, right, y0)
  empty_sums_to_zero(grid, left, y1, right, bottom)
  empty_sums_to_zero(grid, left, y0, x0, y1)
  empty_sums_to_zero(grid, x1, y0, right, y1)
}

proof fn empty_sums_to_zero(grid: Grid, left: Int, top: Int, right: Int, bottom: Int) {
  require max(left, 0) >= min(right, grid.width) or max(top, 0) >= min(bottom, grid.height)
  claim grid.sum_in(left, top, right, bottom) == 0

  prove every row in top..bottom { grid.sum_along(row, left, right) == 0 }
}

proof fn rows_add_up(grid: Grid, rows: Size) {
  require rows <= grid.height
  claim grid.sum_in(0, 0, grid.width, rows) == grid.weights[..rows * grid.width].sum()

  if rows == 0 { return }
  rows_add_up(grid, rows - 1)
  row_adds_up(grid, rows - 1, grid.width)
}

proof fn row_adds_up(grid: Grid, row: Size, columns: Size) {
  require row < grid.height, columns <= grid.width

  spec start = row * grid.width
  claim grid.weights[..start].sum() + grid.sum_along(row, 0, columns)
    == grid.weights[..start + columns].sum()

  if columns > 0 { row_adds_up(grid, row, columns - 1) }
}

proof fn halving_keeps_total(below: Grid, above: Grid) {
  require above.is_above(below)
  claim above.total() == below.total()

  halving_keeps_rows(below, above, above.height)
  clipping_loses_nothing(below, 0, 0, 2 * above.width, 2 * above.height)
}

proof fn halving_keeps_rows(below: Grid, above: Grid, rows: Size) {
  require above.is_above(below), rows <= above.height
  claim above.sum_in(0, 0, above.width, rows) == below.sum_in(0, 0, 2 * above.width, 2 * rows)

  if rows == 0 { return }
  halving_keeps_rows(below, above, rows - 1)
  halving_keeps_row(below, above, rows - 1, above.width)
}

proof fn halving_keeps_row(below: Grid, above: Grid, row: Size, columns: Size) {
  require above.is_above(below), row < above.height, columns <= above.width
  claim above.sum_along(row, 0, columns)
    == below.sum_along(2 * row, 0, 2 * columns) + below.sum_along(2 * row + 1, 0, 2 * columns)

  if columns > 0 { halving_keeps_row(below, above, row, columns - 1) }
}

proof fn quad_is_part_of_total(grid: Grid, column: Size, row: Size) {
  require 2 * column < grid.width, 2 * row < grid.height
  claim grid.sum_under(column, row) <= grid.total()

  (left, top, right, bottom) = (2 * column, 2 * row, grid.width + 1, grid.height + 1)
  clipping_loses_nothing(grid, 0, 0, right, bottom)
  quarters_add_up(grid, 0, 0, right, bottom, left, top)
  quarters_add_up(grid, left, top, right, bottom, left + 2, top + 2)
  prove grid.sum_in(left, top, left + 2, top + 2) == grid.sum_under(column, row)
}

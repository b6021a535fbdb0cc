part of grid

pub proof fn quarters_add_up(grid: Grid, left: Int, top: Int, half: Int) {
  require half >= 0

  spec x = left + half
  spec y = top + half
  claim grid.sum_in(left, top, x + half, y + half)
    == grid.sum_in(left, top, x, y)
      + grid.sum_in(x, top, x + half, y)
      + grid.sum_in(left, y, x, y + half)
      + grid.sum_in(x, y, x + half, y + half)

  rows_add_up(grid, left, top, x + half, y + half, y)
  columns_add_up(grid, left, top, x + half, y, x)
  columns_add_up(grid, left, y, x + half, y + half, x)
}

proof fn rows_add_up(grid: Grid, left: Int, top: Int, right: Int, bottom: Int, cut: Int) {
  require top <= cut <= bottom
  claim grid.sum_in(left, top, right, bottom)
    == grid.sum_in(left, top, right, cut) + grid.sum_in(left, cut, right, bottom)
}

proof fn columns_add_up(grid: Grid, left: Int, top: Int, right: Int, bottom: Int, cut: Int) {
  require left <= cut <= right
  claim grid.sum_in(left, top, right, bottom)
    == grid.sum_in(left, top, cut, bottom) + grid.sum_in(cut, top, right, bottom)
}

pub proof fn nothing_past_the_edges(grid: Grid, right: Int, bottom: Int) {
  require right >= grid.width, bottom >= grid.height
  claim grid.sum_in(0, 0, right, bottom) == grid.sum_in(0, 0, grid.width, grid.height)

  rows_add_up(grid, 0, 0, right, bottom, grid.height)
  columns_add_up(grid, 0, 0, right, grid.height, grid.width)
  empty_sums_to_zero(grid, 0, grid.height, right, bottom)
  empty_sums_to_zero(grid, grid.width, 0, right, grid.height)
}

proof fn empty_sums_to_zero(grid: Grid, left: Int, top: Int, right: Int, bottom: Int) {
  require left >= grid.width or top >= grid.height
  claim grid.sum_in(left, top, right, bottom) == 0

  prove every row in top..bottom { grid.sum_along(row, left, right) == 0 }
}

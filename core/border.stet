// Limits one level of a pyramid to a rectangle.
//
// A block that lies wholly inside the rectangle keeps the map's subtotal, and one outside has none.
// Only those along its edges need subtotals of their own, so a region costs as much as its
// perimeter, and not its area.
import ./geometry { Rect, max_side }
import ./grid { Grid }
import ./weights { Quad, Weight }

pub type Border {
  // The blocks of this level that overlap the rectangle.
  pub readonly blocks: Rect,
  top: List<Weight>,
  bottom: List<Weight>,
  left: List<Weight>,
  right: List<Weight>,
}
  claim 0 <= @blocks.left < @blocks.right <= max_side
    and 0 <= @blocks.top < @blocks.bottom <= max_side
  claim @top.size == @blocks.right - @blocks.left and @bottom.size == @top.size
  claim @left.size == @blocks.bottom - @blocks.top and @right.size == @left.size

// Builds the border of level 0.
pub fn Border.of_cells(cells: Grid, rect: Rect) -> Border {
  require 0 <= rect.left < rect.right <= cells.width, 0 <= rect.top < rect.bottom <= cells.height

  claim result.blocks == rect and result.shows(cells)

  border_by(rect, (column, row) => cells.at(column, row))
}

// Builds the border of the next level up. In this and the other methods, the grid is the level that
// the border belongs to.
pub fn Border.halved(self, grid: Grid) -> Border {
  proved require @is_part_of(grid)
  proved require every column: Int {
    every row: Int { grid.sum_under(column, row) <= Int.max_value() }
  }

  claim every above: Grid {
    if above.is_above(grid) {
      result.is_above(above, self, grid) and result.is_part_of(above)
    }
  }

  blocks = Rect {
    left: @blocks.left / 2,
    top: @blocks.top / 2,
    right: (@blocks.right + 1) / 2,
    bottom: (@blocks.bottom + 1) / 2,
  }

  border_by(blocks, (column, row) => @quad(grid, column, row).total())
}

inline fn border_by(blocks: Rect, subtotal: fn(Int, Int) -> Weight) -> Border {
  require 0 <= blocks.left < blocks.right <= max_side, 0 <= blocks.top < blocks.bottom <= max_side

  Rect { left, top, right, bottom } = blocks
  Border {
    blocks,
    top: List.filled_by(right - left, i => subtotal(left + i, top)),
    bottom: List.filled_by(right - left, i => subtotal(left + i, bottom - 1)),
    left: List.filled_by(bottom - top, i => subtotal(left, top + i)),
    right: List.filled_by(bottom - top, i => subtotal(right - 1, top + i)),
  }
}

// Returns the weight of the part of a block that's inside the rectangle.
pub fn Border.at(self, grid: Grid, column: Int, row: Int) -> Weight {
  claim result == @weight_at(grid, column, row)

  if not @blocks.has(column, row) { return 0 }
  if row == @blocks.top { return @top[column - @blocks.left] }
  if row == @blocks.bottom - 1 { return @bottom[column - @blocks.left] }
  if column == @blocks.left { return @left[row - @blocks.top] }
  if column == @blocks.right - 1 { return @right[row - @blocks.top] }
  grid.at(column, row)
}

// Returns the weights inside the rectangle that lie under one block of the next level up.
pub fn Border.quad(self, grid: Grid, column: Int, row: Int) -> Quad {
  require 0 <= column < max_side, 0 <= row < max_side

  Quad {
    top_left: @at(grid, 2 * column, 2 * row),
    top_right: @at(grid, 2 * column + 1, 2 * row),
    bottom_left: @at(grid, 2 * column, 2 * row + 1),
    bottom_right: @at(grid, 2 * column + 1, 2 * row + 1),
  }
}

// The claims are written in terms of these definitions, which are never compiled.

pub spec fn Border.weight_at(self, grid: Grid, column: Int, row: Int) -> Int {
  claim result >= 0

  Rect { left, top, right, bottom } = @blocks
  if not (left <= column < right and top <= row < bottom) { return 0 }
  if row == top { return @top[column - left] }
  if row == bottom - 1 { return @bottom[column - left] }
  if column == left { return @left[row - top] }
  if column == right - 1 { return @right[row - top] }
  grid.weight_at(column, row)
}

pub spec fn Border.sum_under(self, grid: Grid, column: Int, row: Int) -> Int {
  @weight_at(grid, 2 * column, 2 * row)
    + @weight_at(grid, 2 * column + 1, 2 * row)
    + @weight_at(grid, 2 * column, 2 * row + 1)
    + @weight_at(grid, 2 * column + 1, 2 * row + 1)
}

// Each cell inside the rectangle has its own weight.
pub spec fn Border.shows(self, cells: Grid) -> Bool {
  every row in @blocks.top..@blocks.bottom {
    every column in @blocks.left..@blocks.right {
      @weight_at(cells, column, row) == cells.weight_at(column, row)
    }
  }
}

// No block has more weight inside the rectangle than it has in all.
pub spec fn Border.is_part_of(self, grid: Grid) -> Bool {
  every row in @blocks.top..@blocks.bottom {
    every column in @blocks.left..@blocks.right {
      @weight_at(grid, column, row) <= grid.weight_at(column, row)
    }
  }
}

pub spec fn Border.is_half_of(self, below: Border) -> Bool {
  @blocks.left == below.blocks.left / 2
    and @blocks.right == (below.blocks.right + 1) / 2
    and @blocks.top == below.blocks.top / 2
    and @blocks.bottom == (below.blocks.bottom + 1) / 2
}

pub spec fn Border.is_above(self, grid: Grid, below: Border, grid_below: Grid) -> Bool {
  @is_half_of(below) and every row in @blocks.top..@blocks.bottom {
    every column in @blocks.left..@blocks.right {
      @weight_at(grid, column, row) == below.sum_under(grid_below, column, row)
    }
  }
}

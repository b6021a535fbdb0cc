// Limits one level of a pyramid to a rectangle.
//
// A block that lies wholly inside the rectangle keeps the map's subtotal, and one outside has none.
// Only those along its edges need subtotals of their own, so a region costs as much as its
// perimeter, and not its area.
import ./geometry { Rect }
import ./grid { Grid }
import ./weights { Quad, Weight }

pub type Border {
  // The blocks of this level that overlap the rectangle.
  blocks: Rect,
  top: List<Weight>,
  bottom: List<Weight>,
  left: List<Weight>,
  right: List<Weight>,
}

// Builds the border of level 0, for a rectangle that's on the map and isn't empty.
pub fn Border.of_cells(cells: Grid, rect: Rect) -> Border {
  border_by(rect, (column, row) => cells.at(column, row))
}

// Builds the border of the next level up. In this and the other methods, the grid is the level that
// the border belongs to.
pub fn Border.halved(self, grid: Grid) -> Border {
  blocks = Rect {
    left: @blocks.left / 2,
    top: @blocks.top / 2,
    right: (@blocks.right + 1) / 2,
    bottom: (@blocks.bottom + 1) / 2,
  }

  border_by(blocks, (column, row) => @quad(grid, column, row).total())
}

fn border_by(blocks: Rect, subtotal: fn(Int, Int) -> Weight) -> Border {
  Rect { left, top, right, bottom } = blocks
  Border {
    blocks,
    top: List.filled_by(right - left, i => subtotal(left + i, top)),
    bottom: List.filled_by(right - left, i => subtotal(left + i, bottom - 1)),
    left: List.filled_by(bottom - top, i => subtotal(left, top + i)),
    right: List.filled_by(bottom - top, i => subtotal(right - 1, top + i)),
  }
}

// Returns the weight of the part of a block that's inside the rectangle.
pub fn Border.at(self, grid: Grid, column: Int, row: Int) -> Weight {
  if not @blocks.has(column, row) { return 0 }
  if row == @blocks.top { return @top[column - @blocks.left] }
  if row == @blocks.bottom - 1 { return @bottom[column - @blocks.left] }
  if column == @blocks.left { return @left[row - @blocks.top] }
  if column == @blocks.right - 1 { return @right[row - @blocks.top] }
  grid.at(column, row)
}

// Returns the weights inside the rectangle that lie under one block of the next level up.
pub fn Border.quad(self, grid: Grid, column: Int, row: Int) -> Quad {
  Quad {
    top_left: @at(grid, 2 * column, 2 * row),
    top_right: @at(grid, 2 * column + 1, 2 * row),
    bottom_left: @at(grid, 2 * column, 2 * row + 1),
    bottom_right: @at(grid, 2 * column + 1, 2 * row + 1),
  }
}

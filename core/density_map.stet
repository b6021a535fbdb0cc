import ./axis
import ./geometry { Cell, Point, Side }
import ./grid { Grid }
import ./problem { Problem }
import ./weights { Weight, checked_total }

// A grid of weights with a pyramid of subtotals above it. Level 0 is the cells, a block of level n
// covers 2^n cells by 2^n, and the top level is one block that covers them all.
pub type DensityMap { internal readonly levels: List<Grid> } where levels.size >= 1

// Builds a map from its weights, which go row by row from the top left. They may all be zero.
pub fn DensityMap.new(width: Int, height: Int, weights: [Int]) -> DensityMap fails Problem {
  columns = Side.of(width) else fail :bad_size(width, height)
  rows = Side.of(height) else fail :bad_size(width, height)
  if weights.size != i128(columns) * rows { fail :wrong_count(weights.size) }

  // No subtotal is more than the total, so none of them can overflow if it fits.
  _ = checked_total(weights)

  var levels = List<Grid>(), grid = Grid(columns, rows, weights.map(weight => Weight(weight)))
  while grid.width > 1 or grid.height > 1 {
    above = grid.halved()
    levels.push(grid)
    grid = above
  }

  levels.push(grid)
  DensityMap { levels }
}

pub fn DensityMap.width(self) -> Side { @levels[0].width }
pub fn DensityMap.height(self) -> Side { @levels[0].height }
pub fn DensityMap.top_level(self) -> Size { @levels.size - 1 }
pub fn DensityMap.total(self) -> Weight { @levels[@top_level()].at(0, 0) }

// Returns the most that either coordinate of an input can change if it's warped and mapped back.
pub fn DensityMap.tolerance(self) -> F64 { axis.tolerance(max(@width(), @height())) }

// Returns the cell that a position is in.
pub fn DensityMap.cell_at(self, position: Point) -> Cell fails Problem {
  if not position.is_in_square() { fail :off_square(position) }
  Cell { column: axis.index_at(position.x, @width()), row: axis.index_at(position.y, @height()) }
}

// Returns a cell's weight, or none if the cell isn't on the map.
pub fn DensityMap.weight(self, cell: Cell) -> Weight? { @subtotal(0, cell) }

// Returns the sum of the cells in one block of a level, or none if there's no such block.
pub fn DensityMap.subtotal(self, level: Int, block: Cell) -> Weight? {
  grid = try @levels.get(level)
  if grid.has(block.column, block.row) { grid.at(block.column, block.row) } else { none }
}

// Changes one cell's weight, and the one subtotal above it in each level.
pub fn DensityMap.set(edit self, cell: Cell, weight: Int) fails Problem {
  previous = @weight(cell) else fail :cell_off_map(cell)
  _ = checked_total([@total() - previous, weight])

  var column = cell.column, row = cell.row
  @levels[0].set(column, row, weight)
  for level in 1..@levels.size {
    (column, row) = (column / 2, row / 2)
    subtotal = @levels[level - 1].quad(column, row).total()
    @levels[level].set(column, row, subtotal)
  }
}

part lemmas/density_map

import ./axis
import ./geometry { Cell, Ground, Point, Rect, Side, max_halvings, max_side }
import ./grid { Grid, clipping_loses_nothing, quarters_add_up }
import ./lattice { Lattice }
import ./problem { Problem }
import ./weights { Weight, checked_total }

// A grid of weights with a pyramid of subtotals above it. Level 0 is the cells, a block of level n
// covers 2^n cells by 2^n, and the top level is one block that covers them all.
pub type DensityMap {
  internal readonly levels: List<Grid>,
  // Dots are evenly spread on this. Unless the map was merged, its cells are the squares.
  internal readonly ground: Ground,
  // This follows from the ground and the size. Finding it takes a search, and every block of a dot
  // map needs it, so it's kept.
  internal readonly lattice: Lattice,
} where levels.size >= 1
  claim identical(@lattice, Lattice(@ground, @levels[0].width, @levels[0].height))
  claim @levels.size <= max_halvings + 1
  claim every level in 1..@levels.size { @levels[level].is_above(@levels[level - 1]) }
  claim @levels[@levels.size - 1].width == 1 and @levels[@levels.size - 1].height == 1

// Builds a map from its weights, which go row by row from the top left. They may all be zero.
pub fn DensityMap.new(width: Int, height: Int, weights: [Int]) -> DensityMap fails Problem {
  claim terminates
  claim succeeds
    == (1 <= width <= max_side
      and 1 <= height <= max_side
      and weights.size == width * height
      and weights.all(weight => weight >= 0)
      and weights.sum() <= Int.max_value())

  claim if succeeds {
    result.width() == width and result.height() == height and every row in 0..height {
      every column in 0..width {
        result.weight(Cell { column, row }) == weights[row * width + column]
      }
    }
  }

  claim if succeeds { result.total() == weights.sum() }
  claim if succeeds {
    result.ground.width == width and result.ground.height == height
  }

  columns = Side.of(width) else fail :bad_size(width, height)
  rows = Side.of(height) else fail :bad_size(width, height)
  if weights.size != i128(columns) * rows { fail :wrong_count(weights.size) }

  // No subtotal is more than the total, so none of them can overflow if it fits.
  _ = checked_total(weights)

  var levels = List<Grid>(), grid = Grid(columns, rows, weights.map(weight => Weight(weight)))
  spec cells = grid
  while grid.width > 1 or grid.height > 1 {
    decreases grid.width + grid.height
    invariant levels.size <= max_halvings
      and max(grid.width, grid.height) <= 1 << (max_halvings - levels.size)
    invariant every i in 1..levels.size { levels[i].is_above(levels[i - 1]) }
    invariant if levels.size > 0 { grid.is_above(levels[levels.size - 1]) }
    invariant identical(if levels.size > 0 { levels[0] } else { grid }, cells)

    // Every level has the same total.
    invariant grid.total() <= Int.max_value()

    above = grid.halved()
    levels.push(grid)
    grid = above
  }

  levels.push(grid)
  ground = Ground { width: columns, height: rows }
  DensityMap { levels, ground, lattice: Lattice(ground, columns, rows) }
}

// Returns the same map, stretched to cover another ground.
internal fn DensityMap.covering(take self, ground: Ground) -> DensityMap {
  claim identical(result.levels, old @levels) and result.ground == ground

  lattice = Lattice(ground, @width(), @height())
  DensityMap { levels: take @levels, ground, lattice }
}

pub fn DensityMap.width(self) -> Side { @levels[0].width }
pub fn DensityMap.height(self) -> Side { @levels[0].height }

// Returns the level whose one block covers the whole map.
pub fn DensityMap.top_level(self) -> Size {
  claim max(@width(), @height()) <= 1 << result by { covers_the_cells(self, result) }

  @levels.size - 1
}

pub fn DensityMap.total(self) -> Weight {
  claim result == @levels[0].sum_in(0, 0, @width(), @height()) by { total_is_exact(self) }

  @levels[@top_level()].at(0, 0)
}

// Returns the most that either coordinate of an input can change if it's warped and mapped back.
pub fn DensityMap.tolerance(self) -> F64 {
  // Other claims are stated in terms of this limit, so it mustn't grow unnoticed.
  claim result == 1e-14 * F64(max(@width(), @height()))

  axis.tolerance(max(@width(), @height()))
}

// Returns the cell that a position is in.
pub fn DensityMap.cell_at(self, position: Point) -> Cell fails Problem {
  claim succeeds == (0.0 <= position.x <= 1.0 and 0.0 <= position.y <= 1.0)
  claim if succeeds {
    axis.is_in_cell(position.x, result.column, @width())
      and axis.is_in_cell(position.y, result.row, @height())
  }

  if not position.is_in_square() { fail :off_square(position) }
  Cell { column: axis.index_at(position.x, @width()), row: axis.index_at(position.y, @height()) }
}

// Returns a cell's weight, or none if the cell isn't on the map.
pub fn DensityMap.weight(self, cell: Cell) -> Weight? {
  claim (result is not none) == (0 <= cell.column < @width() and 0 <= cell.row < @height())
  claim if result is some(weight) { weight == @levels[0].weight_at(cell.column, cell.row) }

  @subtotal(0, cell)
}

// Returns the sum of the cells in one block of a level, or none if there's no such block.
pub fn DensityMap.subtotal(self, level: Int, block: Cell) -> Weight? {
  claim (result is not none) == @has_block(level, block) by {
    if 0 <= level < @levels.size { has_the_blocks_that_start_on_it(self, level, block) }
  }

  claim if result is some(subtotal) {
    subtotal == @sum_of_block(level, block.column, block.row)
  } by {
    if result is not none { subtotal_is_exact(self, level, block.column, block.row) }
  }

  grid = try @levels.get(level)
  if grid.has(block.column, block.row) { grid.at(block.column, block.row) } else { none }
}

// Changes one cell's weight, and the one subtotal above it in each level.
pub fn DensityMap.set(edit self, cell: Cell, weight: Int) fails Problem {
  claim succeeds
    == ((old self).weight(cell) is some(before)
      and weight >= 0
      and (old self).total() - before + weight <= Int.max_value())

  claim if succeeds { @weight(cell) == weight } else { identical(self, old self) }
  claim every other: Cell { other == cell or @weight(other) == (old self).weight(other) }
  claim @has_the_size_and_ground_of(old self)

  previous = @weight(cell) else fail :cell_off_map(cell)
  _ = checked_total([@total() - previous, weight])

  var column = cell.column, row = cell.row
  @levels[0].set(column, row, weight)
  for level in 1..@levels.size {
    invariant @levels.size == old @levels.size and @levels[level - 1].has(column, row)
    invariant every i in level..@levels.size { identical(@levels[i], old @levels[i]) }
    invariant every i in 1..level { @levels[i].is_above(@levels[i - 1]) }
    invariant @levels[level - 1].differs_only_at(old @levels[level - 1], column, row)
    invariant @levels[level - 1].weight_at(column, row)
      == (old self).levels[level - 1].weight_at(column, row) - previous + weight

    (column, row) = (column / 2, row / 2)
    proof fits_in_total(old self, level, column, row)
    prove @levels[level - 1].sum_under(column, row)
      == (old self).levels[level].weight_at(column, row) - previous + weight
    subtotal = @levels[level - 1].quad(column, row).total()
    @levels[level].set(column, row, subtotal)
  }
}

pub spec fn DensityMap.has_the_size_and_ground_of(self, other: DensityMap) -> Bool {
  @width() == other.width()
    and @height() == other.height()
    and @top_level() == other.top_level()
    and @ground == other.ground
}

// This older name is kept only because a caller's claims may use it.
pub spec fn DensityMap.has_the_shape_of(self, other: DensityMap) -> Bool {
  @has_the_size_and_ground_of(other)
}

// The level is in the pyramid, and the block's first cell is on the map.
pub spec fn DensityMap.has_block(self, level: Int, block: Cell) -> Bool {
  0 <= level <= @top_level()
    and 0 <= block.column * (1 << level) < @width()
    and 0 <= block.row * (1 << level) < @height()
}

// The sum of the cells in a rectangle, added up one by one.
pub spec fn DensityMap.sum_in(self, rect: Rect) -> Int {
  @levels[0].sum_in(rect.left, rect.top, rect.right, rect.bottom)
}

// The sum of the cells that a block covers, added up one by one.
pub spec fn DensityMap.sum_of_block(self, level: Size, column: Int, row: Int) -> Int {
  size = 1 << level
  @levels[0].sum_in(column * size, row * size, (column + 1) * size, (row + 1) * size)
}

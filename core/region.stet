import ./axis
import ./density_map { DensityMap }
import ./geometry { Cell, Point }
import ./problem { Problem }
import ./span { Patch, checked_input }
import ./weights { Weight }

// The cells of a map that points may land in. It always has some weight. It borrows the map, so
// make a new one after an edit.
pub type Region { map: read DensityMap }

// Where a point landed. The density is per unit of area in the unit square, so it's 1 all over a
// map whose weights are equal.
pub data Sample { position: Point, cell: Cell, density: F64 }

// Returns the region that has all of a map's cells. It takes no time or memory to make.
pub fn Region.whole(map: DensityMap) -> Region fails Problem {
  if map.total() == 0 { fail :weightless }
  Region { map }
}

pub fn Region.total(self) -> Weight { @map.total() }

// Steers a point of the unit square down the pyramid to a position on the map.
pub fn Region.warp(self, input: Point) -> Sample fails Problem {
  point = checked_input(input)
  var patch = Patch.full(), column = 0, row = 0
  for level in reverse 0..@map.top_level() {
    quad = @map.levels[level].quad(column, row)
    is_right = point.x >= patch.x.cut(quad.columns())
    is_lower = point.y >= patch.y.cut(quad.column(is_right))
    patch = patch.corner(quad, is_right, is_lower)
    (column, row) = (2 * column + Int(is_right), 2 * row + Int(is_lower))
  }

  cell = Cell { column, row }
  position = Point {
    x: axis.position_in(column, patch.x.fraction_at(point.x), @map.width()),
    y: axis.position_in(row, patch.y.fraction_at(point.y), @map.height()),
  }

  Sample { position, cell, density: @density_in(cell) }
}

// Returns the input that warps to a position. It refuses a position where no point can land.
pub fn Region.unwarp(self, position: Point) -> Point fails Problem {
  cell = @map.cell_at(position)
  if @map.levels[0].at(cell.column, cell.row) == 0 { fail :unreachable(cell) }

  var patch = Patch.full()
  for level in reverse 0..@map.top_level() {
    (column, row) = (cell.column >> level, cell.row >> level)
    patch =
      patch.corner(@map.levels[level].quad(column / 2, row / 2), column % 2 == 1, row % 2 == 1)
  }

  Point {
    x: patch.x.at(axis.fraction_at(position.x, @map.width())),
    y: patch.y.at(axis.fraction_at(position.y, @map.height())),
  }
}

// Returns the density of warped points at a position, which is 0 where none can land.
pub fn Region.density(self, position: Point) -> F64 fails Problem {
  @density_in(@map.cell_at(position))
}

fn Region.density_in(self, cell: Cell) -> F64 {
  weight = @map.levels[0].at(cell.column, cell.row)
  F64(weight) / F64(@total()) * F64(@map.width()) * F64(@map.height())
}

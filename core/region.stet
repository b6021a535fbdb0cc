// Makes regions, and reads their weights. Each thing that a region can do has a part of its own.
part batch, density, dots, snapping, unwarp, warp
part laws/dots, laws/region, lemmas/dot_edits, lemmas/dots, lemmas/region

import ./axis
import ./border { Border }
import ./density_map { DensityMap, covers_the_cells }
import ./descent { Descent }
import ./geometry { Cell, Picture, Pixel, Point, Rect, Side, max_picture_side, max_side }
import ./grid { clipping_loses_nothing, quarters_add_up }
import ./lemmas/sums { goes_by_rows }
import ./pattern
import ./pixel_axis { is_middle, is_pixel_for, pixel_for, pixel_middle_is_in_cell }
import ./problem { Problem }
import ./span { Patch, Span, checked_input, corner_is_in_proportion, ratio, shares_multiply }
import ./weights { Quad, Weight }
import ./worth { DotCount, Worth, max_dots, no_quarter_loses }

// The cells of a map that points may land in. It always has some weight. It borrows the map, so
// make a new one after an edit.
pub type Region {
  pub readonly map: read DensityMap,
  // This is the part of the requested rectangle that's on the map.
  pub readonly rect: Rect,
  // There's one for each of the map's levels, or none at all if the region is the whole map.
  borders: List<Border>,
  // The sum of the region's cells.
  pub readonly total: Weight,
}
  claim limits_to(@map, @borders, @rect)
  claim @total > 0 and @total == weight_at(@map, @borders, @map.levels.size - 1, 0, 0)

// Returns the region that has all of a map's cells. It takes no time or memory to make.
pub fn Region.whole(map: DensityMap) -> Region fails Problem {
  spec every_cell = Rect { left: 0, top: 0, right: map.width(), bottom: map.height() }
  claim succeeds == (map.sum_in(every_cell) > 0)
  claim if succeeds {
    identical(result.map, map)
      and result.rect == every_cell
      and result.total == map.sum_in(every_cell)
  }

  if map.total() == 0 { fail :weightless }
  rect = Rect { left: 0, top: 0, right: map.width(), bottom: map.height() }
  Region { map, rect, borders: [], total: map.total() }
}

// Returns the region that has those of a map's cells that are inside a rectangle. Making it takes
// time and memory in proportion to the rectangle's perimeter.
pub fn Region.within(map: DensityMap, rect: Rect) -> Region fails Problem {
  claim succeeds == (map.sum_in(rect) > 0)
  claim if succeeds {
    identical(result.map, map) and result.total == map.sum_in(rect)
  }

  claim if succeeds {
    every cell: Cell {
      result.rect.has(cell.column, cell.row)
        == (rect.has(cell.column, cell.row) and map.weight(cell) is not none)
    }
  }

  proof clipping_loses_nothing(map.levels[0], rect.left, rect.top, rect.right, rect.bottom)
  cells = Rect {
    left: max(rect.left, 0),
    top: max(rect.top, 0),
    right: min(rect.right, map.width()),
    bottom: min(rect.bottom, map.height()),
  }

  if cells.left >= cells.right or cells.top >= cells.bottom { fail :weightless }

  top = map.top_level()
  var borders: List<Border> = [Border.of_cells(map.levels[0], cells)]
  for level in 0..top {
    invariant borders.size == level + 1 and are_stacked(map, borders, cells)
    invariant borders[level].is_part_of(map.levels[level])

    prove map.levels[level + 1].is_above(map.levels[level])

    borders.push(borders[level].halved(map.levels[level]))
  }

  proof top_is_exact(map, borders, cells)
  total = borders[top].at(map.levels[top], 0, 0)
  if total == 0 { fail :weightless }
  Region { map, rect: cells, borders, total }
}

// A cell that's outside the region has no weight in it.
fn Region.weight(self, cell: Cell) -> Weight {
  cells = @map.levels[0]
  border = @borders.first() else return cells.at(cell.column, cell.row)
  border.at(cells, cell.column, cell.row)
}

// Returns the region's weights in a level that lie under one block of the next level up.
fn Region.quad(self, level: Int, column: Int, row: Int) -> Quad {
  require 0 <= level < @map.top_level(), 0 <= column < max_side, 0 <= row < max_side

  claim result.top_left == weight_at(@map, @borders, level, 2 * column, 2 * row)
  claim result.top_right == weight_at(@map, @borders, level, 2 * column + 1, 2 * row)
  claim result.bottom_left == weight_at(@map, @borders, level, 2 * column, 2 * row + 1)
  claim result.bottom_right == weight_at(@map, @borders, level, 2 * column + 1, 2 * row + 1)
  claim result.sum() == weight_at(@map, @borders, level + 1, column, row) by {
    quad_adds_up(@map, @borders, @rect, level, column, row)
  }

  grid = @map.levels[level]
  if @borders.is_empty() { grid.quad(column, row) } else { @borders[level].quad(grid, column, row) }
}

// The claims are written in terms of these definitions, which are never compiled.

// The position is inside the cell, which has some weight and is inside the rectangle.
pub spec fn Region.allows(self, position: Point, cell: Cell) -> Bool {
  axis.is_inside(position.x, cell.column, @map.width())
    and axis.is_inside(position.y, cell.row, @map.height())
    and @map.levels[0].weight_at(cell.column, cell.row) > 0
    and @rect.has(cell.column, cell.row)
}

// The weight of the part of a block that's inside a region.
spec fn weight_at(map: DensityMap, borders: [Border], level: Int, column: Int, row: Int) -> Int {
  claim result >= 0

  grid = map.levels.get(level) else return 0
  border = borders.get(level) else return grid.weight_at(column, row)
  border.weight_at(grid, column, row)
}

spec fn limits_to(map: DensityMap, borders: [Border], rect: Rect) -> Bool {
  cells = map.levels[0]
  if borders.size == 0 {
    rect.left == 0 and rect.top == 0 and rect.right == cells.width and rect.bottom == cells.height
  } else {
    borders.size == map.levels.size
      and rect.right <= cells.width
      and rect.bottom <= cells.height
      and are_stacked(map, borders, rect)
  }
}

spec fn are_stacked(map: DensityMap, borders: [Border], rect: Rect) -> Bool {
  1 <= borders.size <= map.levels.size
    and borders[0].blocks == rect
    and borders[0].shows(map.levels[0])
    and every level in 1..borders.size {
      borders[level].is_above(map.levels[level], borders[level - 1], map.levels[level - 1])
    }
}

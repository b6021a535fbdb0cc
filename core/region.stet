part dots, laws/dots, laws/region, lemmas/dot_edits, lemmas/dots, lemmas/region, snapping

import ./axis
import ./border { Border }
import ./density_map { DensityMap, covers_the_cells }
import ./descent { Descent }
import ./geometry { Cell, Picture, Pixel, Point, Rect, Side, max_picture_side, max_side }
import ./grid { clipping_loses_nothing, quarters_add_up }
import ./lemmas/sums { goes_by_rows }
import ./pattern
import ./pixel_axis { is_middle, is_pixel_for, pixel_for, pixel_middle_is_in_cell }
import ./problem { Problem }
import ./span { Patch, Span, checked_input, corner_is_fair, ratio, shares_multiply }
import ./weights { Quad, Weight }
import ./worth { DotCount, Worth, max_dots, no_quarter_loses }

// The cells of a map that points may land in. It always has some weight. It borrows the map, so
// make a new one after an edit.
pub type Region {
  pub readonly map: read DensityMap,
  // This is the part of the requested rectangle that's on the map.
  pub readonly rect: Rect,
  // There's one for each of the map's levels, or none at all if the region is the whole map.
  borders: List<Border>,
  // The sum of the region's cells.
  pub readonly total: Weight,
}
  claim limits_to(@map, @borders, @rect)
  claim @total > 0 and @total == weight_at(@map, @borders, @map.levels.size - 1, 0, 0)

// Where a point landed. The density is per unit of area in the unit square, so it's 1 all over a
// map whose weights are equal.
pub data Sample { position: Point, cell: Cell, density: F64 }

// Returns the region that has all of a map's cells. It takes no time or memory to make.
pub fn Region.whole(map: DensityMap) -> Region fails Problem {
  spec every_cell = Rect { left: 0, top: 0, right: map.width(), bottom: map.height() }
  claim succeeds == (map.sum_in(every_cell) > 0)
  claim if succeeds {
    identical(result.map, map)
      and result.rect == every_cell
      and result.total == map.sum_in(every_cell)
  }

  if map.total() == 0 { fail :weightless }
  rect = Rect { left: 0, top: 0, right: map.width(), bottom: map.height() }
  Region { map, rect, borders: [], total: map.total() }
}

// Returns the region that has those of a map's cells that are inside a rectangle. Making it takes
// time and memory in proportion to the rectangle's perimeter.
pub fn Region.within(map: DensityMap, rect: Rect) -> Region fails Problem {
  claim succeeds == (map.sum_in(rect) > 0)
  claim if succeeds {
    identical(result.map, map) and result.total == map.sum_in(rect)
  }

  claim if succeeds {
    every cell: Cell {
      result.rect.has(cell.column, cell.row)
        == (rect.has(cell.column, cell.row) and map.weight(cell) is not none)
    }
  }

  proof clipping_loses_nothing(map.levels[0], rect.left, rect.top, rect.right, rect.bottom)
  cells = Rect {
    left: max(rect.left, 0),
    top: max(rect.top, 0),
    right: min(rect.right, map.width()),
    bottom: min(rect.bottom, map.height()),
  }

  if cells.left >= cells.right or cells.top >= cells.bottom { fail :weightless }

  top = map.top_level()
  var borders: List<Border> = [Border.of_cells(map.levels[0], cells)]
  for level in 0..top {
    invariant borders.size == level + 1 and are_stacked(map, borders, cells)
    invariant borders[level].is_part_of(map.levels[level])

    prove map.levels[level + 1].is_above(map.levels[level])

    borders.push(borders[level].halved(map.levels[level]))
  }

  proof top_is_exact(map, borders, cells)
  total = borders[top].at(map.levels[top], 0, 0)
  if total == 0 { fail :weightless }
  Region { map, rect: cells, borders, total }
}

// Steers a point of the unit square down the pyramid to a position on the map.
pub fn Region.warp(self, input: Point) -> Sample fails Problem {
  claim succeeds == input.is_in_square()
  claim if succeeds { @allows(result.position, result.cell) }
  claim if succeeds {
    @is_density_of(result.cell, result.density)
      and identical(result.density, @density(result.position))
  }

  // Callers divide by the density.
  claim if succeeds { 1e-20 <= result.density <= 1e20 }
  claim if succeeds { @unwarp(result.position).is_near(input, @map.tolerance()) }

  point = checked_input(input)
  proof is_within_tolerance(self, point, input)
  @warp_from(Patch.full(), point)
}

// Gives the same samples as warp. It's faster on a large map, because a batch of points goes down
// each level together, so their waits for memory overlap.
pub fn Region.warp_all(self, inputs: [Point]) -> List<Sample> fails Problem {
  claim terminates
  claim succeeds == inputs.all(input => input.is_in_square())
  claim if succeeds {
    result.size == inputs.size and every sample in result { @allows(sample.position, sample.cell) }
  }

  // So all that warp claims is true of each sample, and of the input that has the same index.
  claim if succeeds {
    every i, input in inputs { identical(result[i], @warp(input)) }
  }

  var samples = List<Sample>()
  samples.reserve(inputs.size)
  while samples.size < inputs.size {
    decreases inputs.size - samples.size

    batch = inputs[samples.size..].first_items(batch_size)
    samples.append(@warp_batch(batch.map(input => checked_input(input))))
  }

  samples
}

const batch_size = 64

fn Region.warp_batch(self, points: [Point]) -> List<Sample> {
  proved require every point in points { Patch.full().has(point) }

  claim result.size == points.size
  claim every sample in result { @allows(sample.position, sample.cell) }
  claim every i, point in points {
    identical(result[i], @landing(@descent_to(0, Patch.full(), point)))
  }

  var descents = points.map(point => Descent(Patch.full(), point))
  for level in reverse 0..@map.top_level() {
    invariant descents.size == points.size

    // This keeps each block on the map, as quad requires.
    invariant every descent in descents { @is_on_course(descent, level) }
    invariant every i, point in points {
      identical(descents[i], @descent_to(level, Patch.full(), point))
    }

    quads = descents.map(descent => @quad(level, descent.block.column, descent.block.row))
    for i, quad in quads {
      invariant descents.size == quads.size
      invariant every j in 0..i {
        identical(descents[j], @descent_to(level, Patch.full(), points[j]))
      }

      invariant every j in i..quads.size {
        identical(descents[j], @descent_to(level + 1, Patch.full(), points[j]))
          and quads[j] == @quad(level, descents[j].block.column, descents[j].block.row)
      }

      descents[i] = descents[i].step(quad)
    }
  }

  descents.map(descent => @landing(descent))
}

// Spreads just one patch of inputs over the region.
internal fn Region.warp_from(self, inputs: Patch, point: Point) -> Sample {
  proved require inputs.has(point)

  claim identical(result, @landing(@descent_to(0, inputs, point)))
  claim @allows(result.position, result.cell)
  claim identical(result.density, @density_in(result.cell))
  claim @unwarp_to(inputs, result.position).is_near(point, @rounding())

  var descent = Descent(inputs, point)
  for level in reverse 0..@map.top_level() {
    invariant identical(descent, @descent_to(level, inputs, point))

    descent = descent.step(@quad(level, descent.block.column, descent.block.row))
  }

  @landing(descent)
}

// Rescales a point that has reached level 0, from its patch to its cell.
fn Region.landing(self, descent: Descent) -> Sample {
  proved require @is_on_course(descent, 0)

  claim @allows(result.position, result.cell) and result.cell == descent.block
  claim identical(result.density, @density_in(result.cell))
  claim @stretches(descent.patch, descent.point, result.cell, result.position)
  claim @rescaled_to(descent.patch, result.position).is_near(descent.point, @rounding())

  Descent { point, patch, block: cell } = descent
  proof axis_comes_back(patch.x, point.x, cell.column, @map.width())
  proof axis_comes_back(patch.y, point.y, cell.row, @map.height())
  position = Point {
    x: axis.position_in(cell.column, patch.x.fraction_at(point.x), @map.width()),
    y: axis.position_in(cell.row, patch.y.fraction_at(point.y), @map.height()),
  }

  // The longer side's limit is the looser one, so it holds on both axes.
  proof rounding_covers(@map.width(), max(@map.width(), @map.height()))
  proof rounding_covers(@map.height(), max(@map.width(), @map.height()))
  Sample { position, cell, density: @density_in(cell) }
}

// Returns the input that warps to a position. It refuses a position where no point can land.
pub fn Region.unwarp(self, position: Point) -> Point fails Problem {
  @unwarp_to(Patch.full(), position)
}

// Undoes warp_from.
internal fn Region.unwarp_to(self, inputs: Patch, position: Point) -> Point fails Problem {
  claim succeeds
    == (@map.cell_at(position) returns target
      and @weight(target) > 0
      and not @patch_at(inputs, 0, target.column, target.row).is_empty())

  claim if succeeds {
    target = @map.cell_at(position)
    identical(result, @rescaled_to(@patch_at(inputs, 0, target.column, target.row), position))
  }

  cell = @map.cell_at(position)
  if @weight(cell) == 0 { fail :unreachable(cell) }

  var patch = inputs
  for level in reverse 0..@map.top_level() {
    invariant identical(patch, @patch_at(inputs, level, cell.column >> level, cell.row >> level))

    (column, row) = (cell.column >> level, cell.row >> level)
    patch = patch.corner(@quad(level, column / 2, row / 2), column % 2 == 1, row % 2 == 1)
  }

  // A cell can be so faint that no float leads to it. Any answer would warp to somewhere else.
  if patch.is_empty() { fail :unreachable(cell) }
  @rescaled_to(patch, position)
}

// Rescales a position from its cell to the patch that leads there.
fn Region.rescaled_to(self, patch: Patch, position: Point) -> Point {
  proved require not patch.is_empty(), position.is_in_square()

  Point {
    x: patch.x.member_at(axis.fraction_at(position.x, @map.width())),
    y: patch.y.member_at(axis.fraction_at(position.y, @map.height())),
  }
}

// Returns the density of warped points at a position, which is 0 where the region has no weight.
pub fn Region.density(self, position: Point) -> F64 fails Problem {
  claim succeeds == position.is_in_square()
  claim if succeeds { @is_density_of(@map.cell_at(position), result) }
  claim if succeeds { result == 0.0 or 1e-20 <= result <= 1e20 }

  @density_in(@map.cell_at(position))
}

fn Region.density_in(self, cell: Cell) -> F64 {
  proved require @map.levels[0].has(cell.column, cell.row)

  claim @is_density_of(cell, result)
  claim if @weight(cell) == 0 { result == 0.0 } else { 1e-20 <= result <= 1e20 }

  proof only_inner_cells_count(@map, @borders, @rect, cell.column, cell.row)
  proof is_part_of_total(self, 0, cell.column, cell.row)
  proof density_fits_share(@weight(cell), @total, @map.width(), @map.height())
  F64(@weight(cell)) / F64(@total) * F64(@map.width()) * F64(@map.height())
}

// A cell that's outside the region has no weight in it.
fn Region.weight(self, cell: Cell) -> Weight {
  cells = @map.levels[0]
  border = @borders.first() else return cells.at(cell.column, cell.row)
  border.at(cells, cell.column, cell.row)
}

// Returns the region's weights in a level that lie under one block of the next level up.
fn Region.quad(self, level: Int, column: Int, row: Int) -> Quad {
  require 0 <= level < @map.top_level(), 0 <= column < max_side, 0 <= row < max_side

  claim result.top_left == weight_at(@map, @borders, level, 2 * column, 2 * row)
  claim result.top_right == weight_at(@map, @borders, level, 2 * column + 1, 2 * row)
  claim result.bottom_left == weight_at(@map, @borders, level, 2 * column, 2 * row + 1)
  claim result.bottom_right == weight_at(@map, @borders, level, 2 * column + 1, 2 * row + 1)
  claim result.sum() == weight_at(@map, @borders, level + 1, column, row) by {
    quad_adds_up(@map, @borders, @rect, level, column, row)
  }

  grid = @map.levels[level]
  if @borders.is_empty() { grid.quad(column, row) } else { @borders[level].quad(grid, column, row) }
}

// The claims are written in terms of these definitions, which are never compiled.

// The position is inside the cell, which has some weight and is inside the rectangle.
pub spec fn Region.allows(self, position: Point, cell: Cell) -> Bool {
  axis.is_inside(position.x, cell.column, @map.width())
    and axis.is_inside(position.y, cell.row, @map.height())
    and @map.levels[0].weight_at(cell.column, cell.row) > 0
    and @rect.has(cell.column, cell.row)
}

// The fraction of the region's weight that's in a cell, and so of the points that it should get.
pub spec fn Region.share_of(self, cell: Cell) -> F64 {
  claim (result > 0.0)
    == (@rect.has(cell.column, cell.row) and @map.levels[0].weight_at(cell.column, cell.row) > 0)

  if not @rect.has(cell.column, cell.row) { return 0.0 }
  ratio(@map.levels[0].weight_at(cell.column, cell.row), @total)
}

// The density times the cell's area is the cell's share, to 14 digits.
pub spec fn Region.is_density_of(self, cell: Cell, density: F64) -> Bool {
  area = 1.0 / (F64(@map.width()) * F64(@map.height()))
  (density * area - @share_of(cell)).abs() <= @share_of(cell) * 1e-14
}

// The position is as far across its cell as the input is across its patch.
internal spec fn Region.stretches(
  self,
  patch: Patch,
  input: Point,
  cell: Cell,
  position: Point,
) -> Bool {
  is_as_far_across(patch.x, input.x, cell.column, position.x, @map.width())
    and is_as_far_across(patch.y, input.y, cell.row, position.y, @map.height())
}

spec fn is_as_far_across(span: Span, value: F64, index: Int, position: F64, count: Side) -> Bool {
  across_span = (value - span.low) / span.length()
  across_cell = position * F64(count) - F64(index)
  (across_cell - across_span).abs() <= F64(count) * 2e-15
}

// The fewer inputs lead to a cell, the fewer places in it a point can land on.
pub spec fn Region.is_same_place(self, a: Point, b: Point, share: F64) -> Bool {
  (a.x - b.x).abs() <= 1e-14 + 1e-14 / (share * F64(@map.width()))
    and (a.y - b.y).abs() <= 1e-14 + 1e-14 / (share * F64(@map.height()))
}

// Where one point has got to when it reaches a level.
spec fn Region.descent_to(self, level: Size, inputs: Patch, point: Point) -> Descent {
  require inputs.has(point), level < @map.levels.size
  decreases @map.levels.size - level

  claim @is_on_course(result, level) and identical(result.point, point)
  claim identical(result.patch, @patch_at(inputs, level, result.block.column, result.block.row))

  if level == @map.levels.size - 1 { return Descent(inputs, point) }
  above = @descent_to(level + 1, inputs, point)
  above.step(@quad(level, above.block.column, above.block.row))
}

// The inputs that lead to a block.
internal spec fn Region.patch_at(self, inputs: Patch, level: Size, column: Int, row: Int) -> Patch {
  decreases @map.levels.size - level

  claim result.x.is_within(inputs.x) and result.y.is_within(inputs.y)

  if level >= @map.levels.size - 1 or not (0 <= column < max_side and 0 <= row < max_side) {
    return inputs
  }

  above = @patch_at(inputs, level + 1, column / 2, row / 2)
  above.corner(@quad(level, column / 2, row / 2), column % 2 == 1, row % 2 == 1)
}

// This is less than the map's tolerance, to leave room for an input of exactly 1.
internal spec fn Region.rounding(self) -> F64 { F64(max(@map.width(), @map.height())) * 8e-15 }

spec fn Region.is_on_course(self, descent: Descent, level: Int) -> Bool {
  descent.patch.has(descent.point)
    and weight_at(@map, @borders, level, descent.block.column, descent.block.row) > 0
}

// The weight of the part of a block that's inside a region.
spec fn weight_at(map: DensityMap, borders: [Border], level: Int, column: Int, row: Int) -> Int {
  claim result >= 0

  grid = map.levels.get(level) else return 0
  border = borders.get(level) else return grid.weight_at(column, row)
  border.weight_at(grid, column, row)
}

spec fn limits_to(map: DensityMap, borders: [Border], rect: Rect) -> Bool {
  cells = map.levels[0]
  if borders.size == 0 {
    rect.left == 0 and rect.top == 0 and rect.right == cells.width and rect.bottom == cells.height
  } else {
    borders.size == map.levels.size
      and rect.right <= cells.width
      and rect.bottom <= cells.height
      and are_stacked(map, borders, rect)
  }
}

spec fn are_stacked(map: DensityMap, borders: [Border], rect: Rect) -> Bool {
  1 <= borders.size <= map.levels.size
    and borders[0].blocks == rect
    and borders[0].shows(map.levels[0])
    and every level in 1..borders.size {
      borders[level].is_above(map.levels[level], borders[level - 1], map.levels[level - 1])
    }
}

// Warps one point, by steering it down the pyramid.
part of region

// Where a point landed. The density is per unit of area in the unit square, so it's 1 all over a
// map whose weights are equal.
pub data Sample { position: Point, cell: Cell, density: F64 }

// Steers a point of the unit square down the pyramid to a position on the map.
pub fn Region.warp(self, input: Point) -> Sample fails Problem {
  claim succeeds == input.is_in_square()
  claim if succeeds { @allows(result.position, result.cell) }
  claim if succeeds {
    @is_density_of(result.cell, result.density)
      and identical(result.density, @density(result.position))
  }

  // Callers divide by the density.
  claim if succeeds { 1e-20 <= result.density <= 1e20 }
  claim if succeeds { @unwarp(result.position).is_near(input, @map.tolerance()) }

  point = checked_input(input)
  proof is_within_tolerance(self, point, input)
  @warp_from(Patch.full(), point)
}

// Spreads just one patch of inputs over the region.
internal fn Region.warp_from(self, inputs: Patch, point: Point) -> Sample {
  proved require inputs.has(point)

  claim identical(result, @landing(@descent_to(0, inputs, point)))
  claim @allows(result.position, result.cell)
  claim identical(result.density, @density_in(result.cell))
  claim @unwarp_to(inputs, result.position).is_near(point, @rounding())

  proof has_the_same_end(self, inputs, point, @map.top_level())
  @landing(@descend(Descent(inputs, point), @map.top_level()))
}

// Steers a point from a block of this level down to a cell.
inline fn Region.descend(self, start: Descent, level: Size) -> Descent {
  proved require level < @map.levels.size, @is_on_course(start, level)

  claim identical(result, @end_of(start, level))

  var descent = start
  for below in reverse 0..level {
    invariant identical(@end_of(descent, below), @end_of(start, level))

    descent = descent.step(@quad(below, descent.block.column, descent.block.row))
  }

  descent
}

// Rescales a point that has reached level 0, from its patch to its cell.
fn Region.landing(self, descent: Descent) -> Sample {
  proved require @is_on_course(descent, 0)

  claim @allows(result.position, result.cell) and result.cell == descent.block
  claim identical(result.density, @density_in(result.cell))
  claim @stretches(descent.patch, descent.point, result.cell, result.position)
  claim @rescaled_to(descent.patch, result.position).is_near(descent.point, @rounding())

  Descent { point, patch, block: cell } = descent
  proof axis_comes_back(patch.x, point.x, cell.column, @map.width())
  proof axis_comes_back(patch.y, point.y, cell.row, @map.height())
  position = Point {
    x: axis.position_in(cell.column, patch.x.fraction_at(point.x), @map.width()),
    y: axis.position_in(cell.row, patch.y.fraction_at(point.y), @map.height()),
  }

  // The longer side's limit is the looser one, so it holds on both axes.
  proof rounding_covers(@map.width(), max(@map.width(), @map.height()))
  proof rounding_covers(@map.height(), max(@map.width(), @map.height()))
  Sample { position, cell, density: @density_in(cell) }
}

// The claims are written in terms of these definitions, which are never compiled.

// The position is as far across its cell as the input is across its patch.
internal spec fn Region.stretches(
  self,
  patch: Patch,
  input: Point,
  cell: Cell,
  position: Point,
) -> Bool {
  is_as_far_across(patch.x, input.x, cell.column, position.x, @map.width())
    and is_as_far_across(patch.y, input.y, cell.row, position.y, @map.height())
}

spec fn is_as_far_across(span: Span, value: F64, index: Int, position: F64, count: Side) -> Bool {
  across_span = (value - span.low) / span.length()
  across_cell = position * F64(count) - F64(index)
  (across_cell - across_span).abs() <= F64(count) * 2e-15
}

// Where one point has got to when it reaches a level.
spec fn Region.descent_to(self, level: Size, inputs: Patch, point: Point) -> Descent {
  require inputs.has(point), level < @map.levels.size
  decreases @map.levels.size - level

  claim @is_on_course(result, level) and identical(result.point, point)
  claim identical(result.patch, @patch_at(inputs, level, result.block.column, result.block.row))

  if level == @map.levels.size - 1 { return Descent(inputs, point) }
  above = @descent_to(level + 1, inputs, point)
  above.step(@quad(level, above.block.column, above.block.row))
}

// Where a point ends up, from a block of this level.
spec fn Region.end_of(self, descent: Descent, level: Size) -> Descent {
  require level < @map.levels.size, @is_on_course(descent, level)
  decreases level

  claim @is_on_course(result, 0) and is_under(result.block, level, descent.block)

  if level == 0 { return descent }
  @end_of(descent.step(@quad(level - 1, descent.block.column, descent.block.row)), level - 1)
}

spec fn Region.is_on_course(self, descent: Descent, level: Int) -> Bool {
  descent.patch.has(descent.point)
    and weight_at(@map, @borders, level, descent.block.column, descent.block.row) > 0
}

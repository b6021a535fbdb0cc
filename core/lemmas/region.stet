part of region

proof fn quad_adds_up(
  map: DensityMap,
  borders: [Border],
  rect: Rect,
  level: Int,
  column: Int,
  row: Int,
) {
  require limits_to(map, borders, rect), 0 <= level < map.levels.size - 1
  claim weight_at(map, borders, level + 1, column, row)
    == weight_at(map, borders, level, 2 * column, 2 * row)
      + weight_at(map, borders, level, 2 * column + 1, 2 * row)
      + weight_at(map, borders, level, 2 * column, 2 * row + 1)
      + weight_at(map, borders, level, 2 * column + 1, 2 * row + 1)
}

proof fn only_inner_cells_count(
  map: DensityMap,
  borders: [Border],
  rect: Rect,
  column: Int,
  row: Int,
) {
  require limits_to(map, borders, rect)

  spec is_inside = rect.left <= column < rect.right and rect.top <= row < rect.bottom
  claim weight_at(map, borders, 0, column, row)
    == if is_inside { map.levels[0].weight_at(column, row) } else { 0 }
}

// These move a line between cells to the nearest one that's in the rectangle.
spec fn x_in(rect: Rect, x: Int) -> Int { max(rect.left, min(x, rect.right)) }
spec fn y_in(rect: Rect, y: Int) -> Int { max(rect.top, min(y, rect.bottom)) }

spec fn sum_in_square(map: DensityMap, rect: Rect, x: Int, y: Int, size: Int) -> Int {
  map.levels[0].sum_in(x_in(rect, x), y_in(rect, y), x_in(rect, x + size), y_in(rect, y + size))
}

proof fn squares_add_up(map: DensityMap, rect: Rect, x: Int, y: Int, half: Int) {
  require half >= 0
  claim sum_in_square(map, rect, x, y, 2 * half)
    == sum_in_square(map, rect, x, y, half)
      + sum_in_square(map, rect, x + half, y, half)
      + sum_in_square(map, rect, x, y + half, half)
      + sum_in_square(map, rect, x + half, y + half, half)

  (left, right) = (x_in(rect, x), x_in(rect, x + 2 * half))
  (top, bottom) = (y_in(rect, y), y_in(rect, y + 2 * half))
  quarters_add_up(
    map.levels[0],
    left,
    top,
    right,
    bottom,
    x_in(rect, x + half),
    y_in(rect, y + half),
  )
}

proof fn block_is_exact(
  map: DensityMap,
  borders: [Border],
  rect: Rect,
  level: Size,
  column: Int,
  row: Int,
) {
  require limits_to(map, borders, rect), level < map.levels.size
  decreases level

  spec size = 1 << level
  claim weight_at(map, borders, level, column, row)
    == sum_in_square(map, rect, column * size, row * size, size)

  if level == 0 {
    only_inner_cells_count(map, borders, rect, column, row)
    return
  }

  block_is_exact(map, borders, rect, level - 1, 2 * column, 2 * row)
  block_is_exact(map, borders, rect, level - 1, 2 * column + 1, 2 * row)
  block_is_exact(map, borders, rect, level - 1, 2 * column, 2 * row + 1)
  block_is_exact(map, borders, rect, level - 1, 2 * column + 1, 2 * row + 1)
  quad_adds_up(map, borders, rect, level - 1, column, row)
  half = 1 << (level - 1)
  squares_add_up(map, rect, 2 * column * half, 2 * row * half, half)
}

proof fn top_is_exact(map: DensityMap, borders: [Border], rect: Rect) {
  require limits_to(map, borders, rect)

  spec top = map.levels.size - 1
  claim weight_at(map, borders, top, 0, 0) == map.sum_in(rect)

  block_is_exact(map, borders, rect, top, 0, 0)
  covers_the_cells(map, top)
}

proof fn axis_comes_back(span: Span, value: F64, index: Int, count: Side) {
  require span.has(value), 0 <= index < count

  spec position = axis.position_in(index, span.fraction_at(value), count)
  claim (span.member_at(axis.fraction_at(position, count)) - value).abs() <= F64(count) * 6e-15

  (there, back) = (span.fraction_at(value), axis.fraction_at(position, count))
  errors_of_a_round_trip(span.low, span.high, value, there, back, span.member_at(back), F64(count))
}

proof fn errors_of_a_round_trip(
  low: F64,
  high: F64,
  value: F64,
  there: F64,
  back: F64,
  found: F64,
  count: F64,
) {
  require 0.0 <= low <= value <= high <= 1.0, 0.0 <= found <= 1.0, 1.0 <= count <= 5e9
  require 0.0 <= there <= 1.0, 0.0 <= back <= 1.0, (back - there).abs() <= count * 2e-15
  require (low + (high - low) * there - value).abs() <= 1e-15
  require (low + (high - low) * back - found).abs() <= 1e-15
  claim (found - value).abs() <= count * 6e-15
}

proof fn rounding_covers(count: Side, longer: Side) {
  require count <= longer
  claim F64(count) * 6e-15 <= F64(longer) * 8e-15
}

internal proof fn is_within_tolerance(region: Region, point: Point, input: Point) {
  require input.is_in_square(), point.is_near(input, 2e-16)

  spec side = max(region.map.width(), region.map.height())
  claim every back: Point {
    if back.is_near(point, region.rounding()) { back.is_near(input, region.map.tolerance()) }
  } by {
    // Each axis has two errors: one from the round trip, and one if an input of 1 was moved.
    if back.is_near(point, region.rounding()) {
      errors_add_up(back.x, point.x, input.x, side)
      errors_add_up(back.y, point.y, input.y, side)
    }
  }
}

proof fn errors_add_up(back: F64, value: F64, input: F64, count: Side) {
  require 0.0 <= input <= 1.0,
    (value - input).abs() <= 2e-16,
    (back - value).abs() <= F64(count) * 8e-15
  claim (back - input).abs() <= axis.tolerance(count)
}

proof fn is_part_of_total(region: Region, level: Size, column: Int, row: Int) {
  require level < region.map.levels.size, region.map.levels[level].has(column, row)
  decreases region.map.levels.size - level
  claim weight_at(region.map, region.borders, level, column, row) <= region.total

  if level + 1 < region.map.levels.size {
    is_part_of_total(region, level + 1, column / 2, row / 2)
    quad_adds_up(region.map, region.borders, region.rect, level, column / 2, row / 2)
  }
}

proof fn density_fits_share(weight: Weight, total: Weight, width: Side, height: Side) {
  require weight <= total, total > 0

  spec share = F64(weight) / F64(total)
  spec area = 1.0 / (F64(width) * F64(height))
  claim (share * F64(width) * F64(height) * area - share).abs() <= share * 1e-14

  // A bound that's relative needs the zero share as a case of its own.
  if weight == 0 { return }
}

// A point ends up in the same place from any level on its way down.
proof fn has_the_same_end(region: Region, inputs: Patch, point: Point, level: Size) {
  require inputs.has(point), level < region.map.levels.size
  decreases level
  claim identical(
    region.end_of(region.descent_to(level, inputs, point), level),
    region.descent_to(0, inputs, point),
  )

  if level > 0 { has_the_same_end(region, inputs, point, level - 1) }
}

// A point passes through a block exactly when it's in that block's patch.
proof fn reaches_its_block(region: Region, inputs: Patch, point: Point, level: Size, block: Cell) {
  require inputs.has(point), level < region.map.levels.size
  require region.map.levels[level].has(block.column, block.row)
  decreases region.map.levels.size - level
  claim (region.descent_to(level, inputs, point).block == block)
    == region.patch_at(inputs, level, block.column, block.row).has(point)

  if level + 1 < region.map.levels.size {
    reaches_its_block(region, inputs, point, level + 1, Cell {
      column: block.column / 2,
      row: block.row / 2,
    })
  }
}

internal proof fn lands_in_its_cell(region: Region, inputs: Patch, point: Point, cell: Cell) {
  require inputs.has(point), region.map.weight(cell) is not none

  spec sample = region.warp_from(inputs, point)
  spec patch = region.patch_at(inputs, 0, cell.column, cell.row)
  claim (sample.cell == cell) == patch.has(point)
  claim if patch.has(point) { region.stretches(patch, point, cell, sample.position) }

  reaches_its_block(region, inputs, point, 0, cell)
}

// A block's patch has the block's share of the inputs' area, and each level adds a little rounding.
proof fn block_gets_its_share(region: Region, inputs: Patch, level: Size, column: Int, row: Int) {
  spec weight = weight_at(region.map, region.borders, level, column, row)

  require level < region.map.levels.size, region.map.levels[level].has(column, row), weight > 0
  decreases region.map.levels.size - level

  spec area = region.patch_at(inputs, level, column, row).area()
  spec steps = region.map.levels.size - 1 - level
  claim (area - inputs.area() * ratio(weight, region.total)).abs() <= F64(steps + 1) * 1e-14

  if steps == 0 {
    prove weight == region.total
    return
  }

  quad = region.quad(level, column / 2, row / 2)
  above = region.patch_at(inputs, level + 1, column / 2, row / 2)
  is_part_of_total(region, level + 1, column / 2, row / 2)
  block_gets_its_share(region, inputs, level + 1, column / 2, row / 2)
  corner_is_in_proportion(above, quad, column % 2 == 1, row % 2 == 1)
  shares_multiply(area, above.area(), inputs.area(), weight, quad.sum(), region.total, steps)
}

internal proof fn cell_gets_its_share(region: Region, inputs: Patch, cell: Cell) {
  require region.share_of(cell) > 0.0

  spec area = region.patch_at(inputs, 0, cell.column, cell.row).area()
  claim (area - inputs.area() * region.share_of(cell)).abs() <= 4e-13
  claim region.share_of(cell) <= 1.0 and region.map.weight(cell) is not none

  only_inner_cells_count(region.map, region.borders, region.rect, cell.column, cell.row)
  is_part_of_total(region, 0, cell.column, cell.row)
  block_gets_its_share(region, inputs, 0, cell.column, cell.row)
}

// What's mapped back is inside its cell's patch, so it's warped to the same cell. A patch with a
// large area has long sides, and so has an input for nearly every place in the cell.
internal proof fn comes_back(region: Region, inputs: Patch, position: Point, share: F64) {
  require position.is_in_square()

  spec cell = region.map.cell_at(position)
  spec patch = region.patch_at(inputs, 0, cell.column, cell.row)
  claim if region.unwarp_to(inputs, position) returns input {
    inputs.has(input) and region.warp_from(inputs, input).cell == cell
  }

  claim if region.share_of(cell) > 0.0 and 1e-12 <= share <= 1.0 and patch.area() >= 0.4 * share {
    region.is_same_place(
      region.warp_from(inputs, region.unwarp_to(inputs, position)).position,
      position,
      share,
    )
  }

  only_inner_cells_count(region.map, region.borders, region.rect, cell.column, cell.row)
  prove patch.area() <= patch.x.length() and patch.area() <= patch.y.length()
  if patch.is_empty() {
    prove patch.area() == 0.0
    return
  }

  input = region.rescaled_to(patch, position)
  lands_in_its_cell(region, inputs, input, cell)
  if 1e-12 <= share <= 1.0 and patch.area() >= 0.4 * share {
    position_comes_back(patch.x, position.x, region.map.width(), share)
    position_comes_back(patch.y, position.y, region.map.height(), share)
  }
}

// The same, along one axis.
proof fn position_comes_back(span: Span, position: F64, count: Side, share: F64) {
  require 0.0 <= position <= 1.0,
    1e-12 <= share <= 1.0,
    span.length() >= 0.4 * share,
    not span.is_empty()

  spec index = axis.index_at(position, count)
  spec there = axis.fraction_at(position, count)
  spec value = span.member_at(there)
  spec back = span.fraction_at(value)
  spec again = axis.position_in(index, back, count)
  claim (again - position).abs() <= 1e-14 + 1e-14 / (share * F64(count))

  errors_of_fractions(span.low, span.high, value, there, back, share)
  errors_of_positions(position, again, F64(index), F64(count), back, share)
}

proof fn errors_of_fractions(low: F64, high: F64, value: F64, there: F64, back: F64, share: F64) {
  require 0.0 <= low <= value <= high <= 1.0, 1e-12 <= share <= 1.0, high - low >= 0.4 * share
  require 0.0 <= there <= 1.0, 0.0 <= back <= 1.0
  require (low + (high - low) * there - value).abs() <= 1e-15
  require (low + (high - low) * back - value).abs() <= 1e-15
  claim (back - there).abs() <= 8e-15 / share

  prove ((back - there) * (high - low)).abs() <= 3e-15
}

proof fn errors_of_positions(
  position: F64,
  again: F64,
  index: F64,
  count: F64,
  back: F64,
  share: F64,
) {
  require 0.0 <= position <= 1.0, 0.0 <= again <= 1.0, 0.0 <= index <= count, 1.0 <= count <= 5e9
  require 1e-12 <= share <= 1.0, 0.0 <= back <= 1.0
  require (back - (position * count - index)).abs() <= 8e-15 / share
  require (again * count - index - back).abs() <= count * 2e-15
  claim (again - position).abs() <= 1e-14 + 1e-14 / (share * count)
}

internal proof fn has_most_of_its_share(area: F64, share: F64, layer: F64) {
  require 0.0 <= area <= 1.0, 0.0 <= layer <= 3e14, (layer + 1.0) * 1e-12 <= share <= 1.0
  require (area - share).abs() <= 5e-13 + layer * 2e-14
  claim area >= 0.4 * share and share >= 1e-12
}

// A cell that's outside the rectangle counts for nothing.
internal spec fn Region.counted_weight(self, column: Int, row: Int) -> Int {
  claim result >= 0

  is_inside = @rect.left <= column < @rect.right and @rect.top <= row < @rect.bottom
  if is_inside { @map.levels[0].weight_at(column, row) } else { 0 }
}

internal proof fn share_is_counted(region: Region, cell: Cell) {
  require region.map.weight(cell) is not none

  spec weight = region.counted_weight(cell.column, cell.row)
  claim weight <= region.total and region.share_of(cell) == ratio(weight, region.total)
  claim 0.0 <= ratio(weight, region.total) <= 1.0

  only_inner_cells_count(region.map, region.borders, region.rect, cell.column, cell.row)
  is_part_of_total(region, 0, cell.column, cell.row)
}

internal proof fn total_is_its_cells(region: Region) {
  spec width = region.map.width()
  spec height = region.map.height()
  claim region.total
    == range_list(0, width * height).sum(i => region.counted_weight(i % width, i / width))

  Rect { left, top, right, bottom } = region.rect
  top_is_exact(region.map, region.borders, region.rect)
  goes_by_rows(width, height, (column, row) => region.counted_weight(column, row))
  prove 0 <= left <= right <= width and 0 <= top <= bottom <= height
  counts_its_rows(region, height)
}

proof fn counts_its_rows(region: Region, rows: Size) {
  spec rect = region.rect
  spec width = region.map.width()

  require 0 <= rect.left <= rect.right <= width, rect.top >= 0

  claim range_list(0, rows)
      .sum(row => range_list(0, width).sum(column => region.counted_weight(column, row)))
    == region.map.levels[0].sum_in(rect.left, rect.top, rect.right, min(rect.bottom, rows))

  if rows == 0 { return }
  counts_its_rows(region, rows - 1)
  counts_its_columns(region, rows - 1, width)
}

proof fn counts_its_columns(region: Region, row: Int, columns: Size) {
  spec rect = region.rect

  require rect.left >= 0

  claim range_list(0, columns).sum(column => region.counted_weight(column, row))
    == if rect.top <= row < rect.bottom {
      region.map.levels[0].sum_along(row, rect.left, min(rect.right, columns))
    } else {
      0
    }

  if columns > 0 { counts_its_columns(region, row, columns - 1) }
}

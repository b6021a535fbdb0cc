part of density_map

proof fn subtotal_is_exact(map: DensityMap, level: Size, column: Int, row: Int) {
  require level < map.levels.size
  decreases level
  claim map.levels[level].weight_at(column, row) == map.sum_of_block(level, column, row)

  if level == 0 { return }
  subtotal_is_exact(map, level - 1, 2 * column, 2 * row)
  subtotal_is_exact(map, level - 1, 2 * column + 1, 2 * row)
  subtotal_is_exact(map, level - 1, 2 * column, 2 * row + 1)
  subtotal_is_exact(map, level - 1, 2 * column + 1, 2 * row + 1)
  prove map.levels[level].weight_at(column, row) == map.levels[level - 1].sum_under(column, row)
  half = 1 << (level - 1)
  prove 1 << level == 2 * half
  (left, top) = (2 * column * half, 2 * row * half)
  quarters_add_up(
    map.levels[0],
    left,
    top,
    left + 2 * half,
    top + 2 * half,
    left + half,
    top + half,
  )
}

proof fn total_is_exact(map: DensityMap) {
  spec top = map.levels.size - 1
  claim map.levels[top].weight_at(0, 0) == map.levels[0].sum_in(0, 0, map.width(), map.height())

  subtotal_is_exact(map, top, 0, 0)
  covers_the_cells(map, top)
  clipping_loses_nothing(map.levels[0], 0, 0, 1 << top, 1 << top)
}

internal proof fn covers_the_cells(map: DensityMap, level: Size) {
  require level < map.levels.size
  claim map.levels[level].width * (1 << level) >= map.width()
  claim map.levels[level].height * (1 << level) >= map.height()

  if level > 0 { covers_the_cells(map, level - 1) }
}

proof fn has_the_blocks_that_start_on_it(map: DensityMap, level: Size, block: Cell) {
  require level < map.levels.size
  claim map.levels[level].has(block.column, block.row) == map.has_block(level, block)

  covers_the_cells(map, level)
  has_no_spare_blocks(map, level)
}

proof fn has_no_spare_blocks(map: DensityMap, level: Size) {
  require level < map.levels.size
  claim (map.levels[level].width - 1) * (1 << level) < map.width()
  claim (map.levels[level].height - 1) * (1 << level) < map.height()

  if level > 0 { has_no_spare_blocks(map, level - 1) }
}

proof fn fits_in_total(map: DensityMap, level: Size, column: Int, row: Int) {
  require level < map.levels.size
  decreases map.levels.size - level
  claim map.levels[level].weight_at(column, row) <= map.levels[map.levels.size - 1].weight_at(0, 0)

  if level + 1 < map.levels.size { fits_in_total(map, level + 1, column / 2, row / 2) }
}

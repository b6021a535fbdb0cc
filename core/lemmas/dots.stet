// Why the stack of lots gives the right dots, and why every block gets its fair count of them.
part of region

// The dots of the lots that are still on the stack.
spec fn Region.dots_to_come(self, worth: Worth, pending: [Lot]) -> [Dot] {
  last = pending.last() else return []
  @dots_of(worth, last) + @dots_to_come(worth, pending[..pending.size - 1])
}

spec fn Region.dots_of_quarters(self, worth: Worth, quarters: [Lot; 4], first: Int) -> [Dot] {
  decreases 4 - first

  if not (0 <= first < 4) { return [] }
  @dots_of(worth, quarters[first]) + @dots_of_quarters(worth, quarters, first + 1)
}

// The most blocks that are left to visit.
spec fn work_in(pending: [Lot]) -> Int { pending.sum(lot => blocks_under(lot.level)) }

spec fn blocks_under(level: Int) -> Int {
  claim result >= 1

  if level <= 0 { 1 } else { 1 + 4 * blocks_under(level - 1) }
}

spec fn block_above(part: Cell, levels: Size) -> Cell {
  Cell { column: part.column >> levels, row: part.row >> levels }
}

proof fn levels_add_up(part: Cell, first: Size, second: Size) {
  require first + second <= 32
  claim block_above(block_above(part, first), second) == block_above(part, first + second)
}

proof fn quarters_weigh_as_much(region: Region, level: Size, block: Cell) {
  require 0 < level < region.map.levels.size

  spec (left, top) = (2 * block.column, 2 * block.row)
  claim region.block_weight(level, block)
    == weight_at(region.map, region.borders, level - 1, left, top)
      + weight_at(region.map, region.borders, level - 1, left + 1, top)
      + weight_at(region.map, region.borders, level - 1, left, top + 1)
      + weight_at(region.map, region.borders, level - 1, left + 1, top + 1)

  quad_adds_up(region.map, region.borders, region.rect, level - 1, block.column, block.row)
}

proof fn a_part_weighs_no_more(region: Region, level: Size, part: Cell, levels: Size) {
  require level + levels < region.map.levels.size
  decreases levels
  claim region.block_weight(level, part)
    <= region.block_weight(level + levels, block_above(part, levels))

  if levels == 0 { return }
  a_part_weighs_no_more(region, level, part, levels - 1)
  quarters_weigh_as_much(region, level + levels, block_above(part, levels))
}

proof fn two_quarters_weigh_no_more(region: Region, level: Size, a: Cell, b: Cell) {
  require level + 1 < region.map.levels.size, a != b, block_above(a, 1) == block_above(b, 1)
  claim region.block_weight(level, a) + region.block_weight(level, b)
    <= region.block_weight(level + 1, block_above(a, 1))

  quarters_weigh_as_much(region, level + 1, block_above(a, 1))
}

proof fn two_parts_weigh_no_more(region: Region, level: Size, a: Cell, b: Cell, levels: Size) {
  require level + levels < region.map.levels.size, a != b
  require block_above(a, levels) == block_above(b, levels)
  decreases levels
  claim region.block_weight(level, a) + region.block_weight(level, b)
    <= region.block_weight(level + levels, block_above(a, levels))

  if levels == 0 { return }
  levels_add_up(a, levels - 1, 1)
  if block_above(a, levels - 1) == block_above(b, levels - 1) {
    two_parts_weigh_no_more(region, level, a, b, levels - 1)
    a_part_weighs_no_more(region, level + levels - 1, block_above(a, levels - 1), 1)
  } else {
    two_quarters_weigh_no_more(
      region,
      level + levels - 1,
      block_above(a, levels - 1),
      block_above(b, levels - 1),
    )
    a_part_weighs_no_more(region, level, a, levels - 1)
    a_part_weighs_no_more(region, level, b, levels - 1)
  }
}

// A block that's due at most one dot can put it in any cell that has weight.
proof fn a_lone_dot_is_fair(region: Region, worth: Worth, lot: Lot, level: Size, block: Cell) {
  require region.is_valid_lot(worth, lot), lot.count > 0, level < lot.level
  require region.is_undivided(worth, lot), is_under(block, lot.level - level, lot.block)
  claim worth.is_fair(
    count_in(region.dots_of(worth, lot), level, block),
    region.block_weight(level, block),
  )

  cell = region.dot_from(region.aimed(lot.level, lot.block), lot.level).cell
  only_inner_cells_count(region.map, region.borders, region.rect, cell.column, cell.row)
  a_part_weighs_no_more(region, 0, cell, level)
  a_part_weighs_no_more(region, level, block, lot.level - level)
  levels_add_up(cell, level, lot.level - level)
  if not is_under(cell, level, block) {
    two_parts_weigh_no_more(region, level, block, block_above(cell, level), lot.level - level)
  }
}

proof fn is_under_its_lot(region: Region, worth: Worth, lot: Lot, dot: Dot) {
  require region.dots_of(worth, lot).has(dot)
  decreases lot.level
  claim is_under(dot.cell, lot.level, lot.block)

  if lot.count == 0 or not region.is_valid_lot(worth, lot) or region.is_undivided(worth, lot) {
    return
  }

  quarters = region.quarters(worth, lot)
  levels_add_up(dot.cell, lot.level - 1, 1)
  prove every quarter in quarters {
    if region.dots_of(worth, quarter).has(dot) { is_under(dot.cell, lot.level, lot.block) }
  } by {
    if region.dots_of(worth, quarter).has(dot) { is_under_its_lot(region, worth, quarter, dot) }
  }
}

proof fn has_none_of_anothers(region: Region, worth: Worth, lot: Lot, level: Size, block: Cell) {
  require level <= lot.level <= 32, not is_under(block, lot.level - level, lot.block)
  claim count_in(region.dots_of(worth, lot), level, block) == 0

  prove every dot in region.dots_of(worth, lot) { not is_under(dot.cell, level, block) } by {
    is_under_its_lot(region, worth, lot, dot)
    levels_add_up(dot.cell, level, lot.level - level)
  }
}

// Each block under a lot gets its fair count of that lot's dots, and any other block gets none.
proof fn count_is_fair(region: Region, worth: Worth, lot: Lot, level: Size, block: Cell) {
  require region.is_valid_lot(worth, lot), level <= lot.level
  decreases lot.level

  spec count = count_in(region.dots_of(worth, lot), level, block)
  claim if is_under(block, lot.level - level, lot.block) {
    worth.is_fair(count, region.block_weight(level, block))
  } else {
    count == 0
  }

  if not is_under(block, lot.level - level, lot.block) {
    has_none_of_anothers(region, worth, lot, level, block)
  } else if level == lot.level {
    prove every dot in region.dots_of(worth, lot) { is_under(dot.cell, level, block) } by {
      is_under_its_lot(region, worth, lot, dot)
    }

    prove count == lot.count
  } else if lot.count == 0 {
    a_part_weighs_no_more(region, level, block, lot.level - level)
  } else if region.is_undivided(worth, lot) {
    a_lone_dot_is_fair(region, worth, lot, level, block)
  } else {
    quarters = region.quarters(worth, lot)
    count_is_fair(region, worth, quarters[0], level, block)
    count_is_fair(region, worth, quarters[1], level, block)
    count_is_fair(region, worth, quarters[2], level, block)
    count_is_fair(region, worth, quarters[3], level, block)
    prove count
      == count_in(region.dots_of(worth, quarters[0]), level, block)
        + count_in(region.dots_of(worth, quarters[1]), level, block)
        + count_in(region.dots_of(worth, quarters[2]), level, block)
        + count_in(region.dots_of(worth, quarters[3]), level, block)
    levels_add_up(block, lot.level - level - 1, 1)
    above = block_above(block, lot.level - level - 1)
    own = quarters[above.column % 2 + 2 * (above.row % 2)]
    prove own.block == above
    prove count == count_in(region.dots_of(worth, own), level, block)
  }
}

proof fn is_under_the_top(map: DensityMap, level: Size, block: Cell) {
  require level < map.levels.size, map.levels[level].has(block.column, block.row)
  decreases map.levels.size - level
  claim is_under(block, map.top_level() - level, Cell { column: 0, row: 0 })

  if level == map.top_level() { return }
  is_under_the_top(map, level + 1, block_above(block, 1))
  levels_add_up(block, 1, map.top_level() - level - 1)
}

proof fn all_counts_are_fair(region: Region, worth: Worth, count: DotCount) {
  require worth.is_fair(count, region.total)

  spec dots = region.dots_of(worth, region.top_lot(count))
  claim region.has_fair_counts(dots, worth.weight, worth.dots)

  prove every level in 0..=region.map.top_level() {
    every block: Cell {
      if region.map.subtotal(level, block) is not none {
        region.has_fair_count(dots, level, block, worth.weight, worth.dots)
      }
    }
  } by {
    if region.map.subtotal(level, block) is not none {
      is_under_the_top(region.map, level, block)
      count_is_fair(region, worth, region.top_lot(count), level, block)
      block_is_exact(region.map, region.borders, region.rect, level, block.column, block.row)
    }
  }
}

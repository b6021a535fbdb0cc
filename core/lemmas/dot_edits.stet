// Why an edit disturbs so few dots. Each block beside the edited cell's path keeps its weights, so
// its count changes by one at most, and one more dot leaves its others where they were.
part of region

spec fn agree(a: Region, b: Region, edited: Cell) -> Bool {
  a.map.has_the_size_and_ground_of(b.map) and every cell: Cell {
    cell == edited or a.block_weight(0, cell) == b.block_weight(0, cell)
  }
}

// Only the blocks above the edited cell change their weight, each by as much as the cell does.
proof fn weights_agree(a: Region, b: Region, edited: Cell, level: Size, column: Int, row: Int) {
  require agree(a, b, edited), level < a.map.levels.size
  decreases level

  spec is_above = edited.column >> level == column and edited.row >> level == row
  claim weight_at(a.map, a.borders, level, column, row)
      - weight_at(b.map, b.borders, level, column, row)
    == if is_above { a.block_weight(0, edited) - b.block_weight(0, edited) } else { 0 }

  if level == 0 { return }

  levels_add_up(edited, level - 1, 1)
  quad_adds_up(a.map, a.borders, a.rect, level - 1, column, row)
  quad_adds_up(b.map, b.borders, b.rect, level - 1, column, row)
  weights_agree(a, b, edited, level - 1, 2 * column, 2 * row)
  weights_agree(a, b, edited, level - 1, 2 * column + 1, 2 * row)
  weights_agree(a, b, edited, level - 1, 2 * column, 2 * row + 1)
  weights_agree(a, b, edited, level - 1, 2 * column + 1, 2 * row + 1)
}

proof fn quads_agree(a: Region, b: Region, edited: Cell, level: Size, block: Cell) {
  require agree(a, b, edited), 0 < level < a.map.levels.size, not is_under(edited, level, block)
  require a.block_weight(level, block) > 0

  spec (column, row) = (block.column, block.row)
  claim a.quad(level - 1, column, row) == b.quad(level - 1, column, row)

  levels_add_up(edited, level - 1, 1)
  weights_agree(a, b, edited, level - 1, 2 * column, 2 * row)
  weights_agree(a, b, edited, level - 1, 2 * column + 1, 2 * row)
  weights_agree(a, b, edited, level - 1, 2 * column, 2 * row + 1)
  weights_agree(a, b, edited, level - 1, 2 * column + 1, 2 * row + 1)
}

proof fn same_descent_same_end(a: Region, b: Region, edited: Cell, descent: Descent, level: Size) {
  require agree(a, b, edited), level < a.map.levels.size, not is_under(edited, level, descent.block)
  require a.is_on_course(descent, level), b.is_on_course(descent, level)
  decreases level
  claim identical(a.end_of(descent, level), b.end_of(descent, level))

  if level == 0 { return }
  quads_agree(a, b, edited, level, descent.block)
  levels_add_up(edited, level - 1, 1)
  next = descent.step(a.quad(level - 1, descent.block.column, descent.block.row))
  same_descent_same_end(a, b, edited, next, level - 1)
}

proof fn same_lot_same_dots(a: Region, b: Region, edited: Cell, worth: Worth, lot: Lot) {
  require agree(a, b, edited),
    a.is_valid_lot(worth, lot),
    not is_under(edited, lot.level, lot.block)
  decreases lot.level
  claim b.is_valid_lot(worth, lot) and identical(a.dots_of(worth, lot), b.dots_of(worth, lot))

  weights_agree(a, b, edited, lot.level, lot.block.column, lot.block.row)
  if lot.count == 0 { return }
  if lot.level == 0 {
    prove every index in 0..lot.count {
      identical(a.dot(lot.block, index), b.dot(lot.block, index))
    }
  } else if a.is_undivided(worth, lot) {
    quads_agree(a, b, edited, lot.level, lot.block)
    same_descent_same_end(a, b, edited, a.aimed(lot.level, lot.block), lot.level)
  } else {
    quads_agree(a, b, edited, lot.level, lot.block)
    levels_add_up(edited, lot.level - 1, 1)
    quarters = a.quarters(worth, lot)
    prove identical(quarters, b.quarters(worth, lot))
    same_lot_same_dots(a, b, edited, worth, quarters[0])
    same_lot_same_dots(a, b, edited, worth, quarters[1])
    same_lot_same_dots(a, b, edited, worth, quarters[2])
    same_lot_same_dots(a, b, edited, worth, quarters[3])
  }
}

proof fn missing_adds_up(a: [Dot], more_a: [Dot], b: [Dot], more_b: [Dot], edited: Cell) {
  claim missing(a + more_a, b + more_b, edited)
    <= missing(a, b, edited) + missing(more_a, more_b, edited)
}

proof fn changes_add_up(a: [Dot], more_a: [Dot], b: [Dot], more_b: [Dot], edited: Cell) {
  claim changes(a + more_a, b + more_b, edited)
    <= changes(a, b, edited) + changes(more_a, more_b, edited)

  // The dots that vanish.
  missing_adds_up(a, more_a, b, more_b, edited)

  // The dots that appear.
  missing_adds_up(b, more_b, a, more_a, edited)
}

// The lot has dots, and shares them among its quarters.
spec fn is_handed_down(region: Region, worth: Worth, lot: Lot) -> Bool {
  region.is_valid_lot(worth, lot) and lot.count > 0 and not region.is_undivided(worth, lot)
}

proof fn quarters_changes_add_up(
  a: Region,
  b: Region,
  edited: Cell,
  worth: Worth,
  first: Lot,
  second: Lot,
) {
  require is_handed_down(a, worth, first), is_handed_down(b, worth, second)

  spec (these, those) = (a.quarters(worth, first), b.quarters(worth, second))
  spec (a0, b0) = (a.dots_of(worth, these[0]), b.dots_of(worth, those[0]))
  spec (a1, b1) = (a.dots_of(worth, these[1]), b.dots_of(worth, those[1]))
  spec (a2, b2) = (a.dots_of(worth, these[2]), b.dots_of(worth, those[2]))
  spec (a3, b3) = (a.dots_of(worth, these[3]), b.dots_of(worth, those[3]))
  claim changes(a.dots_of(worth, first), b.dots_of(worth, second), edited)
    <= changes(a0, b0, edited)
      + changes(a1, b1, edited)
      + changes(a2, b2, edited)
      + changes(a3, b3, edited)

  changes_add_up(a0, a1, b0, b1, edited)
  changes_add_up(a0 + a1, a2, b0 + b1, b2, edited)
  changes_add_up(a0 + a1 + a2, a3, b0 + b1 + b2, b3, edited)
}

proof fn only_the_extra_dots_change(dots: [Dot], extra: [Dot], edited: Cell) {
  require every dot in dots { dot == dot }
  claim changes(dots, dots + extra, edited) <= extra.size

  prove missing(dots, dots + extra, edited) == 0
}

// Giving a block more dots leaves the ones that it had.
proof fn more_dots_move_none(region: Region, edited: Cell, worth: Worth, fewer: Lot, more: Lot) {
  require region.is_valid_lot(worth, fewer), region.is_valid_lot(worth, more)
  require fewer.level == more.level, fewer.block == more.block, fewer.count <= more.count
  decreases fewer.level

  spec (before, after) = (region.dots_of(worth, fewer), region.dots_of(worth, more))
  claim changes(before, after, edited) <= more.count - fewer.count

  if not is_handed_down(region, worth, fewer) {
    prove identical(after, before + after[fewer.count..])
    only_the_extra_dots_change(before, after[fewer.count..], edited)
    return
  }

  quad = region.quad(fewer.level - 1, fewer.block.column, fewer.block.row)
  no_quarter_loses(
    worth,
    fewer.count,
    more.count,
    quad,
    pattern.aims_for_quarters(region.map.lattice, fewer.level, fewer.block, quad),
  )
  (these, those) = (region.quarters(worth, fewer), region.quarters(worth, more))
  more_dots_move_none(region, edited, worth, these[0], those[0])
  more_dots_move_none(region, edited, worth, these[1], those[1])
  more_dots_move_none(region, edited, worth, these[2], those[2])
  more_dots_move_none(region, edited, worth, these[3], those[3])
  quarters_changes_add_up(region, region, edited, worth, fewer, more)
}

// If a block is due at most one dot on one side of the edit, then its other cells are on both. So
// they have one dot on that side, and two on the other, at most.
proof fn a_light_block_has_few(
  a: Region,
  b: Region,
  edited: Cell,
  worth: Worth,
  first: Lot,
  second: Lot,
) {
  require agree(a, b, edited), a.is_valid_lot(worth, first), b.is_valid_lot(worth, second)
  require first.level == second.level,
    first.block == second.block,
    is_under(edited, first.level, first.block)
  require first.level > 0, not is_handed_down(a, worth, first)

  spec (before, after) = (a.dots_of(worth, first), b.dots_of(worth, second))
  claim changes(before, after, edited) <= 3

  weights_agree(a, b, edited, first.level, first.block.column, first.block.row)
  count_is_fair(b, worth, second, 0, edited)
  prove missing(before, after, edited) <= 1
  prove missing(after, before, edited) + count_in(after, 0, edited) <= second.count
  prove (b.block_weight(first.level, first.block) - b.block_weight(0, edited)) * worth.dots
    <= worth.weight
}

proof fn few_dots_change(
  a: Region,
  b: Region,
  edited: Cell,
  worth: Worth,
  first: Lot,
  second: Lot,
) {
  require agree(a, b, edited), a.is_valid_lot(worth, first), b.is_valid_lot(worth, second)
  require first.level == second.level, first.block == second.block
  decreases first.level

  spec (before, after) = (a.dots_of(worth, first), b.dots_of(worth, second))
  spec is_above = is_under(edited, first.level, first.block)
  claim changes(before, after, edited)
    <= if is_above { 3 * first.level } else { (first.count - second.count).abs() }
  claim is_above or (first.count - second.count).abs() <= 1

  if not is_above {
    same_lot_same_dots(a, b, edited, worth, first)
    if first.count <= second.count {
      more_dots_move_none(b, edited, worth, first, second)
    } else {
      more_dots_move_none(b, edited, worth, second, first)
    }
  } else if first.level == 0 {
    prove every dot in before { dot.cell == edited }
    prove every dot in after { dot.cell == edited }
  } else if not is_handed_down(a, worth, first) {
    a_light_block_has_few(a, b, edited, worth, first, second)
  } else if not is_handed_down(b, worth, second) {
    a_light_block_has_few(b, a, edited, worth, second, first)
  } else {
    (these, those) = (a.quarters(worth, first), b.quarters(worth, second))
    quarters_changes_add_up(a, b, edited, worth, first, second)

    // The edited cell is in just one quarter, and each of the other three costs a dot at most.
    levels_add_up(edited, first.level - 1, 1)
    path = block_above(edited, first.level - 1)
    own = path.column % 2 + 2 * (path.row % 2)
    prove every i in 0..4 {
      is_under(edited, first.level - 1, these[i].block) == (i == own)
    }

    prove every i in 0..4 {
      changes(a.dots_of(worth, these[i]), b.dots_of(worth, those[i]), edited)
        <= if i == own { 3 * (first.level - 1) } else { 1 }
    } by {
      few_dots_change(a, b, edited, worth, these[i], those[i])
    }
  }
}

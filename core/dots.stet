// Makes a region's dot map, by handing a whole number of dots down the pyramid.
part of region

// The position is a point of the unit square, and is inside the cell.
pub data Dot { position: Point, cell: Cell }

// Returns a dot for each `worth` of the region's weight, to the nearest whole number. After an edit
// to one cell, at most three dots for each level appear or vanish elsewhere, and the rest stay put.
pub fn Region.dots_by_worth(self, worth: Int) -> List<Dot> fails Problem {
  claim succeeds == (worth >= 1 and (2 * @total + worth) / (2 * worth) <= 1 << 26)
  claim if succeeds { result.size == (2 * @total + worth) / (2 * worth) }
  claim if succeeds {
    every dot in result { @allows(dot.position, dot.cell) }
  }

  claim if succeeds { @has_fair_counts(result, worth, 1) }

  if worth < 1 { fail :bad_worth(worth) }
  rest = @total % worth
  nearest = @total / worth + Int(rest >= worth - rest)
  count = DotCount.of(nearest) else fail :too_many_dots(nearest)
  @dots(Worth { weight: worth, dots: 1 }, count)
}

// Returns exactly this many dots. Their worth follows the region's total, so an edit may move any.
pub fn Region.dots_by_count(self, count: Int) -> List<Dot> fails Problem {
  claim succeeds == (0 <= count <= 1 << 26)
  claim if succeeds { result.size == count }
  claim if succeeds {
    every dot in result { @allows(dot.position, dot.cell) }
  }

  claim if succeeds { @has_fair_counts(result, @total, count) }

  if count < 0 { fail :negative_count(count) }
  dots = DotCount.of(count) else fail :too_many_dots(count)
  @dots(Worth { weight: @total, dots }, dots)
}

// A block, and the number of dots that it has been given.
data Lot { level: Size, block: Cell, count: DotCount }

// On a map of a given size and ground, and at a given worth, a block's dots depend only on its own
// cells and its count. One more dot leaves the others where they were, so an edit can cost each
// block beside its path only one dot.
fn Region.dots(self, worth: Worth, count: DotCount) -> List<Dot> {
  proved require worth.is_fair(count, @total)

  claim terminates
  claim identical(result, @dots_of(worth, @top_lot(count)))
  claim @has_fair_counts(result, worth.weight, worth.dots) by {
    all_counts_are_fair(self, worth, count)
  }

  var dots = List<Dot>()
  dots.reserve(count)
  var pending: List<Lot> = [@top_lot(count)]
  while pending.pop() is some(lot) {
    decreases work_in(pending)
    invariant every waiting in pending { @is_valid_lot(worth, waiting) }
    invariant identical(dots + @dots_to_come(worth, pending), @dots_of(worth, @top_lot(count)))

    if lot.count == 0 { continue }
    if @is_undivided(worth, lot) {
      @place(worth, lot, edit dots)
    } else {
      @hand_down(worth, lot, edit pending)
    }
  }

  dots
}

// A cell has no quarters, and a block that's due at most one dot has nothing to share among them.
fn Region.is_undivided(self, worth: Worth, lot: Lot) -> Bool {
  proved require @is_valid_lot(worth, lot), lot.count > 0

  claim result
    == (lot.level == 0 or @block_weight(lot.level, lot.block) * worth.dots <= worth.weight)

  lot.level == 0
    or worth.is_one_at_most(@quad(lot.level - 1, lot.block.column, lot.block.row).total())
}

fn Region.place(self, worth: Worth, lot: Lot, edit dots: List<Dot>) {
  proved require @is_valid_lot(worth, lot), lot.count > 0, @is_undivided(worth, lot)

  claim identical(dots, old dots + @dots_of(worth, lot))

  if lot.level > 0 { return dots.push(@lone_dot(lot.level, lot.block)) }
  for index in 0..lot.count {
    invariant identical(dots, old dots + @dots_of(worth, lot)[..index])

    dots.push(@dot(lot.block, index))
  }
}

fn Region.hand_down(self, worth: Worth, lot: Lot, edit pending: List<Lot>) {
  proved require @is_valid_lot(worth, lot), lot.count > 0, not @is_undivided(worth, lot)
  proved require every waiting in pending { @is_valid_lot(worth, waiting) }

  claim every waiting in pending { @is_valid_lot(worth, waiting) }
  claim work_in(pending) < work_in(old pending) + blocks_under(lot.level)
  claim identical(
    @dots_to_come(worth, pending),
    @dots_of(worth, lot) + @dots_to_come(worth, old pending),
  )

  quarters = @quarters(worth, lot)
  prove identical(@dots_of_quarters(worth, quarters, 0), @dots_of(worth, lot))

  for i in reverse 0..4 {
    invariant work_in(pending) == work_in(old pending) + (4 - i) * blocks_under(lot.level - 1)
    invariant identical(
      @dots_to_come(worth, pending),
      @dots_of_quarters(worth, quarters, i) + @dots_to_come(worth, old pending),
    )

    pending.push(quarters[i])
  }
}

fn Region.top_lot(self, count: DotCount) -> Lot {
  Lot { level: @map.top_level(), block: Cell { column: 0, row: 0 }, count }
}

fn Region.quarters(self, worth: Worth, lot: Lot) -> [Lot; 4] {
  proved require @is_valid_lot(worth, lot), lot.level > 0, @block_weight(lot.level, lot.block) > 0

  claim every quarter in result {
    @is_valid_lot(worth, quarter) and quarter.level == lot.level - 1
  }

  claim every quarter in result { is_under(quarter.block, 1, lot.block) }
  claim result[0].count + result[1].count + result[2].count + result[3].count == lot.count

  (level, column, row) = (lot.level - 1, lot.block.column, lot.block.row)
  quad = @quad(level, column, row)
  aims = pattern.aims_for_quarters(@map.lattice, lot.level, lot.block, quad)
  counts = worth.share_out(lot.count, quad, aims)
  (left, top) = (2 * column, 2 * row)
  [
    Lot { level, block: Cell { column: left, row: top }, count: counts.top_left },
    Lot { level, block: Cell { column: left + 1, row: top }, count: counts.top_right },
    Lot { level, block: Cell { column: left, row: top + 1 }, count: counts.bottom_left },
    Lot { level, block: Cell { column: left + 1, row: top + 1 }, count: counts.bottom_right },
  ]
}

// Places a block's only dot, by warping one input. Any cell with weight is fair, and this keeps the
// dot in step with its neighbors', which new aims at each level wouldn't.
fn Region.lone_dot(self, level: Size, block: Cell) -> Dot {
  proved require 0 < level < @map.levels.size, @block_weight(level, block) > 0

  claim identical(result, @dot_from(@aimed(level, block), level))

  sample = @landing(@descend(@aimed(level, block), level))
  Dot { position: sample.position, cell: sample.cell }
}

fn Region.aimed(self, level: Size, block: Cell) -> Descent {
  proved require 0 < level < @map.levels.size, @block_weight(level, block) > 0

  quad = @quad(level - 1, block.column, block.row)
  point = pattern.lone_dot_input(@map.lattice, level, block, quad)
  Descent { point, patch: Patch.full(), block }
}

fn Region.dot(self, cell: Cell, index: Size) -> Dot {
  proved require @block_weight(0, cell) > 0

  claim @allows(result.position, result.cell) and result.cell == cell

  spot = pattern.spot(@map.lattice, cell, index)
  position = Point {
    x: axis.position_in(cell.column, spot.x, @map.width()),
    y: axis.position_in(cell.row, spot.y, @map.height()),
  }

  Dot { position, cell }
}

// The claims are written in terms of these definitions, which are never compiled.

// Every block on the map has its fair count, at every level from the cells up. A dot is worth
// `weight` over `per`.
pub spec fn Region.has_fair_counts(self, dots: [Dot], weight: Int, per: Int) -> Bool {
  every level in 0..=@map.top_level() {
    every block: Cell {
      if @map.subtotal(level, block) is not none {
        @has_fair_count(dots, level, block, weight, per)
      }
    }
  }
}

// The count is less than one from what's due to the block's cells inside the rectangle.
spec fn Region.has_fair_count(
  self,
  dots: [Dot],
  level: Size,
  block: Cell,
  weight: Int,
  per: Int,
) -> Bool {
  size = 1 << level
  sum = sum_in_square(@map, @rect, block.column * size, block.row * size, size)
  count = count_in(dots, level, block)
  (count - 1) * weight < sum * per < (count + 1) * weight
}

spec fn count_in(dots: [Dot], level: Size, block: Cell) -> Int {
  dots.count(dot => is_under(dot.cell, level, block))
}

// A cell or a block is part of one that's so many levels above it.
spec fn is_under(part: Cell, levels: Size, block: Cell) -> Bool {
  part.column >> levels == block.column and part.row >> levels == block.row
}

spec fn Region.block_weight(self, level: Int, block: Cell) -> Int {
  weight_at(@map, @borders, level, block.column, block.row)
}

// The lot's level is in the pyramid, and its count is fair for its block.
spec fn Region.is_valid_lot(self, worth: Worth, lot: Lot) -> Bool {
  lot.level < @map.levels.size and worth.is_fair(lot.count, @block_weight(lot.level, lot.block))
}

// The dots that a lot comes to. The code keeps a stack, since recursion could run out of room.
spec fn Region.dots_of(self, worth: Worth, lot: Lot) -> [Dot] {
  decreases lot.level

  claim if @is_valid_lot(worth, lot) { result.size == lot.count }
  claim every dot in result { @allows(dot.position, dot.cell) }

  if lot.count == 0 or not @is_valid_lot(worth, lot) { return [] }
  if lot.level == 0 {
    return range_list(0, lot.count).map(index => @dot(lot.block, index))
  }

  if @block_weight(lot.level, lot.block) * worth.dots <= worth.weight {
    return [@dot_from(@aimed(lot.level, lot.block), lot.level)]
  }

  quarters = @quarters(worth, lot)
  @dots_of(worth, quarters[0])
    + @dots_of(worth, quarters[1])
    + @dots_of(worth, quarters[2])
    + @dots_of(worth, quarters[3])
}

// The dot that a point becomes, from a block of this level.
spec fn Region.dot_from(self, descent: Descent, level: Size) -> Dot {
  require level < @map.levels.size, @is_on_course(descent, level)

  claim @allows(result.position, result.cell) and is_under(result.cell, level, descent.block)

  end = @end_of(descent, level)
  Dot { position: @landing(end).position, cell: end.block }
}

// Makes a region's dot map, by handing a whole number of dots down the pyramid.
part of region

// The position is a point of the unit square, and is inside the cell.
pub data Dot { position: Point, cell: Cell }

// Returns a dot for each `worth` of the region's weight, to the nearest whole number. After an edit
// to one cell, at most three dots for each level appear or vanish elsewhere, and the rest stay put.
pub fn Region.dots_by_worth(self, worth: Int) -> List<Dot> fails Problem {
  if worth < 1 { fail :bad_worth(worth) }
  rest = @total % worth
  nearest = @total / worth + Int(rest >= worth - rest)
  count = DotCount.of(nearest) else fail :too_many_dots(nearest)
  @dots(Worth { weight: worth, dots: 1 }, count)
}

// Returns exactly this many dots. Their worth follows the region's total, so an edit may move any.
pub fn Region.dots_by_count(self, count: Int) -> List<Dot> fails Problem {
  if count < 0 { fail :negative_count(count) }
  dots = DotCount.of(count) else fail :too_many_dots(count)
  @dots(Worth { weight: @total, dots }, dots)
}

// A block, and the number of dots that it has been given.
data Lot { level: Size, block: Cell, count: DotCount }

// A block's dots depend only on its own cells and its count, and one more dot leaves the others
// where they were. An edit can therefore cost each block beside its path only one dot.
fn Region.dots(self, worth: Worth, count: DotCount) -> List<Dot> {
  var dots = List<Dot>()
  dots.reserve(count)
  var pending: List<Lot> = [
    Lot { level: @map.top_level(), block: Cell { column: 0, row: 0 }, count },
  ]
  while pending.pop() is some(lot) {
    if lot.count == 0 { continue }
    if lot.level == 0 {
      for index in 0..lot.count { dots.push(@dot(lot.block, index)) }
    } else if worth.is_one_at_most(@quad(lot.level - 1, lot.block.column, lot.block.row).total()) {
      dots.push(@lone_dot(lot.level, lot.block))
    } else {
      for quarter in reverse @quarters(worth, lot) { pending.push(quarter) }
    }
  }

  dots
}

fn Region.quarters(self, worth: Worth, lot: Lot) -> [Lot; 4] {
  (level, column, row) = (lot.level - 1, lot.block.column, lot.block.row)
  counts =
    worth.share_out(lot.count, @quad(level, column, row), pattern.aim_of(lot.level, lot.block))
  (left, top) = (2 * column, 2 * row)
  [
    Lot { level, block: Cell { column: left, row: top }, count: counts.top_left },
    Lot { level, block: Cell { column: left + 1, row: top }, count: counts.top_right },
    Lot { level, block: Cell { column: left, row: top + 1 }, count: counts.bottom_left },
    Lot { level, block: Cell { column: left + 1, row: top + 1 }, count: counts.bottom_right },
  ]
}

// Places a block's only dot, by warping the block's aim. Any cell with weight is fair,
// and this keeps the dot in step with its neighbors', which a new aim at each level wouldn't.
fn Region.lone_dot(self, level: Size, block: Cell) -> Dot {
  var descent = Descent { point: pattern.aim_of(level, block), patch: Patch.full(), block }
  for below in reverse 0..level {
    descent = descent.step(@quad(below, descent.block.column, descent.block.row))
  }

  sample = @landing(descent)
  Dot { position: sample.position, cell: sample.cell }
}

fn Region.dot(self, cell: Cell, index: Size) -> Dot {
  spot = pattern.spot(index)
  position = Point {
    x: axis.position_in(cell.column, spot.x, @map.width()),
    y: axis.position_in(cell.row, spot.y, @map.height()),
  }

  Dot { position, cell }
}

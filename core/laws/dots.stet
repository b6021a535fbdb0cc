// The rules about dots that take more than one call to state.
part of region

// With the same worth, an edit to one cell leaves the dots elsewhere exactly where they were, but
// for three at most for each level above the cells.
pub proof fn an_edit_leaves_the_other_dots(
  before: Region,
  after: Region,
  edited: Cell,
  worth: Int,
) {
  require before.differs_only_at(after, edited)

  claim if before.dots_by_worth(worth) returns first and after.dots_by_worth(worth) returns second {
    changes(first, second, edited) <= 3 * before.map.top_level()
  }

  if before.dots_by_worth(worth) returns first and after.dots_by_worth(worth) returns second {
    rate = Worth { weight: worth, dots: 1 }
    prove identical(first, before.dots_of(rate, before.top_lot(first.size)))
    prove identical(second, after.dots_of(rate, after.top_lot(second.size)))
    few_dots_change(
      before,
      after,
      edited,
      rate,
      before.top_lot(first.size),
      after.top_lot(second.size),
    )
  }
}

// An edit outside the rectangle changes no dot, and nor does their order.
pub proof fn an_edit_outside_changes_no_dot(
  before: Region,
  after: Region,
  edited: Cell,
  worth: Int,
) {
  require before.differs_only_at(after, edited), not before.rect.has(edited.column, edited.row)

  claim if before.dots_by_worth(worth) returns first and after.dots_by_worth(worth) returns second {
    identical(first, second)
  }

  // The two regions have the same weights, so it's as if the edit were off the map.
  nowhere = Cell { column: -1, row: -1 }
  weights_agree(before, after, nowhere, before.map.top_level(), 0, 0)
  if before.dots_by_worth(worth) returns first {
    rate = Worth { weight: worth, dots: 1 }
    same_lot_same_dots(before, after, nowhere, rate, before.top_lot(first.size))
  }
}

// A dot's pixel depends on no weight. So one that an edit leaves where it was keeps its pixel too.
pub proof fn a_dot_that_stays_keeps_its_pixel(
  before: Region,
  after: Region,
  picture: Picture,
  dot: Dot,
  first: SnappedDot,
  second: SnappedDot,
) {
  require before.map.has_the_size_and_ground_of(after.map)
  require before.is_snapped(first, dot, picture), after.is_snapped(second, dot, picture)

  claim first == second
}

// The two regions have the same size, ground and rectangle, and the same weights inside that
// rectangle but for one cell.
pub spec fn Region.differs_only_at(self, other: Region, edited: Cell) -> Bool {
  @map.has_the_size_and_ground_of(other.map) and @rect == other.rect and every cell: Cell {
    if cell != edited and @rect.has(cell.column, cell.row) {
      @map.weight(cell) == other.map.weight(cell)
    }
  }
}

// The number of dots outside a cell that vanish, and the number that appear.
pub spec fn changes(before: [Dot], after: [Dot], edited: Cell) -> Int {
  missing(before, after, edited) + missing(after, before, edited)
}

spec fn missing(dots: [Dot], others: [Dot], edited: Cell) -> Int {
  dots.count(dot => dot.cell != edited and not others.has(dot))
}

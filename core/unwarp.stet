// Maps a position back to the input that warps to it.
part of region

// Returns the input that warps to a position. It refuses a position where no point can land.
pub fn Region.unwarp(self, position: Point) -> Point fails Problem {
  @unwarp_to(Patch.full(), position)
}

// Undoes warp_from.
internal fn Region.unwarp_to(self, inputs: Patch, position: Point) -> Point fails Problem {
  claim succeeds
    == (@map.cell_at(position) returns target
      and @weight(target) > 0
      and not @patch_at(inputs, 0, target.column, target.row).is_empty())

  claim if succeeds {
    target = @map.cell_at(position)
    identical(result, @rescaled_to(@patch_at(inputs, 0, target.column, target.row), position))
  }

  cell = @map.cell_at(position)
  if @weight(cell) == 0 { fail :unreachable(cell) }

  var patch = inputs
  for level in reverse 0..@map.top_level() {
    invariant identical(patch, @patch_at(inputs, level, cell.column >> level, cell.row >> level))

    (column, row) = (cell.column >> level, cell.row >> level)
    patch = patch.corner(@quad(level, column / 2, row / 2), column % 2 == 1, row % 2 == 1)
  }

  // A cell can be so faint that no float leads to it. Any answer would warp to somewhere else.
  if patch.is_empty() { fail :unreachable(cell) }
  @rescaled_to(patch, position)
}

// Rescales a position from its cell to the patch that leads there.
fn Region.rescaled_to(self, patch: Patch, position: Point) -> Point {
  proved require not patch.is_empty(), position.is_in_square()

  Point {
    x: patch.x.member_at(axis.fraction_at(position.x, @map.width())),
    y: patch.y.member_at(axis.fraction_at(position.y, @map.height())),
  }
}

// The claims are written in terms of these definitions, which are never compiled.

// The inputs that lead to a block.
internal spec fn Region.patch_at(self, inputs: Patch, level: Size, column: Int, row: Int) -> Patch {
  decreases @map.levels.size - level

  claim result.x.is_within(inputs.x) and result.y.is_within(inputs.y)

  if level >= @map.levels.size - 1 or not (0 <= column < max_side and 0 <= row < max_side) {
    return inputs
  }

  above = @patch_at(inputs, level + 1, column / 2, row / 2)
  above.corner(@quad(level, column / 2, row / 2), column % 2 == 1, row % 2 == 1)
}

// This is less than the map's tolerance, to leave room for an input of exactly 1.
internal spec fn Region.rounding(self) -> F64 { F64(max(@map.width(), @map.height())) * 8e-15 }

// The fewer inputs lead to a cell, the fewer places in it a point can land on.
pub spec fn Region.is_same_place(self, a: Point, b: Point, share: F64) -> Bool {
  (a.x - b.x).abs() <= 1e-14 + 1e-14 / (share * F64(@map.width()))
    and (a.y - b.y).abs() <= 1e-14 + 1e-14 / (share * F64(@map.height()))
}

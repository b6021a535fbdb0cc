// Works out how densely a region's points land.
part of region

// Returns the density of warped points at a position, which is 0 where the region has no weight.
pub fn Region.density(self, position: Point) -> F64 fails Problem {
  claim succeeds == position.is_in_square()
  claim if succeeds { @is_density_of(@map.cell_at(position), result) }
  claim if succeeds { result == 0.0 or 1e-20 <= result <= 1e20 }

  @density_in(@map.cell_at(position))
}

fn Region.density_in(self, cell: Cell) -> F64 {
  proved require @map.levels[0].has(cell.column, cell.row)

  claim @is_density_of(cell, result)
  claim if @weight(cell) == 0 { result == 0.0 } else { 1e-20 <= result <= 1e20 }

  proof only_inner_cells_count(@map, @borders, @rect, cell.column, cell.row)
  proof is_part_of_total(self, 0, cell.column, cell.row)
  proof density_fits_share(@weight(cell), @total, @map.width(), @map.height())
  F64(@weight(cell)) / F64(@total) * F64(@map.width()) * F64(@map.height())
}

// The claims are written in terms of these definitions, which are never compiled.

// The fraction of the region's weight that's in a cell, and so of the points that it should get.
pub spec fn Region.share_of(self, cell: Cell) -> F64 {
  claim (result > 0.0)
    == (@rect.has(cell.column, cell.row) and @map.levels[0].weight_at(cell.column, cell.row) > 0)

  if not @rect.has(cell.column, cell.row) { return 0.0 }
  ratio(@map.levels[0].weight_at(cell.column, cell.row), @total)
}

// The density times the cell's area is the cell's share, to 14 digits.
pub spec fn Region.is_density_of(self, cell: Cell, density: F64) -> Bool {
  area = 1.0 / (F64(@map.width()) * F64(@map.height()))
  (density * area - @share_of(cell)).abs() <= @share_of(cell) * 1e-14
}

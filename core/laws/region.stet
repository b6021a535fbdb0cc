// The rules about a region that take more than one call to state.
part of region

// Points land as often as their density says. The inputs that lead to a cell make one rectangle,
// whose area is the cell's share of the weight, and which is stretched evenly over the cell.
pub proof fn a_cell_gets_its_share_of_the_inputs(region: Region, cell: Cell, input: Point) {
  require region.share_of(cell) > 0.0, 0.0 <= input.x < 1.0, 0.0 <= input.y < 1.0

  spec rectangle = region.patch_at(Patch.full(), 0, cell.column, cell.row)
  claim (region.warp(input).cell == cell) == rectangle.has(input)
  claim (rectangle.area() - region.share_of(cell)).abs() <= 5e-13
  claim if rectangle.has(input) {
    region.stretches(rectangle, input, cell, region.warp(input).position)
  }

  cell_gets_its_share(region, Patch.full(), cell)
  lands_in_its_cell(region, Patch.full(), input, cell)
  prove Patch.full().area() == 1.0
  prove Patch.full().area() * region.share_of(cell) == region.share_of(cell)
}

// A position that's mapped back and warped again is in the same cell. Unless that cell is very
// faint, the position can be mapped back, and it returns to the same place.
pub proof fn a_position_comes_back(region: Region, position: Point) {
  require position.is_in_square()

  spec cell = region.map.cell_at(position)
  spec share = region.share_of(cell)
  claim if region.unwarp(position) returns input { region.warp(input).cell == cell }
  claim if share >= 1e-12 {
    region.is_same_place(region.warp(region.unwarp(position)).position, position, share)
  }

  comes_back(region, Patch.full(), position, share)
  prove if region.unwarp(position) returns input { identical(checked_input(input), input) }
  if share >= 1e-12 {
    cell_gets_its_share(region, Patch.full(), cell)
    a_cell_gets_its_share_of_the_inputs(region, cell, Point { x: 0.0, y: 0.0 })
    has_most_of_its_share(
      region.patch_at(Patch.full(), 0, cell.column, cell.row).area(),
      share,
      0.0,
    )
  }
}

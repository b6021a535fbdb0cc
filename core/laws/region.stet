// The rules about a region that take more than one call to state.
part of region

// Points land as often as their density says. The inputs that lead to a cell make one rectangle,
// whose area is the cell's share of the weight, and which is stretched evenly over the cell.
pub proof fn a_cell_gets_its_share_of_the_inputs(region: Region, cell: Cell, input: Point) {
  require region.share_of(cell) > 0.0, 0.0 <= input.x < 1.0, 0.0 <= input.y < 1.0

  spec rectangle = region.patch_at(Patch.full(), 0, cell.column, cell.row)
  claim (region.warp(input).cell == cell) == rectangle.has(input)
  claim (rectangle.area() - region.share_of(cell)).abs() <= 5e-13
  claim if rectangle.has(input) {
    region.stretches(rectangle, input, region.warp(input).position)
  }

  cell_gets_its_share(region, Patch.full(), cell)
  lands_in_its_cell(region, Patch.full(), input, cell)
  prove Patch.full().area() == 1.0
  prove Patch.full().area() * region.share_of(cell) == region.share_of(cell)
}
